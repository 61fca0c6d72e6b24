// The saved data, and what each request does to it. Nothing here waits.
import server/saved_state
import server/store
import ./catalog { Catalog, meets_requirements }
import ./choice { Candidate }
import ./evidence { Evidence, Finding }
import ./hardware { Hardware }
import ./machines { Attempt, Machine, Report }
import ./names { MachineId, StartupId }
import ./protocol { Boot, Reply, Request }

const max_machines = 100_000

pub type State {
  pub readonly machines: store.Table<MachineId, Machine> = store.Table(max_rows: max_machines),
  pub readonly evidence: Evidence = Evidence(),
}

pub State is store.Tables

pub const database = saved_state.Database<State>.new()

pub fn State.new() -> State { State {} }

pub State is saved_state.Stored {
  fn add_to_change(before: State, edit after: State, edit tx: saved_state.Tx) {
    _ = after.evidence.withdrawals.all_changes(before.evidence.withdrawals, (pairing, _, row) => {
      if row is some(withdrawal) { tx.log_after_commit(withdrawal.describe(pairing)) }
      true
    })
  }

  // This runs after every change, and nothing is saved if a rule is broken.
  fn rules(before: State, after: State, edit tx: saved_state.Tx) {
    is_witnessed = after.evidence.are_withdrawals_witnessed(before.evidence)
    tx.guard_rule("a withdrawal names several machines that fail with its component", is_witnessed)
  }
}

pub fn State.handle(edit self, catalog: Catalog, request: Request, now: Moment) -> Reply {
  match request {
    :boot(boot) => @boot(catalog, boot, now)
    :up(id, startup) => @confirm(id, startup, now)
  }
}

spec fn State.remembers(self, boot: Boot) -> Bool {
  @machines.row(boot.machine) is some(machine)
    and any attempt in machine.attempts { attempt.startup == boot.startup }
}

fn State.boot(edit self, catalog: Catalog, boot: Boot, now: Moment) -> Reply {
  // **Requirements.** A machine is never offered an image whose stated requirements it lacks.
  claim if result is :offer(name, _) {
    any image in catalog.images {
      image.name == name and meets_requirements(boot.hardware, image)
    }
  }

  // **No machine is stranded,** whatever has failed or been withdrawn.
  spec can_boot = any image in catalog.images { meets_requirements(boot.hardware, image) }
  claim if can_boot and not (old self).remembers(boot) { result is :offer(_, _) }

  // **Retransmissions.** A startup is remembered, and one that's remembered changes nothing.
  claim @remembers(boot)
  claim if (old self).remembers(boot) { identical(self, old self) }

  var machine = @machines.get(boot.machine) else Machine(boot.hardware)
  if machine.attempt(boot.startup) is some(earlier) {
    return reply_for(earlier, catalog, boot.hardware)
  }

  if boot.previous is some(report) { @learn(boot.machine, machine.report(report), now) }
  @learn(boot.machine, machine.stop_waiting(), now)

  candidates = @candidates(catalog, boot)
  chosen = choice.choose(candidates)
  attempt = Attempt {
    startup: boot.startup,
    began: now,
    build: chosen?.build,
    passed_over: choice.explain(candidates, chosen),
  }

  machine.begin(attempt, boot.hardware)

  // A record outlasts its image for a while, in case the operator puts that back in the catalog.
  @evidence.retain(
    boot.machine,
    now,
    build => catalog.has(build) or machine.has_recently_tried(build),
  )
  @machines.put(boot.machine, machine)
  reply_for(attempt, catalog, boot.hardware)
}

fn State.confirm(edit self, id: MachineId, startup: StartupId, now: Moment) -> Reply {
  var machine = @machines.get(id) else return :unknown_startup
  if machine.attempt(startup) is none { return :unknown_startup }
  @learn(id, machine.report(Report { startup, is_success: true }), now)
  @machines.put(id, machine)
  :noted
}

// For a machine that has been repaired or retired. Returns false if there's no such machine.
pub fn State.forget(edit self, id: MachineId, now: Moment) -> Bool {
  if not @machines.has(id) { return false }
  @machines.remove(id)
  @evidence.retain(id, now, _ => false)
  true
}

fn State.learn(edit self, id: MachineId, finding: Finding?, now: Moment) {
  if finding is some(news) { @evidence.learn(id, news, now) }
}

fn State.candidates(self, catalog: Catalog, boot: Boot) -> List<Candidate> {
  catalog.images_for(boot.hardware).map(image => {
    build = image.build()
    Candidate {
      build,
      failures: @evidence.record(boot.machine, build).failures,
      suspect: @evidence.suspect(boot.machine, build, boot.hardware.components),
    }
  })
}

// One startup is never offered two images, or its result could be put down to the wrong one. The
// requirements are checked again, since the catalog or the request may differ in a retransmission.
fn reply_for(attempt: Attempt, catalog: Catalog, hardware: Hardware) -> Reply {
  runnable = catalog.images_for(hardware)
  if runnable.is_empty() { return :nothing_fits }
  offered = runnable.first_where(image => image.build() == attempt.build) else return :stale
  :offer(offered.name, catalog.options_for(offered, hardware))
}
