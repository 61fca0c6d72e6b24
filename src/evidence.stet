// What the server has learned about each build, and the withdrawals that follow from it.
import server/store
import ./catalog { Build }
import ./names { Component, MachineId }
import ./track_record { TrackRecord }

// It takes this many different machines to get a build withdrawn.
const min_witnesses = 3
const max_named_witnesses = 10

// The end of one attempt.
pub data Finding { build: Build, is_success: Bool, components: List<Component> }

// Why machines with a component are steered away from a build. The facts are as of `since`.
pub data Withdrawal {
  since: Moment,
  witnesses: Set<MachineId>,  // some or all of the failing machines
  failing: Int,
  working: Int,
  lifted: Moment? = none,
}

type RecordKey = (MachineId, Build)
pub type Pairing = (Build, Component)

pub fn Withdrawal.describe(self, pairing: Pairing) -> LogLine {
  (build, component) = pairing
  var line: LogLine = "withdrawal image={build} component={component} since={@since}"
  if @lifted is some(lifted) { line.add(" lifted={lifted}") }
  line.add(" failing={@failing} working={@working}")
  for machine in @witnesses { line.add(" machine={machine}") }

  line
}

// A machine has one record for a build, so it counts once here however often it fails.
data RecordIndexes { failing: store.Index<Pairing>, working: store.Index<Pairing> }

RecordIndexes is store.Indexes<RecordKey, TrackRecord> {
  fn add_keys(edit self, key: RecordKey, record: TrackRecord) {
    claim every pairing: Pairing {
      @failing.has(pairing)
        == ((old @failing).has(pairing) or (pairing.0 == key.1 and record.fails_with(pairing.1)))
    }

    (_, build) = key
    for component in record.components {
      match record.verdict {
        :failing => @failing.add((build, component))
        :working => @working.add((build, component))
        :undecided => {}
      }
    }
  }
}

pub type Evidence {
  records: store.Table<RecordKey, TrackRecord, store.InMemory, RecordIndexes> = store.Table(),
  pub readonly withdrawals: store.Table<Pairing, Withdrawal> = store.Table(),
}

pub Evidence is store.Tables

pub fn Evidence.new() -> Evidence { Evidence {} }

pub fn Evidence.record(self, machine: MachineId, build: Build) -> TrackRecord {
  @records.get((machine, build)) else TrackRecord()
}

fn Evidence.is_withdrawn(self, pairing: Pairing) -> Bool {
  @withdrawals.get(pairing) is some(withdrawal) and withdrawal.lifted is none
}

// Returns the component for which this machine should avoid the build, if there is one. A machine's
// own success with a component outweighs other machines' failures.
pub fn Evidence.suspect(
  self,
  machine: MachineId,
  build: Build,
  components: [Component],
) -> Component? {
  record = @record(machine, build)
  components.first_where(
    component => @is_withdrawn((build, component)) and not record.works_with(component)
  )
}

spec fn Evidence.justifies_withdrawal(self, pairing: Pairing) -> Bool {
  failing = min(@records.rows_with(it => it.failing, pairing).size(), 1 << 50)
  failing >= 3 and failing > @records.rows_with(it => it.working, pairing).size()
}

// **One faulty machine,** or two, can't justify a withdrawal, however often they fail.
pub proof fn two_machines_are_too_few(
  evidence: Evidence,
  pairing: Pairing,
  one: MachineId,
  other: MachineId,
) {
  require every machine: MachineId {
    if evidence.records.row((machine, pairing.0)) is some(record) and record.fails_with(pairing.1) {
      machine == one or machine == other
    }
  }

  claim not evidence.justifies_withdrawal(pairing)

  keys = evidence.records.rows_with(it => it.failing, pairing).keys()
  prove every key in keys { key == (one, pairing.0) or key == (other, pairing.0) }
  pigeonhole_in_range(keys, key => if key.0 == one { 0 } else { 1 }, 0, 2)
}

pub fn Evidence.learn(edit self, machine: MachineId, finding: Finding, now: Moment) {
  // A machine only changes its own record, and only a justified withdrawal can follow.
  claim @records.differs_only_at(old @records, (machine, finding.build))
  claim every pairing: Pairing {
    if @is_withdrawn(pairing) and not (old self).is_withdrawn(pairing) {
      @justifies_withdrawal(pairing)
    }
  }

  before = @record(machine, finding.build)
  after = before.after(finding.is_success, finding.components)
  if after == before { return }

  @records.put((machine, finding.build), after)
  for component in Set.of(before.components + after.components) {
    @review((finding.build, component), now)
  }
}

// Removes a machine's records for the builds that `is_wanted` rejects.
pub fn Evidence.retain(edit self, machine: MachineId, now: Moment, is_wanted: fn(Build) -> Bool) {
  for ((_, build), record) in @records.all().under(machine).to_list() {
    if is_wanted(build) { continue }
    @records.remove((machine, build))
    for component in record.components { @review((build, component), now) }
  }
}

// Withdraws or restores a build for one component. The failing machines have to outnumber the
// working ones, or a part that nearly every machine has would be blamed for any three failures.
fn Evidence.review(edit self, pairing: Pairing, now: Moment) {
  claim @is_withdrawn(pairing) == @justifies_withdrawal(pairing)
  claim @withdrawals.differs_only_at(old @withdrawals, pairing)

  failing = @records.count_by(it => it.failing, pairing)
  working = @records.count_by(it => it.working, pairing)
  is_suspect = failing >= min_witnesses and failing > working
  if is_suspect == @is_withdrawn(pairing) { return }

  if is_suspect {
    keys = @records.all_with_key(it => it.failing, pairing).limit(max_named_witnesses).keys()
    witnesses = Set.of(keys.map(((machine, _)) => machine))
    @withdrawals.put(pairing, Withdrawal { since: now, witnesses, failing, working })
  } else {
    _ = @withdrawals.update(pairing, withdrawal => { withdrawal.lifted = now })
  }
}

// Checks each new withdrawal against its machines' own records, without relying on the indexes.
pub fn Evidence.are_withdrawals_witnessed(self, before: Evidence) -> Bool {
  @withdrawals.all_changes(before.withdrawals, ((build, component), _, row) => {
    withdrawal = row else return false  // The reason is never erased.
    if withdrawal.lifted is not none { return true }
    withdrawal.witnesses.size >= min_witnesses
      and withdrawal.witnesses.all(machine => @record(machine, build).fails_with(component))
  })
}
