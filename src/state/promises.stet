// What one request promises, which the functions in requests.stet claim by name. In each, `self` is
// the state after the request. None of this runs.
part of state

// One machine's request never changes another's attempts or records.
spec fn State.changes_only(self, before: State, id: MachineId) -> Bool {
  @machines.differs_only_at(before.machines, id) and @evidence.differs_only_for(before.evidence, id)
}

// ## The reply

// **Requirements.** A machine is never offered an image whose stated requirements it lacks. An
// offer has the options that its hardware needs, and no others.
spec fn offers_only_what_fits(reply: Reply, catalog: Catalog, hardware: Hardware) -> Bool {
  if reply is :offer(name, options) {
    (any image in catalog.images { image.name == name and meets_requirements(hardware, image) })
      and any image in catalog.runnable(hardware) {
        image.name == name and catalog.prescribes(options, image, hardware)
      }
  }
}

// The startup is remembered, and is offered its attempt's image for as long as that's listed and
// the machine can run it. So a repeat never gets a different one.
spec fn State.replies_as_recorded(self, reply: Reply, catalog: Catalog, boot: Boot) -> Bool {
  reply is not :try_later
    and @remembers(boot.machine, boot.startup)
    and every attempt in @attempts_of(boot.machine) {
      if attempt.startup == boot.startup {
        (if reply is :offer(name, _) { attempt.build?.image == name })
          and (reply is :offer(_, _))
            == any image in catalog.runnable(boot.hardware) { image.build() == attempt.build }
      }
    }
}

// ## Attempts and their results

// A new startup is one more attempt, which only pushes out the oldest of 16.
spec fn State.adds_one_attempt(self, before: State, boot: Boot) -> Bool {
  dropped = if before.attempts_of(boot.machine).size >= 16 { 1 } else { 0 }
  @continues(before, boot.machine, dropped, 1)
    and @machines.row(boot.machine)?.hardware == boot.hardware
}

// **Counting failures.** A startup adds at most one, for whichever of the machine's earlier
// attempts was waiting for its result.
spec fn State.fails_only_waiting_attempt(
  self,
  before: State,
  id: MachineId,
  earlier: [Attempt],
) -> Bool {
  waiting = earlier.last_where(attempt => attempt.outcome is :pending)
  every build: Build {
    @evidence.failures(id, build)
      <= before.evidence.failures(id, build) + if waiting?.build == build { 1 } else { 0 }
  }
}

// That failure is always added, unless the request reports a success. If the machine is then
// failing there, it begins a wait, which is longer after a trial.
spec fn State.counts_waiting_attempt(
  self,
  before: State,
  id: MachineId,
  earlier: [Attempt],
  report: Report?,
  good_startups: Int,
) -> Bool {
  waiting = earlier.last_where(attempt => attempt.outcome is :pending) else return true
  build = waiting.build else return true
  failures = @evidence.failures(id, build)
  is_counted = if report is some(said) and said.is_success {
    said.startup != waiting.startup or failures == 0
  } else {
    failures == before.evidence.failures(id, build) + 1
  }

  is_counted
    and if failures >= 2 {
      @has_just_failed(id, good_startups, build)
        and if waiting.is_trial {
          @evidence.failed_trials(id, build) > before.evidence.failed_trials(id, build)
        }
    }
}

spec fn State.ends_waiting_attempt(self, before: State, boot: Boot) -> Bool {
  id = boot.machine
  @counts_waiting_attempt(before, id, before.attempts_of(id), boot.previous, @good_startups(id))
}

// **Waits.** Nothing shortens one but a success that's its startup's first report.
spec fn State.shortens_waits_only_by(self, before: State, id: MachineId, report: Report?) -> Bool {
  gained = if is_new_success(report, before.attempts_of(id)) { 1 } else { 0 }
  @keeps_waits(before, id, @good_startups(id))
    and identical(@retries, before.retries)
    and @good_startups(id) <= before.good_startups(id) + gained
}

// **Changed hardware.** An earlier startup only stays current while the components stay the same.
// An `ok` only counts for a current startup, and for the components from before this request.
spec fn State.credits_only_same_components(self, before: State, boot: Boot) -> Bool {
  id = boot.machine
  outdates_others = every startup: StartupId {
    if startup != boot.startup and @is_current(id, startup) {
      before.is_current(id, startup) and every component: Component {
        @has_component(id, component) == before.has_component(id, component)
      }
    }
  }

  outdates_others and every pairing: Pairing {
    if @evidence.works_with(id, pairing) and not before.evidence.works_with(id, pairing) {
      boot.previous is some(report)
        and before.is_current(id, report.startup)
        and before.has_component(id, pairing.1)
    }
  }
}

// What's known once a new startup has ended the earlier attempts. No catalog has any part in it.
fn State.settled(take self, boot: Boot, now: Moment) -> Evidence {
  var machine = @machines.get(boot.machine) else Machine(boot.hardware)
  @settle(boot.machine, edit machine, boot.previous, now)
  @evidence
}

// Whichever image the machine gets, the same is known of each listed build as when it was settled.
// **Only the results of attempts bring a withdrawal into force,** and never dropping old records.
spec fn State.learns_only_from_results(
  self,
  before: State,
  settled: Evidence,
  catalog: Catalog,
) -> Bool {
  (every image in catalog.images { @evidence.agrees_on(settled, image.build()) })
    and if before.evidence.is_up_to_date() { @evidence.adds_no_withdrawal_to(settled) }
}

// ## The image that a new startup gets

// **No machine is stranded,** whatever has failed or been withdrawn. Trials and pins aside,
// **falling back and steering** go by the failures and withdrawals that this request saves.
spec fn State.falls_back_and_steers(
  self,
  before: State,
  reply: Reply,
  catalog: Catalog,
  boot: Boot,
) -> Bool {
  id = boot.machine
  previous = before.attempts_of(id).last()?.build
  if reply is :offer(name, _) {
    @attempts_of(id).last()?.build is some(build)
      and build.image == name
      and catalog.has(build)
      and if before.evidence.has_true_roster()
          and not @is_on_trial(id)
          and not @is_held_by_pin(catalog, id, build) {
            is_right_choice(@evidence, catalog.runnable(boot.hardware), boot, previous, build)
          }
  } else {
    every image in catalog.images { not meets_requirements(boot.hardware, image) }
  }
}

// **Pins** are followed, and one never gives way without a word, in the attempt and for the log.
spec fn State.honors_pin(self, logged: SkippedPin?, catalog: Catalog, boot: Boot) -> Bool {
  id = boot.machine
  @attempts_of(id).last() is some(latest)
    and @follows_pin_rules(catalog, boot, @good_startups(id), @follows_success(id), latest)
    and @accounts_for_pin(catalog, boot, latest)
    and logged == latest.skipped_pin
}

// **Trials** only follow a success, and are of a build that's due. Offering one changes nothing
// that's known of a listed build, though the request's own `ok` may.
spec fn State.offers_trials_when_due(self, before: State, catalog: Catalog, boot: Boot) -> Bool {
  id = boot.machine
  offered = @attempts_of(id).last()?.build
  is_earned = if @is_on_trial(id) {
    @follows_success(id)
      and offered is some(build)
      and @is_due(catalog, id, @good_startups(id), build)
  }

  is_most_wanted = if before.evidence.has_true_roster()
      and @follows_success(id)
      and not @is_on_pin(id)
      and offered is some(build) {
    @follows_trial_rules(catalog, boot, @good_startups(id), build, @is_on_trial(id))
  }

  is_earned and is_most_wanted and every build: Build {
    if @is_on_trial(id) and catalog.has(build) {
      @evidence.agrees_on(before.evidence, build)
        or vouches_for(boot.previous, before.attempts_of(id), build)
    }
  }
}

// ## A lemma for State.boot

proof fn choice_only_depends_on_listed_builds(
  one: Evidence,
  other: Evidence,
  catalog: Catalog,
  boot: Boot,
) {
  spec images = catalog.runnable(boot.hardware)

  require every image in images { one.agrees_on(other, image.build()) }

  claim every image in images {
    one.failures(boot.machine, image.build()) == other.failures(boot.machine, image.build())
      and one.trusts(boot.machine, image.build(), boot.hardware.components)
        == other.trusts(boot.machine, image.build(), boot.hardware.components)
  } by {
    evidence.trust_only_depends_on_build(
      one,
      other,
      boot.machine,
      image.build(),
      boot.hardware.components,
    )
  }
}
