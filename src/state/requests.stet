// What a machine's BOOT and UP do to the saved data, and how they're answered.
part of state

pub data Answer {
  reply: Reply,
  skipped_pin: SkippedPin? = none,  // for the log, if the request began an attempt that has one
}

pub fn State.handle(edit self, catalog: Catalog, request: Request, now: Moment) -> Answer {
  // **Workarounds.** An offer has the options that the machine's hardware needs, and no others.
  claim if result.reply is :offer(name, options) {
    request is :boot(boot) and any image in catalog.images {
      image.name == name
        and meets_requirements(boot.hardware, image)
        and catalog.prescribes(options, image, boot.hardware)
    }
  }

  claim @evidence.stays_sound(old @evidence)

  // Only a new startup has to wait for the roster to be filled, and it then changes nothing.
  claim (result.reply is :try_later)
    == (not (old @evidence).has_filled_roster()
      and request is :boot(boot)
      and not (old self).remembers(boot.machine, boot.startup))
  claim if result.reply is :try_later { identical(self, old self) }

  match request {
    :boot(boot) if @can_answer(boot) => @boot(catalog, boot, now)
    :boot(_) => Answer { reply: :try_later }
    :up(id, startup) => Answer { reply: @confirm(id, startup, now) }
  }
}

// Without the roster, a choice could take seconds. A repeat needs no choice.
fn State.can_answer(self, boot: Boot) -> Bool {
  @evidence.has_filled_roster() or @machines.get(boot.machine)?.attempt(boot.startup) is not none
}

// promises.stet spells out the claims that are named here.
fn State.boot(edit self, catalog: Catalog, boot: Boot, now: Moment) -> Answer {
  proved require @evidence.has_filled_roster() or @remembers(boot.machine, boot.startup)
  claim offers_only_what_fits(result.reply, catalog, boot.hardware)
  claim @replies_as_recorded(result.reply, catalog, boot)
  claim @fails_only_waiting_attempt(old self, boot.machine, (old self).attempts_of(boot.machine))
  claim @credits_only_same_components(old self, boot)
  claim @shortens_waits_only_by(old self, boot.machine, boot.previous)
  claim @changes_only(old self, boot.machine) and @evidence.stays_sound(old @evidence)

  // **Retransmissions.** A startup that's remembered changes nothing.
  spec is_new = not (old self).remembers(boot.machine, boot.startup)
  claim if not is_new { identical(self, old self) and result.skipped_pin is none }

  claim if is_new { @adds_one_attempt(old self, boot) }
  claim if is_new { @ends_waiting_attempt(old self, boot) }
  claim if is_new {
    @falls_back_and_steers(old self, result.reply, catalog, boot)
  }

  claim if is_new { @honors_pin(result.skipped_pin, catalog, boot) }
  claim if is_new { @offers_trials_when_due(old self, catalog, boot) }
  claim if is_new {
    @learns_only_from_results(old self, (old self).settled(boot, now), catalog)
  }

  var machine = @machines.get(boot.machine) else Machine(boot.hardware)
  if machine.attempt(boot.startup) is some(earlier) {
    return Answer { reply: reply_for(earlier, catalog, boot.hardware) }
  }

  @settle(boot.machine, edit machine, boot.previous, now)

  attempt = @next_attempt(catalog, boot, machine, now)
  machine.begin(attempt, boot.hardware)
  spec consulted = @evidence
  @drop_old_records(catalog, boot.machine, edit machine, now)

  // The records that were dropped are of unlisted builds, so the choice still follows from the
  // rest.
  proof choice_only_depends_on_listed_builds(@evidence, consulted, catalog, boot)

  @machines.put(boot.machine, machine)
  Answer { reply: reply_for(attempt, catalog, boot.hardware), skipped_pin: attempt.skipped_pin }
}

// Ends the machine's earlier attempts: one by its report, and then any that's waiting by its
// silence.
fn State.settle(edit self, id: MachineId, edit machine: Machine, previous: Report?, now: Moment) {
  spec earlier = (old machine).attempts
  claim machine.has_same_offers(old machine) and machine.hardware == (old machine).hardware
  claim every attempt in machine.attempts { attempt.outcome is not :pending }
  claim machine.good_startups
    <= (old machine).good_startups + if is_new_success(previous, earlier) { 1 } else { 0 }

  claim @fails_only_waiting_attempt(old self, id, earlier)
  claim @counts_waiting_attempt(old self, id, earlier, previous, machine.good_startups)
  claim @keeps_waits(old self, id, machine.good_startups)
  claim if machine.attempts.last() is some(latest) and latest.came_up() {
    every build: Build {
      @evidence.agrees_on(old @evidence, build) or vouches_for(previous, earlier, build)
    }
  }

  claim every pairing: Pairing {
    if @evidence.works_with(id, pairing) and not (old @evidence).works_with(id, pairing) {
      machine.hardware.components.has(pairing.1) and any attempt in earlier {
        attempt.startup == previous?.startup and not attempt.is_outdated
      }
    }
  }

  claim identical(self, State { ..old self, evidence: @evidence })
  claim @evidence.differs_only_for(old @evidence, id)
  claim @evidence.stays_sound(old @evidence)

  if previous is some(report) {
    reported = machine.report(report)
    @learn(id, machine, reported, now)
  }

  silence = machine.stop_waiting()
  @learn(id, machine, silence, now)
}

// Counts a startup against the machine's records of unlisted builds, and drops those that are old.
// A success has to stay while it's needed to weigh against the failures of machines that are off.
fn State.drop_old_records(
  edit self,
  catalog: Catalog,
  id: MachineId,
  edit machine: Machine,
  now: Moment,
) {
  claim machine.attempts == (old machine).attempts
    and machine.hardware == (old machine).hardware
    and machine.good_startups == (old machine).good_startups
  claim identical(self, State { ..old self, evidence: @evidence })
  claim @evidence.differs_only_for(old @evidence, id)
  claim every build: Build {
    if catalog.has(build) or any attempt in machine.attempts { attempt.build == build } {
      @evidence.agrees_on(old @evidence, build)
    }
  }

  claim every build: Build {
    @evidence.row(id, build) is none or @evidence.row(id, build) == (old @evidence).row(id, build)
  }

  claim if (old @evidence).is_up_to_date() { @evidence.adds_no_withdrawal_to(old @evidence) }
  claim @evidence.stays_sound(old @evidence)

  unlisted = @evidence.builds_of(id).filter(build => not catalog.has(build))
  machine.count_absences(unlisted)
  expired = unlisted.filter(build => {
    not machine.still_needs(build) and not @evidence.holds_off_withdrawal(id, build)
  })

  @evidence.retain(id, now, build => not expired.has(build))
}

// One startup is never offered two images, or its result could be put down to the wrong one. The
// requirements are checked again, since the catalog or the request may differ in a retransmission.
fn reply_for(attempt: Attempt, catalog: Catalog, hardware: Hardware) -> Reply {
  spec images = catalog.runnable(hardware)
  claim (result is :offer(_, _)) == any image in images { image.build() == attempt.build }
  claim if result is :offer(name, _) { attempt.build?.image == name }
  claim if result is :offer(name, options) {
    any image in images {
      image.name == name and catalog.prescribes(options, image, hardware)
    }
  }

  runnable = catalog.images_for(hardware)
  if runnable.is_empty() { return :nothing_fits }
  offered = runnable.first_where(image => image.build() == attempt.build) else return :stale
  :offer(offered.name, catalog.options_for(offered, hardware))
}

fn State.confirm(edit self, id: MachineId, startup: StartupId, now: Moment) -> Reply {
  claim result == if (old self).remembers(id, startup) { :noted } else { :unknown_startup }

  // **A repeated UP** changes nothing, since the first one leaves its attempt reported.
  claim @awaits_no_report(id, startup)
  claim if (old self).awaits_no_report(id, startup) { identical(self, old self) }

  spec earlier = (old self).attempts_of(id)
  claim @attempts_of(id).size == earlier.size
  claim every i, attempt in @attempts_of(id) {
    attempt.continues(earlier[i]) and attempt.is_outdated == earlier[i].is_outdated
  }

  claim @machines.row(id)?.hardware == (old @machines).row(id)?.hardware

  // An UP that's the first report of its attempt clears that build's failures, unless the machine's
  // components have changed since. It never adds any.
  claim every attempt in earlier {
    if attempt.startup == startup and not attempt.is_reported() and attempt.build is some(build) {
      attempt.is_outdated or @evidence.failures(id, build) == 0
    }
  }

  // It only counts for a current startup, and for the machine's own components.
  claim if not (old self).is_current(id, startup) { identical(@evidence, old @evidence) }
  claim every pairing: Pairing {
    if @evidence.works_with(id, pairing) {
      (old @evidence).works_with(id, pairing) or @has_component(id, pairing.1)
    }
  }

  claim every build: Build {
    @evidence.failures(id, build) <= (old @evidence).failures(id, build)
  }

  claim @shortens_waits_only_by(old self, id, Report { startup, is_success: true })
  claim @changes_only(old self, id) and @evidence.stays_sound(old @evidence)

  var machine = @machines.get(id) else return :unknown_startup
  attempt = machine.attempt(startup) else return :unknown_startup
  if attempt.is_reported() { return :noted }

  success = machine.report(Report { startup, is_success: true })
  @learn(id, machine, success, now)
  @machines.put(id, machine)
  :noted
}

fn State.learn(edit self, id: MachineId, machine: Machine, finding: Finding?, now: Moment) {
  news = finding else return
  @evidence.learn(id, news, @tally(machine, news.build, news.components), now)
}

fn State.tally(self, machine: Machine, build: Build, components: [Component]) -> Tally {
  Tally { good_startups: machine.good_startups, retries: @retries.covering(build, components) }
}
