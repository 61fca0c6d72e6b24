// The attempt that a new startup begins. This gathers the facts, and choice.stet ranks the images.
part of state

fn State.next_attempt(
  self,
  catalog: Catalog,
  boot: Boot,
  machine: Machine,
  now: Moment,
) -> Attempt {
  claim result.startup == boot.startup and result.outcome is :pending and not result.is_outdated
  spec images = catalog.runnable(boot.hardware)
  spec previous = machine.attempts.last()?.build
  claim match result.build {
    some(build) => (any image in images { image.build() == build })
      and if @evidence.has_true_filled_roster()
          and not result.is_trial
          and not @is_held_by_pin(catalog, boot.machine, build) {
            is_right_choice(@evidence, images, boot, previous, build)
          }
    none => images.is_empty()
  }

  spec follows_success = machine.attempts.last() is some(latest) and latest.came_up()
  claim if result.is_trial {
    follows_success
      and result.build is some(build)
      and @is_due(catalog, boot.machine, machine.good_startups, build)
  }

  claim @follows_pin_rules(catalog, boot, machine.good_startups, follows_success, result)
  claim @accounts_for_pin(catalog, boot, result)
  claim if follows_success
      and @evidence.has_true_filled_roster()
      and not result.is_pinned
      and result.build is some(build) {
    @follows_trial_rules(catalog, boot, machine.good_startups, build, result.is_trial)
  }

  // A pin names an image, so it means just one of the candidates.
  proof runnable_names_differ(catalog, boot.hardware)
  chosen = choice.choose(
    @candidates(catalog, boot, machine),
    pin: catalog.pinned_build(boot.machine),
    previous: machine.attempts.last()?.build,
    may_have_trial: machine.has_just_started_well(),
  )

  Attempt {
    startup: boot.startup,
    began: now,
    build: chosen.build,
    passed_over: chosen.passed_over,
    is_trial: chosen.is_trial,
    is_pinned: chosen.is_pinned,
    skipped_pin: chosen.skipped_pin,
  }
}

fn State.candidates(self, catalog: Catalog, boot: Boot, machine: Machine) -> List<Candidate> {
  spec images = catalog.runnable(boot.hardware)
  claim result.size == images.size
  claim every i, candidate in result {
    candidate.build == images[i].build()
      and candidate.failures == @evidence.failures(boot.machine, candidate.build)
      and candidate.is_due == @is_due(catalog, boot.machine, machine.good_startups, candidate.build)
      and if @evidence.has_true_filled_roster() {
        (candidate.failures < 2 and candidate.suspect is none)
          == @evidence.trusts(boot.machine, candidate.build, boot.hardware.components)
      }
  }

  catalog.images_for(boot.hardware).map(image => {
    build = image.build()
    record = @evidence.record(boot.machine, build)
    tally = @tally(machine, build, record.failing_components())
    Candidate {
      build,
      failures: record.failures,
      suspect: @evidence.suspect(boot.machine, build, boot.hardware.components),
      is_due: trials.is_due(record, tally, catalog.retry_after),
    }
  })
}
