// The words in which the claims are written. None of this runs, and it's kept apart from the code
// that it checks, so that one slip can't change both.
part of state

// ## A machine's attempts

// The oldest comes first.
spec fn State.attempts_of(self, id: MachineId) -> [Attempt] {
  if @machines.row(id) is some(machine) { machine.attempts } else { [] }
}

spec fn State.remembers(self, id: MachineId, startup: StartupId) -> Bool {
  any attempt in @attempts_of(id) { attempt.startup == startup }
}

// Whether the machine has the same attempts, apart from the oldest `dropped` and the latest
// `added`.
spec fn State.continues(self, earlier: State, id: MachineId, dropped: Int, added: Int) -> Bool {
  before = earlier.attempts_of(id)
  @attempts_of(id).size == before.size - dropped + added
    and every i in dropped..before.size { @attempts_of(id)[i - dropped].continues(before[i]) }
}

spec fn State.has_component(self, id: MachineId, component: Component) -> Bool {
  @machines.row(id) is some(machine) and machine.hardware.components.has(component)
}

// Whether the startup is remembered, and the machine's components haven't changed since.
spec fn State.is_current(self, id: MachineId, startup: StartupId) -> Bool {
  any attempt in @attempts_of(id) { attempt.startup == startup and not attempt.is_outdated }
}

spec fn State.awaits_no_report(self, id: MachineId, startup: StartupId) -> Bool {
  every attempt in @attempts_of(id) {
    if attempt.startup == startup { attempt.outcome is :succeeded | :failed }
  }
}

spec fn State.good_startups(self, id: MachineId) -> Int { @machines.row(id)?.good_startups else 0 }

// Whether the attempt before the latest one was offered an image, and succeeded.
spec fn State.follows_success(self, id: MachineId) -> Bool {
  attempts = @attempts_of(id)
  attempts.size >= 2 and attempts[attempts.size - 2].came_up()
}

spec fn State.is_on_trial(self, id: MachineId) -> Bool {
  @attempts_of(id).last() is some(latest) and latest.is_trial
}

spec fn State.is_on_pin(self, id: MachineId) -> Bool {
  @attempts_of(id).last() is some(latest) and latest.is_pinned
}

// Whether this makes one of these attempts a good startup, which only its first report can.
spec fn is_new_success(report: Report?, attempts: [Attempt]) -> Bool {
  report is some(said) and said.is_success and any attempt in attempts {
    attempt.startup == said.startup
      and attempt.build is not none
      and attempt.outcome is :pending | :silent
      and not attempt.is_outdated
  }
}

// Whether this is an `ok` for one of these attempts that was on the build.
spec fn vouches_for(report: Report?, attempts: [Attempt], build: Build) -> Bool {
  report is some(said)
    and said.is_success
    and any attempt in attempts { attempt.startup == said.startup and attempt.build == build }
}

// ## Waits for a trial

spec fn State.is_due(
  self,
  catalog: Catalog,
  id: MachineId,
  good_startups: Int,
  build: Build,
) -> Bool {
  @evidence.row(id, build) is some(record)
    and trials.has_waited(
      record,
      good_startups,
      @retries.total(build, record.components),
      catalog.retry_after,
    )
}

// Whether there has been no good startup and no RETRY since the machine's latest failure there.
spec fn State.has_just_failed(self, id: MachineId, good_startups: Int, build: Build) -> Bool {
  @evidence.row(id, build) is some(record)
    and record.failed_at.good_startups == good_startups
    and record.failed_at.retries == @retries.total(build, record.components)
}

// On each build that the machine is failing on, it has the same record or has begun a new wait.
spec fn State.keeps_waits(self, earlier: State, id: MachineId, good_startups: Int) -> Bool {
  every build: Build {
    if @evidence.failures(id, build) >= 2 {
      @evidence.row(id, build) == earlier.evidence.row(id, build)
        or (@has_just_failed(id, good_startups, build)
          and @evidence.failed_trials(id, build) >= earlier.evidence.failed_trials(id, build))
    }
  }
}

// ## The choice of an image

// Of the images that the machine can run, this is the first that the evidence trusts. If it trusts
// none, this is one that has failed least. But if all have failed twice and the previous one three
// times, this is another, if there is one.
spec fn is_right_choice(
  evidence: Evidence,
  images: [Image],
  boot: Boot,
  previous: Build?,
  build: Build,
) -> Bool {
  best = images.find_where(
    image => evidence.trusts(boot.machine, image.build(), boot.hardware.components)
  )
  if best is some(at) { return build == images[at].build() }

  must_move_on = (every image in images { evidence.failures(boot.machine, image.build()) >= 2 })
    and any image in images {
      image.build() == previous and evidence.failures(boot.machine, image.build()) >= 3
    }

  every image in images {
    if must_move_on {
      build != previous or image.build() == previous
    } else {
      evidence.failures(boot.machine, build) <= evidence.failures(boot.machine, image.build())
    }
  }
}

// After a good startup, no image is due that the machine can run and that's wanted more than the
// one it gets. A trial is of one that's due, and never passes over one that's trusted.
spec fn State.follows_trial_rules(
  self,
  catalog: Catalog,
  boot: Boot,
  good_startups: Int,
  build: Build,
  is_trial: Bool,
) -> Bool {
  images = catalog.runnable(boot.hardware)
  any i, image in images {
    image.build() == build
      and (if is_trial { @is_due(catalog, boot.machine, good_startups, build) })
      and every j in 0..i {
        not @is_due(catalog, boot.machine, good_startups, images[j].build())
          and if is_trial {
            not @evidence.trusts(boot.machine, images[j].build(), boot.hardware.components)
          }
      }
  }
}

// Whether the machine is pinned to the build's image, and isn't failing on the build.
spec fn State.is_held_by_pin(self, catalog: Catalog, id: MachineId, build: Build) -> Bool {
  catalog.pins.image_of(id) == build.image and @evidence.failures(id, build) < 2
}

// The machine gets a pinned image that it can run, unless it's failing there. Even then it does if
// that's due, after a good startup. Just the attempts on that image are marked, and have no
// reasons.
spec fn State.follows_pin_rules(
  self,
  catalog: Catalog,
  boot: Boot,
  good_startups: Int,
  follows_success: Bool,
  attempt: Attempt,
) -> Bool {
  pin = catalog.pins.image_of(boot.machine)
  attempt.is_pinned == (attempt.build is some(build) and build.image == pin)
    and (if attempt.is_pinned { attempt.passed_over.is_empty() })
    and every image in catalog.runnable(boot.hardware) {
      if image.name == pin
          and (@evidence.failures(boot.machine, image.build()) < 2
            or (follows_success and @is_due(catalog, boot.machine, good_startups, image.build()))) {
        attempt.build == image.build()
      }
    }
}

// A pinned machine's attempt is either marked as pinned or says why not, and never both. The reason
// is true, and is the requirements if it lacks them. No other machine's attempt has either.
spec fn State.accounts_for_pin(self, catalog: Catalog, boot: Boot, attempt: Attempt) -> Bool {
  pin = catalog.pins.image_of(boot.machine)
  skipped = attempt.skipped_pin else return attempt.is_pinned == (pin is not none)
  not attempt.is_pinned and any image in catalog.images {
    image.name == pin and image.build() == skipped.build and match skipped.reason {
      :requirements => not meets_requirements(boot.hardware, image)
      :failing => meets_requirements(boot.hardware, image)
        and @evidence.failures(boot.machine, image.build()) >= 2
    }
  }
}
