// What the operator's commands do to the saved data, and work out from it.
part of state

// For a machine that has been repaired or retired. Returns false if there's no such machine.
pub fn State.forget(edit self, id: MachineId, now: Moment) -> Bool {
  claim result == ((old @machines).row(id) is not none) and @machines.row(id) is none
  claim if result {
    every build: Build { @evidence.failures(id, build) == 0 }
  }

  claim @changes_only(old self, id) and @evidence.stays_sound(old @evidence)

  if not @machines.has(id) { return false }
  @machines.remove(id)
  @evidence.retain(id, now, _ => false)
  true
}

// Makes the build due on the machines that are failing on it, or on just those whose latest failure
// there was with the component. Returns how many there are.
pub fn State.retry(edit self, build: Build, component: Component?) -> Int {
  // **RETRY** changes no attempt, failure, standing or withdrawal.
  claim identical(self, State { ..old self, retries: @retries })

  machines = @evidence.count_failing(build, component)
  if machines > 0 { @retries.add(build, component) }
  machines
}

// There's one for each listed build that the machine is failing on, in the catalog's order.
pub fn State.countdowns(
  self,
  catalog: Catalog,
  id: MachineId,
  machine: Machine,
) -> List<Countdown> {
  catalog.images.filter_map(image => {
    build = image.build()
    record = @evidence.record(id, build)
    if record.verdict is not :failing { return none }
    tally = @tally(machine, build, record.components)
    trial_in = trials.trial_in(record, tally, catalog.retry_after)
    Countdown { build, failures: record.failures, trial_in }
  })
}
