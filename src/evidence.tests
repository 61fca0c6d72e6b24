import random

// Returns whether the store would accept a withdrawal for "gpu" that names these machines.
fn is_accepted(witnesses: [MachineId]) -> Bool {
  build = Build { image: "new", revision: 1 }
  since = Moment.epoch()
  var before = Evidence()
  for (machine, component, failures) in [
    ("a", "gpu", 2),
    ("b", "gpu", 2),
    ("c", "gpu", 2),
    ("once", "gpu", 1),
    ("other", "nic", 2),
  ] {
    var record = TrackRecord()
    for _ in 0..failures {
      record = record.after(false, is_trial: false, [component], Tally {})
    }

    before.records.put((machine, build), record)
  }

  var after = copy before
  after.withdrawals.put((build, "gpu"), Withdrawal {
    since,
    witnesses: Set.of(witnesses),
    failing: 3,
    working: 0,
  })

  after.are_withdrawals_witnessed(before)
}

test "a withdrawal can't be saved without three machines that really fail with its component" {
  expect is_accepted(["a", "b", "c"])
  expect not is_accepted(["a", "a", "a"])
  expect not is_accepted(["a", "b", "once"])
  expect not is_accepted(["a", "b", "other"])
}

test "a withdrawal's reason can't be erased" {
  pairing: Pairing = (Build { image: "new", revision: 1 }, "gpu")
  var before = Evidence()
  for machine in [MachineId("a"), "b", "c"] {
    for _ in 0..2 {
      finding = Finding {
        build: pairing.0,
        is_success: false,
        is_trial: false,
        components: ["gpu"],
      }

      before.learn(machine, finding, Tally {}, Moment.epoch())
    }
  }

  var after = copy before
  after.withdrawals.remove(pairing)
  expect not after.are_withdrawals_witnessed(before)
}

// ## After a start

const builds: List<Build> = [
  Build { image: "new", revision: 1 },
  Build { image: "old", revision: 1 },
]

const parts: List<Component> = ["cpu", "gpu", "nic", "usb"]

// One of eight machines, which has most of the parts, fails, succeeds or is forgotten.
fn Evidence.change_at_random(edit self, edit rng: random.Rng) {
  machine: MachineId = "pc{rng.below(8)}"
  if rng.below(20) == 0 { return @retain(machine, Moment.epoch(), _ => false) }

  var components = List<Component>()
  for part in parts {
    if rng.below(5) > 0 { components.push(part) }
  }

  build = builds[rng.below(builds.size)]
  finding = Finding { build, is_success: rng.below(8) == 0, is_trial: false, components }
  @learn(machine, finding, Tally {}, Moment.epoch())
}

fn Evidence.all_typical(self) -> List<List<Component>> {
  builds.flat_map(build => parts.map(part => @other_typical_components((build, part))))
}

test "the same components are typical however far the roster has been filled" (seed: Int) {
  var rng = random.new(seed), evidence = Evidence(), restarted = Evidence()
  evidence.fill_roster(1)
  for _ in 0..120 {
    // The records go on changing between the batches.
    var same_rng = copy rng
    evidence.change_at_random(edit rng)
    restarted.change_at_random(edit same_rng)
    if rng.below(15) == 0 { restarted.roster = Roster() }
    restarted.fill_roster(1 + rng.below(4))
    expect restarted.all_typical() == evidence.all_typical()
  }

  restarted.fill_roster(17)
  expect restarted.has_filled_roster() and restarted.all_typical() == evidence.all_typical()
}
