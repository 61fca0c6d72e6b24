import random
import ./catalog { Image }

const new = Image { name: "new", min_memory_mb: 2048 }
const stable = Image { name: "stable", min_memory_mb: 1024 }
const safe = Image { name: "safe", min_memory_mb: 512 }

fn state_with_filled_roster() -> State {
  var state = State {}
  state.fill_roster(1)
  state
}

// A server with no network and no disk.
type School {
  state: State = state_with_filled_roster(),
  catalog: Catalog = Catalog { images: [new, stable, safe] },
  now: Moment = Moment.epoch(),
  startups: Int = 0,
}

fn School.send(edit self, line: Str) -> Text {
  request = protocol.parse(line) else panic("it's a request")
  @state.handle(@catalog, request, @now).reply.line(request.startup()).trim_end()
}

// Starts a machine that never reports back, and returns the image that it was offered.
fn School.start(edit self, machine: Str, components: Str = "") -> Text {
  @startups += 1
  reply = @send("BOOT {machine} n{@startups} unknown 4096 {components}")
  reply.words().get(2) else panic("it's an offer")
}

// The same, for a machine that reaches the desktop.
fn School.succeed(edit self, machine: Str, components: Str = "") -> Text {
  image = @start(machine, components)
  expect @send("UP {machine} n{@startups}") == "NOTED n{@startups}"
  image
}

fn School.start_repeatedly(edit self, times: Size, machine: Str, components: Str = "") -> Text {
  var images = List<Text>()
  for _ in 0..times { images.push(@start(machine, components)) }

  images.join(" ")
}

fn School.attempts(self, machine: MachineId) -> List<Attempt> {
  @state.machines.get(machine)?.attempts else []
}

// ## Attempts

test "retransmissions are one attempt, even if they arrive during a later startup" {
  var school = School {}
  for startup in ["s1", "s1", "s2", "s1", "s2"] {
    expect school.send("BOOT a {startup} unknown 4096") == "OFFER {startup} new"
  }

  expect school.attempts("a").map(attempt => attempt.startup) == ["s1", "s2"]
}

test "two machines can use the same startup id" {
  var school = School {}
  expect school.send("BOOT a s1 unknown 4096") == "OFFER s1 new"
  expect school.send("BOOT b s1 unknown 512") == "OFFER s1 safe"
}

test "a retransmission never gets another image, or one that no longer fits" {
  var school = School {}
  expect school.send("BOOT a s1 unknown 1024") == "OFFER s1 stable"
  expect school.send("BOOT a s1 unknown 4096") == "OFFER s1 stable"
  expect school.send("BOOT a s1 unknown 512") == "STALE s1"

  school.catalog = Catalog { images: [Image { ..stable, requires: ["cpu:pae"] }, safe] }
  expect school.send("BOOT a s1 unknown 1024") == "STALE s1"
  expect school.send("BOOT a s2 unknown 1024") == "OFFER s2 safe"
}

test "a machine's latest 16 attempts are kept" {
  var school = School {}
  for n in 1..=20 { _ = school.send("BOOT a s{n} unknown 4096") }

  expect school.attempts("a").size == 16 and school.attempts("a")[0].startup == "s5"
}

test "an attempt ends by an UP, by the next startup's report, or in silence" {
  var school = School {}
  _ = school.send("BOOT a s1 unknown 4096")
  expect school.send("UP a s1") == "NOTED s1"
  _ = school.send("BOOT a s2 failed:s1 4096")  // The first report stands.
  _ = school.send("BOOT a s3 ok:s2 4096")
  _ = school.send("BOOT a s4 ok:s2 4096")  // This isn't about s3.
  _ = school.send("BOOT a s5 failed:s4 4096")
  expect school.attempts("a").map(attempt => attempt.outcome)
    == [:succeeded, :succeeded, :silent, :failed, :pending]
}

test "a machine can only confirm a startup of its own" {
  var school = School {}
  _ = school.send("BOOT a s1 unknown 4096")
  expect school.send("UP a s2") == "UNKNOWN s2"
  expect school.send("UP b s1") == "UNKNOWN s1"
  expect school.attempts("a")[0].outcome is :pending
}

// ## Falling back

test "a machine falls back after two failures, and at the end takes the images in turn" {
  var school = School {}
  expect school.start_repeatedly(6, "a") == "new new stable stable safe safe"
  expect school.start_repeatedly(4, "a") == "safe stable new safe"
  expect school.succeed("a") == "stable"
  expect school.start("a") == "stable"
}

test "a machine falls back to an image that failed many times before its repair" {
  var school = School { catalog: Catalog { images: [new, safe] } }
  _ = school.start_repeatedly(200, "a")
  school.catalog = Catalog { images: [Image { ..new, revision: 2 }, safe] }
  expect school.start_repeatedly(4, "a") == "new new new safe"
}

// Changing images isn't enough, since two that hang could take turns for ever.
test "whatever has failed before, a machine soon gets the one image that works" (seed: Int) {
  var rng = random.new(seed)
  var images = List.filled_by(2 + rng.below(4), n => Image { ..safe, name: "image{n}" })
  var school = School { catalog: Catalog { images } }
  for _ in 0..rng.below(12) {
    match rng.below(4) {
      0 => _ = school.start_repeatedly(rng.below(60), "a", "gpu")
      1 => for id in ["b", "c", "d"] { _ = school.start_repeatedly(rng.below(6), id, "gpu") }
      2 => _ = school.succeed("a", "gpu")
      else => {
        images[rng.below(images.size)].revision += 1
        school.catalog = Catalog { images }
      }
    }
  }

  // That's two tries of each image, and then one more turn of each.
  offers = school.start_repeatedly(3 * images.size, "a", "gpu")
  for image in images { expect offers.words().has(image.name) }
}

test "a fallback skips an image whose requirements the machine lacks" {
  var school = School {
    catalog: Catalog { images: [new, Image { ..stable, requires: ["bios"] }, safe] },
  }

  expect school.start_repeatedly(7, "a") == "new new safe safe safe new safe"
}

test "failures only add up while they're in a row" {
  var school = School {}
  for _ in 0..3 {
    expect school.start("a") == "new" and school.succeed("a") == "new"
  }
}

test "a failure counts once, however often it's reported" {
  var school = School {}
  _ = school.send("BOOT a s1 unknown 4096")
  for _ in 0..5 {
    expect school.send("BOOT a s2 failed:s1 4096") == "OFFER s2 new"
  }
}

test "a silent attempt doesn't count again when its failure is reported late" {
  var school = School {}
  _ = school.start("a")
  _ = school.succeed("a")
  _ = school.start("a")
  expect school.send("BOOT a s4 failed:n1 4096") == "OFFER s4 new"
}

test "a success that's reported late still counts" {
  var school = School {}
  expect school.start_repeatedly(3, "a") == "new new stable"
  expect school.send("UP a n2") == "NOTED n2"
  expect school.start("a") == "new"
}

test "a late success doesn't count once the components have changed, even if they change back" {
  var school = School {}
  _ = school.start("a", "gpu")
  _ = school.start("a", each("gpu nic", "", "nic"))
  expect school.start("a", "gpu") == "stable"

  _ = school.send(each("UP a n1", "BOOT a s4 ok:n1 4096 gpu"))
  expect school.attempts("a")[0].outcome is :succeeded
  expect school.state.evidence.record("a", new.build()).failures == 2
}

test "an ok that comes with new components counts, for the old ones" {
  var school = School {}
  expect school.start_repeatedly(2, "a", "nic") == "new new"
  expect school.send("BOOT a s3 ok:n2 4096 gpu") == "OFFER s3 new"
  record = school.state.evidence.record("a", new.build())
  expect record.works_with("nic") and not record.works_with("gpu")
}

test "a copy of an old success doesn't hide later failures" {
  var school = School {}
  _ = school.succeed("a")
  _ = school.start_repeatedly(2, "a")
  expect school.send("UP a n1") == "NOTED n1"
  expect school.send("BOOT a s4 ok:n1 4096") == "OFFER s4 stable"
}

test "a new revision of an image gets a fresh start" {
  var school = School {}
  expect school.start_repeatedly(3, "a") == "new new stable"
  school.catalog = Catalog { images: [Image { ..new, revision: 2 }, stable] }
  expect school.start("a") == "new"
}

// ## Steering

// Each machine tries the newest image until it gives up, all before the others' failures count.
fn School.fail_together(edit self, ids: [Str], components: Str) {
  for id in ids { expect @start_repeatedly(2, id, components) == "new new" }
  for id in ids { expect @succeed(id, components) == "stable" }
}

fn School.withdrawal(self, component: names.Component) -> evidence.Withdrawal? {
  @state.evidence.withdrawals.get((new.build(), component))
}

test "three failing machines steer the others that share their component" {
  var school = School {}
  school.fail_together(["a"], "gpu nic:1")
  school.fail_together(["b"], "gpu nic:2")
  expect school.start("early", "gpu") == "new"

  school.fail_together(["c"], "nic:2 gpu")
  expect school.start("similar", "gpu nic:9") == "stable"
  expect school.start("different", "nic:2") == "new"
  expect school.withdrawal("gpu")?.witnesses.keys() == ["a", "b", "c"]
}

test "one machine gets nothing withdrawn, however often it fails and whatever it claims to have" {
  var school = School {}
  for n in 0..100 {
    _ = school.start(if n % 2 == 0 { "bad" } else { "BAD" }, "gpu gpu GPU usb:{n}")
  }

  expect school.state.evidence.withdrawals.size() == 0
  expect school.start("good", "gpu") == "new"
}

test "nor does one whose id changes at every startup" {
  var school = School {}
  for n in 1..20 {
    expect school.send("BOOT id{n} s{n} failed:s{n - 1} 4096 gpu") == "OFFER s{n} new"
  }
}

test "one power cut in a whole lab gets nothing withdrawn" {
  var school = School {}
  for _ in 0..2 {
    for n in 0..30 { expect school.start("pc{n}", "gpu") == "new" }
  }
}

test "a component isn't blamed while the image works on as many machines that have it" {
  var school = School {}
  for id in ["x", "y", "z"] { _ = school.succeed(id, "nic") }
  school.fail_together(["a", "b", "c"], "gpu nic")
  expect school.withdrawal("nic") is none
  expect school.start("other", "nic") == "new"
  expect school.start("similar", "gpu nic") == "stable"
}

test "a withdrawal names ten of its machines, and counts them all" {
  var school = School {}
  for n in 0..11 { _ = school.succeed("good{n}", "gpu") }
  for n in 0..12 { school.fail_together(["bad{n}"], "gpu") }

  withdrawal = school.withdrawal("gpu") else panic("the failing machines are the majority")
  expect withdrawal.failing == 12 and withdrawal.working == 11
  expect withdrawal.witnesses.size == 10 and withdrawal.witnesses.all(id => id.starts_with("bad"))
}

test "a machine keeps a withdrawn image that works for it, unless the component is new to it" {
  var school = School {}
  _ = school.succeed("lucky", "gpu")
  _ = school.succeed("upgraded", "nic")
  school.fail_together(["a", "b", "c"], "gpu")
  expect school.start_repeatedly(3, "lucky", "gpu") == "new new stable"
  expect school.start("upgraded", "nic gpu") == "stable"
}

test "a withdrawn image is still offered to a machine that can run nothing else" {
  var school = School {
    catalog: Catalog { images: [new, Image { ..stable, incompatible: ["uefi"] }] },
  }

  school.fail_together(["a", "b", "c"], "gpu")
  expect school.start("modern", "gpu uefi") == "new"
}

test "a withdrawal is lifted when its evidence no longer stands, and its record is kept" {
  var school = School {}
  school.fail_together(["a", "b", "c"], "gpu")
  school.now += 1m
  expect school.send("UP a n2") == "NOTED n2"
  expect school.start("similar", "gpu") == "new"
  expect school.withdrawal("gpu")?.lifted == school.now
}

test "an attempt records why it wasn't given a better image" {
  var school = School {}
  school.fail_together(["a", "b", "c"], "gpu")
  expect school.start_repeatedly(3, "d", "gpu") == "stable stable safe"
  expect school.attempts("a")[0].passed_over == []
  expect school.attempts("d")[2].passed_over
    == [:withdrawn(new.build(), "gpu"), :failed_here(stable.build())]
}

test "the reason is a withdrawal that steered the machine, and not just one for its component" {
  var school = School {}
  school.fail_together(["a", "b", "c"], "nic board gpu")
  school.fail_together(["d", "e"], "gpu")
  expect school.withdrawal("nic") is not none

  expect school.start("similar", "nic gpu") == "stable"
  expect school.attempts("similar")[0].passed_over == [:withdrawn(new.build(), "gpu")]
}

test "a withdrawal reaches fewer machines once an odd one recovers" {
  var school = School {}
  school.fail_together(["a", "b", "c"], "cpu gpu")
  for id in ["d", "e"] { school.fail_together([id], "cpu") }
  expect school.start("before", "cpu") == "stable"

  expect school.send("UP d n10") == "NOTED n10"
  expect school.start("after", "cpu") == "new"
}

// ## Forgetting

test "forgetting a working machine can leave the failing ones in the majority" {
  var school = School {}
  for id in ["x", "y", "z"] { _ = school.succeed(id, "gpu") }
  school.fail_together(["a", "b", "c"], "gpu")
  expect school.withdrawal("gpu") is none

  expect school.state.forget("x", school.now)
  expect school.withdrawal("gpu")?.witnesses.keys() == ["a", "b", "c"]
  expect school.start("similar", "gpu") == "stable"
}

test "failures are remembered while an image is briefly out of the catalog" {
  var school = School {}
  school.fail_together(["a", "b", "c"], "gpu")
  school.catalog = Catalog { images: [stable] }
  _ = school.succeed("a", "gpu")
  school.catalog = Catalog { images: [new, stable] }
  for _ in 0..20 { expect school.succeed("a", "gpu") == "stable" }

  expect school.start("similar", "gpu") == "stable"
}

test "old failures are remembered too while an image is briefly out of the catalog" {
  var school = School {}
  school.fail_together(["a", "b", "c"], "gpu")
  for _ in 0..20 { expect school.succeed("a", "gpu") == "stable" }

  school.catalog = Catalog { images: [stable] }
  _ = school.succeed("a", "gpu")
  school.catalog = Catalog { images: [new, stable] }
  expect school.start("similar", "gpu") == "stable"
  expect school.start("a", "gpu") == "stable"
}

test "nothing that's known of an image is lost while it's away for up to 15 startups" (seed: Int) {
  var rng = random.new(seed), school = School {}
  ids: List<MachineId> = ["a", "b", "c", "d"]
  images = [new, stable, safe]
  for _ in 0..4 {
    // Each machine settles on an image, for a short or a long time.
    for id in ids {
      _ = school.start_repeatedly(rng.below(5), id, "gpu")
      for _ in 0..=rng.below(24) { _ = school.succeed(id, "gpu") }
    }

    before = copy school.state.evidence
    away = images[rng.below(images.size)].build()
    school.catalog = Catalog { images: images.filter(image => image.build() != away) }
    for id in ids { _ = school.start_repeatedly(rng.below(16), id, "gpu") }

    school.catalog = Catalog { images: copy images[..] }
    after = school.state.evidence
    for id in ids { expect after.record(id, away) == before.record(id, away) }
    expect after.withdrawals.get((away, "gpu")) == before.withdrawals.get((away, "gpu"))
  }
}

test "a retired image's records go once the machine has started 16 times without it" {
  var school = School {}
  school.fail_together(["a", "b", "c"], "gpu")
  school.catalog = Catalog { images: [stable] }
  for _ in 0..15 { _ = school.succeed("a", "gpu") }
  expect school.state.evidence.record("a", new.build()).failures == 2

  _ = school.succeed("a", "gpu")
  expect school.state.evidence.record("a", new.build()).failures == 0
  expect school.withdrawal("gpu")?.lifted is not none
}

fn School.withdrawals_in_force(self) -> Set<Pairing> {
  rows = @state.evidence.withdrawals.all().to_list()
  Set.of(rows.filter(((_, row)) => row.lifted is none).map(((pairing, _)) => pairing))
}

test "good startups on a new revision get nothing withdrawn, whoever is switched off" (seed: Int) {
  var rng = random.new(seed), school = School {}
  parts = List.filled_by(12, _ => "cpu gpu:{rng.below(2)} nic:{rng.below(3)}")
  for n, components in parts {
    _ = school.succeed("pc{n}", components)
    _ = school.start_repeatedly(rng.below(3), "pc{n}", components)
    if rng.below(4) > 0 { _ = school.start("pc{n}", components) }
  }

  // Their first startups end the attempts that were waiting.
  school.catalog = Catalog { images: [Image { ..new, revision: 2 }, safe] }
  for n, components in parts { _ = school.succeed("pc{n}", components) }

  switched_on = List.filled_by(parts.size, n => n).filter(_ => rng.below(3) > 0)
  for _ in 0..20 {
    for n in switched_on {
      before = school.withdrawals_in_force()
      _ = school.succeed("pc{n}", parts[n])
      expect before.has_all(school.withdrawals_in_force())
    }
  }
}

test "an old success stays while a withdrawal would follow, and goes at a startup once none would" {
  var school = School {}
  for id in ["w", "x", "y", "z"] { _ = school.succeed(id, "gpu") }
  school.fail_together(["a", "b", "c"], "gpu")
  school.catalog = Catalog { images: [stable] }
  for id in ["w", "x"] {
    for _ in 0..20 { _ = school.succeed(id, "gpu") }
  }

  expect school.state.evidence.builds_of("w") == [stable.build()]
  expect school.state.forget("a", school.now)
  expect school.state.evidence.builds_of("x") == [new.build(), stable.build()]

  _ = school.succeed("x", "gpu")
  expect school.state.evidence.builds_of("x") == [stable.build()]
  expect school.withdrawal("gpu") is none
}

test "an old success goes if the withdrawal is in force already" {
  var school = School {}
  _ = school.succeed("x", "gpu")
  school.fail_together(["a", "b", "c"], "gpu")
  school.catalog = Catalog { images: [stable] }
  for _ in 0..16 { _ = school.succeed("x", "gpu") }

  expect school.state.evidence.builds_of("x") == [stable.build()]
}
