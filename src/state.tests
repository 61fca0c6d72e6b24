import ./catalog { Image }

const new = Image { name: "new", min_memory_mb: 2048 }
const stable = Image { name: "stable", min_memory_mb: 1024 }
const safe = Image { name: "safe", min_memory_mb: 512 }

// A server with no network and no disk.
type School {
  state: State = State {},
  catalog: Catalog = Catalog { images: [new, stable, safe] },
  now: Moment = Moment.epoch(),
}

fn School.send(edit self, line: Str) -> Text {
  request = protocol.parse(line) else panic("it's a request")
  @state.handle(@catalog, request, @now).line(request.startup()).trim_end()
}

fn School.attempts(self, machine: MachineId) -> List<Attempt> {
  @state.machines.get(machine)?.attempts else []
}

test "retransmissions are one attempt, even if they arrive during a later startup" {
  var school = School {}
  for startup in ["s1", "s1", "s2", "s1", "s2"] {
    expect school.send("BOOT a {startup} unknown 4096") == "OFFER {startup} new"
  }

  expect school.attempts("a").map(attempt => attempt.startup) == ["s1", "s2"]
}

test "two machines can use the same startup id" {
  var school = School {}
  expect school.send("BOOT a s1 unknown 4096") == "OFFER s1 new"
  expect school.send("BOOT b s1 unknown 512") == "OFFER s1 safe"
}

test "a retransmission never gets another image, or one that no longer fits" {
  var school = School {}
  expect school.send("BOOT a s1 unknown 1024") == "OFFER s1 stable"
  expect school.send("BOOT a s1 unknown 4096") == "OFFER s1 stable"
  expect school.send("BOOT a s1 unknown 512") == "STALE s1"

  school.catalog = Catalog { images: [Image { ..stable, requires: ["cpu:pae"] }, safe] }
  expect school.send("BOOT a s1 unknown 1024") == "STALE s1"
  expect school.send("BOOT a s2 unknown 1024") == "OFFER s2 safe"
}

test "a machine's latest 16 attempts are kept" {
  var school = School {}
  for n in 1..=20 { _ = school.send("BOOT a s{n} unknown 4096") }

  expect school.attempts("a").size == 16 and school.attempts("a")[0].startup == "s5"
}

test "an attempt ends by an UP, by the next startup's report, or in silence" {
  var school = School {}
  _ = school.send("BOOT a s1 unknown 4096")
  expect school.send("UP a s1") == "NOTED s1"
  _ = school.send("BOOT a s2 failed:s1 4096")  // The first report stands.
  _ = school.send("BOOT a s3 ok:s2 4096")
  _ = school.send("BOOT a s4 ok:s2 4096")  // This isn't about s3.
  _ = school.send("BOOT a s5 failed:s4 4096")
  expect school.attempts("a").map(attempt => attempt.outcome)
    == [:succeeded, :succeeded, :silent, :failed, :pending]
}

test "a machine can only confirm a startup of its own" {
  var school = School {}
  _ = school.send("BOOT a s1 unknown 4096")
  expect school.send("UP a s2") == "UNKNOWN s2"
  expect school.send("UP b s1") == "UNKNOWN s1"
  expect school.attempts("a")[0].outcome is :pending
}
