// Which machines a withdrawal steers, and how long its evidence lasts.
import server/scenarios
import /test/support/catalogs { sample }
import ./helpers {
  fail_lab, failing_lines, hang, image_for, operate, reload, restart, retried, sample_with, send,
  start_well, with_catalog, with_sample_catalog, withdrawal_line,
}

with scenarios

// ## Steering only similar machines

test "three machines with a bad card only steer those that have all that they share" {
  with_sample_catalog(() => {
    fail_lab()
    expect image_for("n1", "s1", "gpu:good board:b") == "desktop-12"
    expect image_for("n2", "s1", "gpu:bad board:b") == "desktop-12"
    expect image_for("n3", "s1", "gpu:bad board:a usb:x") == "desktop-11"
    expect withdrawal_line("cpu:x86-64").ends_with(" machine=a3 with=board:a with=gpu:bad")
  })
}

test "one odd failure doesn't widen a withdrawal, and a second does until it's forgotten" {
  with_sample_catalog(() => {
    fail_lab()
    hang(["d1"], "gpu:good board:d")
    expect image_for("n1", "s1", "gpu:good board:d") == "desktop-12"

    hang(["d2"], "gpu:good board:d")
    expect image_for("n2", "s1", "gpu:other") == "desktop-11"
    expect not withdrawal_line("cpu:x86-64").contains("with=")

    expect operate("FORGET d2") == ["OK"]
    expect image_for("n3", "s1", "gpu:other") == "desktop-12"
  })
}

test "a card that fails on two kinds of board steers it on any board" {
  with_sample_catalog(() => {
    fail_lab()
    hang(["b1", "b2"], "gpu:bad board:b")
    expect image_for("n1", "s1", "gpu:bad board:c") == "desktop-11"
    expect image_for("n2", "s1", "gpu:good board:a") == "desktop-12"
  })
}

test "a board that only two of three failing machines have isn't typical" {
  with_sample_catalog(() => {
    hang(["a1", "a2"], "gpu:bad board:a")
    hang(["b1"], "gpu:bad board:b")
    expect image_for("n1", "s1", "gpu:bad board:c") == "desktop-11"
    expect image_for("n2", "s1", "gpu:good board:a") == "desktop-12"
  })
}

test "a fallback image too is only withdrawn from similar machines" {
  with_sample_catalog(() => {
    hang(["a1", "a2", "a3"], "gpu:bad board:a", startups: 5)
    expect image_for("n1", "s1", "gpu:good board:b", memory_mb: 1024) == "desktop-11"
    expect image_for("n2", "s1", "gpu:bad board:a", memory_mb: 1024) == "desktop-lite"
  })
}

// ## Changed hardware

// c1 is the third to fail with a bad card, and only then does its first startup's UP arrive.
fn delay_first_up(first_hardware: Str) {
  expect send("BOOT c1 s1 unknown {first_hardware}") == "OFFER s1 desktop-12 quiet"
  hang(["c2", "c3"], "gpu:bad")
  expect image_for("c1", "s2", "gpu:bad") == "desktop-12"
  expect image_for("c1", "s3", "gpu:bad") == "desktop-11"

  restart()
  expect send("UP c1 s1") == "NOTED s1"
  expect operate("MACHINE c1")[1] == "attempt startup=s1 image=desktop-12/1 outcome=succeeded"
}

test "a late UP from before a card was fitted doesn't lift the card's withdrawal" {
  with_sample_catalog(() => {
    delay_first_up("4096 cpu:x86-64")
    expect not withdrawal_line("gpu:bad").contains("lifted")
    expect image_for("c1", "s4", "gpu:bad") == "desktop-11"
  })
}

test "a late UP does lift it if only the memory or the components' order has changed" {
  with_sample_catalog(() => {
    delay_first_up("2048 gpu:bad cpu:x86-64")
    expect withdrawal_line("gpu:bad").contains("lifted")
    expect image_for("c1", "s4", "gpu:bad") == "desktop-12"
  })
}

test "failures with a card don't outlast a recovery without it" {
  with_sample_catalog(() => {
    for id in ["a", "b", "c"] {
      hang([id], "gpu:bad", startups: 2)
      _ = start_well(id, ["s3"], "gpu:bad")
    }

    expect send("BOOT n s1 unknown 4096 cpu:x86-64 gpu:bad") == "OFFER s1 desktop-11"
    expect operate("RETRY desktop-12") == retried(3)
    expect start_well("a", ["s4"], "gpu:new") == ["desktop-12"]

    lines = operate("WITHDRAWALS")
    expect lines.size == 3 and lines[..2].all(line => line.contains(" lifted "))
    expect send("BOOT n s2 unknown 4096 cpu:x86-64 gpu:bad") == "OFFER s2 desktop-12 quiet"
  })
}

// ## Going back to an earlier revision

test "a revision isn't withdrawn while it's out of use, and its machines can go back to it" {
  with_sample_catalog(() => {
    sound = List.filled_by(20, n => "w{n}")
    for id in sound { _ = start_well(id, ["first"], "gpu:ok") }
    for id in ["a", "b", "c"] {
      hang([id], "gpu:{id}", startups: 2)
      _ = start_well(id, ["s3"], "gpu:{id}")
    }

    reload(sample().with_revision("desktop-12", 2))
    for id in sound {
      for n in 0..16 { _ = start_well(id, ["s{n}"], "gpu:ok") }
    }

    expect operate("WITHDRAWALS") == ["OK"]
    restart()
    expect operate("WITHDRAWALS") == ["OK"]

    reload(sample())
    for id in sound { expect image_for(id, "back", "gpu:ok") == "desktop-12" }
    expect image_for("a", "back", "gpu:a") == "desktop-11"
  })
}

// p fails on revision 1, which is then out of the catalog for this many good startups.
fn leave_first_revision(startups: Size) {
  hang(["p"], startups: 2)
  _ = start_well("p", ["s3"])
  catalog = sample_with(retry_after: 1000)
  reload(catalog.with_revision("desktop-12", 2))
  for n in 0..startups { _ = start_well("p", ["away-{n}"]) }
  reload(catalog)
}

test "a machine's failures and its wait outlast 15 startups without their revision" {
  with_catalog(sample_with(retry_after: 1000), () => {
    leave_first_revision(startups: 15)
    expect start_well("p", ["back"]) == ["desktop-11"]
    expect failing_lines("p") == ["failing image=desktop-12/1 failures=2 trial_in=983"]
  })
}

test "a machine whose record has gone is new to that revision" {
  with_catalog(sample_with(retry_after: 1000), () => {
    leave_first_revision(startups: 16)
    expect start_well("p", ["back"]) == ["desktop-12"]
    expect failing_lines("p") == []
  })
}
