// When a machine gets its pinned image, and what is shown when it doesn't.
import tasks
import server/scenarios { checkpoint, set_disk_fault }
import /test/support/catalogs { Pin, sample }
import ./helpers {
  boot, expect_trial, fail_lab, failing_lines, hang, image_for, latest_attempt, machine_lines,
  operate, pin, reload, restart, retried, sample_pinning, sample_with, send, start_well,
  with_catalog, with_sample_catalog, withdrawal_line,
}

with scenarios

test "a pinned machine gets its image from its first startup, and after a FORGET" {
  with_catalog(sample_pinning([pin("desktop-11", ["p"])]), () => {
    for _ in 0..2 {
      expect send("BOOT p s1 unknown 4096 cpu:x86-64") == "OFFER s1 desktop-11"
    }

    expect send("BOOT q s1 unknown 4096 cpu:x86-64") == "OFFER s1 desktop-12 quiet"
    expect operate("MACHINES") == [
      "machine id=p image=desktop-11/1 outcome=pending pinned=yes",
      "machine id=q image=desktop-12/1 outcome=pending",
      "OK",
    ]

    expect operate("FORGET p") == ["OK"]
    expect send("BOOT p s2 unknown 4096 cpu:x86-64") == "OFFER s2 desktop-11"
  })
}

test "a pinned image has its usual options, and is marked even if it's the usual choice" {
  pins = [pin("desktop-lite", ["lab1-07"]), pin("desktop-12", ["lab1-08"])]
  with_catalog(sample_pinning(pins), () => {
    hardware = "4096 cpu:x86-64 pci:10de:0a65 pci:14e4:4312"
    expect send("BOOT LAB1-07 s1 unknown {hardware}") == "OFFER s1 desktop-lite nomodeset b43.pio=1"
    expect send("BOOT lab1-08 s1 unknown {hardware}")
      == "OFFER s1 desktop-12 quiet nouveau.noaccel=1 b43.pio=1"
    expect latest_attempt("lab1-08")
      == "attempt startup=s1 image=desktop-12/1 outcome=pending pinned=yes"
  })
}

test "a pin only applies to new startups, and their mark outlasts it" {
  with_sample_catalog(() => {
    expect send("BOOT p s1 unknown 4096 cpu:x86-64") == "OFFER s1 desktop-12 quiet"
    reload(sample_pinning([pin("desktop-11", ["p"])]))
    expect send("BOOT p s1 unknown 4096 cpu:x86-64") == "OFFER s1 desktop-12 quiet"
    expect send("BOOT p s2 ok:s1 4096 cpu:x86-64") == "OFFER s2 desktop-11"

    reload(sample())
    restart()
    expect send("BOOT p s2 ok:s1 4096 cpu:x86-64") == "OFFER s2 desktop-11"
    expect send("BOOT p s3 ok:s2 4096 cpu:x86-64") == "OFFER s3 desktop-12 quiet"
    expect machine_lines("p", "attempt") == [
      "attempt startup=s1 image=desktop-12/1 outcome=succeeded",
      "attempt startup=s2 image=desktop-11/1 outcome=succeeded pinned=yes",
      "attempt startup=s3 image=desktop-12/1 outcome=pending",
    ]
  })
}

test "no withdrawal steers a pinned machine, and its successes help to lift them" {
  with_catalog(sample_pinning([pin("desktop-12", ["m1", "m2", "m3"])]), () => {
    for id in ["a1", "a2", "a3"] {
      hang([id], "gpu:bad", startups: 2)
      _ = start_well(id, ["s3"], "gpu:bad")
    }

    expect start_well("n", ["s1"], "gpu:bad") == ["desktop-11"]
    for id in ["m1", "m2"] { expect start_well(id, ["s1"], "gpu:bad") == ["desktop-12"] }
    expect start_well("n", ["s2"], "gpu:bad") == ["desktop-11"]

    expect start_well("m3", ["s1"], "gpu:bad") == ["desktop-12"]
    expect ["gpu:bad", "cpu:x86-64"].all(part => withdrawal_line(part).contains("lifted"))
    expect image_for("n", "s3", "gpu:bad") == "desktop-12"
  })
}

test "a trial of another image waits until the pin is gone, and good startups count meanwhile" {
  with_catalog(sample_with(retry_after: 1), () => {
    hang(["p"], startups: 2)
    reload(sample_pinning([pin("desktop-11", ["p"])], retry_after: 1))
    for startup in ["s3", "s4", "s5"] {
      expect start_well("p", [startup]) == ["desktop-11"]
      expect latest_attempt("p").ends_with(" outcome=succeeded pinned=yes")
    }

    expect failing_lines("p") == ["failing image=desktop-12/1 failures=2 trial_in=0"]
    reload(sample_with(retry_after: 1))
    expect_trial("p", "s6", "desktop-12")
  })
}

test "a pin follows its image to a new revision" {
  catalog = sample_pinning([pin("desktop-11", ["p"])])
  with_catalog(catalog, () => {
    _ = start_well("p", ["s1"])
    reload(catalog.with_revision("desktop-11", 2))
    _ = image_for("p", "s2")
    expect operate("MACHINES")
      == ["machine id=p image=desktop-11/2 outcome=pending pinned=yes", "OK"]
  })
}

test "a reload with a mistake in its pins leaves the old ones in force" {
  with_catalog(sample_pinning([pin("desktop-11", ["p"])]), () => {
    mistakes: List<List<Pin>> = [
      [pin("desktop-9", ["p"])],
      [pin("desktop-lite", ["LAB1-07"])],
      [pin("desktop-lite", ["lab1-*"])],
      [pin("desktop-lite", ["p", "p"])],
      [pin("desktop-lite", ["p"]), pin("desktop-12", ["p"])],
    ]
    since = checkpoint()
    for n, pins in mistakes {
      reload(sample_pinning(pins))
      expect start_well("p", ["s{n}"]) == ["desktop-11"]
    }

    expect since.was_logged("has a pin for an image that it doesn't list")
    expect since.was_logged("must be 1 to 64 lower-case letters")
    expect since.was_logged("names a machine twice")

    reload(sample())
    expect image_for("p", "last") == "desktop-12"
  })
}

test "a machine that lacks its pinned image's requirements gets what it would without the pin" {
  with_catalog(sample_pinning([pin("desktop-12", ["p"])]), () => {
    expect start_well("p", ["s1"], memory_mb: 2047) == ["desktop-11"]
    expect start_well("p", ["s2"], "pci:1039:6351") == ["desktop-11"]
    expect send("BOOT p s3 unknown 128 cpu:x86-64") == "NONE s3"
    expect image_for("p", "s4") == "desktop-12"
    expect machine_lines("p", "attempt") == [
      "attempt startup=s1 image=desktop-11/1 outcome=succeeded pin_skipped=desktop-12/1,requirements",
      "attempt startup=s2 image=desktop-11/1 outcome=succeeded pin_skipped=desktop-12/1,requirements",
      "attempt startup=s3 outcome=nothing_fits pin_skipped=desktop-12/1,requirements",
      "attempt startup=s4 image=desktop-12/1 outcome=pending pinned=yes",
    ]
  })
}

test "a machine leaves a pinned image that keeps failing, and at the end takes them in turn" {
  with_catalog(sample_pinning([pin("desktop-11", ["p"])]), () => {
    hang(["p"], startups: 9)
    skipped = "pin_skipped=desktop-11/1,failing"
    expect machine_lines("p", "attempt") == [
      "attempt startup=s1 image=desktop-11/1 outcome=silent pinned=yes",
      "attempt startup=s2 image=desktop-11/1 outcome=silent pinned=yes",
      "attempt startup=s3 image=desktop-12/1 outcome=silent {skipped}",
      "attempt startup=s4 image=desktop-12/1 outcome=silent {skipped}",
      "attempt startup=s5 image=desktop-lite/1 outcome=silent {skipped} failed_here=desktop-12/1 failed_here=desktop-11/1",
      "attempt startup=s6 image=desktop-lite/1 outcome=silent {skipped} failed_here=desktop-12/1 failed_here=desktop-11/1",
      "attempt startup=s7 image=desktop-lite/1 outcome=silent {skipped} failed_here=desktop-12/1 failed_here=desktop-11/1",
      "attempt startup=s8 image=desktop-11/1 outcome=silent pinned=yes",
      "attempt startup=s9 image=desktop-12/1 outcome=pending {skipped}",
    ]
  })
}

test "a machine returns to its pinned image by a trial, even from a more wanted one" {
  with_catalog(sample_pinning([pin("desktop-11", ["p"])], retry_after: 1), () => {
    hang(["p"])
    expect start_well("p", ["s4"]) == ["desktop-12"]
    expect_trial("p", "s5", "desktop-11", is_pinned: true)

    // That trial hangs, which doubles the wait.
    expect start_well("p", ["s6", "s7"]) == ["desktop-12", "desktop-12"]
    expect_trial("p", "s8", "desktop-11", is_pinned: true)
    expect start_well("p", ["s8", "s9"]) == ["desktop-11", "desktop-11"]
    expect latest_attempt("p").ends_with(" outcome=succeeded pinned=yes")
  })
}

test "a new pin doesn't excuse earlier failures, but its image's trial comes before another's" {
  with_catalog(sample_with(retry_after: none), () => {
    hang(["p"], startups: 4)
    reload(sample_pinning([pin("desktop-11", ["p"])], retry_after: none))
    expect start_well("p", ["s5", "s6"]) == ["desktop-lite", "desktop-lite"]

    _ = operate("RETRY desktop-12\nRETRY desktop-11")
    expect_trial("p", "s7", "desktop-11", is_pinned: true)
    expect start_well("p", ["s8"]) == ["desktop-lite"]
    expect image_for("p", "s9") == "desktop-12"
    expect latest_attempt("p")
      == "attempt startup=s9 image=desktop-12/1 outcome=pending trial=yes pin_skipped=desktop-11/1,failing"
  })
}

fn skips_logged(since: scenarios.Checkpoint) -> List<Text> {
  since.log_lines().filter(line => line.contains("pin_skipped"))
}

test "a pin that gives way to failures says so once, and that outlasts the pin and a restart" {
  with_catalog(sample_pinning([pin("desktop-11", ["p"])]), () => {
    since = checkpoint()
    hang(["p"], startups: 2)
    replies = tasks.map_index(3, i => send("BOOT p s3 unknown 4096 cpu:x86-64", socket: "copy-{i}"))
    expect replies.all(reply => reply == "OFFER s3 desktop-12 quiet")
    expect operate("MACHINES")[0]
      == "machine id=p image=desktop-12/1 outcome=pending pin_skipped=desktop-11/1,failing"

    reload(sample())
    restart()
    expect send("BOOT p s4 ok:s3 4096 cpu:x86-64") == "OFFER s4 desktop-12 quiet"
    expect machine_lines("p", "attempt").filter(line => line.contains("pin_skipped")) == [
      "attempt startup=s3 image=desktop-12/1 outcome=succeeded pin_skipped=desktop-11/1,failing",
    ]
    expect skips_logged(since) == ["pin_skipped machine=p image=desktop-11/1 reason=failing"]
  })
}

test "a pin that gives way to requirements says so, even if nothing fits" {
  with_catalog(sample_pinning([pin("desktop-12", ["p", "q"])]), () => {
    since = checkpoint()
    expect send("BOOT p s1 unknown 2047 cpu:x86-64") == "OFFER s1 desktop-11"
    expect send("BOOT q s1 unknown 255 cpu:x86-64") == "NONE s1"
    expect operate("MACHINES") == [
      "machine id=p image=desktop-11/1 outcome=pending pin_skipped=desktop-12/1,requirements",
      "machine id=q outcome=nothing_fits pin_skipped=desktop-12/1,requirements",
      "OK",
    ]
    expect skips_logged(since) == [
      "pin_skipped machine=p image=desktop-12/1 reason=requirements",
      "pin_skipped machine=q image=desktop-12/1 reason=requirements",
    ]
  })
}

test "a skipped pin is shown after a trial's mark, and before the other reasons" {
  with_sample_catalog(() => {
    hang(["p"], startups: 4)
    expect start_well("p", ["s5"]) == ["desktop-lite"]
    reload(sample_pinning([pin("desktop-11", ["p"])]))
    expect start_well("p", ["s6"]) == ["desktop-lite"]
    expect latest_attempt("p")
      == "attempt startup=s6 image=desktop-lite/1 outcome=succeeded pin_skipped=desktop-11/1,failing"
        + " failed_here=desktop-12/1 failed_here=desktop-11/1"

    expect operate("RETRY desktop-12") == retried(1)
    expect image_for("p", "s7") == "desktop-12"
    expect operate("MACHINES")[0]
      == "machine id=p image=desktop-12/1 outcome=pending trial=yes pin_skipped=desktop-11/1,failing"
  })
}

test "a skipped pin isn't logged until its attempt has been saved" {
  with_catalog(sample_pinning([pin("desktop-12", ["p"])]), () => {
    since = checkpoint()
    set_disk_fault(:full)
    expect send("BOOT p s1 unknown 255") == "LATER s1"
    expect skips_logged(since) == []

    set_disk_fault(:ok)
    expect send("BOOT p s1 unknown 255") == "NONE s1"
    expect skips_logged(since).size == 1
  })
}

test "pinned machines that fail at the same time get the image withdrawn from the others" {
  with_catalog(sample_pinning([pin("desktop-12", ["a1", "a2", "a3"])]), () => {
    simulate(only: [], () => fail_lab("gpu"))
    expect boot("d", "s1", "gpu") == "OFFER s1 desktop-11"
  })
}
