// How a machine gets back to an image that it's failing on.
import server/scenarios { checkpoint, set_disk_fault }
import ./helpers {
  expect_trial, failing_lines, hang, image_for, latest_attempt, operate, reload, restart, retried,
  sample_with, send, start_well, with_catalog, with_sample_catalog, withdrawal_line,
}

with scenarios

// ## Trials

test "a good startup counts once toward a trial, however often it's repeated" {
  with_catalog(sample_with(retry_after: 2), () => {
    hang(["p"], startups: 2)
    for _ in 0..3 {
      expect start_well("p", ["s3"]) == ["desktop-11"]
      expect operate("MACHINE p")[4..] == ["failing image=desktop-12/1 failures=2 trial_in=1", "OK"]
    }

    expect send("BOOT p s4 ok:s3 4096 cpu:x86-64") == "OFFER s4 desktop-11"
    expect failing_lines("p") == ["failing image=desktop-12/1 failures=2 trial_in=1"]
  })
}

test "a late success is a good startup, unless it had no image or the components have changed" {
  with_sample_catalog(() => {
    hang(["p"])
    expect image_for("p", "s4", "gpu:new") == "desktop-11"
    expect send("BOOT p s5 unknown 128 cpu:x86-64 gpu:new") == "NONE s5"
    for startup in ["s3", "s5"] { expect send("UP p {startup}") == "NOTED {startup}" }
    expect failing_lines("p") == [
      "failing image=desktop-12/1 failures=2 trial_in=5",
      "failing image=desktop-11/1 failures=2 trial_in=5",
    ]

    expect send("UP p s4") == "NOTED s4"
    expect failing_lines("p") == ["failing image=desktop-12/1 failures=2 trial_in=4"]
  })
}

test "good startups are counted without retry_after, and the wait follows the catalog" {
  with_catalog(sample_with(retry_after: none), () => {
    hang(["p"], startups: 2)
    _ = start_well("p", ["s3", "s4", "s5"])
    expect failing_lines("p") == ["failing image=desktop-12/1 failures=2 trial_in=never"]

    for retry_after in [4, 0, 1001] {
      reload(sample_with(retry_after))
      expect failing_lines("p") == ["failing image=desktop-12/1 failures=2 trial_in=1"]
    }

    expect start_well("p", ["s6"]) == ["desktop-11"]
    expect_trial("p", "s7", "desktop-12")
  })
}

test "a machine gets a trial after its wait, and keeps the image if that works" {
  with_catalog(sample_with(retry_after: 2), () => {
    hang(["p"], startups: 2)
    expect start_well("p", ["s3"]) == ["desktop-11"]
    expect image_for("p", "s4") == "desktop-11"
    for _ in 0..2 {
      expect send("BOOT p s5 ok:s4 4096 cpu:x86-64") == "OFFER s5 desktop-12 quiet"
    }

    expect operate("MACHINES")
      == ["machine id=p image=desktop-12/1 outcome=pending trial=yes", "OK"]
    expect send("UP p s5") == "NOTED s5"
    expect failing_lines("p") == []
    expect image_for("p", "s6") == "desktop-12"
    expect latest_attempt("p") == "attempt startup=s6 image=desktop-12/1 outcome=pending"
  })
}

test "each failed trial doubles the wait, up to 16 times, whenever the power fails" {
  with_catalog(sample_with(retry_after: 1), () => {
    hang(["p"], startups: 2)
    for round, run in [1, 2, 4, 8, 16, 16] {
      for n in 0..run {
        expect start_well("p", ["good-{round}-{n}"]) == ["desktop-11"]
        if n == run / 2 { restart() }
      }

      expect_trial("p", "trial-{round}", "desktop-12")
      restart()
    }
  })
}

test "no withdrawal stops a trial, and a steered machine returns once a success lifts them" {
  with_catalog(sample_with(retry_after: 2), () => {
    hang(["a1", "a2", "a3"], "gpu:bad", startups: 2)
    for id in ["a1", "a2", "a3"] { _ = start_well(id, ["s3", "s4"], "gpu:bad") }
    expect start_well("n", ["s1", "s2", "s3", "s4", "s5"], "gpu:bad").all(it => it == "desktop-11")

    expect_trial("a1", "s5", "desktop-12", "gpu:bad")
    expect image_for("a1", "s6", "gpu:bad") == "desktop-11"
    expect_trial("a2", "s5", "desktop-12", "gpu:bad")
    expect ["gpu:bad", "cpu:x86-64"].all(part => not withdrawal_line(part).contains("lifted"))

    expect send("UP a2 s5") == "NOTED s5"
    expect ["gpu:bad", "cpu:x86-64"].all(part => withdrawal_line(part).contains("lifted"))
    expect image_for("n", "s6", "gpu:bad") == "desktop-12"
    expect latest_attempt("n") == "attempt startup=s6 image=desktop-12/1 outcome=pending"
  })
}

test "a machine that's failing on two images tries the more wanted first, and never both in a row" {
  with_catalog(sample_with(retry_after: 2), () => {
    hang(["p"], startups: 4)
    expect start_well("p", ["s5", "s6"]) == ["desktop-lite", "desktop-lite"]
    expect_trial("p", "s7", "desktop-12")
    expect start_well("p", ["s8"]) == ["desktop-lite"]
    expect failing_lines("p") == [
      "failing image=desktop-12/1 failures=3 trial_in=3",
      "failing image=desktop-11/1 failures=2 trial_in=0",
    ]

    expect image_for("p", "s9") == "desktop-11"
    expect latest_attempt("p").ends_with(" outcome=pending trial=yes failed_here=desktop-12/1")
    expect start_well("p", ["s9", "s10", "s11"]).all(image => image == "desktop-11")
    expect_trial("p", "s12", "desktop-12")
  })
}

test "a trial that goes stale has failed" {
  with_catalog(sample_with(retry_after: 1), () => {
    hang(["p"], startups: 2)
    _ = start_well("p", ["s3"])
    expect send("BOOT p s4 unknown 4096 cpu:x86-64") == "OFFER s4 desktop-12 quiet"
    expect send("BOOT p s4 unknown 1024 cpu:x86-64") == "STALE s4"
    expect send("BOOT p s5 unknown 4096 cpu:x86-64") == "OFFER s5 desktop-11"
    expect failing_lines("p") == ["failing image=desktop-12/1 failures=3 trial_in=2"]
  })
}

test "an older ok comes before the latest silence" {
  with_sample_catalog(() => {
    hang(["p"], startups: 6)
    expect send("BOOT p s7 ok:s3 4096 cpu:x86-64") == "OFFER s7 desktop-11"
    expect failing_lines("p") == [
      "failing image=desktop-12/1 failures=2 trial_in=4",
      "failing image=desktop-lite/1 failures=2 trial_in=5",
    ]
  })
}

test "a success on an image takes its wait back to retry_after" {
  with_catalog(sample_with(retry_after: 1), () => {
    hang(["p"], startups: 2)
    _ = start_well("p", ["s3"])
    expect_trial("p", "s4", "desktop-12")
    expect start_well("p", ["s5", "s6", "s7"]) == ["desktop-11", "desktop-11", "desktop-12"]

    for startup in ["s8", "s9", "s10"] { _ = image_for("p", startup) }
    expect failing_lines("p") == ["failing image=desktop-12/1 failures=2 trial_in=1"]
  })
}

// ## RETRY

test "RETRY with a component gives one trial to each machine that failed with it" {
  with_catalog(sample_with(retry_after: none), () => {
    hang(["b"], "gpu:good", startups: 2)
    hang(["a1", "a2"], "gpu:bad", startups: 2)
    for (id, card) in [("a1", "gpu:bad"), ("a2", "gpu:bad"), ("b", "gpu:good")] {
      expect start_well(id, ["s3"], card) == ["desktop-11"]
      expect failing_lines(id) == ["failing image=desktop-12/1 failures=2 trial_in=never"]
    }

    since = checkpoint()
    for _ in 0..2 { expect operate("RETRY desktop-12 gpu:bad") == retried(2) }
    expect since.was_logged("retry image=desktop-12/1 machines=2")
    expect not since.was_logged(`"retry`)

    restart()
    expect image_for("b", "s4", "gpu:good") == "desktop-11"
    expect_trial("a1", "s4", "desktop-12", "gpu:bad")
    expect start_well("a1", ["s5", "s6"], "gpu:bad") == ["desktop-11", "desktop-11"]
    expect failing_lines("a1") == ["failing image=desktop-12/1 failures=3 trial_in=never"]
  })
}

test "an image stays due until the machine has had a good startup and can run it" {
  with_catalog(sample_with(retry_after: none), () => {
    hang(["p"])
    expect operate("RETRY desktop-12") == retried(1)
    expect start_well("p", ["s4"]) == ["desktop-11"]
    expect start_well("p", ["s5"], memory_mb: 1024) == ["desktop-11"]
    expect failing_lines("p") == ["failing image=desktop-12/1 failures=2 trial_in=0"]
    expect_trial("p", "s6", "desktop-12")
  })
}

test "RETRY goes by the components of the latest failure, and not by those that are fitted now" {
  with_catalog(sample_with(retry_after: none), () => {
    hang(["p"], "gpu:old", startups: 2)
    _ = start_well("p", ["s3"], "gpu:new")
    expect operate("RETRY desktop-12 gpu:new\nRETRY desktop-12 gpu") == retried(0) + retried(0)
    expect operate("RETRY desktop-12 GPU:OLD") == retried(1)
    expect_trial("p", "s4", "desktop-12", "gpu:new")

    _ = start_well("p", ["s5"], "gpu:new")
    expect operate("RETRY desktop-12 gpu:old") == retried(0)
    expect failing_lines("p") == ["failing image=desktop-12/1 failures=3 trial_in=never"]
  })
}

test "RETRY doesn't reach a machine that fails later, or one that has been forgotten since" {
  with_sample_catalog(() => {
    hang(["forgotten"])
    hang(["later"], startups: 2)
    expect operate("RETRY desktop-12\nFORGET forgotten") == retried(1) + ["OK"]
    for id in ["forgotten", "later"] {
      hang([id])
      expect failing_lines(id) == ["failing image=desktop-12/1 failures=2 trial_in=5"]
    }
  })
}

test "a mistake in a RETRY leaves the connection open, unless it isn't a command" {
  with_sample_catalog(() => {
    since = checkpoint()
    commands = ["RETRY desktop-11", "RETRY desktop-9 gpu:*", "RETRY desktop-12 gpu:*"]
    expect operate("{commands.join("\n")}\n{each("RETRY", "RETRY desktop-12 a b")}\nWITHDRAWALS")
      == [
        "retry image=desktop-11/1 machines=0",
        "OK",
        "ERROR image",
        "ERROR component",
        "ERROR syntax",
      ]
    expect since.was_logged("retry image=desktop-11/1 machines=0")
  })
}

test "a RETRY that can't be saved changes nothing, and isn't logged" {
  with_sample_catalog(() => {
    hang(["p"])
    since = checkpoint()
    set_disk_fault(:full)
    expect operate("RETRY desktop-12\nWITHDRAWALS") == ["ERROR later", "OK"]
    set_disk_fault(:ok)
    expect failing_lines("p") == ["failing image=desktop-12/1 failures=2 trial_in=5"]
    expect not since.was_logged("retry image=")
    expect operate("RETRY desktop-12") == retried(1)
  })
}
