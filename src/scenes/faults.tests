// Requests that race, and a network, disk or power supply that fails.
import random
import tasks
import server/scenarios { reload_config, set_disk_fault, wait }
import /src/histories
import ./helpers {
  boot, expect_trial, fail_lab, failing_lines, hang, image_for, operate, restart, retried,
  sample_with, send, start_well, talk, token, with_catalog, with_sample_catalog, without_times,
}

with scenarios

// ## Races

test "copies of a request that arrive together are one attempt" {
  with_sample_catalog(() => {
    replies = simulate(only: [], () => {
      tasks.map_index(4, i => send("BOOT a s1 unknown 4096 cpu:x86-64", socket: "copy-{i}"))
    })

    expect replies.all(reply => reply == "OFFER s1 desktop-12 quiet")
    expect boot("a", "s2") == "OFFER s2 desktop-12 quiet"
    expect boot("a", "s3") == "OFFER s3 desktop-11"
  })
}

test "machines that fail at the same time are all counted" {
  with_sample_catalog(() => {
    simulate(only: [], () => fail_lab("gpu"))
    expect boot("d", "s1", "gpu") == "OFFER s1 desktop-11"
  })
}

test "a machine is forgotten either wholly before its request or wholly after it" {
  with_sample_catalog(() => {
    fail_lab("gpu")
    delay = each(0ms, 1ms, 200ms)
    (reply, lines) = simulate(only: [], () => {
      tasks.all(
        () => {
          wait(delay)
          boot("a1", "s4", "gpu")
        },
        () => operate("FORGET a1"),
      )
    })

    expect lines == ["OK"]
    was_boot_first = operate("MACHINE a1") == ["ERROR machine"]
    expect reply == if was_boot_first { "OFFER s4 desktop-11" } else { "OFFER s4 desktop-12 quiet" }
    expect boot("d", "s1", "gpu") == "OFFER s1 desktop-12 quiet"
  })
}

test "a RETRY comes either wholly before a machine's failure or wholly after it" {
  with_sample_catalog(() => {
    hang(["a"])
    hang(["b"], startups: 2)
    delay = each(0ms, 1ms, 200ms)
    (_, lines) = simulate(only: [], () => {
      tasks.all(
        () => {
          wait(delay)
          image_for("b", "s3")
        },
        () => operate("RETRY desktop-12"),
      )
    })

    was_failure_first = lines == retried(2)
    expect was_failure_first or lines == retried(1)
    expect failing_lines("a") == ["failing image=desktop-12/1 failures=2 trial_in=0"]
    expect failing_lines("b")
      == ["failing image=desktop-12/1 failures=2 trial_in={if was_failure_first { 0 } else { 5 }}"]
  })
}

// ## Faults

test "whatever fails in the server, a failed trial that's retransmitted doubles the wait once" {
  with_catalog(sample_with(retry_after: 1), () => {
    hang(["p"], startups: 2)
    _ = start_well("p", ["s3"])
    expect_trial("p", "s4", "desktop-12")
    _ = simulate(() => send("BOOT p s5 failed:s4 4096 cpu:x86-64", socket: "faulty"))

    expect start_well("p", ["s5"]) == ["desktop-11"]
    expect failing_lines("p") == ["failing image=desktop-12/1 failures=3 trial_in=1"]
  })
}

fn retry_amid_faults() -> List<Text> { talk("AUTH {token}\nRETRY desktop-12\n") }

fn is_due_after_restart(machine: Str) -> Bool {
  restart()
  failing_lines(machine) == ["failing image=desktop-12/1 failures=2 trial_in=0"]
}

test "whatever fails in the server, a RETRY that was answered is kept" {
  with_sample_catalog(() => {
    hang(["p"])
    lines = simulate(retry_amid_faults)
    is_due = is_due_after_restart("p")
    if lines == ["OK"] + retried(1) { expect is_due }
  })
}

test "a RETRY whose write fails and is taken back gets ERROR later" {
  with_sample_catalog(() => {
    hang(["p"])
    lines = simulate(replay: "error(Disk.sync_yielding, 1, failed(other))", retry_amid_faults)
    expect lines == ["OK", "ERROR later"] and not is_due_after_restart("p")
  })
}

test "a RETRY whose failed write can't be taken back gets ERROR later, and is safe to repeat" {
  with_sample_catalog(() => {
    hang(["p"])
    lines = simulate(
      replay: "error(Disk.sync_yielding, 1, failed(other)), error(Disk.truncate_and_reopen, 1, failed(other))",
      retry_amid_faults,
    )
    expect lines == ["OK", "ERROR later"]

    restart()
    expect operate("RETRY desktop-12") == retried(1)
    _ = start_well("p", ["s4"])
    expect_trial("p", "s5", "desktop-12")
    expect start_well("p", ["s6", "s7"]) == ["desktop-11", "desktop-11"]
  })
}

test "attempts, successes and withdrawals survive a power failure" {
  with_sample_catalog(() => {
    expect boot("lucky", "s1", "gpu") == "OFFER s1 desktop-12 quiet"
    fail_lab("gpu")
    expect send("UP lucky s1") == "NOTED s1"

    restart()
    expect boot("a1", "s2", "gpu") == "OFFER s2 desktop-12 quiet"
    expect boot("lucky", "s2", "gpu") == "OFFER s2 desktop-12 quiet"
    expect boot("d", "s1", "gpu") == "OFFER s1 desktop-11"
  })
}

// The network may repeat this request, and each copy is answered. It has a socket of its own, so
// that a late copy's reply isn't read as the answer to a later request.
fn boot_amid_faults() -> Text { send("BOOT a s1 unknown 4096 cpu:x86-64", socket: "faulty") }

fn expect_one_attempt(first_reply: Str) {
  expect first_reply is "OFFER s1 desktop-12 quiet" | "LATER s1" | ""
  expect boot("a", "s1") == "OFFER s1 desktop-12 quiet"
  expect boot("a", "s2") == "OFFER s2 desktop-12 quiet"
  expect boot("a", "s3") == "OFFER s3 desktop-11"
}

test "whatever fails in the server, a retransmitted startup is exactly one attempt" {
  with_sample_catalog(() => expect_one_attempt(simulate(boot_amid_faults)))
}

test "that's so when the network repeats a request while the disk fails" {
  with_sample_catalog(() => {
    reply = simulate(
      replay: "repeated(datagram, 1), error(Disk.stat_file, 1, failed(other))",
      boot_amid_faults,
    )
    expect_one_attempt(reply)
  })
}

test "whatever fails in the server, an UP that was answered is kept" {
  with_sample_catalog(() => {
    for startup in ["s1", "s2"] {
      expect boot("a", startup) == "OFFER {startup} desktop-12 quiet"
    }

    reply = simulate(() => send("UP a s2", socket: "faulty"))
    expect reply is "NOTED s2" | "LATER s2" | ""
    if reply != "NOTED s2" { expect send("UP a s2") == "NOTED s2" }

    restart()
    expect boot("a", "s3") == "OFFER s3 desktop-12 quiet"
  })
}

test "a machine is told to try later while the disk is full" {
  with_sample_catalog(() => {
    set_disk_fault(:full)
    expect boot("a", "s1") == "LATER s1"
    set_disk_fault(:ok)
    expect boot("a", "s1") == "OFFER s1 desktop-12 quiet"
  })
}

test "whatever fails in the server, a withdrawal's reach follows the saved failures" {
  with_sample_catalog(() => {
    fail_lab()
    hang(["d1"], "gpu:good")
    hang(["d2"], "gpu:good", startups: 2)
    _ = simulate(() => send("BOOT d2 s3 unknown 4096 cpu:x86-64 gpu:good", socket: "faulty"))

    expect image_for("d2", "s3", "gpu:good") == "desktop-11"
    expect image_for("n1", "s1", "gpu:other") == "desktop-11"
    expect operate("FORGET d2") == ["OK"]
    expect image_for("n2", "s1", "gpu:other") == "desktop-12"
  })
}

test "the operator is told to try later if a FORGET can't be saved" {
  with_sample_catalog(() => {
    fail_lab("gpu")
    set_disk_fault(:full)
    expect operate("FORGET a1") == ["ERROR later"]
    set_disk_fault(:ok)
    expect boot("d", "s1", "gpu") == "OFFER s1 desktop-11"
    expect operate("FORGET a1") == ["OK"]
  })
}

// ## Whole histories

// This also shows that the check before each save refuses none of these fair changes.
test "the server agrees with the model, however often its power fails" (seed: Int) {
  set_time_limit(120s)
  with_sample_catalog(() => {
    var rng = random.new(seed)
    for (_, step) in histories.history(seed, 120).steps {
      replay(step)
      if rng.below(30) == 0 { restart() }
    }
  })
}

fn replay(step: histories.Step) {
  match step {
    :catalog(text) => reload_config([("catalog.json", text)])
    :datagram(request, expected) => expect send(request) == expected
    :forget(id, was_known) =>
      expect operate("FORGET {id}") == [if was_known { "OK" } else { "ERROR machine" }]
    :retry(image, component, expected) =>
      expect operate("RETRY {image} {component else ""}") == [expected, "OK"]
    :machine(id, []) => expect operate("MACHINE {id}") == ["ERROR machine"]
    :machine(id, expected) =>
      expect operate("MACHINE {id}") == expected.map(line => without_times(line)) + ["OK"]
    :machines(expected) =>
      expect operate("MACHINES") == expected.map(line => without_times(line)) + ["OK"]
    :withdrawals(expected) =>
      expect operate("WITHDRAWALS").sorted() == ["OK"] + expected.map(line => without_times(line))
  }
}
