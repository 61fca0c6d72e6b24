// The operator's port and the log. RETRY is in trials.tests.
import server/scenarios { checkpoint, connect_to, write_bytes }
import ./helpers {
  boot, fail_lab, hang, image_for, operate, send, talk, token, with_sample_catalog,
}

with scenarios

test "the operator has to sign in" {
  with_sample_catalog(() => {
    expect talk("WITHDRAWALS\nWITHDRAWALS\n") == ["ERROR token"]
    expect talk("AUTH guess\nWITHDRAWALS\n") == ["ERROR token"]
    expect talk("MACHINES\n") == ["ERROR token"]
    expect talk("FORGET a\n") == ["ERROR token"]
    expect talk("RETRY desktop-12\n") == ["ERROR token"]
    expect operate("HELLO\nWITHDRAWALS") == ["ERROR syntax"]
  })
}

test "the operator may use capitals in an id but not in an image, and a long line isn't answered" {
  with_sample_catalog(() => {
    hang(["lab1-07"], startups: 1)
    connect_to("operator", 9000)
    expect write_bytes("operator", "AUTH {token}\n", 5s).body == "OK\n"
    expect write_bytes("operator", "RETRY DESKTOP-12\n", 5s).body == "ERROR image\n"
    expect write_bytes("operator", "FORGET LAB1-07\n", 5s).body == "OK\n"
    expect send("UP lab1-07 s1") == "UNKNOWN s1"
    expect write_bytes("operator", "{"MACHINES".pad_end(1_000)}\n", 5s).body == "OK\n"

    reply = write_bytes("operator", "{"MACHINES".pad_end(1_100)}\n", 5s)
    expect reply.body == "" and reply.is_closed()
  })
}

test "the operator can see why a machine got its image" {
  with_sample_catalog(() => {
    expect operate("WITHDRAWALS") == ["OK"]
    expect operate("MACHINE d") == ["ERROR machine"]

    fail_lab("gpu")
    expect send("BOOT d s1 unknown 255") == "NONE s1"
    expect send("BOOT d s2 unknown 4096 gpu cpu:x86-64") == "OFFER s2 desktop-11"
    facts = "failing=3 working=0 machine=a1 machine=a2 machine=a3"
    expect operate("WITHDRAWALS") == [
      "withdrawal image=desktop-12/1 component=cpu:x86-64 {facts} with=gpu",
      "withdrawal image=desktop-12/1 component=gpu {facts} with=cpu:x86-64",
      "OK",
    ]
    expect operate("MACHINE D") == [
      "hardware memory_mb=4096 component=gpu component=cpu:x86-64",
      "attempt startup=s1 outcome=nothing_fits",
      "attempt startup=s2 image=desktop-11/1 outcome=pending withdrawn=desktop-12/1,gpu",
      "OK",
    ]
    expect operate("MACHINE a1")[3]
      == "attempt startup=s3 image=desktop-11/1 outcome=pending failed_here=desktop-12/1"
  })
}

test "the operator can look up a withdrawal's machine by its id as shown, even the longest" {
  with_sample_catalog(() => {
    ids = ["a", "b", "c"].map(digit => digit.repeat(64))
    for startup in ["s1", "s2", "s3"] {
      for id in ids { _ = boot(id, startup) }
    }

    shown = operate("WITHDRAWALS")[0]
      .words()
      .filter_map(word => word.strip_prefix("machine="))
      .map(id => "{id}")
    expect shown == ids
    expect operate("MACHINE {shown[0]}").last() == "OK"
  })
}

test "the operator can list every machine with its latest attempt, in byte order" {
  with_sample_catalog(() => {
    expect operate("MACHINES") == ["OK"]

    expect image_for("pc9", "s1") == "desktop-12"
    expect send("UP pc9 s1") == "NOTED s1"
    hang(["pc10"])
    expect send("BOOT old s1 unknown 128 cpu:x86-64") == "NONE s1"
    expect operate("MACHINES") == [
      "machine id=old outcome=nothing_fits",
      "machine id=pc10 image=desktop-11/1 outcome=pending",
      "machine id=pc9 image=desktop-12/1 outcome=succeeded",
      "OK",
    ]
  })
}

test "a machine that's forgotten starts afresh, and no longer counts against an image" {
  with_sample_catalog(() => {
    fail_lab("gpu")
    expect operate("FORGET a1\nFORGET a1") == ["OK", "ERROR machine"]
    expect boot("a1", "s4", "gpu") == "OFFER s4 desktop-12 quiet"
    expect boot("a2", "s4", "gpu") == "OFFER s4 desktop-11"
    expect boot("d", "s1", "gpu") == "OFFER s1 desktop-12 quiet"
  })
}

test "a withdrawal is logged with its reason" {
  with_sample_catalog(() => {
    since = checkpoint()
    fail_lab("gpu")
    expect since.was_logged("withdrawal image=desktop-12/1 component=gpu since=")
    expect since.was_logged("failing=3 working=0 machine=a1 machine=a2 machine=a3")
    expect not since.was_logged("lifted=") and not since.was_logged("with=")

    expect send("UP a1 s2") == "NOTED s2"
    expect since.was_logged("lifted=")
  })
}
