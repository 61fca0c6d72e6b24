// These tests run the real main on a simulated network, disk and clock.
import random
import runtime
import tasks
import server/scenarios {
  checkpoint, close, connect_to, power_loss, reload_config, send_sigterm, set_disk_fault, start,
  udp_connect_to, wait, write_bytes,
}
import /test/catalogs { Catalog, Pin, Workaround, sample }
import ./histories

with scenarios

const token = "a-token-for-these-tests"

// ## The server and its catalog

fn with_sample_catalog(scenario: fn()) { with_catalog(sample(), scenario) }

fn with_catalog(catalog: Catalog, scenario: fn()) {
  scenarios.run(
    main,
    settings: [
      "--listen",
      "127.0.0.1:8090",
      "--catalog",
      "catalog.json",
      "--data",
      "data",
      "--admin-port",
      "9000",
      "ADMIN_TOKENS=ann:{token}",
    ],
    files: [("catalog.json", catalog.text())],
    scenario,
  )
}

fn reload(catalog: Catalog) { reload_config([("catalog.json", catalog.text())]) }

fn restart() {
  power_loss()
  start([])
}

fn sample_with(retry_after: Int?) -> Catalog { Catalog { ..sample(), retry_after } }

fn pin(image: Text, machines: List<Text>) -> Pin { Pin { image, machines } }

fn sample_pinning(pins: List<Pin>, retry_after: Int? = 5) -> Catalog {
  Catalog { ..sample(), retry_after, pins }
}

// ## What a machine does

// Sends a datagram from the named socket, and returns the reply, which is empty if none came.
fn send(request: Str, socket: Str = "machine") -> Text {
  udp_connect_to(socket, 8090)
  write_bytes(socket, request, 5s).bytes().utf8_lossy().trim_end()
}

// Starts a machine that has "cpu:x86-64" and these other components, and returns the reply. Each
// machine has its own socket, so that several can start at once.
fn boot(machine: Str, startup: Str, components: Str = "", memory_mb: Int = 4096) -> Text {
  send("BOOT {machine} {startup} unknown {memory_mb} cpu:x86-64 {components}", socket: machine)
}

fn image_for(machine: Str, startup: Str, components: Str = "", memory_mb: Int = 4096) -> Text {
  boot(machine, startup, components, memory_mb).words().get(2) else panic("it's an offer")
}

// Each machine starts as s1, s2 and so on, with no UP. The last of those hasn't yet been counted.
fn hang(machines: [Str], components: Str = "", startups: Size = 3) {
  for machine in machines {
    for n in 1..=startups { _ = image_for(machine, "s{n}", components) }
  }
}

// a1, a2 and a3 hang twice on desktop-12 and fall back, all at the same time.
fn fail_lab(components: Str = "gpu:bad board:a") {
  for startup in ["s1", "s2", "s3"] {
    offer = if startup == "s3" { "desktop-11" } else { "desktop-12 quiet" }
    replies = tasks.map(["a1", "a2", "a3"], machine => boot(machine, startup, components))
    expect replies.all(reply => reply == "OFFER {startup} {offer}")
  }
}

// Each of these startups is followed by its UP. Returns their images.
fn start_well(
  machine: Str,
  startups: [Str],
  components: Str = "",
  memory_mb: Int = 4096,
) -> List<Text> {
  startups.map(startup => {
    image = image_for(machine, startup, components, memory_mb)
    expect send("UP {machine} {startup}") == "NOTED {startup}"
    image
  })
}

fn expect_trial(
  machine: Str,
  startup: Str,
  image: Str,
  components: Str = "",
  is_pinned: Bool = false,
) {
  marks = if is_pinned { "pinned=yes trial=yes" } else { "trial=yes" }
  expect image_for(machine, startup, components) == image
  expect latest_attempt(machine)
    == "attempt startup={startup} image={image}/1 outcome=pending {marks}"
}

// ## What the operator sees

// A withdrawal that has been lifted still says so.
fn without_times(line: Str) -> Text {
  words = line.words().map(word => if word.starts_with("lifted=") { "lifted" } else { word })
  words.filter(word => not word.ends_with("Z")).join(" ")
}

// Sends text on a new connection, and returns the lines that come back, without their times.
fn talk(text: Str) -> List<Text> {
  connect_to("operator", 9000)
  reply = write_bytes("operator", text, 5s).bytes().utf8_lossy()
  close("operator")
  reply.lines().map(line => without_times(line))
}

fn operate(command: Str) -> List<Text> {
  var lines = talk("AUTH {token}\n{command}\n")
  expect lines.remove(0) == "OK"
  lines
}

fn withdrawal_line(component: Str) -> Text {
  start = "withdrawal image=desktop-12/1 component={component} "
  operate("WITHDRAWALS").first_where(line => line.starts_with(start)) else panic("it's listed")
}

fn machine_lines(machine: Str, kind: Str) -> List<Text> {
  operate("MACHINE {machine}").filter(line => line.starts_with("{kind} "))
}

fn failing_lines(machine: Str) -> List<Text> { machine_lines(machine, "failing") }

fn latest_attempt(machine: Str) -> Text {
  machine_lines(machine, "attempt").last() else panic("it has started")
}

fn retried(machines: Int) -> List<Text> { ["retry image=desktop-12/1 machines={machines}", "OK"] }

// ## Offers and the catalog

fn small_catalog() -> Catalog {
  var catalog = catalogs.new_and_safe()
  catalog.image("new").requires = ["cpu:x86-64"]
  catalog.workarounds = [Workaround { component: "wifi:*", options: ["noapic", "irqpoll"] }]
  catalog
}

test "a machine is offered the best image that it can run" {
  with_catalog(small_catalog(), () => {
    expect send("BOOT a s1 unknown 2048 cpu:x86-64") == "OFFER s1 new"
    expect send("BOOT b s1 unknown 2047 cpu:x86-64") == "OFFER s1 safe"
    expect send("BOOT c s1 unknown 4096 cpu:i686") == "OFFER s1 safe"
    expect send("BOOT d s1 unknown 256 cpu:x86-64") == "NONE s1"
  })
}

test "an offer has the options that the machine's hardware needs" {
  with_catalog(small_catalog(), () => {
    expect send("BOOT a s1 unknown 512 wifi:b43") == "OFFER s1 safe noapic irqpoll"
  })
}

test "a bad request gets an error, and any other datagram gets nothing" {
  with_sample_catalog(() => {
    expect send("BOOT a") == "ERROR syntax"
    expect send("ERROR syntax") == ""
  })
}

// If it were cut short, the machine could be offered an image that its last component rules out.
test "a datagram that's too long gets no reply" {
  with_catalog(small_catalog(), () => {
    request = "BOOT a s1 unknown 512".pad_end(9_000)
    expect send("{request}x") == ""
    expect send(request) == "OFFER s1 safe"
  })
}

test "a withdrawal is logged with its reason" {
  with_sample_catalog(() => {
    since = checkpoint()
    fail_lab("gpu")
    expect since.was_logged("withdrawal image=desktop-12/1 component=gpu since=")
    expect since.was_logged("failing=3 working=0 machine=a1 machine=a2 machine=a3")
    expect not since.was_logged("lifted=") and not since.was_logged("with=")

    expect send("UP a1 s2") == "NOTED s2"
    expect since.was_logged("lifted=")
  })
}

test "a changed catalog is used without a restart, unless it has a mistake" {
  with_catalog(small_catalog(), () => {
    expect boot("a", "s1") == "OFFER s1 new"
    var catalog = small_catalog()
    catalog.image("new").min_memory_mb = 8192
    reload(catalog)
    expect boot("a", "s1") == "STALE s1"
    expect boot("a", "s2") == "OFFER s2 safe"

    misspelled = `{"images": [{"name": "new", "min_memory_mb": 2048, "require": ["cpu:x86-64"]}]}`
    reload_config([("catalog.json", misspelled)])
    expect boot("b", "s1") == "OFFER s1 safe"
  })
}

test "a changed catalog needs no signal" {
  with_sample_catalog(() => {
    scenarios.write_file("catalog.json", sample_pinning([pin("desktop-11", ["p"])]).text())
    wait(15s)
    expect send("BOOT p s1 unknown 4096 cpu:x86-64") == "OFFER s1 desktop-11"
  })
}

// ## Quoted options

const windows_2009 = `acpi_osi="Windows 2009"`
const windows_2012 = `acpi_osi="Windows 2012"`

fn sample_with_options(options: List<Text>) -> Catalog {
  var catalog = sample()
  catalog.image("desktop-12").options = options
  catalog
}

test "an option with a quoted space is sent as written, and is one option for repeats" {
  with_sample_catalog(() => {
    var catalog = sample_with_options([windows_2009, "quiet"])
    catalog.workarounds.append([
      Workaround { component: "gpu:a", options: [windows_2012] },
      Workaround { component: "gpu:b", options: [windows_2009] },
    ])
    reload(catalog)
    expect send("BOOT a s1 unknown 4096 cpu:x86-64 gpu:a")
      == `OFFER s1 desktop-12 acpi_osi="Windows 2009" quiet acpi_osi="Windows 2012"`
    expect send("BOOT b s1 unknown 4096 cpu:x86-64 gpu:b")
      == `OFFER s1 desktop-12 quiet acpi_osi="Windows 2009"`
  })
}

test "a reload is refused if an option has an unpaired quote, or a space outside quotes" {
  with_sample_catalog(() => {
    option: Text =
      each(`acpi_osi="Windows`, `2009"`, "quiet splash", `a="b" c="d"`, "a=\"b\tc\"", "a=\"b\nc\"")
    since = checkpoint()
    reload(sample_with_options([option]))
    expect send("BOOT a s1 unknown 4096 cpu:x86-64") == "OFFER s1 desktop-12 quiet"
    expect since.was_logged("must be ASCII")
  })
}

// ## The operator's port

test "the operator has to sign in" {
  with_sample_catalog(() => {
    expect talk("WITHDRAWALS\nWITHDRAWALS\n") == ["ERROR token"]
    expect talk("AUTH guess\nWITHDRAWALS\n") == ["ERROR token"]
    expect talk("MACHINES\n") == ["ERROR token"]
    expect talk("FORGET a\n") == ["ERROR token"]
    expect talk("RETRY desktop-12\n") == ["ERROR token"]
    expect operate("HELLO\nWITHDRAWALS") == ["ERROR syntax"]
  })
}

test "the operator may use capitals in an id but not in an image, and a long line isn't answered" {
  with_sample_catalog(() => {
    hang(["lab1-07"], startups: 1)
    connect_to("operator", 9000)
    expect write_bytes("operator", "AUTH {token}\n", 5s).body == "OK\n"
    expect write_bytes("operator", "RETRY DESKTOP-12\n", 5s).body == "ERROR image\n"
    expect write_bytes("operator", "FORGET LAB1-07\n", 5s).body == "OK\n"
    expect send("UP lab1-07 s1") == "UNKNOWN s1"
    expect write_bytes("operator", "{"MACHINES".pad_end(1_000)}\n", 5s).body == "OK\n"

    reply = write_bytes("operator", "{"MACHINES".pad_end(1_100)}\n", 5s)
    expect reply.body == "" and reply.is_closed()
  })
}

test "the operator can see why a machine got its image" {
  with_sample_catalog(() => {
    expect operate("WITHDRAWALS") == ["OK"]
    expect operate("MACHINE d") == ["ERROR machine"]

    fail_lab("gpu")
    expect send("BOOT d s1 unknown 255") == "NONE s1"
    expect send("BOOT d s2 unknown 4096 gpu cpu:x86-64") == "OFFER s2 desktop-11"
    facts = "failing=3 working=0 machine=a1 machine=a2 machine=a3"
    expect operate("WITHDRAWALS") == [
      "withdrawal image=desktop-12/1 component=cpu:x86-64 {facts} with=gpu",
      "withdrawal image=desktop-12/1 component=gpu {facts} with=cpu:x86-64",
      "OK",
    ]
    expect operate("MACHINE D") == [
      "hardware memory_mb=4096 component=gpu component=cpu:x86-64",
      "attempt startup=s1 outcome=nothing_fits",
      "attempt startup=s2 image=desktop-11/1 outcome=pending withdrawn=desktop-12/1,gpu",
      "OK",
    ]
    expect operate("MACHINE a1")[3]
      == "attempt startup=s3 image=desktop-11/1 outcome=pending failed_here=desktop-12/1"
  })
}

test "the operator can look up a withdrawal's machine by its id as shown, even the longest" {
  with_sample_catalog(() => {
    ids = ["a", "b", "c"].map(digit => digit.repeat(64))
    for startup in ["s1", "s2", "s3"] {
      for id in ids { _ = boot(id, startup) }
    }

    shown = operate("WITHDRAWALS")[0]
      .words()
      .filter_map(word => word.strip_prefix("machine="))
      .map(id => "{id}")
    expect shown == ids
    expect operate("MACHINE {shown[0]}").last() == "OK"
  })
}

test "the operator can list every machine with its latest attempt, in byte order" {
  with_sample_catalog(() => {
    expect operate("MACHINES") == ["OK"]

    expect image_for("pc9", "s1") == "desktop-12"
    expect send("UP pc9 s1") == "NOTED s1"
    hang(["pc10"])
    expect send("BOOT old s1 unknown 128 cpu:x86-64") == "NONE s1"
    expect operate("MACHINES") == [
      "machine id=old outcome=nothing_fits",
      "machine id=pc10 image=desktop-11/1 outcome=pending",
      "machine id=pc9 image=desktop-12/1 outcome=succeeded",
      "OK",
    ]
  })
}

test "a machine that's forgotten starts afresh, and no longer counts against an image" {
  with_sample_catalog(() => {
    fail_lab("gpu")
    expect operate("FORGET a1\nFORGET a1") == ["OK", "ERROR machine"]
    expect boot("a1", "s4", "gpu") == "OFFER s4 desktop-12 quiet"
    expect boot("a2", "s4", "gpu") == "OFFER s4 desktop-11"
    expect boot("d", "s1", "gpu") == "OFFER s1 desktop-12 quiet"
  })
}

// ## Steering only similar machines

test "three machines with a bad card only steer those that have all that they share" {
  with_sample_catalog(() => {
    fail_lab()
    expect image_for("n1", "s1", "gpu:good board:b") == "desktop-12"
    expect image_for("n2", "s1", "gpu:bad board:b") == "desktop-12"
    expect image_for("n3", "s1", "gpu:bad board:a usb:x") == "desktop-11"
    expect withdrawal_line("cpu:x86-64").ends_with(" machine=a3 with=board:a with=gpu:bad")
  })
}

test "one odd failure doesn't widen a withdrawal, and a second does until it's forgotten" {
  with_sample_catalog(() => {
    fail_lab()
    hang(["d1"], "gpu:good board:d")
    expect image_for("n1", "s1", "gpu:good board:d") == "desktop-12"

    hang(["d2"], "gpu:good board:d")
    expect image_for("n2", "s1", "gpu:other") == "desktop-11"
    expect not withdrawal_line("cpu:x86-64").contains("with=")

    expect operate("FORGET d2") == ["OK"]
    expect image_for("n3", "s1", "gpu:other") == "desktop-12"
  })
}

test "a card that fails on two kinds of board steers it on any board" {
  with_sample_catalog(() => {
    fail_lab()
    hang(["b1", "b2"], "gpu:bad board:b")
    expect image_for("n1", "s1", "gpu:bad board:c") == "desktop-11"
    expect image_for("n2", "s1", "gpu:good board:a") == "desktop-12"
  })
}

test "a board that only two of three failing machines have isn't typical" {
  with_sample_catalog(() => {
    hang(["a1", "a2"], "gpu:bad board:a")
    hang(["b1"], "gpu:bad board:b")
    expect image_for("n1", "s1", "gpu:bad board:c") == "desktop-11"
    expect image_for("n2", "s1", "gpu:good board:a") == "desktop-12"
  })
}

test "a fallback image too is only withdrawn from similar machines" {
  with_sample_catalog(() => {
    hang(["a1", "a2", "a3"], "gpu:bad board:a", startups: 5)
    expect image_for("n1", "s1", "gpu:good board:b", memory_mb: 1024) == "desktop-11"
    expect image_for("n2", "s1", "gpu:bad board:a", memory_mb: 1024) == "desktop-lite"
  })
}

// ## Changed hardware

// c1 is the third to fail with a bad card, and only then does its first startup's UP arrive.
fn delay_first_up(first_hardware: Str) {
  expect send("BOOT c1 s1 unknown {first_hardware}") == "OFFER s1 desktop-12 quiet"
  hang(["c2", "c3"], "gpu:bad")
  expect image_for("c1", "s2", "gpu:bad") == "desktop-12"
  expect image_for("c1", "s3", "gpu:bad") == "desktop-11"

  restart()
  expect send("UP c1 s1") == "NOTED s1"
  expect operate("MACHINE c1")[1] == "attempt startup=s1 image=desktop-12/1 outcome=succeeded"
}

test "a late UP from before a card was fitted doesn't lift the card's withdrawal" {
  with_sample_catalog(() => {
    delay_first_up("4096 cpu:x86-64")
    expect not withdrawal_line("gpu:bad").contains("lifted")
    expect image_for("c1", "s4", "gpu:bad") == "desktop-11"
  })
}

test "a late UP does lift it if only the memory or the components' order has changed" {
  with_sample_catalog(() => {
    delay_first_up("2048 gpu:bad cpu:x86-64")
    expect withdrawal_line("gpu:bad").contains("lifted")
    expect image_for("c1", "s4", "gpu:bad") == "desktop-12"
  })
}

test "failures with a card don't outlast a recovery without it" {
  with_sample_catalog(() => {
    for id in ["a", "b", "c"] {
      hang([id], "gpu:bad", startups: 2)
      _ = start_well(id, ["s3"], "gpu:bad")
    }

    expect send("BOOT n s1 unknown 4096 cpu:x86-64 gpu:bad") == "OFFER s1 desktop-11"
    expect operate("RETRY desktop-12") == retried(3)
    expect start_well("a", ["s4"], "gpu:new") == ["desktop-12"]

    lines = operate("WITHDRAWALS")
    expect lines.size == 3 and lines[..2].all(line => line.contains(" lifted "))
    expect send("BOOT n s2 unknown 4096 cpu:x86-64 gpu:bad") == "OFFER s2 desktop-12 quiet"
  })
}

// ## Going back to an earlier revision

test "a revision isn't withdrawn while it's out of use, and its machines can go back to it" {
  with_sample_catalog(() => {
    sound = List.filled_by(20, n => "w{n}")
    for id in sound { _ = start_well(id, ["first"], "gpu:ok") }
    for id in ["a", "b", "c"] {
      hang([id], "gpu:{id}", startups: 2)
      _ = start_well(id, ["s3"], "gpu:{id}")
    }

    reload(sample().with_revision("desktop-12", 2))
    for id in sound {
      for n in 0..16 { _ = start_well(id, ["s{n}"], "gpu:ok") }
    }

    expect operate("WITHDRAWALS") == ["OK"]
    restart()
    expect operate("WITHDRAWALS") == ["OK"]

    reload(sample())
    for id in sound { expect image_for(id, "back", "gpu:ok") == "desktop-12" }
    expect image_for("a", "back", "gpu:a") == "desktop-11"
  })
}

// p fails on revision 1, which is then out of the catalog for this many good startups.
fn leave_first_revision(startups: Size) {
  hang(["p"], startups: 2)
  _ = start_well("p", ["s3"])
  catalog = sample_with(retry_after: 1000)
  reload(catalog.with_revision("desktop-12", 2))
  for n in 0..startups { _ = start_well("p", ["away-{n}"]) }
  reload(catalog)
}

test "a machine's failures and its wait outlast 15 startups without their revision" {
  with_catalog(sample_with(retry_after: 1000), () => {
    leave_first_revision(startups: 15)
    expect start_well("p", ["back"]) == ["desktop-11"]
    expect failing_lines("p") == ["failing image=desktop-12/1 failures=2 trial_in=983"]
  })
}

test "a machine whose record has gone is new to that revision" {
  with_catalog(sample_with(retry_after: 1000), () => {
    leave_first_revision(startups: 16)
    expect start_well("p", ["back"]) == ["desktop-12"]
    expect failing_lines("p") == []
  })
}

// ## Trials

test "a good startup counts once toward a trial, however often it's repeated" {
  with_catalog(sample_with(retry_after: 2), () => {
    hang(["p"], startups: 2)
    for _ in 0..3 {
      expect start_well("p", ["s3"]) == ["desktop-11"]
      expect operate("MACHINE p")[4..] == ["failing image=desktop-12/1 failures=2 trial_in=1", "OK"]
    }

    expect send("BOOT p s4 ok:s3 4096 cpu:x86-64") == "OFFER s4 desktop-11"
    expect failing_lines("p") == ["failing image=desktop-12/1 failures=2 trial_in=1"]
  })
}

test "a late success is a good startup, unless it had no image or the components have changed" {
  with_sample_catalog(() => {
    hang(["p"])
    expect image_for("p", "s4", "gpu:new") == "desktop-11"
    expect send("BOOT p s5 unknown 128 cpu:x86-64 gpu:new") == "NONE s5"
    for startup in ["s3", "s5"] { expect send("UP p {startup}") == "NOTED {startup}" }
    expect failing_lines("p") == [
      "failing image=desktop-12/1 failures=2 trial_in=5",
      "failing image=desktop-11/1 failures=2 trial_in=5",
    ]

    expect send("UP p s4") == "NOTED s4"
    expect failing_lines("p") == ["failing image=desktop-12/1 failures=2 trial_in=4"]
  })
}

test "good startups are counted without retry_after, and the wait follows the catalog" {
  with_catalog(sample_with(retry_after: none), () => {
    hang(["p"], startups: 2)
    _ = start_well("p", ["s3", "s4", "s5"])
    expect failing_lines("p") == ["failing image=desktop-12/1 failures=2 trial_in=never"]

    for retry_after in [4, 0, 1001] {
      reload(sample_with(retry_after))
      expect failing_lines("p") == ["failing image=desktop-12/1 failures=2 trial_in=1"]
    }

    expect start_well("p", ["s6"]) == ["desktop-11"]
    expect_trial("p", "s7", "desktop-12")
  })
}

test "a machine gets a trial after its wait, and keeps the image if that works" {
  with_catalog(sample_with(retry_after: 2), () => {
    hang(["p"], startups: 2)
    expect start_well("p", ["s3"]) == ["desktop-11"]
    expect image_for("p", "s4") == "desktop-11"
    for _ in 0..2 {
      expect send("BOOT p s5 ok:s4 4096 cpu:x86-64") == "OFFER s5 desktop-12 quiet"
    }

    expect operate("MACHINES")
      == ["machine id=p image=desktop-12/1 outcome=pending trial=yes", "OK"]
    expect send("UP p s5") == "NOTED s5"
    expect failing_lines("p") == []
    expect image_for("p", "s6") == "desktop-12"
    expect latest_attempt("p") == "attempt startup=s6 image=desktop-12/1 outcome=pending"
  })
}

test "each failed trial doubles the wait, up to 16 times, whenever the power fails" {
  with_catalog(sample_with(retry_after: 1), () => {
    hang(["p"], startups: 2)
    for round, run in [1, 2, 4, 8, 16, 16] {
      for n in 0..run {
        expect start_well("p", ["good-{round}-{n}"]) == ["desktop-11"]
        if n == run / 2 { restart() }
      }

      expect_trial("p", "trial-{round}", "desktop-12")
      restart()
    }
  })
}

test "no withdrawal stops a trial, and a steered machine returns once a success lifts them" {
  with_catalog(sample_with(retry_after: 2), () => {
    hang(["a1", "a2", "a3"], "gpu:bad", startups: 2)
    for id in ["a1", "a2", "a3"] { _ = start_well(id, ["s3", "s4"], "gpu:bad") }
    expect start_well("n", ["s1", "s2", "s3", "s4", "s5"], "gpu:bad").all(it => it == "desktop-11")

    expect_trial("a1", "s5", "desktop-12", "gpu:bad")
    expect image_for("a1", "s6", "gpu:bad") == "desktop-11"
    expect_trial("a2", "s5", "desktop-12", "gpu:bad")
    expect ["gpu:bad", "cpu:x86-64"].all(part => not withdrawal_line(part).contains("lifted"))

    expect send("UP a2 s5") == "NOTED s5"
    expect ["gpu:bad", "cpu:x86-64"].all(part => withdrawal_line(part).contains("lifted"))
    expect image_for("n", "s6", "gpu:bad") == "desktop-12"
    expect latest_attempt("n") == "attempt startup=s6 image=desktop-12/1 outcome=pending"
  })
}

test "a machine that's failing on two images tries the more wanted first, and never both in a row" {
  with_catalog(sample_with(retry_after: 2), () => {
    hang(["p"], startups: 4)
    expect start_well("p", ["s5", "s6"]) == ["desktop-lite", "desktop-lite"]
    expect_trial("p", "s7", "desktop-12")
    expect start_well("p", ["s8"]) == ["desktop-lite"]
    expect failing_lines("p") == [
      "failing image=desktop-12/1 failures=3 trial_in=3",
      "failing image=desktop-11/1 failures=2 trial_in=0",
    ]

    expect image_for("p", "s9") == "desktop-11"
    expect latest_attempt("p").ends_with(" outcome=pending trial=yes failed_here=desktop-12/1")
    expect start_well("p", ["s9", "s10", "s11"]).all(image => image == "desktop-11")
    expect_trial("p", "s12", "desktop-12")
  })
}

test "a trial that goes stale has failed" {
  with_catalog(sample_with(retry_after: 1), () => {
    hang(["p"], startups: 2)
    _ = start_well("p", ["s3"])
    expect send("BOOT p s4 unknown 4096 cpu:x86-64") == "OFFER s4 desktop-12 quiet"
    expect send("BOOT p s4 unknown 1024 cpu:x86-64") == "STALE s4"
    expect send("BOOT p s5 unknown 4096 cpu:x86-64") == "OFFER s5 desktop-11"
    expect failing_lines("p") == ["failing image=desktop-12/1 failures=3 trial_in=2"]
  })
}

test "an older ok comes before the latest silence" {
  with_sample_catalog(() => {
    hang(["p"], startups: 6)
    expect send("BOOT p s7 ok:s3 4096 cpu:x86-64") == "OFFER s7 desktop-11"
    expect failing_lines("p") == [
      "failing image=desktop-12/1 failures=2 trial_in=4",
      "failing image=desktop-lite/1 failures=2 trial_in=5",
    ]
  })
}

test "a success on an image takes its wait back to retry_after" {
  with_catalog(sample_with(retry_after: 1), () => {
    hang(["p"], startups: 2)
    _ = start_well("p", ["s3"])
    expect_trial("p", "s4", "desktop-12")
    expect start_well("p", ["s5", "s6", "s7"]) == ["desktop-11", "desktop-11", "desktop-12"]

    for startup in ["s8", "s9", "s10"] { _ = image_for("p", startup) }
    expect failing_lines("p") == ["failing image=desktop-12/1 failures=2 trial_in=1"]
  })
}

// ## RETRY

test "RETRY with a component gives one trial to each machine that failed with it" {
  with_catalog(sample_with(retry_after: none), () => {
    hang(["b"], "gpu:good", startups: 2)
    hang(["a1", "a2"], "gpu:bad", startups: 2)
    for (id, card) in [("a1", "gpu:bad"), ("a2", "gpu:bad"), ("b", "gpu:good")] {
      expect start_well(id, ["s3"], card) == ["desktop-11"]
      expect failing_lines(id) == ["failing image=desktop-12/1 failures=2 trial_in=never"]
    }

    since = checkpoint()
    for _ in 0..2 { expect operate("RETRY desktop-12 gpu:bad") == retried(2) }
    expect since.was_logged("retry image=desktop-12/1 machines=2")
    expect not since.was_logged(`"retry`)

    restart()
    expect image_for("b", "s4", "gpu:good") == "desktop-11"
    expect_trial("a1", "s4", "desktop-12", "gpu:bad")
    expect start_well("a1", ["s5", "s6"], "gpu:bad") == ["desktop-11", "desktop-11"]
    expect failing_lines("a1") == ["failing image=desktop-12/1 failures=3 trial_in=never"]
  })
}

test "an image stays due until the machine has had a good startup and can run it" {
  with_catalog(sample_with(retry_after: none), () => {
    hang(["p"])
    expect operate("RETRY desktop-12") == retried(1)
    expect start_well("p", ["s4"]) == ["desktop-11"]
    expect start_well("p", ["s5"], memory_mb: 1024) == ["desktop-11"]
    expect failing_lines("p") == ["failing image=desktop-12/1 failures=2 trial_in=0"]
    expect_trial("p", "s6", "desktop-12")
  })
}

test "RETRY goes by the components of the latest failure, and not by those that are fitted now" {
  with_catalog(sample_with(retry_after: none), () => {
    hang(["p"], "gpu:old", startups: 2)
    _ = start_well("p", ["s3"], "gpu:new")
    expect operate("RETRY desktop-12 gpu:new\nRETRY desktop-12 gpu") == retried(0) + retried(0)
    expect operate("RETRY desktop-12 GPU:OLD") == retried(1)
    expect_trial("p", "s4", "desktop-12", "gpu:new")

    _ = start_well("p", ["s5"], "gpu:new")
    expect operate("RETRY desktop-12 gpu:old") == retried(0)
    expect failing_lines("p") == ["failing image=desktop-12/1 failures=3 trial_in=never"]
  })
}

test "RETRY doesn't reach a machine that fails later, or one that has been forgotten since" {
  with_sample_catalog(() => {
    hang(["forgotten"])
    hang(["later"], startups: 2)
    expect operate("RETRY desktop-12\nFORGET forgotten") == retried(1) + ["OK"]
    for id in ["forgotten", "later"] {
      hang([id])
      expect failing_lines(id) == ["failing image=desktop-12/1 failures=2 trial_in=5"]
    }
  })
}

test "a mistake in a RETRY leaves the connection open, unless it isn't a command" {
  with_sample_catalog(() => {
    since = checkpoint()
    commands = ["RETRY desktop-11", "RETRY desktop-9 gpu:*", "RETRY desktop-12 gpu:*"]
    expect operate("{commands.join("\n")}\n{each("RETRY", "RETRY desktop-12 a b")}\nWITHDRAWALS")
      == [
        "retry image=desktop-11/1 machines=0",
        "OK",
        "ERROR image",
        "ERROR component",
        "ERROR syntax",
      ]
    expect since.was_logged("retry image=desktop-11/1 machines=0")
  })
}

test "a RETRY that can't be saved changes nothing, and isn't logged" {
  with_sample_catalog(() => {
    hang(["p"])
    since = checkpoint()
    set_disk_fault(:full)
    expect operate("RETRY desktop-12\nWITHDRAWALS") == ["ERROR later", "OK"]
    set_disk_fault(:ok)
    expect failing_lines("p") == ["failing image=desktop-12/1 failures=2 trial_in=5"]
    expect not since.was_logged("retry image=")
    expect operate("RETRY desktop-12") == retried(1)
  })
}

// ## Pins

test "a pinned machine gets its image from its first startup, and after a FORGET" {
  with_catalog(sample_pinning([pin("desktop-11", ["p"])]), () => {
    for _ in 0..2 {
      expect send("BOOT p s1 unknown 4096 cpu:x86-64") == "OFFER s1 desktop-11"
    }

    expect send("BOOT q s1 unknown 4096 cpu:x86-64") == "OFFER s1 desktop-12 quiet"
    expect operate("MACHINES") == [
      "machine id=p image=desktop-11/1 outcome=pending pinned=yes",
      "machine id=q image=desktop-12/1 outcome=pending",
      "OK",
    ]

    expect operate("FORGET p") == ["OK"]
    expect send("BOOT p s2 unknown 4096 cpu:x86-64") == "OFFER s2 desktop-11"
  })
}

test "a pinned image has its usual options, and is marked even if it's the usual choice" {
  pins = [pin("desktop-lite", ["lab1-07"]), pin("desktop-12", ["lab1-08"])]
  with_catalog(sample_pinning(pins), () => {
    hardware = "4096 cpu:x86-64 pci:10de:0a65 pci:14e4:4312"
    expect send("BOOT LAB1-07 s1 unknown {hardware}") == "OFFER s1 desktop-lite nomodeset b43.pio=1"
    expect send("BOOT lab1-08 s1 unknown {hardware}")
      == "OFFER s1 desktop-12 quiet nouveau.noaccel=1 b43.pio=1"
    expect latest_attempt("lab1-08")
      == "attempt startup=s1 image=desktop-12/1 outcome=pending pinned=yes"
  })
}

test "a pin only applies to new startups, and their mark outlasts it" {
  with_sample_catalog(() => {
    expect send("BOOT p s1 unknown 4096 cpu:x86-64") == "OFFER s1 desktop-12 quiet"
    reload(sample_pinning([pin("desktop-11", ["p"])]))
    expect send("BOOT p s1 unknown 4096 cpu:x86-64") == "OFFER s1 desktop-12 quiet"
    expect send("BOOT p s2 ok:s1 4096 cpu:x86-64") == "OFFER s2 desktop-11"

    reload(sample())
    restart()
    expect send("BOOT p s2 ok:s1 4096 cpu:x86-64") == "OFFER s2 desktop-11"
    expect send("BOOT p s3 ok:s2 4096 cpu:x86-64") == "OFFER s3 desktop-12 quiet"
    expect machine_lines("p", "attempt") == [
      "attempt startup=s1 image=desktop-12/1 outcome=succeeded",
      "attempt startup=s2 image=desktop-11/1 outcome=succeeded pinned=yes",
      "attempt startup=s3 image=desktop-12/1 outcome=pending",
    ]
  })
}

test "no withdrawal steers a pinned machine, and its successes help to lift them" {
  with_catalog(sample_pinning([pin("desktop-12", ["m1", "m2", "m3"])]), () => {
    for id in ["a1", "a2", "a3"] {
      hang([id], "gpu:bad", startups: 2)
      _ = start_well(id, ["s3"], "gpu:bad")
    }

    expect start_well("n", ["s1"], "gpu:bad") == ["desktop-11"]
    for id in ["m1", "m2"] { expect start_well(id, ["s1"], "gpu:bad") == ["desktop-12"] }
    expect start_well("n", ["s2"], "gpu:bad") == ["desktop-11"]

    expect start_well("m3", ["s1"], "gpu:bad") == ["desktop-12"]
    expect ["gpu:bad", "cpu:x86-64"].all(part => withdrawal_line(part).contains("lifted"))
    expect image_for("n", "s3", "gpu:bad") == "desktop-12"
  })
}

test "a trial of another image waits until the pin is gone, and good startups count meanwhile" {
  with_catalog(sample_with(retry_after: 1), () => {
    hang(["p"], startups: 2)
    reload(sample_pinning([pin("desktop-11", ["p"])], retry_after: 1))
    for startup in ["s3", "s4", "s5"] {
      expect start_well("p", [startup]) == ["desktop-11"]
      expect latest_attempt("p").ends_with(" outcome=succeeded pinned=yes")
    }

    expect failing_lines("p") == ["failing image=desktop-12/1 failures=2 trial_in=0"]
    reload(sample_with(retry_after: 1))
    expect_trial("p", "s6", "desktop-12")
  })
}

test "a pin follows its image to a new revision" {
  catalog = sample_pinning([pin("desktop-11", ["p"])])
  with_catalog(catalog, () => {
    _ = start_well("p", ["s1"])
    reload(catalog.with_revision("desktop-11", 2))
    _ = image_for("p", "s2")
    expect operate("MACHINES")
      == ["machine id=p image=desktop-11/2 outcome=pending pinned=yes", "OK"]
  })
}

test "a reload with a mistake in its pins leaves the old ones in force" {
  with_catalog(sample_pinning([pin("desktop-11", ["p"])]), () => {
    mistakes: List<List<Pin>> = [
      [pin("desktop-9", ["p"])],
      [pin("desktop-lite", ["LAB1-07"])],
      [pin("desktop-lite", ["lab1-*"])],
      [pin("desktop-lite", ["p", "p"])],
      [pin("desktop-lite", ["p"]), pin("desktop-12", ["p"])],
    ]
    since = checkpoint()
    for n, pins in mistakes {
      reload(sample_pinning(pins))
      expect start_well("p", ["s{n}"]) == ["desktop-11"]
    }

    expect since.was_logged("has a pin for an image that it doesn't list")
    expect since.was_logged("must be 1 to 64 lower-case letters")
    expect since.was_logged("names a machine twice")

    reload(sample())
    expect image_for("p", "last") == "desktop-12"
  })
}

test "a machine that lacks its pinned image's requirements gets what it would without the pin" {
  with_catalog(sample_pinning([pin("desktop-12", ["p"])]), () => {
    expect start_well("p", ["s1"], memory_mb: 2047) == ["desktop-11"]
    expect start_well("p", ["s2"], "pci:1039:6351") == ["desktop-11"]
    expect send("BOOT p s3 unknown 128 cpu:x86-64") == "NONE s3"
    expect image_for("p", "s4") == "desktop-12"
    expect machine_lines("p", "attempt") == [
      "attempt startup=s1 image=desktop-11/1 outcome=succeeded pin_skipped=desktop-12/1,requirements",
      "attempt startup=s2 image=desktop-11/1 outcome=succeeded pin_skipped=desktop-12/1,requirements",
      "attempt startup=s3 outcome=nothing_fits pin_skipped=desktop-12/1,requirements",
      "attempt startup=s4 image=desktop-12/1 outcome=pending pinned=yes",
    ]
  })
}

test "a machine leaves a pinned image that keeps failing, and at the end takes them in turn" {
  with_catalog(sample_pinning([pin("desktop-11", ["p"])]), () => {
    hang(["p"], startups: 9)
    skipped = "pin_skipped=desktop-11/1,failing"
    expect machine_lines("p", "attempt") == [
      "attempt startup=s1 image=desktop-11/1 outcome=silent pinned=yes",
      "attempt startup=s2 image=desktop-11/1 outcome=silent pinned=yes",
      "attempt startup=s3 image=desktop-12/1 outcome=silent {skipped}",
      "attempt startup=s4 image=desktop-12/1 outcome=silent {skipped}",
      "attempt startup=s5 image=desktop-lite/1 outcome=silent {skipped} failed_here=desktop-12/1 failed_here=desktop-11/1",
      "attempt startup=s6 image=desktop-lite/1 outcome=silent {skipped} failed_here=desktop-12/1 failed_here=desktop-11/1",
      "attempt startup=s7 image=desktop-lite/1 outcome=silent {skipped} failed_here=desktop-12/1 failed_here=desktop-11/1",
      "attempt startup=s8 image=desktop-11/1 outcome=silent pinned=yes",
      "attempt startup=s9 image=desktop-12/1 outcome=pending {skipped}",
    ]
  })
}

test "a machine returns to its pinned image by a trial, even from a more wanted one" {
  with_catalog(sample_pinning([pin("desktop-11", ["p"])], retry_after: 1), () => {
    hang(["p"])
    expect start_well("p", ["s4"]) == ["desktop-12"]
    expect_trial("p", "s5", "desktop-11", is_pinned: true)

    // That trial hangs, which doubles the wait.
    expect start_well("p", ["s6", "s7"]) == ["desktop-12", "desktop-12"]
    expect_trial("p", "s8", "desktop-11", is_pinned: true)
    expect start_well("p", ["s8", "s9"]) == ["desktop-11", "desktop-11"]
    expect latest_attempt("p").ends_with(" outcome=succeeded pinned=yes")
  })
}

test "a new pin doesn't excuse earlier failures, but its image's trial comes before another's" {
  with_catalog(sample_with(retry_after: none), () => {
    hang(["p"], startups: 4)
    reload(sample_pinning([pin("desktop-11", ["p"])], retry_after: none))
    expect start_well("p", ["s5", "s6"]) == ["desktop-lite", "desktop-lite"]

    _ = operate("RETRY desktop-12\nRETRY desktop-11")
    expect_trial("p", "s7", "desktop-11", is_pinned: true)
    expect start_well("p", ["s8"]) == ["desktop-lite"]
    expect image_for("p", "s9") == "desktop-12"
    expect latest_attempt("p")
      == "attempt startup=s9 image=desktop-12/1 outcome=pending trial=yes pin_skipped=desktop-11/1,failing"
  })
}

fn skips_logged(since: scenarios.Checkpoint) -> List<Text> {
  since.log_lines().filter(line => line.contains("pin_skipped"))
}

test "a pin that gives way to failures says so once, and that outlasts the pin and a restart" {
  with_catalog(sample_pinning([pin("desktop-11", ["p"])]), () => {
    since = checkpoint()
    hang(["p"], startups: 2)
    replies = tasks.map_index(3, i => send("BOOT p s3 unknown 4096 cpu:x86-64", socket: "copy-{i}"))
    expect replies.all(reply => reply == "OFFER s3 desktop-12 quiet")
    expect operate("MACHINES")[0]
      == "machine id=p image=desktop-12/1 outcome=pending pin_skipped=desktop-11/1,failing"

    reload(sample())
    restart()
    expect send("BOOT p s4 ok:s3 4096 cpu:x86-64") == "OFFER s4 desktop-12 quiet"
    expect machine_lines("p", "attempt").filter(line => line.contains("pin_skipped")) == [
      "attempt startup=s3 image=desktop-12/1 outcome=succeeded pin_skipped=desktop-11/1,failing",
    ]
    expect skips_logged(since) == ["pin_skipped machine=p image=desktop-11/1 reason=failing"]
  })
}

test "a pin that gives way to requirements says so, even if nothing fits" {
  with_catalog(sample_pinning([pin("desktop-12", ["p", "q"])]), () => {
    since = checkpoint()
    expect send("BOOT p s1 unknown 2047 cpu:x86-64") == "OFFER s1 desktop-11"
    expect send("BOOT q s1 unknown 255 cpu:x86-64") == "NONE s1"
    expect operate("MACHINES") == [
      "machine id=p image=desktop-11/1 outcome=pending pin_skipped=desktop-12/1,requirements",
      "machine id=q outcome=nothing_fits pin_skipped=desktop-12/1,requirements",
      "OK",
    ]
    expect skips_logged(since) == [
      "pin_skipped machine=p image=desktop-12/1 reason=requirements",
      "pin_skipped machine=q image=desktop-12/1 reason=requirements",
    ]
  })
}

test "a skipped pin is shown after a trial's mark, and before the other reasons" {
  with_sample_catalog(() => {
    hang(["p"], startups: 4)
    expect start_well("p", ["s5"]) == ["desktop-lite"]
    reload(sample_pinning([pin("desktop-11", ["p"])]))
    expect start_well("p", ["s6"]) == ["desktop-lite"]
    expect latest_attempt("p")
      == "attempt startup=s6 image=desktop-lite/1 outcome=succeeded pin_skipped=desktop-11/1,failing"
        + " failed_here=desktop-12/1 failed_here=desktop-11/1"

    expect operate("RETRY desktop-12") == retried(1)
    expect image_for("p", "s7") == "desktop-12"
    expect operate("MACHINES")[0]
      == "machine id=p image=desktop-12/1 outcome=pending trial=yes pin_skipped=desktop-11/1,failing"
  })
}

test "a skipped pin isn't logged until its attempt has been saved" {
  with_catalog(sample_pinning([pin("desktop-12", ["p"])]), () => {
    since = checkpoint()
    set_disk_fault(:full)
    expect send("BOOT p s1 unknown 255") == "LATER s1"
    expect skips_logged(since) == []

    set_disk_fault(:ok)
    expect send("BOOT p s1 unknown 255") == "NONE s1"
    expect skips_logged(since).size == 1
  })
}

test "pinned machines that fail at the same time get the image withdrawn from the others" {
  with_catalog(sample_pinning([pin("desktop-12", ["a1", "a2", "a3"])]), () => {
    simulate(only: [], () => fail_lab("gpu"))
    expect boot("d", "s1", "gpu") == "OFFER s1 desktop-11"
  })
}

// ## Races and failures

test "copies of a request that arrive together are one attempt" {
  with_sample_catalog(() => {
    replies = simulate(only: [], () => {
      tasks.map_index(4, i => send("BOOT a s1 unknown 4096 cpu:x86-64", socket: "copy-{i}"))
    })

    expect replies.all(reply => reply == "OFFER s1 desktop-12 quiet")
    expect boot("a", "s2") == "OFFER s2 desktop-12 quiet"
    expect boot("a", "s3") == "OFFER s3 desktop-11"
  })
}

test "machines that fail at the same time are all counted" {
  with_sample_catalog(() => {
    simulate(only: [], () => fail_lab("gpu"))
    expect boot("d", "s1", "gpu") == "OFFER s1 desktop-11"
  })
}

test "a machine is forgotten either wholly before its request or wholly after it" {
  with_sample_catalog(() => {
    fail_lab("gpu")
    delay = each(0ms, 1ms, 200ms)
    (reply, lines) = simulate(only: [], () => {
      tasks.all(
        () => {
          wait(delay)
          boot("a1", "s4", "gpu")
        },
        () => operate("FORGET a1"),
      )
    })

    expect lines == ["OK"]
    was_boot_first = operate("MACHINE a1") == ["ERROR machine"]
    expect reply == if was_boot_first { "OFFER s4 desktop-11" } else { "OFFER s4 desktop-12 quiet" }
    expect boot("d", "s1", "gpu") == "OFFER s1 desktop-12 quiet"
  })
}

test "a RETRY comes either wholly before a machine's failure or wholly after it" {
  with_sample_catalog(() => {
    hang(["a"])
    hang(["b"], startups: 2)
    delay = each(0ms, 1ms, 200ms)
    (_, lines) = simulate(only: [], () => {
      tasks.all(
        () => {
          wait(delay)
          image_for("b", "s3")
        },
        () => operate("RETRY desktop-12"),
      )
    })

    was_failure_first = lines == retried(2)
    expect was_failure_first or lines == retried(1)
    expect failing_lines("a") == ["failing image=desktop-12/1 failures=2 trial_in=0"]
    expect failing_lines("b")
      == ["failing image=desktop-12/1 failures=2 trial_in={if was_failure_first { 0 } else { 5 }}"]
  })
}

test "whatever fails in the server, a failed trial that's retransmitted doubles the wait once" {
  with_catalog(sample_with(retry_after: 1), () => {
    hang(["p"], startups: 2)
    _ = start_well("p", ["s3"])
    expect_trial("p", "s4", "desktop-12")
    _ = simulate(() => send("BOOT p s5 failed:s4 4096 cpu:x86-64", socket: "faulty"))

    expect start_well("p", ["s5"]) == ["desktop-11"]
    expect failing_lines("p") == ["failing image=desktop-12/1 failures=3 trial_in=1"]
  })
}

fn retry_amid_faults() -> List<Text> { talk("AUTH {token}\nRETRY desktop-12\n") }

fn is_due_after_restart(machine: Str) -> Bool {
  restart()
  failing_lines(machine) == ["failing image=desktop-12/1 failures=2 trial_in=0"]
}

test "whatever fails in the server, a RETRY that was answered is kept" {
  with_sample_catalog(() => {
    hang(["p"])
    lines = simulate(retry_amid_faults)
    is_due = is_due_after_restart("p")
    if lines == ["OK"] + retried(1) { expect is_due }
  })
}

test "a RETRY whose write fails and is taken back gets ERROR later" {
  with_sample_catalog(() => {
    hang(["p"])
    lines = simulate(replay: "error(Disk.sync_yielding, 1, failed(other))", retry_amid_faults)
    expect lines == ["OK", "ERROR later"] and not is_due_after_restart("p")
  })
}

test "a RETRY whose failed write can't be taken back gets ERROR later, and is safe to repeat" {
  with_sample_catalog(() => {
    hang(["p"])
    lines = simulate(
      replay: "error(Disk.sync_yielding, 1, failed(other)), error(Disk.truncate_and_reopen, 1, failed(other))",
      retry_amid_faults,
    )
    expect lines == ["OK", "ERROR later"]

    restart()
    expect operate("RETRY desktop-12") == retried(1)
    _ = start_well("p", ["s4"])
    expect_trial("p", "s5", "desktop-12")
    expect start_well("p", ["s6", "s7"]) == ["desktop-11", "desktop-11"]
  })
}

test "attempts, successes and withdrawals survive a power failure" {
  with_sample_catalog(() => {
    expect boot("lucky", "s1", "gpu") == "OFFER s1 desktop-12 quiet"
    fail_lab("gpu")
    expect send("UP lucky s1") == "NOTED s1"

    restart()
    expect boot("a1", "s2", "gpu") == "OFFER s2 desktop-12 quiet"
    expect boot("lucky", "s2", "gpu") == "OFFER s2 desktop-12 quiet"
    expect boot("d", "s1", "gpu") == "OFFER s1 desktop-11"
  })
}

// The network may repeat this request, and each copy is answered. It has a socket of its own, so
// that a late copy's reply isn't read as the answer to a later request.
fn boot_amid_faults() -> Text { send("BOOT a s1 unknown 4096 cpu:x86-64", socket: "faulty") }

fn expect_one_attempt(first_reply: Str) {
  expect first_reply is "OFFER s1 desktop-12 quiet" | "LATER s1" | ""
  expect boot("a", "s1") == "OFFER s1 desktop-12 quiet"
  expect boot("a", "s2") == "OFFER s2 desktop-12 quiet"
  expect boot("a", "s3") == "OFFER s3 desktop-11"
}

test "whatever fails in the server, a retransmitted startup is exactly one attempt" {
  with_sample_catalog(() => expect_one_attempt(simulate(boot_amid_faults)))
}

test "that's so when the network repeats a request while the disk fails" {
  with_sample_catalog(() => {
    reply = simulate(
      replay: "repeated(datagram, 1), error(Disk.stat_file, 1, failed(other))",
      boot_amid_faults,
    )
    expect_one_attempt(reply)
  })
}

test "whatever fails in the server, an UP that was answered is kept" {
  with_sample_catalog(() => {
    for startup in ["s1", "s2"] {
      expect boot("a", startup) == "OFFER {startup} desktop-12 quiet"
    }

    reply = simulate(() => send("UP a s2", socket: "faulty"))
    expect reply is "NOTED s2" | "LATER s2" | ""
    if reply != "NOTED s2" { expect send("UP a s2") == "NOTED s2" }

    restart()
    expect boot("a", "s3") == "OFFER s3 desktop-12 quiet"
  })
}

// This also shows that the check before each save refuses none of these fair changes.
test "the server agrees with the model, however often its power fails" (seed: Int) {
  set_time_limit(120s)
  with_sample_catalog(() => {
    var rng = random.new(seed)
    for (_, step) in histories.history(seed, 120).steps {
      replay(step)
      if rng.below(30) == 0 { restart() }
    }
  })
}

fn replay(step: histories.Step) {
  match step {
    :catalog(text) => reload_config([("catalog.json", text)])
    :datagram(request, expected) => expect send(request) == expected
    :forget(id, was_known) =>
      expect operate("FORGET {id}") == [if was_known { "OK" } else { "ERROR machine" }]
    :retry(image, component, expected) =>
      expect operate("RETRY {image} {component else ""}") == [expected, "OK"]
    :machine(id, []) => expect operate("MACHINE {id}") == ["ERROR machine"]
    :machine(id, expected) =>
      expect operate("MACHINE {id}") == expected.map(line => without_times(line)) + ["OK"]
    :machines(expected) =>
      expect operate("MACHINES") == expected.map(line => without_times(line)) + ["OK"]
    :withdrawals(expected) =>
      expect operate("WITHDRAWALS").sorted() == ["OK"] + expected.map(line => without_times(line))
  }
}

test "a SIGHUP while the server is still opening its data doesn't end it" {
  with_sample_catalog(() => {
    send_sigterm()
    set_disk_fault(:slow(1s))
    server = scenarios.start_command("--listen 127.0.0.1:8090 --catalog catalog.json --data data")
    wait(100ms)
    expect server.stdout() == ""
    server.signal(:hup)

    set_disk_fault(:ok)
    expect server.wait_for_exit(10s) is none
    expect boot("a", "s1") == "OFFER s1 desktop-12 quiet"
  })
}

test "a machine is told to try later while the disk is full" {
  with_sample_catalog(() => {
    set_disk_fault(:full)
    expect boot("a", "s1") == "LATER s1"
    set_disk_fault(:ok)
    expect boot("a", "s1") == "OFFER s1 desktop-12 quiet"
  })
}

test "a server that starts on a full disk still knows which components are typical" {
  with_sample_catalog(() => {
    fail_lab()
    hang(["d1", "d2"], "gpu:bad board:d")
    power_loss()
    set_disk_fault(:full)
    start([])
    expect withdrawal_line("cpu:x86-64").ends_with(" machine=a3 with=gpu:bad")

    expect send("BOOT n1 s1 unknown 4096 cpu:x86-64 gpu:bad") == "LATER s1"

    set_disk_fault(:ok)
    wait(1m)  // A store that opened on a full disk only tries it again after a while.
    expect image_for("n1", "s1", "gpu:bad") == "desktop-11"
  })
}

test "a server that starts short of memory answers repeats, and new startups once there's room" {
  with_sample_catalog(() => {
    fail_lab()
    power_loss()
    runtime.simulate_memory_shortage(true)
    start([])
    expect withdrawal_line("cpu:x86-64").ends_with(" machine=a3 with=board:a with=gpu:bad")
    expect image_for("a1", "s3", "gpu:bad board:a") == "desktop-11"
    expect send("BOOT n1 s1 unknown 4096 cpu:x86-64 gpu:bad board:a") == "LATER s1"

    runtime.simulate_memory_shortage(false)
    wait(1s)
    replies = tasks.map(["n1", "n2", "n3"], id => {
      send("BOOT {id} s1 unknown 4096 cpu:x86-64 gpu:bad board:a", socket: id)
    })

    expect replies.all(reply => reply == "OFFER s1 desktop-11")
  })
}

test "whatever fails in the server, a withdrawal's reach follows the saved failures" {
  with_sample_catalog(() => {
    fail_lab()
    hang(["d1"], "gpu:good")
    hang(["d2"], "gpu:good", startups: 2)
    _ = simulate(() => send("BOOT d2 s3 unknown 4096 cpu:x86-64 gpu:good", socket: "faulty"))

    expect image_for("d2", "s3", "gpu:good") == "desktop-11"
    expect image_for("n1", "s1", "gpu:other") == "desktop-11"
    expect operate("FORGET d2") == ["OK"]
    expect image_for("n2", "s1", "gpu:other") == "desktop-12"
  })
}

test "the operator is told to try later if a FORGET can't be saved" {
  with_sample_catalog(() => {
    fail_lab("gpu")
    set_disk_fault(:full)
    expect operate("FORGET a1") == ["ERROR later"]
    set_disk_fault(:ok)
    expect boot("d", "s1", "gpu") == "OFFER s1 desktop-11"
    expect operate("FORGET a1") == ["OK"]
  })
}

test "a shutdown answers a request that's being saved" {
  with_sample_catalog(() => {
    set_disk_fault(:slow(1s))
    (reply, _) = tasks.all(
      () => boot("a", "s1"),
      () => {
        wait(100ms)
        send_sigterm()
      },
    )
    expect reply == "OFFER s1 desktop-12 quiet"
  })
}

test "an idle server shuts down at once" {
  with_sample_catalog(() => {
    since = checkpoint()
    send_sigterm()
    expect since.exit_codes() == [0] and checkpoint().at - since.at < 1000
  })
}
