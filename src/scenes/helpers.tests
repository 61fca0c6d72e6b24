// What the scenes share. A scene runs the real main on a simulated network, disk and clock.
import tasks
import server/scenarios {
  close, connect_to, power_loss, reload_config, start, udp_connect_to, write_bytes,
}
import /src/main
import /test/support/catalogs { Catalog, Pin, sample }

with scenarios

pub const token = "a-token-for-these-tests"

// ## The server and its catalog

pub fn with_sample_catalog(scenario: fn()) { with_catalog(sample(), scenario) }

pub fn with_catalog(catalog: Catalog, scenario: fn()) {
  scenarios.run(
    main.main,
    settings: [
      "--listen",
      "127.0.0.1:8090",
      "--catalog",
      "catalog.json",
      "--data",
      "data",
      "--admin-port",
      "9000",
      "ADMIN_TOKENS=ann:{token}",
    ],
    files: [("catalog.json", catalog.text())],
    scenario,
  )
}

pub fn reload(catalog: Catalog) { reload_config([("catalog.json", catalog.text())]) }

pub fn restart() {
  power_loss()
  start([])
}

pub fn sample_with(retry_after: Int?) -> Catalog { Catalog { ..sample(), retry_after } }

pub fn pin(image: Text, machines: List<Text>) -> Pin { Pin { image, machines } }

pub fn sample_pinning(pins: List<Pin>, retry_after: Int? = 5) -> Catalog {
  Catalog { ..sample(), retry_after, pins }
}

// ## What a machine does

// Sends a datagram from the named socket, and returns the reply, which is empty if none came.
pub fn send(request: Str, socket: Str = "machine") -> Text {
  udp_connect_to(socket, 8090)
  write_bytes(socket, request, 5s).bytes().utf8_lossy().trim_end()
}

// Starts a machine that has "cpu:x86-64" and these other components, and returns the reply. Each
// machine has its own socket, so that several can start at once.
pub fn boot(machine: Str, startup: Str, components: Str = "", memory_mb: Int = 4096) -> Text {
  send("BOOT {machine} {startup} unknown {memory_mb} cpu:x86-64 {components}", socket: machine)
}

pub fn image_for(machine: Str, startup: Str, components: Str = "", memory_mb: Int = 4096) -> Text {
  boot(machine, startup, components, memory_mb).words().get(2) else panic("it's an offer")
}

// Each machine starts as s1, s2 and so on, with no UP. The last of those hasn't yet been counted.
pub fn hang(machines: [Str], components: Str = "", startups: Size = 3) {
  for machine in machines {
    for n in 1..=startups { _ = image_for(machine, "s{n}", components) }
  }
}

// a1, a2 and a3 hang twice on desktop-12 and fall back, all at the same time.
pub fn fail_lab(components: Str = "gpu:bad board:a") {
  for startup in ["s1", "s2", "s3"] {
    offer = if startup == "s3" { "desktop-11" } else { "desktop-12 quiet" }
    replies = tasks.map(["a1", "a2", "a3"], machine => boot(machine, startup, components))
    expect replies.all(reply => reply == "OFFER {startup} {offer}")
  }
}

// Each of these startups is followed by its UP. Returns their images.
pub fn start_well(
  machine: Str,
  startups: [Str],
  components: Str = "",
  memory_mb: Int = 4096,
) -> List<Text> {
  startups.map(startup => {
    image = image_for(machine, startup, components, memory_mb)
    expect send("UP {machine} {startup}") == "NOTED {startup}"
    image
  })
}

pub fn expect_trial(
  machine: Str,
  startup: Str,
  image: Str,
  components: Str = "",
  is_pinned: Bool = false,
) {
  marks = if is_pinned { "pinned=yes trial=yes" } else { "trial=yes" }
  expect image_for(machine, startup, components) == image
  expect latest_attempt(machine)
    == "attempt startup={startup} image={image}/1 outcome=pending {marks}"
}

// ## What the operator sees

// A withdrawal that has been lifted still says so.
pub fn without_times(line: Str) -> Text {
  words = line.words().map(word => if word.starts_with("lifted=") { "lifted" } else { word })
  words.filter(word => not word.ends_with("Z")).join(" ")
}

// Sends text on a new connection, and returns the lines that come back, without their times.
pub fn talk(text: Str) -> List<Text> {
  connect_to("operator", 9000)
  reply = write_bytes("operator", text, 5s).bytes().utf8_lossy()
  close("operator")
  reply.lines().map(line => without_times(line))
}

pub fn operate(command: Str) -> List<Text> {
  var lines = talk("AUTH {token}\n{command}\n")
  expect lines.remove(0) == "OK"
  lines
}

pub fn withdrawal_line(component: Str) -> Text {
  start = "withdrawal image=desktop-12/1 component={component} "
  operate("WITHDRAWALS").first_where(line => line.starts_with(start)) else panic("it's listed")
}

pub fn machine_lines(machine: Str, kind: Str) -> List<Text> {
  operate("MACHINE {machine}").filter(line => line.starts_with("{kind} "))
}

pub fn failing_lines(machine: Str) -> List<Text> { machine_lines(machine, "failing") }

pub fn latest_attempt(machine: Str) -> Text {
  machine_lines(machine, "attempt").last() else panic("it has started")
}

pub fn retried(machines: Int) -> List<Text> {
  ["retry image=desktop-12/1 machines={machines}", "OK"]
}
