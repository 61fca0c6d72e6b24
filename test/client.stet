// How the scripts start the built server and talk to it.
import exec
import io
import net
import settings
import streams
import tasks

pub const token: Literal = "a-token-for-these-scripts"

// What a server is short of. A full disk is imitated with strace.
pub data Shortage { memory_mb: Int? = none, is_disk_full: Bool = false }

const on_full_disk: List<Text> = [
  "strace",
  "-D",
  "-f",
  "--output=/dev/null",
  "--trace=pwrite64,fallocate",
  "--inject=pwrite64,fallocate:error=ENOSPC",
]

// With an `admin_port`, the operator can sign in with `token`.
pub fn start_server(
  port: net.Port,
  admin_port: net.Port? = none,
  shortage: Shortage = Shortage {},
) -> exec.Child {
  program = Env.get("PROGRAM") else panic("PROGRAM isn't set")
  var words: List<Text> = ["env", "ADMIN_TOKENS=script:{token}"]
  if shortage.memory_mb is some(limit) { words.push("STET_MEMORY={limit}M") }
  if shortage.is_disk_full { words.extend(on_full_disk) }
  words.append([copy Str(program), "--listen", "127.0.0.1:{port}"])
  words.append(["--catalog", "catalog.json", "--data", "data"])
  if admin_port is some(number) { words.append(["--admin-port", "{number}"]) }

  options = exec.Start { output: :pipe, error: :inherit }
  :started(server) =
    exec.start(exec.any_command(words), options) else panic("the server didn't start")

  // It prints a line as each port opens.
  output = Exec.stream(server, :output) else panic("it has a pipe")
  var reader = streams.LineReader.new(200)
  for _ in 0..(if admin_port is none { 1 } else { 2 }) {
    if not output.next_line(edit reader) { panic("the server didn't start") }
  }

  server
}

// Where this is false, the script is reported as skipped.
pub fn can_imitate_full_disk() -> Bool {
  _ = exec.output(exec.any_command(on_full_disk + ["true"])) catch _ {
    io.save(settings.path("SKIP_FILE") else panic("SKIP_FILE isn't set"), "strace doesn't run here")
    return false
  }

  true
}

pub fn free_disk(server: exec.Child) {
  pid = Exec.pid(server)
  lines = io.read_text("/proc/{pid}/status").lines()
  tracer = lines.filter_map(line => line.strip_prefix("TracerPid:")?.trim().to_int()).first() else 0
  if tracer == 0 { panic("the disk isn't full") }
  _ = exec.output(exec.any_command(["sh", "-c", `kill -9 "$0"`, "{tracer}"]))
}

pub fn stop_server(take server: exec.Child) {
  if exec.stop(server, :term, 10s) is not :exited(0) { panic("the server didn't stop cleanly") }
}

pub fn connect(port: net.Port) -> net.Socket {
  :ok(socket) = Udp.connect("127.0.0.1", port) else panic("there's no socket")
  socket
}

// Sends several copies at a time, as a poor network might, until there's an answer. Each copy is
// answered, so the reply to the previous request may come again.
pub fn ask(socket: net.Socket, request: Str, previous_reply: Str = "", copies: Int = 2) -> Text {
  startup = request.words().get(2)
  for _ in 0..30 {
    for _ in 0..copies { _ = Udp.write(socket, request) }

    var bytes = List<u8>()
    _ = tasks.limit_waits(1s, () => Udp.receive(socket, edit bytes, 9_000))
    reply = copy bytes.utf8_lossy().trim_end()
    if reply.words().get(1) == startup and reply != previous_reply { return reply }
  }

  panic("no answer to {request}")
}

// Returns the lines of the reply before its OK, and calls `on_line` as each of those arrives.
pub fn operate(admin_port: net.Port, command: Str, on_line: fn(Size)) -> List<Text> {
  connection = net.connect("127.0.0.1", admin_port)
  connection.add("AUTH {token}\n{command}\n")
  var reader = streams.LineReader.new(200), lines = List<Text>(), oks = 0
  while oks < 2 {
    has_line = tasks.limit_waits(30s, () => connection.next_line(edit reader))
    line = reader.line().utf8_lossy()
    if not has_line or line.starts_with("ERROR") { panic("{command} got {line}") }
    if line == "OK" {
      oks += 1
    } else {
      lines.push(line)
      on_line(lines.size)
    }
  }

  lines
}

// Sends the commands on one connection. Returns each one's reply, with the OK or ERROR that ends
// it.
pub fn converse(admin_port: net.Port, commands: [Text]) -> List<List<Text>> {
  connection = net.connect("127.0.0.1", admin_port)
  var reader = streams.LineReader.new(20_000), replies = List<List<Text>>()
  for command in ["AUTH {token}"] + commands {
    connection.add("{command}\n")
    var lines = List<Text>()
    loop {
      has_line = tasks.limit_waits(30s, () => connection.next_line(edit reader)) catch _ { false }
      if not has_line { panic("{command} got no reply") }
      line = reader.line().utf8_lossy()
      lines.push(line)
      if line == "OK" or line.starts_with("ERROR") { break }
    }

    replies.push(lines)
  }

  replies.split_off(1)
}

// Repeats a request each second for as long as it gets LATER, up to 45 seconds.
pub fn ask_until_saved(port: net.Port, request: Str) -> Text {
  deadline = Clock.monotonic() + 45s
  loop {
    reply = ask(connect(port), request)
    if not reply.starts_with("LATER") or Clock.monotonic() > deadline { return reply }
    _ = tasks.sleep(1s)
  }
}

// Machines that all have the same 21 components hang five times, and so fail on two of the sample
// catalog's images. That brings 42 withdrawals.
pub fn hang_five_times(port: net.Port, machine_count: Int) {
  socket_count = 100
  parts = List.filled_by(20, slot => "pci:{slot + 1}").join(" ")
  for day in 1..=5 {
    _ = tasks.map_index(socket_count, first => {
      socket = connect(port)
      for n in Int(first)..machine_count by socket_count {
        reply = ask(socket, "BOOT pc{n} s{day}-{n} unknown 4096 cpu:x86-64 {parts}", copies: 1)
        if not reply.starts_with("OFFER") { panic("pc{n} got {reply}") }
      }
    })
  }
}
