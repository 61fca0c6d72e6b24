// How the scripts start the built server and talk to it.
import exec
import net
import streams
import tasks

pub const token: Literal = "a-token-for-these-scripts"

// With an `admin_port`, the operator can sign in with `token`.
pub fn start_server(port: net.Port, admin_port: net.Port? = none) -> exec.Child {
  program = Env.get("PROGRAM") else panic("PROGRAM isn't set")
  var arguments: List<Text> = [
    "--listen",
    "127.0.0.1:{port}",
    "--catalog",
    "catalog.json",
    "--data",
    "data",
  ]
  if admin_port is some(number) { arguments.append(["--admin-port", "{number}"]) }

  options = exec.Start {
    output: :pipe,
    error: :inherit,
    settings: [exec.EnvVar { name: "ADMIN_TOKENS", value: "script:{token}" }],
  }

  :started(server) =
    exec.start(exec.any_program(program, arguments), options) else panic("the server didn't start")
  if Exec.stream(server, :output)?.next() is none { panic("the server didn't start") }
  server
}

pub fn connect(port: net.Port) -> net.Socket {
  :ok(socket) = Udp.connect("127.0.0.1", port) else panic("there's no socket")
  socket
}

// Sends several copies at a time, as a poor network might, until there's an answer. Each copy is
// answered, so the reply to the previous request may come again.
pub fn ask(socket: net.Socket, request: Str, previous_reply: Str = "", copies: Int = 2) -> Text {
  startup = request.words().get(2)
  for _ in 0..30 {
    for _ in 0..copies { _ = Udp.write(socket, request) }

    var bytes = List<u8>()
    _ = tasks.limit_waits(1s, () => Udp.receive(socket, edit bytes, 9_000))
    reply = copy bytes.utf8_lossy().trim_end()
    if reply.words().get(1) == startup and reply != previous_reply { return reply }
  }

  panic("no answer to {request}")
}

// Returns the lines of the reply before its OK, and calls `on_line` as each of those arrives.
pub fn operate(admin_port: net.Port, command: Str, on_line: fn(Size)) -> List<Text> {
  connection = net.connect("127.0.0.1", admin_port)
  connection.add("AUTH {token}\n{command}\n")
  var reader = streams.LineReader.new(200), lines = List<Text>(), oks = 0
  while oks < 2 {
    has_line = tasks.limit_waits(30s, () => connection.next_line(edit reader))
    line = reader.line().utf8_lossy()
    if not has_line or line.starts_with("ERROR") { panic("{command} got {line}") }
    if line == "OK" {
      oks += 1
    } else {
      lines.push(line)
      on_line(lines.size)
    }
  }

  lines
}
