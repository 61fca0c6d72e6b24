// How the scripts start the built server and talk to it.
import exec
import net
import tasks

pub const token: Literal = "a-token-for-these-scripts"

// With an `admin_port`, the operator can sign in with `token`.
pub fn start_server(port: net.Port, admin_port: net.Port? = none) -> exec.Child {
  program = Env.get("PROGRAM") else panic("PROGRAM isn't set")
  var arguments: List<Text> = [
    "--listen",
    "127.0.0.1:{port}",
    "--catalog",
    "catalog.json",
    "--data",
    "data",
  ]
  if admin_port is some(number) { arguments.append(["--admin-port", "{number}"]) }

  options = exec.Start {
    output: :pipe,
    error: :inherit,
    settings: [exec.EnvVar { name: "ADMIN_TOKENS", value: "script:{token}" }],
  }

  :started(server) =
    exec.start(exec.any_program(program, arguments), options) else panic("the server didn't start")
  if Exec.stream(server, :output)?.next() is none { panic("the server didn't start") }
  server
}

pub fn connect(port: net.Port) -> net.Socket {
  :ok(socket) = Udp.connect("127.0.0.1", port) else panic("there's no socket")
  socket
}

// Sends several copies at a time, as a poor network might, until there's an answer. Each copy is
// answered, so the reply to the previous request may come again.
pub fn ask(socket: net.Socket, request: Str, previous_reply: Str = "", copies: Int = 2) -> Text {
  startup = request.words().get(2)
  for _ in 0..30 {
    for _ in 0..copies { _ = Udp.write(socket, request) }

    var bytes = List<u8>()
    _ = tasks.limit_waits(1s, () => Udp.receive(socket, edit bytes, 9_000))
    reply = copy bytes.utf8_lossy().trim_end()
    if reply.words().get(1) == startup and reply != previous_reply { return reply }
  }

  panic("no answer to {request}")
}
