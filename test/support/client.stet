// How the scripts talk to the built server, as machines and as the operator.
import net
import streams
import tasks
import ./server { admin_port, token, udp_port }

// ## Machines

pub fn connect() -> net.Socket {
  :ok(socket) = Udp.connect("127.0.0.1", udp_port()) else panic("there's no socket")
  socket
}

// Sends several copies at a time, as a poor network might, until there's an answer. Each copy is
// answered, so the reply to the previous request may come again.
pub fn ask(socket: net.Socket, request: Str, previous_reply: Str = "", copies: Int = 2) -> Text {
  startup = request.words().get(2)
  for _ in 0..30 {
    for _ in 0..copies { _ = Udp.write(socket, request) }

    var bytes = List<u8>()
    _ = tasks.limit_waits(1s, () => Udp.receive(socket, edit bytes, 9_000))
    reply = copy bytes.utf8_lossy().trim_end()
    if reply.words().get(1) == startup and reply != previous_reply { return reply }
  }

  panic("no answer to {request}")
}

pub fn expect_reply(socket: net.Socket, request: Str, expected: Str, copies: Int = 2) {
  reply = ask(socket, request, copies: copies)
  if reply != expected { panic("{request} got {reply}, and not {expected}") }
}

// Repeats a request each second for as long as it gets LATER, up to 45 seconds.
pub fn ask_until_saved(request: Str) -> Text {
  deadline = Clock.monotonic() + 45s
  loop {
    reply = ask(connect(), request)
    if not reply.starts_with("LATER") or Clock.monotonic() > deadline { return reply }
    _ = tasks.sleep(1s)
  }
}

// Calls `act` for each machine's number below `count`. The machines share out the sockets, and
// those on different sockets act at the same time.
pub fn for_each_machine(
  count: Int,
  socket_count: Int = 100,
  deadline: MonotonicTime? = none,
  act: concurrent fn(net.Socket, Int),
) {
  _ = tasks.map_index(socket_count, first => {
    socket = connect()
    for n in Int(first)..count by socket_count {
      act(socket, n)
      if deadline is some(time) and Clock.monotonic() > time {
        panic("machine {n} was answered after the deadline")
      }
    }
  })
}

// Machines that all have the same 21 components hang five times, and so fail on two of the sample
// catalog's images. That brings 42 withdrawals.
pub fn hang_five_times(machine_count: Int) {
  parts = List.filled_by(20, slot => "pci:{slot + 1}").join(" ")
  for day in 1..=5 {
    for_each_machine(machine_count, (socket, n) => {
      reply = ask(socket, "BOOT pc{n} s{day}-{n} unknown 4096 cpu:x86-64 {parts}", copies: 1)
      if not reply.starts_with("OFFER") { panic("pc{n} got {reply}") }
    })
  }
}

// ## The operator

// One connection to the operator's port.
pub type Operator { connection: net.Conn, reader: streams.LineReader }

pub fn sign_in() -> Operator {
  connection = net.connect("127.0.0.1", admin_port())
  var operator = Operator { connection, reader: streams.LineReader.new(20_000) }
  _ = operator.expect_ok("AUTH {token}")
  operator
}

pub fn ignore_line(_count: Size) {}

// Returns the reply, with the OK or ERROR that ends it. As each line before that arrives, `on_line`
// is told how many there have been.
pub fn Operator.send(edit self, command: Str, on_line: fn(Size) = ignore_line) -> List<Text> {
  @connection.add("{command}\n")
  var lines = List<Text>()
  loop {
    has_line = tasks.limit_waits(30s, () => @connection.next_line(edit @reader)) catch _ { false }
    if not has_line { panic("{command} got no reply") }
    line = @reader.line().utf8_lossy()
    lines.push(line)
    if line == "OK" or line.starts_with("ERROR") { return lines }
    on_line(lines.size)
  }
}

// Returns the lines before the OK.
pub fn Operator.expect_ok(edit self, command: Str, on_line: fn(Size) = ignore_line) -> List<Text> {
  var lines = @send(command, on_line)
  last = lines.pop() else panic("a reply has a line")
  if last != "OK" { panic("{command} got {last}") }
  lines
}
