// How the scripts talk to the built server, as machines and as the operator.
import net
import streams
import tasks
import ./server { admin_port, token, udp_port }

pub fn connect() -> net.Socket {
  :ok(socket) = Udp.connect("127.0.0.1", udp_port()) else panic("there's no socket")
  socket
}

// Sends several copies at a time, as a poor network might, until there's an answer. Each copy is
// answered, so the reply to the previous request may come again.
pub fn ask(socket: net.Socket, request: Str, previous_reply: Str = "", copies: Int = 2) -> Text {
  startup = request.words().get(2)
  for _ in 0..30 {
    for _ in 0..copies { _ = Udp.write(socket, request) }

    var bytes = List<u8>()
    _ = tasks.limit_waits(1s, () => Udp.receive(socket, edit bytes, 9_000))
    reply = copy bytes.utf8_lossy().trim_end()
    if reply.words().get(1) == startup and reply != previous_reply { return reply }
  }

  panic("no answer to {request}")
}

// Returns the lines of the reply before its OK, and calls `on_line` as each of those arrives.
pub fn operate(command: Str, on_line: fn(Size)) -> List<Text> {
  connection = net.connect("127.0.0.1", admin_port())
  connection.add("AUTH {token}\n{command}\n")
  var reader = streams.LineReader.new(200), lines = List<Text>(), oks = 0
  while oks < 2 {
    has_line = tasks.limit_waits(30s, () => connection.next_line(edit reader))
    line = reader.line().utf8_lossy()
    if not has_line or line.starts_with("ERROR") { panic("{command} got {line}") }
    if line == "OK" {
      oks += 1
    } else {
      lines.push(line)
      on_line(lines.size)
    }
  }

  lines
}

// Sends the commands on one connection. Returns each one's reply, with the OK or ERROR that ends
// it.
pub fn converse(commands: [Text]) -> List<List<Text>> {
  connection = net.connect("127.0.0.1", admin_port())
  var reader = streams.LineReader.new(20_000), replies = List<List<Text>>()
  for command in ["AUTH {token}"] + commands {
    connection.add("{command}\n")
    var lines = List<Text>()
    loop {
      has_line = tasks.limit_waits(30s, () => connection.next_line(edit reader)) catch _ { false }
      if not has_line { panic("{command} got no reply") }
      line = reader.line().utf8_lossy()
      lines.push(line)
      if line == "OK" or line.starts_with("ERROR") { break }
    }

    replies.push(lines)
  }

  replies.split_off(1)
}

// Repeats a request each second for as long as it gets LATER, up to 45 seconds.
pub fn ask_until_saved(request: Str) -> Text {
  deadline = Clock.monotonic() + 45s
  loop {
    reply = ask(connect(), request)
    if not reply.starts_with("LATER") or Clock.monotonic() > deadline { return reply }
    _ = tasks.sleep(1s)
  }
}

// Machines that all have the same 21 components hang five times, and so fail on two of the sample
// catalog's images. That brings 42 withdrawals.
pub fn hang_five_times(machine_count: Int) {
  socket_count = 100
  parts = List.filled_by(20, slot => "pci:{slot + 1}").join(" ")
  for day in 1..=5 {
    _ = tasks.map_index(socket_count, first => {
      socket = connect()
      for n in Int(first)..machine_count by socket_count {
        reply = ask(socket, "BOOT pc{n} s{day}-{n} unknown 4096 cpu:x86-64 {parts}", copies: 1)
        if not reply.starts_with("OFFER") { panic("pc{n} got {reply}") }
      }
    })
  }
}
