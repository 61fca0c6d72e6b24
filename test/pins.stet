// Times a district's startup while all of its 5,000 machines are pinned, and then again with a pin
// of its own for each machine that the server could keep.
import exec
import io
import json { Json }
import net
import settings
import tasks
import ./client { ask, connect, operate, start_server }

const district_size = 5_000
const max_machines = 100_000
const socket_count = 100

// Reading the catalog and answering the district take a second or so.
const time_limit = 30s

const catalog = `
  {"images": [{"name": "new", "min_memory_mb": 2048}, {"name": "safe", "min_memory_mb": 512}],
   "pins": PINS}
  `

data Pin is Json { image: Text, machines: List<Text> }

// The ids are as long as they can be, and only differ at the end.
fn id(n: Int) -> Text { n.zero_pad(64) }

fn start_district(port: net.Port, admin_port: net.Port, pins: [Pin], day: Int, image: Str) {
  io.save("catalog.json", catalog.replace("PINS", json.encode(pins)))
  deadline = Clock.monotonic() + time_limit
  server = start_server(port, admin_port)
  _ = tasks.map_index(socket_count, first => {
    socket = connect(port)
    for n in Int(first)..district_size by socket_count {
      reply = ask(socket, "BOOT {id(n)} {day}-{n} ok:{day - 1}-{n} 4096 gpu", copies: 1)
      if reply != "OFFER {day}-{n} {image}" { panic("machine {n} got {reply}") }
      if Clock.monotonic() > deadline { panic("machine {n} had to wait for over {time_limit}") }
    }
  })

  marked = operate(admin_port, "MACHINES", _ => {}).count(line => line.ends_with(" pinned=yes"))
  if marked != (if pins.is_empty() { 0 } else { district_size }) {
    panic("{marked} machines are shown as pinned on day {day}")
  }

  _ = exec.stop(server, :kill, 10s)
}

fn main() {
  port = settings.port("PORT") else panic("PORT isn't set")
  admin_port = net.Port.of(port.number() + 1) else panic("there's no next port")

  one_pin = Pin { image: "safe", machines: List.filled_by(district_size, n => id(n)) }
  start_district(port, admin_port, [one_pin], 1, "safe")

  many_pins = List.filled_by(max_machines, n => Pin { image: "safe", machines: [id(n)] })
  start_district(port, admin_port, many_pins.reversed(), 2, "safe")
  start_district(port, admin_port, [], 3, "new")
}
