// An outage leaves as many machines failing as the server keeps, and the operator sends RETRY.
import exec
import io
import net
import settings
import tasks
import ./client { ask, connect, operate, start_server }

const machine_count = 100_000
const district_size = 5_000
const socket_count = 100

const catalog = `
  {"images": [{"name": "new", "min_memory_mb": 2048}, {"name": "safe", "min_memory_mb": 512}]}
  `

// Starts the first `count` machines. With `is_back`, each says that its previous startup worked.
fn start_all(port: net.Port, count: Int, day: Int, is_back: Bool, image_for: fn(Int) -> Text) {
  _ = tasks.map_index(socket_count, first => {
    socket = connect(port)
    for n in Int(first)..count by socket_count {
      previous = if is_back { "ok:{day - 1}-{n}" } else { "unknown" }
      reply = ask(socket, "BOOT pc{n} {day}-{n} {previous} 4096 {card(n)}", copies: 1)
      if reply != "OFFER {day}-{n} {image_for(n)}" { panic("pc{n} got {reply}") }
    }
  })
}

fn card(n: Int) -> Text { "gpu:{n % 2}" }

fn expect_retry(admin_port: net.Port, command: Str, machines: Int) {
  lines = operate(admin_port, command, _ => {})
  if lines != ["retry image=new/1 machines={machines}"] { panic("{command} got {lines}") }
}

fn main() {
  port = settings.port("PORT") else panic("PORT isn't set")
  admin_port = net.Port.of(port.number() + 1) else panic("there's no next port")
  io.save("catalog.json", catalog)

  first_server = start_server(port, admin_port)
  for day in 1..=2 {
    start_all(port, machine_count, day, is_back: false, _ => "new")
  }

  start_all(port, machine_count, 3, is_back: false, _ => "safe")

  expect_retry(admin_port, "RETRY new gpu:1", machine_count / 2)
  start_all(port, district_size, 4, is_back: true, n => if n % 2 == 1 { "new" } else { "safe" })
  expect_retry(admin_port, "RETRY new", machine_count)
  _ = exec.stop(first_server, :kill, 10s)

  // Half of the district has had its trial, and now the other half gets one.
  second_server = start_server(port, admin_port)
  start_all(port, district_size, 5, is_back: true, _ => "new")
  expect_retry(admin_port, "RETRY new", machine_count - district_size / 2)
  if exec.stop(second_server, :term, 10s) is not :exited(0) {
    panic("the server didn't stop cleanly")
  }
}
