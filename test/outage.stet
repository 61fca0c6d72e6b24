// An outage leaves as many machines failing as the server keeps, and the operator sends RETRY.
import tasks
import ./support/catalogs { new_and_safe }
import ./support/client { ask, connect, operate }
import ./support/server { kill_server, start_server, stop_server }

const machine_count = 100_000
const district_size = 5_000
const socket_count = 100

// Starts the first `count` machines. With `is_back`, each says that its previous startup worked.
fn start_all(count: Int, day: Int, is_back: Bool, image_for: fn(Int) -> Text) {
  _ = tasks.map_index(socket_count, first => {
    socket = connect()
    for n in Int(first)..count by socket_count {
      previous = if is_back { "ok:{day - 1}-{n}" } else { "unknown" }
      reply = ask(socket, "BOOT pc{n} {day}-{n} {previous} 4096 {card(n)}", copies: 1)
      if reply != "OFFER {day}-{n} {image_for(n)}" { panic("pc{n} got {reply}") }
    }
  })
}

fn card(n: Int) -> Text { "gpu:{n % 2}" }

fn expect_retry(command: Str, machines: Int) {
  lines = operate(command, _ => {})
  if lines != ["retry image=new/1 machines={machines}"] { panic("{command} got {lines}") }
}

fn main() {
  first_server = start_server(new_and_safe())
  for day in 1..=2 { start_all(machine_count, day, is_back: false, _ => "new") }

  start_all(machine_count, 3, is_back: false, _ => "safe")

  expect_retry("RETRY new gpu:1", machine_count / 2)
  start_all(district_size, 4, is_back: true, n => if n % 2 == 1 { "new" } else { "safe" })
  expect_retry("RETRY new", machine_count)
  kill_server(first_server)

  // Half of the district has had its trial, and now the other half gets one.
  second_server = start_server(new_and_safe())
  start_all(district_size, 5, is_back: true, _ => "new")
  expect_retry("RETRY new", machine_count - district_size / 2)
  stop_server(second_server)
}
