// An outage leaves as many machines failing as the server keeps, and the operator sends RETRY.
import ./support/catalogs { new_and_safe }
import ./support/client { expect_reply, for_each_machine, sign_in }
import ./support/server { kill_server, start_server, stop_server }

const machine_count = 100_000
const district_size = 5_000

// Starts the first `count` machines. With `is_back`, each says that its previous startup worked.
fn start_all(count: Int, day: Int, is_back: Bool, image_for: fn(Int) -> Text) {
  for_each_machine(count, (socket, n) => {
    previous = if is_back { "ok:{day - 1}-{n}" } else { "unknown" }
    request = "BOOT pc{n} {day}-{n} {previous} 4096 {card(n)}"
    expect_reply(socket, request, "OFFER {day}-{n} {image_for(n)}", copies: 1)
  })
}

fn card(n: Int) -> Text { "gpu:{n % 2}" }

fn expect_retry(command: Str, machines: Int) {
  lines = sign_in().expect_ok(command)
  if lines != ["retry image=new/1 machines={machines}"] { panic("{command} got {lines}") }
}

fn main() {
  first_server = start_server(new_and_safe())
  for day in 1..=2 { start_all(machine_count, day, is_back: false, _ => "new") }

  start_all(machine_count, 3, is_back: false, _ => "safe")

  expect_retry("RETRY new gpu:1", machine_count / 2)
  start_all(district_size, 4, is_back: true, n => if n % 2 == 1 { "new" } else { "safe" })
  expect_retry("RETRY new", machine_count)
  kill_server(first_server)

  // Half of the district has had its trial, and now the other half gets one.
  second_server = start_server(new_and_safe())
  start_all(district_size, 5, is_back: true, _ => "new")
  expect_retry("RETRY new", machine_count - district_size / 2)
  stop_server(second_server)
}
