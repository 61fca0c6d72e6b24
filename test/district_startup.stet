// A district of 5,000 machines starts up, and a tenth of them hang on the new image. Only the first
// of those may hang before the rest are steered away, and none may after the server is killed.
import tasks
import ./support/catalogs { new_and_safe }
import ./support/client { ask, connect }
import ./support/server { kill_server, start_server, stop_server }

const machine_count = 5_000

// Every tenth machine has a graphics chip that hangs the new image. Returns the startups it took.
fn boot_until_up(n: Int, day: Str) -> Int {
  socket = connect()
  others = List.filled_by(20, slot => "pci:{slot}:{n / 10 % (slot + 1)}").join(" ")
  for startups in 1..=3 {
    startup = "{day}-{n}-{startups}"
    reply = ask(socket, "BOOT pc{n} {startup} unknown 4096 gpu:{n % 10} {others}")
    if n % 10 == 0 and reply == "OFFER {startup} new" { continue }

    image = if n % 10 == 0 { "safe" } else { "new" }
    if reply != "OFFER {startup} {image}" { panic("pc{n} got {reply}") }
    confirmation = ask(socket, "UP pc{n} {startup}", previous_reply: reply)
    if confirmation != "NOTED {startup}" { panic("pc{n}'s UP got {confirmation}") }
    return startups
  }

  panic("pc{n} never came up")
}

fn boot_all(machines: [Int], day: Str) -> Int {
  tasks.map(machines, max_tasks: 100, n => boot_until_up(n, day)).sum()
}

fn main() {
  machines = List.filled_by(machine_count, n => Int(n))

  // The machines that work are up before the others have had time to hang twice.
  first_server = start_server(new_and_safe(), has_admin_port: false)
  _ = boot_all(machines.filter(n => n % 10 != 0), "monday")
  affected = machines.filter(n => n % 10 == 0)
  hangs = boot_all(affected, "monday") - affected.size
  if hangs > 2 * 100 {
    panic("{hangs} hangs: only the first 100 machines should have had any")
  }

  kill_server(first_server)

  second_server = start_server(new_and_safe(), has_admin_port: false)
  if boot_all(machines, "tuesday") != machine_count { panic("a machine hung after the restart") }

  stop_server(second_server)
}
