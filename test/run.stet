// Runs a district of 5,000 machines against the built server over real sockets, through a kill,
// and then tries the largest request and the largest offer.
import exec
import io
import net
import settings
import tasks
import ./client { ask, connect, start_server }

const machine_count = 5_000
const longest_option = "x".repeat(8_000)

const catalog = `
  {"images": [{"name": "new", "min_memory_mb": 2048}, {"name": "safe", "min_memory_mb": 512}],
   "workarounds": [{"component": "odd:*", "options": ["LONGEST"]}]}
  `

// Every tenth machine has a graphics chip that hangs the new image. Returns the startups it took.
fn boot_until_up(port: net.Port, n: Int, day: Str) -> Int {
  socket = connect(port)
  others = List.filled_by(20, slot => "pci:{slot}:{n / 10 % (slot + 1)}").join(" ")
  for startups in 1..=3 {
    startup = "{day}-{n}-{startups}"
    reply = ask(socket, "BOOT pc{n} {startup} unknown 4096 gpu:{n % 10} {others}")
    if n % 10 == 0 and reply == "OFFER {startup} new" { continue }

    image = if n % 10 == 0 { "safe" } else { "new" }
    if reply != "OFFER {startup} {image}" { panic("pc{n} got {reply}") }
    confirmation = ask(socket, "UP pc{n} {startup}", previous_reply: reply)
    if confirmation != "NOTED {startup}" { panic("pc{n}'s UP got {confirmation}") }
    return startups
  }

  panic("pc{n} never came up")
}

fn boot_all(port: net.Port, machines: [Int], day: Str) -> Int {
  tasks.map(machines, max_tasks: 100, n => boot_until_up(port, n, day)).sum()
}

fn try_largest_request(port: net.Port) {
  id = "a".repeat(64)
  components = List.filled_by(128, n => "odd:{n.zero_pad(60)}").join(" ")
  reply = ask(connect(port), "BOOT {id} {id} failed:{id} 4294967295 {components}".pad_end(9_000))
  if reply != "OFFER {id} new {longest_option}" { panic("the largest request got {reply}") }
}

fn main() {
  port = settings.port("PORT") else panic("PORT isn't set")
  io.save("catalog.json", catalog.replace("LONGEST", longest_option))
  machines = List.filled_by(machine_count, n => Int(n))

  // The machines that work are up before the others have had time to hang twice.
  first_server = start_server(port)
  _ = boot_all(port, machines.filter(n => n % 10 != 0), "monday")
  affected = machines.filter(n => n % 10 == 0)
  hangs = boot_all(port, affected, "monday") - affected.size
  if hangs > 2 * 100 {
    panic("{hangs} hangs: only the first 100 machines should have had any")
  }

  _ = exec.stop(first_server, :kill, 10s)

  second_server = start_server(port)
  if boot_all(port, machines, "tuesday") != machine_count {
    panic("a machine hung after the restart")
  }

  try_largest_request(port)
  if exec.stop(second_server, :term, 10s) is not :exited(0) {
    panic("the server didn't stop cleanly")
  }
}
