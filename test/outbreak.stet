// Thousands of machines fail with one card, and the rest of the district then starts up. All that
// tells those apart is the card, so each answer depends on every one of the failing machines.
import exec
import io
import net
import settings
import tasks
import ./client { ask, connect, start_server }

const group_size = 5_000
const socket_count = 50

// A group takes seconds, but would take many minutes if each request read all the failing records.
const time_limit = 60s

const catalog = `
  {"images": [{"name": "new", "min_memory_mb": 2048}, {"name": "safe", "min_memory_mb": 512}]}
  `

fn start_group(port: net.Port, group: Str, card: Str, day: Str, image: Str) {
  shared_parts = List.filled_by(28, slot => "pci:{slot}").join(" ")
  deadline = Clock.monotonic() + time_limit
  _ = tasks.map_index(socket_count, first => {
    socket = connect(port)
    for n in Int(first)..group_size by socket_count {
      id = "{group}{n}"
      request = "BOOT {id} {day}-{n} unknown 4096 serial:{id} {shared_parts} {card}"
      reply = ask(socket, request, copies: 1)
      if reply != "OFFER {day}-{n} {image}" { panic("{id} got {reply}") }
      if Clock.monotonic() > deadline { panic("{id} had to wait for over {time_limit}") }
    }
  })
}

fn main() {
  port = settings.port("PORT") else panic("PORT isn't set")
  io.save("catalog.json", catalog)

  first_server = start_server(port)
  for (day, image) in [("monday", "new"), ("tuesday", "new"), ("wednesday", "safe")] {
    start_group(port, "failing", "gpu:bad", day, image)
  }

  start_group(port, "healthy", "gpu:good", "thursday", "new")
  _ = exec.stop(first_server, :kill, 10s)

  // A second kind fails, and so what the two kinds share is blamed.
  second_server = start_server(port)
  start_group(port, "similar", "gpu:bad", "friday", "safe")
  start_group(port, "healthy", "gpu:good", "friday", "new")
  start_group(port, "healthy", "gpu:good", "saturday", "safe")
  start_group(port, "other", "gpu:other", "saturday", "safe")
  if exec.stop(second_server, :term, 10s) is not :exited(0) {
    panic("the server didn't stop cleanly")
  }
}
