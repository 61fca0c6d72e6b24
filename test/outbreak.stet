// Thousands of machines fail with one card, and the rest of the district then starts up. All that
// tells those apart is the card, so each answer depends on every one of the failing machines.
import ./support/catalogs { new_and_safe }
import ./support/client { expect_reply, for_each_machine }
import ./support/server { kill_server, start_server, stop_server }

const group_size = 5_000
const socket_count = 50

// A group takes seconds, but would take many minutes if each request read all the failing records.
const time_limit = 60s

fn start_group(group: Str, card: Str, day: Str, image: Str) {
  shared_parts = List.filled_by(28, slot => "pci:{slot}").join(" ")
  deadline = Clock.monotonic() + time_limit
  for_each_machine(group_size, socket_count, deadline, (socket, n) => {
    id = "{group}{n}"
    request = "BOOT {id} {day}-{n} unknown 4096 serial:{id} {shared_parts} {card}"
    expect_reply(socket, request, "OFFER {day}-{n} {image}", copies: 1)
  })
}

fn main() {
  first_server = start_server(new_and_safe(), has_admin_port: false)
  for (day, image) in [("monday", "new"), ("tuesday", "new"), ("wednesday", "safe")] {
    start_group("failing", "gpu:bad", day, image)
  }

  start_group("healthy", "gpu:good", "thursday", "new")
  kill_server(first_server)

  // A second kind fails, and so what the two kinds share is blamed.
  second_server = start_server(new_and_safe(), has_admin_port: false)
  start_group("similar", "gpu:bad", "friday", "safe")
  start_group("healthy", "gpu:good", "friday", "new")
  start_group("healthy", "gpu:good", "saturday", "safe")
  start_group("other", "gpu:other", "saturday", "safe")
  stop_server(second_server)
}
