// Times a district's startup while all of its 5,000 machines are pinned, and then again with a pin
// of its own for each machine that the server could keep.
import ./support/catalogs { Catalog, Pin, new_and_safe }
import ./support/client { expect_reply, for_each_machine, sign_in }
import ./support/server { kill_server, start_server }

const district_size = 5_000
const max_machines = 100_000

// Reading the catalog and answering the district take a second or so.
const time_limit = 30s

// The ids are as long as they can be, and only differ at the end.
fn id(n: Int) -> Text { n.zero_pad(64) }

fn start_district(pins: List<Pin>, day: Int, image: Str) {
  deadline = Clock.monotonic() + time_limit
  server = start_server(Catalog { ..new_and_safe(), pins })
  for_each_machine(district_size, deadline: deadline, (socket, n) => {
    request = "BOOT {id(n)} {day}-{n} ok:{day - 1}-{n} 4096 gpu"
    expect_reply(socket, request, "OFFER {day}-{n} {image}", copies: 1)
  })

  marked = sign_in().expect_ok("MACHINES").count(line => line.ends_with(" pinned=yes"))
  if marked != (if pins.is_empty() { 0 } else { district_size }) {
    panic("{marked} machines are shown as pinned on day {day}")
  }

  kill_server(server)
}

fn main() {
  one_pin = Pin { image: "safe", machines: List.filled_by(district_size, n => id(n)) }
  start_district([one_pin], 1, "safe")

  many_pins = List.filled_by(max_machines, n => Pin { image: "safe", machines: [id(n)] })
  start_district(many_pins.reversed(), 2, "safe")
  start_district([], 3, "new")
}
