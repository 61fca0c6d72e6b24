// Fills the built server with as many machines as it keeps. A new one then has to wait, and the
// known ones still have to be served.
import tasks
import ./support/catalogs { new_and_safe }
import ./support/client { ask, connect, expect_reply, for_each_machine, sign_in }
import ./support/server { kill_server, start_server, stop_server }

const max_machines = 100_000
const last_places = 10

// A machine's one component is the same as its nine neighbors'.
fn request(n: Int, startup: Str) -> Text { "BOOT pc{n} {startup} unknown 4096 gpu:{n / 10}" }

fn fill(count: Int) {
  for_each_machine(count, (socket, n) => {
    expect_reply(socket, request(n, "first-{n}"), "OFFER first-{n} new", copies: 1)
  })
}

// Forty new machines ask at once, and so do forty known ones, whose changes are saved beside them.
fn race_for_last_places() {
  replies = tasks.map_index(80, i => {
    n = if i % 2 == 0 { max_machines + i } else { 1_000 + i }
    ask(connect(), request(n, "race"))
  })

  offers = replies.count(reply => reply == "OFFER race new")
  refusals = replies.count(reply => reply == "LATER race")
  if offers != 40 + last_places or refusals != 40 - last_places {
    panic("the race ended with {offers} offers and {refusals} refusals")
  }

  for i in 1..80 by 2 {
    if replies[i] != "OFFER race new" { panic("a known machine got {replies[i]}") }
  }
}

// Three known machines fall back, which steers a fourth, and a fifth reports a success.
fn serve_known_machines() {
  for (startup, image) in [("second", "new"), ("third", "safe")] {
    for n in 0..3 {
      expect_reply(connect(), request(n, startup), "OFFER {startup} {image}")
    }
  }

  expect_reply(connect(), request(3, "first-3"), "OFFER first-3 new")
  expect_reply(connect(), request(3, "second"), "OFFER second safe")
  expect_reply(connect(), "UP pc4 first-4", "NOTED first-4")
}

// The last machine in the list reports a success while the list is being sent.
fn list_machines() {
  lines = sign_in().expect_ok("MACHINES", count => {
    if count == 1 {
      expect_reply(connect(), "UP pc9999 first-9999", "NOTED first-9999")
    }
  })

  ids = lines.map(line => "{line.words().get(1) else line}")
  if Set.of(ids).size != max_machines or lines.size != max_machines or not ids.is_sorted() {
    panic("the {lines.size} lines of MACHINES aren't one for each machine, in order")
  }

  last = lines[lines.size - 1]
  if not last.starts_with("machine id=pc9999 ") or not last.ends_with(" outcome=pending") {
    panic("MACHINES ended with {last}")
  }
}

fn main() {
  first_server = start_server(new_and_safe(), has_admin_port: false)
  fill(max_machines - last_places)
  race_for_last_places()
  expect_reply(connect(), "BOOT extra s1 unknown 4096", "LATER s1")
  expect_reply(connect(), "UP extra s1", "UNKNOWN s1")
  serve_known_machines()
  kill_server(first_server)

  second_server = start_server(new_and_safe())
  expect_reply(connect(), "BOOT extra s1 unknown 4096", "LATER s1")
  expect_reply(connect(), request(4, "second"), "OFFER second new")
  expect_reply(connect(), request(5, "second"), "OFFER second safe")

  list_machines()

  // Forgetting one machine makes room for just one.
  _ = sign_in().expect_ok("FORGET pc99")
  expect_reply(connect(), "BOOT extra s1 unknown 4096", "OFFER s1 new")
  expect_reply(connect(), request(99, "second"), "LATER second")
  stop_server(second_server)
}
