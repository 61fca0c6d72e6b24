// However the server started, each request gets its answer or is told to try later, and a new
// startup gets its offer once there's room.
import exec
import tasks
import ./support/catalogs { Catalog, Image, sample }
import ./support/client { ask, ask_until_saved, connect, hang_five_times, sign_in }
import ./support/server { Shortage, can_imitate_full_disk, free_disk, start_server, stop_server }

const machine_count = 15_000

// The data takes about 40 MB. These go from enough, through too little to add to it, to where a
// request can have hardly any. Run this with --thorough. A development build takes about 4 MB more,
// so the last limit is then one that README.md calls too small to answer.
const memory_limits = [64, 56, 52, 49]

// With this many long options, any BOOT needs over a megabyte. No machine gets these images.
fn bulky_catalog() -> Catalog {
  var catalog = sample()
  for n in 0..200 {
    catalog.images.push(Image {
      name: "spare-{n}",
      min_memory_mb: 256,
      options: ["x".repeat(7_000)],
    })
  }

  catalog
}

fn try_every_request(withdrawals: [Text], round: Int) {
  parts = List.filled_by(128, n => "odd:{n.zero_pad(60)}").join(" ")
  requests: List<(Text, Text)> = [
    ("BOOT pc{round} new unknown 512", "OFFER new desktop-lite nomodeset"),
    ("BOOT large{round} new unknown 512 {parts}", "OFFER new desktop-lite nomodeset"),
    ("BOOT pc999 s5-999 unknown 512", "OFFER s5-999 desktop-lite nomodeset"),
    ("UP pc999 s5-999", "NOTED s5-999"),
  ]
  for (request, answer) in requests {
    reply = ask(connect(), request, copies: 1)
    if reply != answer and not reply.starts_with("LATER ") { panic("{request} got {reply}") }
  }

  var operator = sign_in()
  lines = operator.send("WITHDRAWALS")
  if lines != withdrawals and lines.last() != "ERROR later" { panic("WITHDRAWALS got {lines}") }
  _ = operator.expect_ok("MACHINE pc999")
}

fn main() {
  if not can_imitate_full_disk() { return }

  roomy = start_server(sample())
  hang_five_times(machine_count)
  withdrawals = sign_in().send("WITHDRAWALS")
  stop_server(roomy)

  var round = 0
  for catalog in [sample(), bulky_catalog()] {
    for memory_mb in memory_limits {
      // After a write has failed, the next start on a full disk can't save anything at all.
      for is_disk_full in [false, true, true] {
        round += 1
        server = start_server(catalog, Shortage { memory_mb, is_disk_full })
        try_every_request(withdrawals, round)
        _ = exec.stop(server, :term, 10s)
      }
    }
  }

  // It's short of both. The disk is freed, and the operator makes room in memory.
  server = start_server(sample(), Shortage { memory_mb: 50, is_disk_full: true })
  free_disk(server)
  deadline = Clock.monotonic() + 45s
  while sign_in().send("FORGET pc997") != ["OK"] {
    if Clock.monotonic() > deadline { panic("the disk stayed full") }
    _ = tasks.sleep(1s)
  }

  var operator = sign_in()
  for n in 0..machine_count / 2 { _ = operator.send("FORGET pc{1_000 + n}") }

  reply = ask_until_saved("BOOT pc998 last unknown 512")
  if reply != "OFFER last desktop-lite nomodeset" { panic("once there was room, it got {reply}") }
  stop_server(server)
}
