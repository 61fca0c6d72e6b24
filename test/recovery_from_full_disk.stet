// Restarts a server that has 30,000 failing machines on a full disk, and a little short of memory.
// A new startup has to get LATER, and then its offer once the disk is freed, with no restart.
import exec
import ./support/catalogs { sample }
import ./support/client { ask_until_saved, connect, expect_reply, hang_five_times, sign_in }
import ./support/server { Shortage, can_imitate_full_disk, free_disk, start_server, stop_server }

const request = "BOOT pc1 t0 unknown 512"

fn expect_later(withdrawals: [Text]) {
  expect_reply(connect(), request, "LATER t0")
  expect_list(withdrawals)
}

// The second shows that the connection takes another command.
fn expect_list(withdrawals: [Text]) {
  var operator = sign_in()
  for _ in 0..2 {
    lines = operator.send("WITHDRAWALS")
    if lines != withdrawals { panic("WITHDRAWALS got {lines}") }
  }
}

fn main() {
  if not can_imitate_full_disk() { return }

  roomy = start_server(sample())
  hang_five_times(30_000)
  withdrawals = sign_in().send("WITHDRAWALS")
  if withdrawals.size != 43 or withdrawals.last() != "OK" { panic("WITHDRAWALS got {withdrawals}") }
  stop_server(roomy)

  short_of_memory = start_server(sample(), Shortage { memory_mb: 96 })
  expect_later(withdrawals)
  stop_server(short_of_memory)

  // That much memory is enough. Only the second of these starts finds the disk full as it opens.
  full_disk = Shortage { memory_mb: 108, is_disk_full: true }
  first = start_server(sample(), full_disk)
  expect_later(withdrawals)
  _ = exec.stop(first, :term, 10s)

  second = start_server(sample(), full_disk)
  expect_later(withdrawals)
  free_disk(second)
  reply = ask_until_saved(request)
  if reply != "OFFER t0 desktop-lite nomodeset" { panic("once there was room, it got {reply}") }
  expect_list(withdrawals)
  stop_server(second)
}
