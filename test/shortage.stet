// Restarts a server that has 30,000 failing machines on a full disk, and a little short of memory.
import exec
import io
import net
import settings
import ./client {
  Shortage, ask, ask_until_saved, can_imitate_full_disk, connect, converse, free_disk,
  hang_five_times, start_server, stop_server,
}

const sample_catalog: [u8] = embed "../catalog.json"
const request = "BOOT pc1 t0 unknown 512"

fn expect_later(port: net.Port, admin_port: net.Port, withdrawals: [Text]) {
  reply = ask(connect(port), request)
  if reply != "LATER t0" { panic("the BOOT got {reply}") }
  expect_list(admin_port, withdrawals)
}

// The second shows that the connection takes another command.
fn expect_list(admin_port: net.Port, withdrawals: [Text]) {
  for lines in converse(admin_port, ["WITHDRAWALS", "WITHDRAWALS"]) {
    if lines != withdrawals { panic("WITHDRAWALS got {lines}") }
  }
}

fn main() {
  if not can_imitate_full_disk() { return }
  port = settings.port("PORT") else panic("PORT isn't set")
  admin_port = net.Port.of(port.number() + 1) else panic("there's no next port")
  io.save("catalog.json", sample_catalog)

  roomy = start_server(port, admin_port)
  hang_five_times(port, 30_000)
  withdrawals = copy converse(admin_port, ["WITHDRAWALS"])[0]
  if withdrawals.size != 43 or withdrawals.last() != "OK" { panic("WITHDRAWALS got {withdrawals}") }
  stop_server(roomy)

  short_of_memory = start_server(port, admin_port, Shortage { memory_mb: 96 })
  expect_later(port, admin_port, withdrawals)
  stop_server(short_of_memory)

  // That much memory is enough. Only the second of these starts finds the disk full as it opens.
  full_disk = Shortage { memory_mb: 108, is_disk_full: true }
  first = start_server(port, admin_port, full_disk)
  expect_later(port, admin_port, withdrawals)
  _ = exec.stop(first, :term, 10s)

  second = start_server(port, admin_port, full_disk)
  expect_later(port, admin_port, withdrawals)
  free_disk(second)
  reply = ask_until_saved(port, request)
  if reply != "OFFER t0 desktop-lite nomodeset" { panic("once there was room, it got {reply}") }
  expect_list(admin_port, withdrawals)
  stop_server(second)
}
