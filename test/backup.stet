// Copies the data and restores it to a new folder, with the commands in README.md.
import exec
import ./support/catalogs { sample }
import ./support/client { ask, connect, expect_reply, sign_in }
import ./support/server { start_server, stop_server }

const machine_count = 200

const copy_data = `
  (cd data && sha256sum *) > backup.sums
  cp -a data backup && sync
  (cd backup && sha256sum --quiet -c ../backup.sums)
  `

const restore_data = `
  cp -a backup restored && sync
  (cd restored && sha256sum --quiet -c ../backup.sums)
  `

fn passes(script: Str) -> Bool {
  _ = exec.output(exec.any_command(["sh", "-e", "-c", script])) catch _ { return false }
  true
}

fn main() {
  original = start_server(sample())
  for n in 0..machine_count {
    _ = ask(connect(), "BOOT pc{n} s1 unknown 4096 cpu:x86-64")
    expect_reply(connect(), "UP pc{n} s1", "NOTED s1")
  }

  machines = sign_in().expect_ok("MACHINES")
  stop_server(original)
  if not passes(copy_data) or not passes(restore_data) { panic("a whole copy failed its check") }

  if not passes("mv data original && mv restored data") { panic("the folders weren't moved") }
  restored = start_server(sample())
  if machines.size != machine_count or sign_in().expect_ok("MACHINES") != machines {
    panic("the restored server doesn't list the same {machine_count} machines")
  }

  stop_server(restored)

  if not passes("truncate -s '<10000' backup/state.[01]") { panic("the copy wasn't cut") }
  if passes(restore_data) { panic("a copy that was cut short passed its check") }
}
