// Copies the data and restores it to a new folder, with the commands in README.md.
import exec
import io
import net
import settings
import ./client { ask, connect, operate, start_server, stop_server }

const sample_catalog: [u8] = embed "../catalog.json"
const machine_count = 200

const copy_data = `
  (cd data && sha256sum *) > backup.sums
  cp -a data backup && sync
  (cd backup && sha256sum --quiet -c ../backup.sums)
  `

const restore_data = `
  cp -a backup restored && sync
  (cd restored && sha256sum --quiet -c ../backup.sums)
  `

fn passes(script: Str) -> Bool {
  _ = exec.output(exec.any_command(["sh", "-e", "-c", script])) catch _ { return false }
  true
}

fn main() {
  port = settings.port("PORT") else panic("PORT isn't set")
  admin_port = net.Port.of(port.number() + 1) else panic("there's no next port")
  io.save("catalog.json", sample_catalog)

  original = start_server(port, admin_port)
  for n in 0..machine_count {
    _ = ask(connect(port), "BOOT pc{n} s1 unknown 4096 cpu:x86-64")
    if ask(connect(port), "UP pc{n} s1") != "NOTED s1" { panic("pc{n}'s UP wasn't noted") }
  }

  machines = operate(admin_port, "MACHINES", _ => {})
  stop_server(original)
  if not passes(copy_data) or not passes(restore_data) { panic("a whole copy failed its check") }

  if not passes("mv data original && mv restored data") { panic("the folders weren't moved") }
  restored = start_server(port, admin_port)
  if machines.size != machine_count or operate(admin_port, "MACHINES", _ => {}) != machines {
    panic("the restored server doesn't list the same {machine_count} machines")
  }

  stop_server(restored)

  if not passes("truncate -s '<10000' backup/state.[01]") { panic("the copy wasn't cut") }
  if passes(restore_data) { panic("a copy that was cut short passed its check") }
}
