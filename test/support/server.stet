// How the scripts start and stop the built server.
import exec
import io
import net
import settings
import streams
import ./catalogs { Catalog }

pub const token: Literal = "a-token-for-these-scripts"

// What a server is short of. A full disk is imitated with strace.
pub data Shortage { memory_mb: Int? = none, is_disk_full: Bool = false }

const on_full_disk: List<Text> = [
  "strace",
  "-D",
  "-f",
  "--output=/dev/null",
  "--trace=pwrite64,fallocate",
  "--inject=pwrite64,fallocate:error=ENOSPC",
]

pub fn udp_port() -> net.Port {
  (settings.port("PORT") catch _ { none }) else panic("PORT isn't set to a port")
}

pub fn admin_port() -> net.Port {
  net.Port.of(udp_port().number() + 1) else panic("there's no next port")
}

// Returns once it's listening. Each start in a script finds the data that the last one left.
pub fn start_server(
  catalog: Catalog,
  shortage: Shortage = Shortage {},
  has_admin_port: Bool = true,
) -> exec.Child {
  io.save("catalog.json", catalog.text())
  program = Env.get("PROGRAM") else panic("PROGRAM isn't set")
  var words: List<Text> = ["env", "ADMIN_TOKENS=script:{token}"]
  if shortage.memory_mb is some(limit) { words.push("STET_MEMORY={limit}M") }
  if shortage.is_disk_full { words.extend(on_full_disk) }
  words.append([copy Str(program), "--listen", "127.0.0.1:{udp_port()}"])
  words.append(["--catalog", "catalog.json", "--data", "data"])
  if has_admin_port { words.append(["--admin-port", "{admin_port()}"]) }

  options = exec.Start { output: :pipe, error: :inherit }
  :started(server) =
    exec.start(exec.any_command(words), options) else panic("the server didn't start")

  // It prints a line as each port opens.
  output = Exec.stream(server, :output) else panic("it has a pipe")
  var reader = streams.LineReader.new(200)
  for _ in 0..(if has_admin_port { 2 } else { 1 }) {
    if not output.next_line(edit reader) { panic("the server didn't start") }
  }

  server
}

// Where this is false, the script is reported as skipped.
pub fn can_imitate_full_disk() -> Bool {
  _ = exec.output(exec.any_command(on_full_disk + ["true"])) catch _ {
    io.save(settings.path("SKIP_FILE") else panic("SKIP_FILE isn't set"), "strace doesn't run here")
    return false
  }

  true
}

pub fn free_disk(server: exec.Child) {
  pid = Exec.pid(server)
  lines = io.read_text("/proc/{pid}/status").lines()
  tracer = lines.filter_map(line => line.strip_prefix("TracerPid:")?.trim().to_int()).first() else 0
  if tracer == 0 { panic("the disk isn't full") }
  _ = exec.output(exec.any_command(["sh", "-c", `kill -9 "$0"`, "{tracer}"]))
}

pub fn stop_server(take server: exec.Child) {
  if exec.stop(server, :term, 10s) is not :exited(0) { panic("the server didn't stop cleanly") }
}

pub fn kill_server(take server: exec.Child) { _ = exec.stop(server, :kill, 10s) }
