// Reads the settings, opens the store and starts the server. README.md describes the protocol.
import cli
import net
import serving
import system
import tasks
import server/config
import server/saved_state
import ./admin
import ./boot_server
import ./live_catalog { LiveCatalog }
import ./roster_filler
import ./state { database }

// Tells each school computer which image to boot, and with which options.
data Options is cli.Cli {
  listen: net.Address,    // where machines send their requests, over UDP
  catalog: cli.File,      // the JSON file of images and workarounds
  data: cli.File,         // the folder that keeps what the server has learned
  admin_port: net.Port?,  // the operator's TCP port on this machine, which needs ADMIN_TOKENS
}

// Returns at a shutdown.
fn serve(options: Options, tokens: config.Tokens) {
  _serving = serving.begin()
  socket = net.listen_udp(options.listen.host, options.listen.port)
  Console.line("listening on {options.listen}")
  _ = tasks.all(
    () => boot_server.serve(socket),
    () => if options.admin_port is some(port) { admin.serve(port, tokens) },
  )
}

pub fn main() {
  _ = Reload.wait(-1)          // This returns at once, and keeps a SIGHUP from ending a slow start.
  system.private_file_modes()  // so that this machine's other users can't read what it saves
  options = cli.read<Options>("whatboot")
  tokens = if options.admin_port is none {
    config.empty_tokens()
  } else {
    config.tokens_from_env("ADMIN_TOKENS")
  }

  catalog_file = options.catalog.path()
  with LiveCatalog = live_catalog.load(catalog_file),
      saved_state.Store = database.open_in(options.data.path()) {
    roster_filler.try_now()
    database.upkeep().run(() => {
      tasks.cancel_when(
        () => serve(options, tokens),
        () => {
          _ = tasks.all(() => live_catalog.follow(catalog_file), roster_filler.keep_trying)
        },
      )
    })
  }
}
