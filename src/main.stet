// Reads the settings, opens the store and starts the server. README.md describes the protocol.
import cli
import net
import serving
import settings
import system
import tasks
import server/config
import server/saved_state
import ./admin
import ./boot_server
import ./catalog { Catalog }
import ./state { database }

// Tells each school computer which image to boot, and with which options.
data Options is cli.Cli {
  listen: net.Address,    // where machines send their requests, over UDP
  catalog: cli.File,      // the JSON file of images and workarounds
  data: cli.File,         // the folder that keeps what the server has learned
  admin_port: net.Port?,  // the operator's TCP port on this machine, which needs ADMIN_TOKENS
}

fn main() {
  system.private_file_modes()  // so that this machine's other users can't read what it saves
  options = cli.read<Options>("whatboot")
  catalog = settings.json_file<Catalog>(options.catalog.path())
  tokens = if options.admin_port is none {
    config.empty_tokens()
  } else {
    config.tokens_from_env("ADMIN_TOKENS")
  }

  with saved_state.Store = database.open_in(options.data.path()) {
    database.upkeep().run(() => {
      _serving = serving.begin()
      socket = net.listen_udp(options.listen.host, options.listen.port)
      Console.line("listening on {options.listen}")
      _ = tasks.all(
        () => boot_server.serve(socket, catalog),
        () => if options.admin_port is some(port) { admin.serve(port, tokens) },
      )
    })
  }
}
