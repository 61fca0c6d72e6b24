// Reads the settings, opens the store and starts the server. README.md describes the protocol.
import cli
import net
import serving
import settings
import system
import server/saved_state
import ./boot_server
import ./catalog { Catalog }
import ./state { database }

// Tells each school computer which image to boot, and with which options.
data Options is cli.Cli {
  listen: net.Address,  // where machines send their requests, over UDP
  catalog: cli.File,    // the JSON file of images and workarounds
  data: cli.File,       // the folder that keeps what the server has learned
}

fn main() {
  system.private_file_modes()  // so that this machine's other users can't read what it saves
  options = cli.read<Options>("whatboot")
  catalog = settings.json_file<Catalog>(options.catalog.path())
  with saved_state.Store = database.open_in(options.data.path()) {
    database.upkeep().run(() => {
      _serving = serving.begin()
      socket = net.listen_udp(options.listen.host, options.listen.port)
      Console.line("listening on {options.listen}")
      boot_server.serve(socket, catalog)
    })
  }
}
