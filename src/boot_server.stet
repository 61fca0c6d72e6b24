// Serves machines over UDP. A request is answered only once its effects are on disk.
import net
import tasks
import server/rules
import server/saved_state
import ./catalog { Catalog }
import ./live_catalog { LiveCatalog }
import ./protocol { Reply, Request }
import ./reports
import ./state { State, database }

data Datagram { sender: net.Peer, bytes: List<u8> }

pub data SocketFailed {}

// Gives each datagram a task of its own, so that many can share one write to the disk. At a
// shutdown, it returns once those that it has received are answered.
pub fn serve(socket: net.Socket) {
  tasks.workers<Datagram>(
    limits: tasks.request_limits,
    () => tasks.cancel_when(() => next_datagram(socket), () => { _ = Signal.wait_for_term() }),
    datagram => {
      reply = respond(datagram.bytes) else return
      _ = Udp.reply(socket, datagram.sender, reply)  // If it's lost, the machine asks again.
    },
  )
}

fn next_datagram(socket: net.Socket) -> tasks.Next<Datagram> {
  var bytes = List<u8>()
  match Udp.receive(socket, edit bytes, protocol.max_datagram_size) {
    :ok(_, sender) => :ok(Datagram { sender, bytes })
    :refused | :timed_out => :not_yet
    :canceled => :done
    :closed | :malformed => fail SocketFailed {}
  }
}

fn respond(datagram: [u8]) -> Text? {
  request = try (protocol.parse(datagram) catch field { return protocol.error_line(field) })
  catalog = LiveCatalog.get()

  // The store logs why a change failed, and the runtime why it was stopped, as for lack of memory.
  // The machine can safely repeat it, even if it was saved.
  reply = tasks.isolated(() => {
    database.change(rules.no_caller(), (state, tx) => handle(edit state, edit tx, catalog, request))
  }) catch _ {
    Reply.try_later
  }

  reply.line(request.startup())
}

fn handle(edit state: State, edit tx: saved_state.Tx, catalog: Catalog, request: Request) -> Reply {
  answer = state.handle(catalog, request, tx.now)
  if answer.skipped_pin is some(pin) {
    tx.log_after_commit(reports.skipped_pin_log_line(request.machine(), pin))
  }

  answer.reply
}
