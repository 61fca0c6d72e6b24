// The operator's port. It's TCP, since its replies are long and its callers have to sign in.
import net
import serving
import tasks
import server/auth_throttle
import server/config
import server/listener
import server/rules
import ./live_catalog { LiveCatalog }
import ./names
import ./reports
import ./state { database }

const max_line_size = 1_024

pub data CannotListen {}

pub fn serve(port: net.Port, tokens: config.Tokens) {
  has_listened = listener.serve(
    "127.0.0.1",
    port,
    listener.Options { idle_timeout: 10m },
    number => Console.line("operator's port is {number}"),
    connection => handle_connection(edit connection, tokens),
    (_, _) => {},
  )
  if not has_listened { fail CannotListen {} }
}

// A refused line closes the connection, since the client may be speaking some other protocol.
fn handle_connection(edit connection: listener.Connection, tokens: config.Tokens) {
  if not sign_in(edit connection, tokens) { return connection.send("ERROR token\n") }

  loop {
    line = read_line(edit connection)
    match line.words().list() {
      ["WITHDRAWALS"] => send_withdrawals(edit connection)
      ["MACHINES"] => send_machines(edit connection)
      ["MACHINE", id] => connection.send(show_machine(id))
      ["FORGET", id] => connection.send(forget_machine(id))
      ["RETRY", image] => connection.send(retry_image(image, none))
      ["RETRY", image, component] => connection.send(retry_image(image, component))
      else => return connection.send("ERROR syntax\n")
    }
  }
}

fn read_line(edit connection: listener.Connection) -> Text {
  connection.mark_idle()  // A shutdown doesn't wait for a connection that is between requests.
  connection.read_line(max_line_size).utf8_lossy()
}

fn sign_in(edit connection: listener.Connection, tokens: config.Tokens) -> Bool {
  line = read_line(edit connection)
  token = line.strip_prefix("AUTH ") else return false
  if auth_throttle.verify_token_text(connection.socket, token, tokens) is not :valid(_) {
    return false
  }

  connection.send("OK\n")
  true
}

// Machines are answered between the lines of a long list.
fn send_item(edit connection: listener.Connection, line: Str) {
  connection.send("{line}\n")
  if not tasks.yield_now() { fail listener.EndReason.aborted }
}

fn send_withdrawals(edit connection: listener.Connection) {
  saved = database.state()
  for row in saved.evidence.withdrawals.all() {
    // A line can take long just after a start, and is stopped if memory is too short for it.
    line = tasks.isolated(() => {
      serving.yielding(() => reports.describe_withdrawal(saved.evidence, row.key(), row.value()))
    }) catch tasks.StopReport(_) {
      return connection.send("ERROR later\n")
    }

    send_item(edit connection, line)
  }

  connection.send("OK\n")
}

// The list is of one moment, however long it takes to send.
fn send_machines(edit connection: listener.Connection) {
  saved = database.state()
  for row in saved.machines.all() {
    send_item(edit connection, reports.summarize_machine(row.key(), row.value()))
  }

  connection.send("OK\n")
}

fn show_machine(word: Str) -> Text {
  id = names.machine_id(word) else return "ERROR machine\n"
  saved = database.state()
  machine = saved.machines.get(id) else return "ERROR machine\n"
  countdowns = saved.countdowns(LiveCatalog.get(), id, machine)
  "{reports.describe_machine(machine, countdowns)}OK\n"
}

fn forget_machine(word: Str) -> Str {
  id = names.machine_id(word) else return "ERROR machine\n"
  was_known = database.change(rules.no_caller(), (state, tx) => {
    tx.allow_when_full()
    if not state.forget(id, tx.now) { return false }
    tx.log_after_commit("forgot machine={id}")
    true
  }) catch _ {
    return "ERROR later\n"
  }

  if was_known { "OK\n" } else { "ERROR machine\n" }
}

fn retry_image(name: Str, component_word: Str?) -> Text {
  catalog = LiveCatalog.get()
  image = catalog.images.first_where(image => image.name == name) else return "ERROR image\n"
  component: names.Component? = match component_word {
    some(word) => names.component(word) else return "ERROR component\n"
    none => none
  }

  machines = database.change(rules.no_caller(), (state, tx) => {
    count = state.retry(image.build(), component)
    tx.log_after_commit(reports.retry_log_line(image.build(), count))
    count
  }) catch _ {
    return "ERROR later\n"
  }

  "{reports.describe_retry(image.build(), machines)}\nOK\n"
}
