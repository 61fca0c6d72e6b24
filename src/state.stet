// The saved data, and what each request does to it. Nothing here waits.
import server/saved_state
import server/store
import ./catalog { Catalog }
import ./hardware { Hardware }
import ./machines { Attempt, Machine }
import ./names { MachineId }
import ./protocol { Boot, Reply }

const max_machines = 100_000

pub type State { machines: store.Table<MachineId, Machine> = store.Table(max_rows: max_machines) }

pub State is store.Tables

pub const database = saved_state.Database<State>.new()

pub State is saved_state.Stored {
  fn rules(_before: State, _after: State, edit _tx: saved_state.Tx) {}
}

pub fn State.boot(edit self, catalog: Catalog, boot: Boot, now: Moment) -> Reply {
  var machine = @machines.get(boot.machine) else Machine(boot.hardware)
  if machine.attempt(boot.startup) is some(earlier) {
    return reply_for(earlier, catalog, boot.hardware)
  }

  chosen = catalog.images.first_where(image => image.runs_on(boot.hardware))
  attempt = Attempt { startup: boot.startup, began: now, image: chosen?.name }
  machine.begin(attempt, boot.hardware)
  @machines.put(boot.machine, machine)
  reply_for(attempt, catalog, boot.hardware)
}

// One startup is never offered two images, or its result could be put down to the wrong one. The
// requirements are checked again, since the catalog or the request may differ in a retransmission.
fn reply_for(attempt: Attempt, catalog: Catalog, hardware: Hardware) -> Reply {
  runnable = catalog.images.filter(image => image.runs_on(hardware))
  if runnable.is_empty() { return :nothing_fits }
  offered = runnable.first_where(image => image.name == attempt.image) else return :stale
  :offer(offered.name, catalog.options_for(offered, hardware))
}
