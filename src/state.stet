// The saved data, and what each request does to it. Nothing here waits.
import server/saved_state
import server/store
import ./catalog { Catalog }
import ./hardware { Hardware }
import ./names { MachineId }
import ./protocol { Boot, Reply }

const max_machines = 100_000

pub type State { machines: store.Table<MachineId, Hardware> = store.Table(max_rows: max_machines) }

pub State is store.Tables

pub const database = saved_state.Database<State>.new()

pub State is saved_state.Stored {
  fn rules(_before: State, _after: State, edit _tx: saved_state.Tx) {}
}

pub fn State.boot(edit self, catalog: Catalog, boot: Boot) -> Reply {
  @machines.put(boot.machine, boot.hardware)
  image =
    catalog.images.first_where(image => image.runs_on(boot.hardware)) else return :nothing_fits
  :offer(image.name, catalog.options_for(image, boot.hardware))
}
