// The catalog that's in use, which follows its file while the server runs.
import settings
import ./catalog { Catalog }

const check_interval = 5s

pub shared port LiveCatalog = Holder { get, set }

pub type Holder { catalog: Frozen<Catalog> }

pub fn Holder.get(self) -> Frozen<Catalog> { @catalog }

pub fn Holder.set(edit self, take catalog: Catalog) { @catalog = Frozen.of(catalog) }

pub fn load(file: Path) -> Holder {
  Holder { catalog: Frozen.of(settings.json_file<Catalog>(file)) }
}

// Runs until it's canceled. A file with a mistake is logged, and the last good one stays in use.
pub fn follow(file: Path) {
  settings.on_reload(
    [file],
    check_interval,
    _ => settings.json_file<Catalog>(file),
    catalog => LiveCatalog.set(catalog),
  )
}
