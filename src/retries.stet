// The operator's RETRY commands. Each adds to one count and touches no machine's record, so it's
// quick however many are failing. A build is due on a machine once the counts that cover it have
// grown since its latest failure.
import server/store
import ./catalog { Build }
import ./names { Component }

pub type Retries {
  of_build: store.Table<Build, Size> = store.Table(),
  with_component: store.Table<(Build, Component), Size> = store.Table(),
}

pub Retries is store.Tables

pub fn Retries.new() -> Retries { Retries {} }

pub fn Retries.add(edit self, build: Build, component: Component?) {
  claim every other: Build {
    every components: List<Component> {
      if other != build {
        @total(other, components) == (old self).total(other, components)
      }
    }
  }

  match component {
    some(part) =>
      @with_component.put((build, part), (@with_component.get((build, part)) else 0) + 1)
    none => @of_build.put(build, (@of_build.get(build) else 0) + 1)
  }
}

// How many have named the build, either alone or with one of these components.
pub spec fn Retries.total(self, build: Build, components: [Component]) -> Int {
  (@of_build.row(build) else 0) + components.sum(part => @with_component.row((build, part)) else 0)
}

pub fn Retries.covering(self, build: Build, components: [Component]) -> Size {
  claim result == @total(build, components)

  (@of_build.get(build) else 0) + components.sum(part => @with_component.get((build, part)) else 0)
}
