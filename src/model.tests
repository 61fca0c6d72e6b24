// Compares the server with a slow model, which works everything out again from the whole history.
import random
import ./catalog { Catalog, Image }
import ./protocol
import ./state { State }

// A small school, so that random steps often involve the same parts.
table Pc | memory_mb: Int | parts: Str {
  a      | 4096           | "gpu nic"
  b      | 4096           | "gpu nic"
  c      | 4096           | "gpu"
  d      | 4096           | "gpu nic uefi"
  e      | 4096           | "nic"
  f      | 1024           | "gpu nic"
}

type System = new | stable | safe

const images = Catalog {
  images: [
    Image { name: "new", min_memory_mb: 2048 },
    Image { name: "stable", min_memory_mb: 1024, requires: ["nic"] },
    Image { name: "safe", min_memory_mb: 512, incompatible: ["uefi"] },
  ],
}

fn can_run(pc: Pc, system: System) -> Bool {
  match system {
    :new => pc is not :f
    :stable => pc is not :c
    :safe => pc is not :d
  }
}

// How a startup goes, and what the machine says about it.
type Ending = hangs | fails_and_says_so_later | works_and_says_so | works_and_says_so_later

data Startup { id: Int, system: System, ending: Ending, request: Text }
data Known { pc: Pc, system: System, worked: Bool }
type Model { known: List<Known> = [] }

// Whether each attempt worked, the latest first.
fn Model.results(self, pc: Pc, system: System) -> List<Bool> {
  @known
    .filter(entry => entry.pc == pc and entry.system == system)
    .map(entry => entry.worked)
    .reversed()
}

fn Model.failures(self, pc: Pc, system: System) -> Int {
  results = @results(pc, system)
  results.find(true) else results.size
}

fn Model.works(self, pc: Pc, system: System) -> Bool {
  @results(pc, system).first_items(2).has(true)
}

fn Model.is_steered(self, pc: Pc, system: System) -> Bool {
  not @works(pc, system) and pc.parts.words().any(part => {
    similar = Pc.all.filter(other => other.parts.contains(part))
    failing = similar.count(other => @failures(other, system) >= 2)
    failing >= 3 and failing > similar.count(other => @works(other, system))
  })
}

fn Model.choose(self, pc: Pc) -> System {
  possible = System.all.filter(system => can_run(pc, system))
  for system in possible {
    if @failures(pc, system) < 2 and not @is_steered(pc, system) { return system }
  }

  possible.sorted_by(system => (@failures(pc, system), -Int(system)))[0]
}

fn send(edit server: State, line: Str) -> Text {
  request = protocol.parse(line) else panic("it's a request")
  server.handle(images, request, Moment.epoch()).line(request.startup()).trim_end()
}

fn Startup.expect_offer(self, edit server: State) {
  expect send(edit server, @request) == "OFFER {@id} {@system.name}"
}

fn Startup.report(self) -> Text {
  match @ending {
    :hangs => "unknown"
    :fails_and_says_so_later => "failed:{@id}"
    :works_and_says_so | :works_and_says_so_later => "ok:{@id}"
  }
}

// The steps come from a seed, since generated lists are seldom long enough for a withdrawal.
test "the server agrees with the model" (seed: Int) {
  var rng = random.new(seed), server = State.new(), model = Model {}, latest = Map<Pc, Startup>()
  for id in 0..60 {
    pc = Pc.all[rng.below(Pc.all.size)]
    ending = Ending.all[rng.below(Ending.all.size)]
    previous = latest.get(pc)
    if previous is some(last) and last.ending is not :works_and_says_so {
      worked = last.ending is :works_and_says_so_later
      model.known.push(Known { pc, system: last.system, worked })
    }

    request = "BOOT {pc.name} {id} {previous?.report() else "unknown"} {pc.memory_mb} {pc.parts}"
    startup = Startup { id, system: model.choose(pc), ending, request }
    for _ in 0..=rng.below(3) {
      startup.expect_offer(edit server)
      if previous is some(delayed) { delayed.expect_offer(edit server) }
      if ending is :works_and_says_so { _ = send(edit server, "UP {pc.name} {id}") }
    }

    if ending is :works_and_says_so {
      model.known.push(Known { pc, system: startup.system, worked: true })
    }

    latest[pc] = startup
  }
}
