// Makes up a school's history, and compares the server with the model at each step of it.
import json { Json }
import random
import ./catalog { Catalog }
import ./model { Event, Fix, Listing, Model, Parts, Pin, Report }
import ./names
import ./protocol
import ./reports
import ./state { State }

// What happens, and what the model says that the server should answer.
pub type Step =
  | catalog(Text)
  | datagram(Text, Text)
  | forget(Text, Bool)
  | retry(Text, Text?, Text)
  | machine(Text, List<Text>)
  | machines(List<Text>)
  | withdrawals(List<Text>)

pub data History { steps: List<(Moment, Step)>, events: Set<Event> }

// A small school, so that random steps often involve the same parts. One id begins with another.
// One name of each kind is as long as a name can be, and has every kind of character.
const pcs: List<Text> = ["a", "a1", "b", "c", "d", longest("e")]
const components: List<Text> = [longest("gpu:1"), "nic", "gpu:2", "uefi"]
const stable = longest("stable")

fn longest(start: Str) -> Text { "{start}.:_-".pad_end(64, '0') }

const images: List<Listing> = [
  Listing { name: "new", min_memory_mb: 2048, options: ["quiet"] },
  Listing { name: stable, min_memory_mb: 1024, requires: ["nic"] },
  Listing { name: "safe", min_memory_mb: 512, incompatible: ["uefi"] },
]

const workarounds: List<Fix> = [
  Fix { component: "gpu:*", images: none, options: ["nomodeset", "acpi=off"] },
  Fix { component: "nic", images: some(["new", "safe"]), options: ["noapic", "quiet"] },
  Fix { component: "gpu:2", images: some([stable]), options: ["acpi=force", "nomodeset"] },
]

data Boot { id: Text, previous: Report?, parts: Parts }

type School {
  rng: random.Rng,
  model: Model = Model { images },
  published: List<Listing> = images,  // including those that are out of the catalog
  parts: Map<Text, Parts> = Map(),
  boots: Map<Text, List<Boot>> = Map(),
  steps: List<(Moment, Step)> = [],
}

fn School.one_in(edit self, n: Int) -> Bool { @rng.below(n) == 0 }

fn School.add_step(edit self, step: Step) { @steps.push((@model.now, step)) }

// ## What the operator does

data CatalogFile is Json {
  images: List<Listing>,
  workarounds: List<Fix>,
  retry_after: Int?,
  pins: List<Pin>,
}

fn School.save_catalog(edit self) {
  file = CatalogFile {
    images: @model.images,
    workarounds: @model.workarounds,
    retry_after: @model.retry_after,
    pins: @model.pins,
  }

  @add_step(:catalog(json.encode(file)))
}

// Changes one image's revision or requirements, takes up to one out, and picks the rest afresh.
fn School.change_catalog(edit self) {
  at = @rng.below(@published.size)
  if @one_in(2) { @published[at].revision = 1 + @rng.below(3) }
  if @one_in(4) {
    @published[at].min_memory_mb = if @one_in(2) { 512 } else { 2048 }
  }

  @model.images = @published
  if @one_in(3) { _ = @model.images.remove(@rng.below(@published.size)) }

  listed = @model.images.map(image => image.name)
  @model.workarounds = []
  for fix in workarounds {
    if @one_in(3) { continue }
    named = fix.images.map(names => names.filter(name => listed.has(name)))
    @model.workarounds.push(Fix { ..fix, images: named })
  }

  @model.retry_after = if @one_in(4) { none } else { 1 + @rng.below(3) }
  @model.pins.retain(pin => listed.has(pin.image))
  @save_catalog()
}

// Makes up to three pins, which may be empty or share an image. Most machines are left out of them.
fn School.change_pins(edit self) {
  @model.pins = []
  var unpinned = copy pcs
  @rng.shuffle(edit unpinned)
  for _ in 0..@rng.below(4) {
    image = copy @model.images[@rng.below(@model.images.size)].name
    machines = unpinned.split_off(unpinned.size - @rng.below(3))
    @model.pins.push(Pin { image, machines })
  }

  @save_catalog()
}

fn School.retry(edit self) {
  image = copy @model.images[@rng.below(@model.images.size)]
  part: Text? = if @one_in(3) { none } else { components[@rng.below(components.size)] }
  @add_step(:retry(image.name, part, @model.retry(image, part)))
}

// ## What a machine does

fn School.new_parts(edit self) -> Parts {
  var fitted = List<Text>()
  for at, component in components {
    if @one_in(4) == (at >= 2) { fitted.push(component) }  // Most machines have the first two.
  }

  @rng.shuffle(edit fitted)
  memory_mb = if @one_in(4) { [511, 512, 1024, 2047][@rng.below(4)] } else { 2048 }
  Parts { memory_mb, components: fitted }
}

// Returns the machine's latest BOOT, or one from any time before, which may have been forgotten.
fn School.earlier_boot(edit self, pc: Text) -> Boot? {
  boots = copy try @boots.get(pc)
  age = match @rng.below(6) {
    0 => 1 + @rng.below(4)
    1 => 14 + @rng.below(4)
    else => 0
  }

  boots.get(boots.size - 1 - age) else boots.first()
}

fn School.send_boot(edit self, pc: Text, boot: Boot) {
  previous = match boot.previous {
    some(report) => "{if report.worked { "ok" } else { "failed" }}:{report.startup}"
    none => "unknown"
  }

  hardware = "{boot.parts.memory_mb} {boot.parts.components.join(" ")}"
  reply = @model.boot(pc, boot.id, boot.previous, boot.parts)
  @add_step(:datagram("BOOT {pc} {boot.id} {previous} {hardware}", reply))
}

fn School.start(edit self, pc: Text) {
  var previous: Report? = none
  if @one_in(2) and @earlier_boot(pc) is some(earlier) {
    previous = Report { startup: earlier.id, worked: @one_in(3) }
  }

  // Different machines use the same startup ids.
  boot = Boot { id: "s{@boots.get(pc)?.size else 0}", previous, parts: @parts[pc] }
  @boots.get_or_insert(pc, []).push(boot)
  @send_boot(pc, boot)
}

fn School.send_up(edit self, pc: Text, id: Text) {
  @add_step(:datagram("UP {pc} {id}", @model.up(pc, id)))
}

// A trial takes several good startups, which would seldom come in a row by chance.
fn School.start_well(edit self, pc: Text) {
  for _ in 0..=@rng.below(3) {
    @start(pc)
    is_trial = @model.startups.last()?.is_trial == true
    if not is_trial or @one_in(4) { @send_up(pc, "s{@boots[pc].size - 1}") }
  }
}

fn School.take_turn(edit self) {
  @model.now += 1s
  pc = pcs[@rng.below(pcs.size)]
  match @rng.below(116) {
    0..=1 => @change_catalog()
    2 => @add_step(:forget(pc, @model.forget(pc)))
    3..=6 => @parts[pc] = @new_parts()
    7..=26 => if @earlier_boot(pc) is some(boot) { @send_up(pc, boot.id) }
    27..=36 => if @earlier_boot(pc) is some(boot) { @send_boot(pc, boot) }
    37..=39 => if @earlier_boot(pc) is some(boot) {
      @send_boot(pc, Boot { ..boot, parts: @new_parts() })
    }
    100..=109 => @start_well(pc)
    110..=112 => @retry()
    113..=115 => @change_pins()
    else => @start(pc)
  }

  @look_at(pc)
}

fn School.look_at(edit self, pc: Text) {
  @add_step(:machine(pc, @model.describe_machine(pc)))
  @add_step(:machines(@model.describe_machines()))
  @add_step(:withdrawals(@model.describe_withdrawals()))
}

// Half of the machines work on the first image and half hang. It's then revised, and the working
// ones go on until its records are old. That too would seldom come by chance.
fn School.outlast_a_revision(edit self) {
  parts = @new_parts()
  for at, pc in pcs {
    @parts[pc] = Parts { ..parts, memory_mb: 2048 }
    if at < 3 {
      @start_well(pc)
    } else {
      for _ in 0..3 { @start(pc) }
    }
  }

  @published[0].revision = 2
  @model.images = @published
  @save_catalog()
  for pc in pcs[..3] {
    for _ in 0..16 { @start(pc) }
    @look_at(pc)
  }
}

// The turns come from a seed, since generated lists are seldom long enough for a withdrawal.
pub fn history(seed: Int, turns: Size) -> History {
  var school = School { rng: random.new(seed) }
  school.model.retry_after = 1
  school.save_catalog()
  for pc in pcs { school.parts[pc] = school.new_parts() }
  if seed % 6 == 0 { school.outlast_a_revision() }
  for _ in 0..turns { school.take_turn() }

  History { steps: school.steps, events: school.model.events }
}

// ## The comparison

fn machine_id(pc: Str) -> names.MachineId { names.machine_id(pc) else panic("it's an id") }

fn compare(steps: [(Moment, Step)]) {
  var server = State.new(), catalog: Catalog? = none
  server.fill_roster(1)
  for (now, step) in steps {
    match step {
      :catalog(text) => catalog = json.decode_strict<Catalog>(text)
      :datagram(line, expected) => {
        request = protocol.parse(line) else panic("it's a request")
        reply = server.handle(catalog else panic("it comes first"), request, now).reply
        expect reply.line(request.startup()) == "{expected}\n"
      }
      :forget(pc, was_known) => expect server.forget(machine_id(pc), now) == was_known
      :retry(name, part, expected) => {
        build =
          catalog?.images.first_where(it => it.name == name)?.build() else panic("it's listed")
        component = part.map(word => names.component(word) else panic("it's a component"))
        expect reports.describe_retry(build, server.retry(build, component)) == expected
      }
      :machine(pc, expected) => {
        id = machine_id(pc)
        text = server.machines.get(id).map(machine => {
          countdowns = server.countdowns(catalog else panic("it comes first"), id, machine)
          reports.describe_machine(machine, countdowns)
        })

        expect (text else "") == expected.map(line => "{line}\n").join("")
      }
      :machines(expected) => {
        rows = server.machines.all().to_list()
        expect rows.map(((id, machine)) => reports.summarize_machine(id, machine)) == expected
      }
      :withdrawals(expected) => {
        rows = server.evidence.withdrawals.all().to_list()
        expect rows
            .map(((pairing, row)) => reports.describe_withdrawal(server.evidence, pairing, row))
            .sorted()
          == expected
      }
    }
  }
}

const usual_turns = 300

test "the server agrees with the model" (seed: Int) {
  set_time_limit(120s)
  compare(history(seed, usual_turns).steps)
}

test "a few histories reach each of the rare cases, and the server agrees in those" {
  var events = Set<Event>()
  for seed in 1..=6 {
    sample = history(seed, usual_turns)
    compare(sample.steps)
    events.add_all(sample.events)
  }

  expect Event.all.filter(event => not events.has(event)) == []
}
