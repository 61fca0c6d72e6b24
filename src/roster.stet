// The machines that are failing with each component, as bit sets. The store's index can count them,
// but only this can compare two components' machines without visiting each one. It isn't saved.
import bitset { BitSet }
import server/store
import ./catalog { Build }
import ./names { Component, MachineId }

// Each set is split into blocks, so that a rare component takes little memory.
const block_size = 1_024

// A machine's block, and its bit in that.
type Seat = (Int, Size)

type BlockKey = (Build, Component, Int)

// How many of the saved records have been read into it since the server started, in order of key.
pub type Progress = empty | through((MachineId, Build)) | filled

pub type Roster {
  seats: store.Table<MachineId, Seat, store.Unsaved> = store.Table(),
  blocks: store.Table<BlockKey, BitSet, store.Unsaved> = store.Table(),
  // This has at most one row. Only a table can be left unsaved.
  marker: store.Table<Int, Progress, store.Unsaved> = store.Table(),
}

pub Roster is store.Tables

spec fn Roster.has_bit(self, key: BlockKey, bit: Int) -> Bool {
  @blocks.row(key) is some(block) and block.has(bit)
}

pub spec fn Roster.has(self, machine: MachineId, build: Build, component: Component) -> Bool {
  @seats.row(machine) is some(seat) and @has_bit((build, component, seat.0), seat.1)
}

// The seats are taken in order, no two machines share one, and every bit is some machine's.
pub spec fn Roster.is_consistent(self) -> Bool {
  are_in_order = every machine: MachineId {
    if @seats.row(machine) is some(seat) { seat.0 * block_size + seat.1 < @seats.size() }
  }

  are_distinct = every one: MachineId {
    every other: MachineId {
      if @seats.row(one) is some(seat) and @seats.row(other) == seat { one == other }
    }
  }

  are_in_order and are_distinct and every key: BlockKey {
    every bit: Size {
      if @has_bit(key, bit) {
        any machine: MachineId { @seats.row(machine) == (key.2, bit) }
      }
    }
  }
}

pub fn Roster.new() -> Roster {
  claim result.is_consistent() and result.progress() is :empty
  claim every machine: MachineId { result.seats.row(machine) is none }

  Roster {}
}

pub fn Roster.progress(self) -> Progress { @marker.get(0) else :empty }

pub fn Roster.is_filled(self) -> Bool { @progress() is :filled }

pub fn Roster.set_progress(edit self, progress: Progress) { @marker.put(0, progress) }

pub spec fn Roster.has_read(self, key: (MachineId, Build)) -> Bool {
  match @progress() {
    :empty => false
    :through(last) => is_up_to(key, last)
    :filled => true
  }
}

// This goes by the store's order of keys, as a walk does.
spec fn is_up_to(key: (MachineId, Build), last: store.Prefix<(MachineId, Build)>) -> Bool {
  last.follows(key) or last.covers(key)
}

fn Roster.block(self, key: BlockKey) -> BitSet {
  claim every bit: Int { result.has(bit) == @has_bit(key, bit) }

  @blocks.get(key) else BitSet()
}

// A machine gets the next seat when it first fails, and keeps it.
fn Roster.seat(edit self, machine: MachineId) -> Seat {
  claim @seats.row(machine) == result and @seats.differs_only_at(old @seats, machine)
  claim if (old self).is_consistent() { @is_consistent() }
  claim if (old self).is_consistent() {
    (old @seats).row(machine) == result
      or ((old @seats).row(machine) is none
        and every key: BlockKey { key.2 != result.0 or not @has_bit(key, result.1) })
  }

  if @seats.get(machine) is some(seat) { return seat }

  seat: Seat = (@seats.size() / block_size, @seats.size() % block_size)
  @seats.put(machine, seat)
  seat
}

fn Roster.set_bit(edit self, key: BlockKey, bit: Size, is_set: Bool) {
  claim every other_key: BlockKey {
    every other_bit: Int {
      @has_bit(other_key, other_bit)
        == if other_key == key and other_bit == bit {
          is_set
        } else {
          (old self).has_bit(other_key, other_bit)
        }
    }
  }

  var block = @block(key)
  if is_set { block.add(bit) } else { block.remove(bit) }
  if block.first_from(0) is none { @blocks.remove(key) } else { @blocks.put(key, block) }
}

// Whether the two differ only in that the machine is now failing, or isn't, with these components.
spec fn Roster.marks(
  self,
  earlier: Roster,
  machine: MachineId,
  build: Build,
  components: [Component],
  is_failing: Bool,
) -> Bool {
  @is_consistent() and every id: MachineId {
    every pairing: (Build, Component) {
      @has(id, pairing.0, pairing.1)
        == if id == machine and pairing.0 == build and components.has(pairing.1) {
          is_failing
        } else {
          earlier.has(id, pairing.0, pairing.1)
        }
    }
  }
}

fn Roster.mark(
  edit self,
  machine: MachineId,
  build: Build,
  components: [Component],
  is_failing: Bool,
) {
  claim if (old self).is_consistent() { @marks(old self, machine, build, components, is_failing) }

  (number, bit) = @seat(machine)
  for done, component in components {
    invariant if (old self).is_consistent() {
      @marks(old self, machine, build, components[..done], is_failing)
    }

    @set_bit((build, component, number), bit, is_failing)
  }
}

// Changes the components with which a machine is failing on a build.
pub fn Roster.replace(
  edit self,
  machine: MachineId,
  build: Build,
  before: [Component],
  after: [Component],
) {
  claim if (old self).is_consistent() { @is_consistent() }
  claim @progress() == (old self).progress()
  claim every id: MachineId {
    every pairing: (Build, Component) {
      if (old self).is_consistent() {
        @has(id, pairing.0, pairing.1)
          == if id == machine
              and pairing.0 == build
              and before != after
              and (before + after).has(pairing.1) {
                after.has(pairing.1)
              } else {
                (old self).has(id, pairing.0, pairing.1)
              }
      }
    }
  }

  if before == after { return }
  @mark(machine, build, before, false)
  @mark(machine, build, after, true)
}

// Returns up to two seats that are in the first component's set and not in the other's.
fn Roster.seats_lacking(self, build: Build, component: Component, other: Component) -> List<Seat> {
  claim result.size <= 2 and if result.size == 2 { result[0] != result[1] }
  claim every seat in result { @is_lacking(seat, build, component, other) }
  claim every seat: Seat {
    if result.size < 2 and @is_lacking(seat, build, component, other) { result.has(seat) }
  }

  var found: Seat? = none
  keys = @blocks.all().under((build, component)).keys()
  for done, key in keys {
    invariant if found is some(seat) {
      @is_lacking(seat, build, component, other) and keys[..done].has((build, component, seat.0))
    }

    invariant every seat: Seat {
      if keys[..done].has((build, component, seat.0))
          and @is_lacking(seat, build, component, other) {
        found == seat
      }
    }

    (_, _, number) = key
    prove key == (build, component, number) and not keys[..done].has(key)

    var lacking = @block(key)
    lacking.remove_all(@block((build, other, number)))
    prove every bit: Size {
      lacking.has(bit) == @is_lacking((number, bit), build, component, other)
    }

    bit = lacking.first_from(0) else continue
    if found is some(earlier) { return [earlier, (number, bit)] }
    if lacking.first_from(bit + 1) is some(next) { return [(number, bit), (number, next)] }
    found = (number, bit)
  }

  if found is some(only) { [only] } else { [] }
}

spec fn Roster.is_lacking(
  self,
  seat: Seat,
  build: Build,
  component: Component,
  other: Component,
) -> Bool {
  @has_bit((build, component, seat.0), seat.1) and not @has_bit((build, other, seat.0), seat.1)
}

pub spec fn Roster.lacks(
  self,
  machine: MachineId,
  build: Build,
  component: Component,
  other: Component,
) -> Bool {
  @has(machine, build, component) and not @has(machine, build, other)
}

// Counts the machines that are failing with `component` and without `other`, but stops at two.
pub fn Roster.count_lacking(self, build: Build, component: Component, other: Component) -> Size {
  claim if @is_consistent() {
    (result == 0) == every machine: MachineId { not @lacks(machine, build, component, other) }
  }

  claim if @is_consistent() {
    (result <= 1) == every one: MachineId {
      every another: MachineId {
        if @lacks(one, build, component, other) and @lacks(another, build, component, other) {
          one == another
        }
      }
    }
  }

  @seats_lacking(build, component, other).size
}
