// The machines that are failing with each component, as bit sets. The store's index can count them,
// but only this can compare two components' machines without visiting each one. It isn't saved.
import bitset { BitSet }
import server/store
import ./catalog { Build }
import ./names { Component, MachineId }

// Each set is split into blocks, so that a rare component takes little memory.
const block_size = 1_024

// A machine's block, and its bit in that.
type Seat = (Int, Size)

type BlockKey = (Build, Component, Int)

pub type Roster {
  seats: store.Table<MachineId, Seat, store.Unsaved> = store.Table(),
  blocks: store.Table<BlockKey, BitSet, store.Unsaved> = store.Table(),
  // This is a flag, which has a row once it's set. Only a table can be left unsaved.
  filled: store.Table<Int, Bool, store.Unsaved> = store.Table(),
}

pub Roster is store.Tables

pub fn Roster.new() -> Roster { Roster {} }

// This is false after each start, until the saved records have been read into it.
pub fn Roster.is_filled(self) -> Bool { @filled.has(0) }

pub fn Roster.set_filled(edit self) { @filled.put(0, true) }

fn Roster.block(self, key: BlockKey) -> BitSet { @blocks.get(key) else BitSet() }

// A machine gets the next seat when it first fails, and keeps it.
fn Roster.seat(edit self, machine: MachineId) -> Seat {
  if @seats.get(machine) is some(seat) { return seat }

  seat: Seat = (@seats.size() / block_size, @seats.size() % block_size)
  @seats.put(machine, seat)
  seat
}

pub fn Roster.mark(
  edit self,
  machine: MachineId,
  build: Build,
  component: Component,
  is_failing: Bool,
) {
  (number, bit) = @seat(machine)
  key: BlockKey = (build, component, number)
  var block = @block(key)
  if is_failing { block.add(bit) } else { block.remove(bit) }
  if block.is_empty() { @blocks.remove(key) } else { @blocks.put(key, block) }
}

// Counts the machines that are failing with `component` and without `other`, but stops at two.
pub fn Roster.count_lacking(self, build: Build, component: Component, other: Component) -> Size {
  var count = 0
  for row in @blocks.all().under((build, component)) {
    (_, _, number) = row.key()
    var lacking = row.value()
    lacking.remove_all(@block((build, other, number)))
    count += lacking.list().size
    if count >= 2 { return 2 }
  }

  count
}
