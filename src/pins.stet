// The machines whose image the operator has chosen.
import ./names { ImageName, MachineId }

pub data Pin { image: ImageName, machines: List<MachineId> }

// The catalog file has just the list. The index spares each startup a search of it.
pub type Pins { pub readonly list: List<Pin> = [], index: Map<MachineId, ImageName> = Map() }
  claim every id: MachineId { @index.get(id) == @image_of(id) }

pub fn Pins.new() -> Pins { Pins {} }

pub Pins is StandIn {
  fn stand_in(self) -> List<Pin> { copy @list }

  rejection = "names a machine twice"

  fn from_stand_in(take list: List<Pin>) -> Pins? {
    claim if result is some(pins) { pins.list == old list }

    var index = Map<MachineId, ImageName>()
    for done, pin in list {
      for added, id in pin.machines {
        invariant every other: MachineId {
          index.get(other)
            == if pin.machines[..added].has(other) {
              some(pin.image)
            } else {
              image_in(list[..done], other)
            }
        }

        invariant every other in pin.machines[..added] { image_in(list[..done], other) is none }

        if index.has(id) { return none }
        index[id] = pin.image
      }
    }

    Pins { list, index }
  }
}

// What `image_for` means, written separately for the claims.
pub spec fn Pins.image_of(self, id: MachineId) -> ImageName? { image_in(@list, id) }

spec fn image_in(list: [Pin], id: MachineId) -> ImageName? {
  list.first_where(pin => pin.machines.has(id))?.image
}

pub fn Pins.image_for(self, id: MachineId) -> ImageName? {
  claim result == @image_of(id)

  @index.get(id)
}
