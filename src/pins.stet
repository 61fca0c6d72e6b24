// The machines whose image the operator has chosen.
import ./names { ImageName, MachineId }

pub data Pin { image: ImageName, machines: List<MachineId> }

// The catalog file has just the list. The index spares each startup a search of it.
pub type Pins { pub readonly list: List<Pin> = [], index: Map<MachineId, ImageName> = Map() }

pub fn Pins.new() -> Pins { Pins {} }

pub Pins is StandIn {
  fn stand_in(self) -> List<Pin> { copy @list }

  rejection = "names a machine twice"

  fn from_stand_in(take list: List<Pin>) -> Pins? {
    var index = Map<MachineId, ImageName>()
    for pin in list {
      for id in pin.machines {
        if index.has(id) { return none }
        index[id] = pin.image
      }
    }

    Pins { list, index }
  }
}

pub fn Pins.image_for(self, id: MachineId) -> ImageName? { @index.get(id) }
