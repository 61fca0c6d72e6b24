// The datagrams that machines and the server exchange. Each is one line of words.
import ./hardware { Hardware }
import ./names { BootOption, Component, ImageName, MachineId }

pub const max_datagram_size = 9_000
pub const max_components = 128

pub data Boot { machine: MachineId, hardware: Hardware }

pub type Reply = offer(ImageName, List<BootOption>) | nothing_fits | try_later | invalid(Field)

// The part of a request that couldn't be read.
pub type Field = syntax | machine | memory | components

// Returns none for a datagram that isn't meant as a request. That gets no reply, since two servers
// that answered each other's errors would never stop.
pub fn parse(datagram: [u8]) -> Boot? fails Field {
  words = (try datagram.utf8()).words().list()
  match words {
    ["BOOT", machine, memory, ..] => Boot {
      machine: parse_machine(machine),
      hardware: parse_hardware(memory, words[3..]),
    }
    ["BOOT", ..] => fail :syntax
    else => none
  }
}

fn parse_machine(word: Str) -> MachineId fails Field {
  MachineId.of(word.lower_ascii()) else fail :machine
}

fn parse_hardware(memory: Str, words: [Str]) -> Hardware fails Field {
  memory_mb = u32.of(memory.to_u64() else fail :memory) else fail :memory
  if words.size > max_components { fail :components }

  var components = List<Component>()
  for word in words {
    components.push_unique(Component.of(word.lower_ascii()) else fail :components)
  }

  Hardware { memory_mb, components }
}

pub fn Reply.line(self) -> Text {
  match self {
    :offer(image, options) => "OFFER {image}{options.map(option => " {option}").join("")}\n"
    :nothing_fits => "NONE\n"
    :try_later => "LATER\n"
    :invalid(field) => "ERROR {field.name}\n"
  }
}
