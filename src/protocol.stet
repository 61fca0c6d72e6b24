// The datagrams that machines and the server exchange. Each is one line of words.
import ./hardware { Hardware }
import ./names { BootOption, Component, ImageName, MachineId, StartupId }

pub const max_datagram_size = 9_000
pub const max_components = 128

pub data Boot { machine: MachineId, startup: StartupId, hardware: Hardware }

pub type Reply =
  | offer(ImageName, List<BootOption>)
  | nothing_fits
  | stale      // The startup's first answer no longer holds, so the machine has to begin another.
  | try_later  // The request may not have been saved.

// The part of a request that couldn't be read.
pub type Field = syntax | machine | startup | memory | components

// Returns none for a datagram that isn't meant as a request. That gets no reply, since two servers
// that answered each other's errors would never stop.
pub fn parse(datagram: [u8]) -> Boot? fails Field {
  words = (try datagram.utf8()).words().list()
  match words {
    ["BOOT", machine, startup, memory, ..] => Boot {
      machine: parse_machine(machine),
      startup: parse_startup(startup),
      hardware: parse_hardware(memory, words[4..]),
    }
    ["BOOT", ..] => fail :syntax
    else => none
  }
}

fn parse_machine(word: Str) -> MachineId fails Field {
  MachineId.of(word.lower_ascii()) else fail :machine
}

fn parse_startup(word: Str) -> StartupId fails Field { StartupId.of(word) else fail :startup }

fn parse_hardware(memory: Str, words: [Str]) -> Hardware fails Field {
  memory_mb = u32.of(memory.to_u64() else fail :memory) else fail :memory
  if words.size > max_components { fail :components }

  var components = List<Component>()
  for word in words {
    components.push_unique(Component.of(word.lower_ascii()) else fail :components)
  }

  Hardware { memory_mb, components }
}

// A reply names its startup, so that a machine can ignore a late reply to an earlier one.
pub fn Reply.line(self, startup: StartupId) -> Text {
  match self {
    :offer(image, []) => "OFFER {startup} {image}\n"
    :offer(image, options) => "OFFER {startup} {image} {options.join(" ")}\n"
    :nothing_fits => "NONE {startup}\n"
    :stale => "STALE {startup}\n"
    :try_later => "LATER {startup}\n"
  }
}

pub fn error_line(field: Field) -> Text { "ERROR {field.name}\n" }
