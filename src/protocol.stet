// The datagrams that machines and the server exchange. Each is one line of words.
import ./hardware { Hardware }
import ./machines { Report }
import ./names { BootOption, Component, ImageName, MachineId, StartupId }

pub const max_datagram_size = 9_000
pub const max_components = 128

pub data Boot { machine: MachineId, startup: StartupId, previous: Report?, hardware: Hardware }

pub type Request =
  | boot(Boot)
  | up(MachineId, StartupId)  // The offered image has reached the desktop.

pub type Reply =
  | offer(ImageName, List<BootOption>)
  | nothing_fits
  | stale  // The startup's first answer no longer holds, so the machine has to begin another.
  | noted
  | unknown_startup
  | try_later  // The request may not have been saved.

// The part of a request that couldn't be read.
pub type Field = syntax | machine | startup | previous | memory | components

// Returns none for a datagram that isn't meant as a request. That gets no reply, since two servers
// that answered each other's errors would never stop.
pub fn parse(datagram: [u8]) -> Request? fails Field {
  words = (try datagram.utf8()).words().list()
  match words {
    ["BOOT", machine, startup, previous, memory, ..] => :boot(Boot {
      machine: parse_machine(machine),
      startup: parse_startup(startup),
      previous: parse_previous(previous),
      hardware: parse_hardware(memory, words[5..]),
    })
    ["UP", machine, startup] => :up(parse_machine(machine), parse_startup(startup))
    ["BOOT" | "UP", ..] => fail :syntax
    else => none
  }
}

fn parse_machine(word: Str) -> MachineId fails Field { names.machine_id(word) else fail :machine }

fn parse_startup(word: Str) -> StartupId fails Field { StartupId.of(word) else fail :startup }

// A result names its startup, since a machine that hung may only remember the one before.
fn parse_previous(word: Str) -> Report? fails Field {
  if word == "unknown" { return none }
  (outcome, id) = word.cut(':')
  if outcome is not "ok" | "failed" { fail :previous }
  startup = StartupId.of(id else fail :previous) else fail :previous
  Report { startup, is_success: outcome == "ok" }
}

fn parse_hardware(memory: Str, words: [Str]) -> Hardware fails Field {
  memory_mb = u32.of(memory.to_u64() else fail :memory) else fail :memory
  if words.size > max_components { fail :components }

  var components = List<Component>()
  for word in words {
    components.push_unique(names.component(word) else fail :components)
  }

  Hardware { memory_mb, components }
}

pub fn Request.machine(self) -> MachineId {
  match self {
    :boot(boot) => boot.machine
    :up(machine, _) => machine
  }
}

pub fn Request.startup(self) -> StartupId {
  match self {
    :boot(boot) => boot.startup
    :up(_, startup) => startup
  }
}

// A reply names its startup, so that a machine can ignore a late reply to an earlier one.
pub fn Reply.line(self, startup: StartupId) -> Text {
  match self {
    :offer(image, []) => "OFFER {startup} {image}\n"
    :offer(image, options) => "OFFER {startup} {image} {options.join(" ")}\n"
    :nothing_fits => "NONE {startup}\n"
    :stale => "STALE {startup}\n"
    :noted => "NOTED {startup}\n"
    :unknown_startup => "UNKNOWN {startup}\n"
    :try_later => "LATER {startup}\n"
  }
}

pub fn error_line(field: Field) -> Text { "ERROR {field.name}\n" }
