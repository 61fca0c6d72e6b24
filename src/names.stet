// The words that requests and the catalog share. Each is checked once, where it's read.

// A machine's id, such as its MAC address.
pub type MachineId = Text
  where is_name(it), "must be 1 to 64 lower-case letters, digits or any of . : _ -"

// A boot loader and a desktop may spell one MAC address in different cases.
pub fn machine_id(word: Str) -> MachineId? { MachineId.of(word.lower_ascii()) }

// A machine makes up a new one of these at each startup, and keeps it for its retransmissions.
pub type StartupId = Text where is_name(it)

// A hardware identifier, such as "pci:8086:2a42" or "cpu:x86-64".
pub type Component = Text where is_name(it)

pub fn component(word: Str) -> Component? { Component.of(word.lower_ascii()) }

pub type ImageName = Text
  where is_name(it), "must be 1 to 64 lower-case letters, digits or any of . : _ -"

// One option of a kernel's command line, such as `acpi=off` or `acpi_osi="Windows 2009"`.
pub type BootOption = Text
  where not it.is_empty() and it.bytes.all(c => c is ' '..='~') and is_one_option(it),
    "must be ASCII, with its double quotes in pairs and no space outside them"

// Quotes pair from the left, and nothing escapes one.
fn is_one_option(text: Str) -> Bool {
  var is_quoted = false
  for c in text.bytes {
    if c == '"' { is_quoted = not is_quoted }
    if c == ' ' and not is_quoted { return false }
  }

  not is_quoted
}

// Names have no capitals, so that nothing has two spellings.
pub fn is_name(text: Str) -> Bool {
  1 <= text.size <= 64 and text.bytes.all(c => c is 'a'..='z' | '0'..='9' | '.' | ':' | '_' | '-')
}
