test "capitals and repeats don't make another machine or component" {
  some(:boot(boot)) = parse("BOOT AA:01 s1 unknown 512 PCI:10DE:0A65 cpu:pae pci:10de:0a65\r\n")
    else panic("it's a BOOT")
  expect boot.machine == "aa:01"
  expect boot.hardware == Hardware { memory_mb: 512, components: ["pci:10de:0a65", "cpu:pae"] }
}

test "a bad request is refused with the part that's wrong" {
  expect parse(each("BOOT pc", "UP pc", "UP pc s1 s2")) fails :syntax
  expect parse("BOOT pc s1 {each("ok", "ok:", "fine:s0")} 512") fails :previous
  expect parse("BOOT {each("p/c", "p".repeat(65))} s1 unknown 512") fails :machine
  expect parse("BOOT pc S1 unknown 512") fails :startup
  expect parse("BOOT pc s1 unknown {each("-1", "2G", "4294967296")}") fails :memory
  expect parse("BOOT pc s1 unknown 512 pci:*") fails :components
  expect parse("BOOT pc s1 unknown 512{" a".repeat(129)}") fails :components
  expect parse("BOOT pc s1 unknown 512{" a".repeat(128)}") is not none
}

test "other datagrams aren't requests" {
  expect parse(each("", "ERROR syntax\n", "GET / HTTP/1.1\r\n")) is none
  expect parse([0xff, 0]) is none
}

test "no datagram makes the parser panic" (bytes: List<u8>, words: List<Text>) {
  _ = parse(bytes) catch _ {}
  _ = parse("BOOT {words.join(" ")}") catch _ {}
}

// A component that was lost here could be the one that rules an image out.
test "a BOOT is read with all that it says" (memory_mb: u32, ids: List<u8>, worked: Bool?) {
  listed = ids.first_items(max_components).map(id => "pci:{id}")
  previous =
    worked.map(is_success => if is_success { "ok:s:0" } else { "failed:s:0" }) else "unknown"
  some(:boot(boot)) =
    parse("BOOT pc s:1 {previous} {memory_mb} {listed.join(" ")}") else panic("it's a BOOT")

  expect boot.machine == "pc" and boot.startup == "s:1"
  expect boot.previous == worked.map(is_success => Report { startup: "s:0", is_success })
  expect boot.hardware.memory_mb == memory_mb
  expect boot.hardware.components.map(component => "{component}") == Set.of(listed).keys()
}

test "the last of 128 components is read too" {
  listed = List.filled_by(128, n => "pci:{n}")
  some(:boot(boot)) = parse("BOOT pc s1 unknown 512 {listed.join(" ")}") else panic("it's a BOOT")
  expect boot.hardware.components.size == 128 and boot.hardware.components[127] == "pci:127"
}
