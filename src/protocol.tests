test "capitals and repeats don't make another machine or component" {
  some(:boot(boot)) = parse("BOOT AA:01 s1 unknown 512 PCI:10DE:0A65 cpu:pae pci:10de:0a65\r\n")
    else panic("it's a BOOT")
  expect boot.machine == "aa:01"
  expect boot.hardware == Hardware { memory_mb: 512, components: ["pci:10de:0a65", "cpu:pae"] }
}

test "a bad request is refused with the part that's wrong" {
  expect parse(each("BOOT pc", "UP pc", "UP pc s1 s2")) fails :syntax
  expect parse("BOOT pc s1 {each("ok", "ok:", "fine:s0")} 512") fails :previous
  expect parse("BOOT {each("p/c", "p".repeat(65))} s1 unknown 512") fails :machine
  expect parse("BOOT pc S1 unknown 512") fails :startup
  expect parse("BOOT pc s1 unknown {each("-1", "2G", "4294967296")}") fails :memory
  expect parse("BOOT pc s1 unknown 512 pci:*") fails :components
  expect parse("BOOT pc s1 unknown 512{" a".repeat(129)}") fails :components
  expect parse("BOOT pc s1 unknown 512{" a".repeat(128)}") is not none
}

test "other datagrams aren't requests" {
  expect parse(each("", "ERROR syntax\n", "GET / HTTP/1.1\r\n")) is none
  expect parse([0xff, 0]) is none
}

test "no datagram makes the parser panic" (bytes: List<u8>, words: List<Text>) {
  _ = parse(bytes) catch _ {}
  _ = parse("BOOT {words.join(" ")}") catch _ {}
}
