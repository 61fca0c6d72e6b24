const desktop = Image {
  name: "desktop",
  min_memory_mb: 2048,
  requires: ["cpu:x86-64", "cpu:sse2"],
  incompatible: ["pci:1039:*"],
}

test "an image runs on a machine that meets all of its requirements" {
  enough = Hardware { memory_mb: 2048, components: ["cpu:sse2", "cpu:x86-64"] }
  expect desktop.runs_on(enough)
  expect not desktop.runs_on(Hardware { ..enough, memory_mb: 2047 })
  expect not desktop.runs_on(Hardware { ..enough, components: ["cpu:x86-64"] })
  expect not desktop.runs_on(Hardware { ..enough, components: [] })
  expect not desktop.runs_on(Hardware {
    ..enough,
    components: ["cpu:sse2", "cpu:x86-64", "pci:1039:6351"],
  })
}

fn is_accepted(text: Str) -> Bool { json.try_decode<Catalog>(text) is not none }

test "a catalog with a mistake is refused" {
  expect is_accepted(`{"images":[{"name":"a","min_memory_mb":1,"incompatible":["pci:10de:*"]}]}`)
  expect not is_accepted(
    each(
      `{"images":[]}`,
      `{"images":[{"name":"a"}]}`,
      `{"images":[{"name":"a b","min_memory_mb":1}]}`,
      `{"images":[{"name":"a","min_memory_mb":1},{"name":"a","min_memory_mb":2}]}`,
      `{"images":[{"name":"a","min_memory_mb":1,"incompatible":["pci:10DE:*"]}]}`,
      `{"images":[{"name":"a","min_memory_mb":1,"incompatible":["pci:*:0a65"]}]}`,
    )
  )
}
