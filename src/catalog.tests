import random
import ./protocol { Reply }

const sample: [u8] = embed "../catalog.json"

const desktop = Image {
  name: "desktop",
  min_memory_mb: 2048,
  requires: ["cpu:x86-64", "cpu:sse2"],
  incompatible: ["pci:1039:*"],
}

test "an image runs on a machine that meets all of its requirements" {
  enough = Hardware { memory_mb: 2048, components: ["cpu:sse2", "cpu:x86-64"] }
  expect desktop.runs_on(enough)
  expect not desktop.runs_on(Hardware { ..enough, memory_mb: 2047 })
  expect not desktop.runs_on(Hardware { ..enough, components: ["cpu:x86-64"] })
  expect not desktop.runs_on(Hardware { ..enough, components: [] })
  expect not desktop.runs_on(Hardware {
    ..enough,
    components: ["cpu:sse2", "cpu:x86-64", "pci:1039:6351"],
  })
}

fn is_accepted(text: Str) -> Bool { json.try_decode<Catalog>(text) is not none }

test "a catalog with a mistake is refused" {
  expect is_accepted(`{"images":[{"name":"a","min_memory_mb":1,"incompatible":["pci:10de:*"]}]}`)
  expect not is_accepted(
    each(
      `{"images":[]}`,
      `{"images":[{"name":"a"}]}`,
      `{"images":[{"name":"a b","min_memory_mb":1}]}`,
      `{"images":[{"name":"a","min_memory_mb":1},{"name":"a","min_memory_mb":2}]}`,
      `{"images":[{"name":"a","min_memory_mb":1,"incompatible":["pci:10DE:*"]}]}`,
      `{"images":[{"name":"a","min_memory_mb":1,"incompatible":["pci:*:0a65"]}]}`,
      `{"images":[{"name":"a","min_memory_mb":1,"incompatible":["pci:**"]}]}`,
    )
  )
}

fn accepts_retry_after(value: Str) -> Bool {
  is_accepted(`{"images":[{"name":"a","min_memory_mb":1}],"retry_after":N}`.replace("N", value))
}

test "retry_after is a whole number from 1 to 1000" {
  expect accepts_retry_after("1") and accepts_retry_after("1000")
  expect not accepts_retry_after(each("0", "1001", "-1", "2.5", "18446744073709551617", `"5"`))
}

fn accepts_workaround(fields: Str) -> Bool {
  images = `"images":[{"name":"a","min_memory_mb":1}]`
  is_accepted("\{{images},\"workarounds\":[\{\"component\":\"gpu\",{fields}}]}")
}

test "a workaround with a mistake is refused" {
  expect accepts_workaround(`"options":["x=1"],"images":["a"]`)
  expect not accepts_workaround(`"options":["x=1"],"images":["b"]`)
  expect not accepts_workaround(`"options":["x 1"]`)
  expect accepts_workaround(`"options":` + json.encode(["x".repeat(8_000)]))
  expect not accepts_workaround(`"options":` + json.encode(["x".repeat(7_999), "y"]))
}

test "a quoted option counts whole toward the 8,000 bytes" {
  expect accepts_workaround(`"options":` + json.encode(["x=\"{" ".repeat(7_996)}\""]))
  expect not accepts_workaround(`"options":` + json.encode(["x=\"{" ".repeat(7_997)}\""]))
}

fn with_pins(pins: Str) -> Text {
  images = `[{"name":"a","min_memory_mb":1},{"name":"b","min_memory_mb":1}]`
  "\{\"images\":{images},\"pins\":[{pins}]}"
}

test "an image may have several pins, and a list may be empty" {
  pins = json.decode_strict<Catalog>(with_pins(`
    {"image":"a","machines":["p","q"]}, {"image":"b","machines":[]},
    {"image":"b","machines":["r"]}, {"image":"a","machines":["s"]}
    `)).pins
  expect pins.image_for(each("p", "q", "s")) == "a" and pins.image_for("r") == "b"
  expect pins.image_for("p1") is none
  expect is_accepted(with_pins(""))
}

test "a pin with a mistake is refused" {
  expect not is_accepted(
    with_pins(
      each(
        `{"image":"c","machines":["p"]}`,
        `{"image":"c","machines":[]}`,
        `{"image":"a"}`,
        `{"image":"a","machines":["P"]}`,
        `{"image":"a","machines":["p*"]}`,
        `{"image":"a","machines":[""]}`,
        `{"image":"a","machines":["p","q","p"]}`,
        `{"image":"a","machines":["p"]},{"image":"a","machines":["p"]}`,
        `{"image":"a","machines":["p"]},{"image":"b","machines":["q","p"]}`,
      )
    )
  )
}

fn options_of(name: ImageName, components: List<names.Component>) -> List<BootOption> {
  catalog = Catalog {
    images: [
      Image { name: "new", min_memory_mb: 0, options: ["quiet"] },
      Image { name: "old", min_memory_mb: 0 },
    ],
    workarounds: [
      Workaround { component: "gpu:*", options: ["nomodeset", "acpi=off"], images: none },
      Workaround { component: "wifi", options: ["acpi=force"], images: ["new"] },
      Workaround { component: "bios", options: ["acpi=off"], images: none },
    ],
  }

  image = catalog.images.first_where(image => image.name == name) else panic("it's listed")
  catalog.options_for(image, Hardware { memory_mb: 0, components })
}

test "a machine gets the workarounds for its components and its image" {
  expect options_of("new", []) == ["quiet"]
  expect options_of("new", ["wifi"]) == ["quiet", "acpi=force"]
  expect options_of("old", ["wifi"]) == []
  expect options_of("old", ["gpu:1", "gpu:2"]) == ["nomodeset", "acpi=off"]
}

test "a later workaround overrides an earlier one" {
  expect options_of("new", ["bios", "wifi", "gpu:1"])
    == ["quiet", "nomodeset", "acpi=force", "acpi=off"]
}

// Splits a command line as a kernel does, at each space that isn't between quotes.
fn as_a_kernel_reads(line: Str) -> List<Text> {
  var options: List<Text> = [""], is_quoted = false
  for c in line.chars {
    if c == '"' { is_quoted = not is_quoted }
    if c == ' ' and not is_quoted {
      options.push("")
    } else {
      options[options.size - 1].push_char(c)
    }
  }

  options
}

test "an option is taken just if a kernel reads it back whole, whatever is beside it" (seed: Int) {
  var rng = random.new(seed), taken = List<BootOption>()
  for _ in 0..40 {
    var text = ""
    for _ in 0..=rng.below(6) { text.add(["a", "=", " ", "\"", "\"", "\\"][rng.below(6)]) }

    expect (BootOption.of(text) is not none) == (as_a_kernel_reads("{text} next") == [text, "next"])
    if BootOption.of(text) is some(option) { taken.push(option) }
  }

  image = Image { name: "a", min_memory_mb: 0, options: taken + ["last"] }
  options = image.options_with([])
  line = Reply.offer(image.name, options).line("s1")
  expect as_a_kernel_reads(line.trim_prefix("OFFER s1 a ").trim_suffix("\n")) == options
}

test "the sample catalog is valid" { expect json.decode_strict<Catalog>(sample).retry_after == 5 }
