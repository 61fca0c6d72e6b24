// What a machine is offered, and how the catalog decides that.
import server/scenarios { checkpoint, reload_config, wait }
import /test/support/catalogs { Catalog, Workaround, sample }
import ./helpers { boot, pin, reload, sample_pinning, send, with_catalog, with_sample_catalog }

with scenarios

fn small_catalog() -> Catalog {
  var catalog = catalogs.new_and_safe()
  catalog.image("new").requires = ["cpu:x86-64"]
  catalog.workarounds = [Workaround { component: "wifi:*", options: ["noapic", "irqpoll"] }]
  catalog
}

test "a machine is offered the best image that it can run" {
  with_catalog(small_catalog(), () => {
    expect send("BOOT a s1 unknown 2048 cpu:x86-64") == "OFFER s1 new"
    expect send("BOOT b s1 unknown 2047 cpu:x86-64") == "OFFER s1 safe"
    expect send("BOOT c s1 unknown 4096 cpu:i686") == "OFFER s1 safe"
    expect send("BOOT d s1 unknown 256 cpu:x86-64") == "NONE s1"
  })
}

test "an offer has the options that the machine's hardware needs" {
  with_catalog(small_catalog(), () => {
    expect send("BOOT a s1 unknown 512 wifi:b43") == "OFFER s1 safe noapic irqpoll"
  })
}

test "a bad request gets an error, and any other datagram gets nothing" {
  with_sample_catalog(() => {
    expect send("BOOT a") == "ERROR syntax"
    expect send("ERROR syntax") == ""
  })
}

// If it were cut short, the machine could be offered an image that its last component rules out.
test "a datagram that's too long gets no reply" {
  with_catalog(small_catalog(), () => {
    request = "BOOT a s1 unknown 512".pad_end(9_000)
    expect send("{request}x") == ""
    expect send(request) == "OFFER s1 safe"
  })
}

test "a changed catalog is used without a restart, unless it has a mistake" {
  with_catalog(small_catalog(), () => {
    expect boot("a", "s1") == "OFFER s1 new"
    var catalog = small_catalog()
    catalog.image("new").min_memory_mb = 8192
    reload(catalog)
    expect boot("a", "s1") == "STALE s1"
    expect boot("a", "s2") == "OFFER s2 safe"

    misspelled = `{"images": [{"name": "new", "min_memory_mb": 2048, "require": ["cpu:x86-64"]}]}`
    reload_config([("catalog.json", misspelled)])
    expect boot("b", "s1") == "OFFER s1 safe"
  })
}

test "a changed catalog needs no signal" {
  with_sample_catalog(() => {
    scenarios.write_file("catalog.json", sample_pinning([pin("desktop-11", ["p"])]).text())
    wait(15s)
    expect send("BOOT p s1 unknown 4096 cpu:x86-64") == "OFFER s1 desktop-11"
  })
}

// ## Quoted options

const windows_2009 = `acpi_osi="Windows 2009"`
const windows_2012 = `acpi_osi="Windows 2012"`

fn sample_with_options(options: List<Text>) -> Catalog {
  var catalog = sample()
  catalog.image("desktop-12").options = options
  catalog
}

test "an option with a quoted space is sent as written, and is one option for repeats" {
  with_sample_catalog(() => {
    var catalog = sample_with_options([windows_2009, "quiet"])
    catalog.workarounds.append([
      Workaround { component: "gpu:a", options: [windows_2012] },
      Workaround { component: "gpu:b", options: [windows_2009] },
    ])
    reload(catalog)
    expect send("BOOT a s1 unknown 4096 cpu:x86-64 gpu:a")
      == `OFFER s1 desktop-12 acpi_osi="Windows 2009" quiet acpi_osi="Windows 2012"`
    expect send("BOOT b s1 unknown 4096 cpu:x86-64 gpu:b")
      == `OFFER s1 desktop-12 quiet acpi_osi="Windows 2009"`
  })
}

test "a reload is refused if an option has an unpaired quote, or a space outside quotes" {
  with_sample_catalog(() => {
    option: Text =
      each(`acpi_osi="Windows`, `2009"`, "quiet splash", `a="b" c="d"`, "a=\"b\tc\"", "a=\"b\nc\"")
    since = checkpoint()
    reload(sample_with_options([option]))
    expect send("BOOT a s1 unknown 4096 cpu:x86-64") == "OFFER s1 desktop-12 quiet"
    expect since.was_logged("must be ASCII")
  })
}
