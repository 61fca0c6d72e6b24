// These tests run the real main on a simulated network, disk and clock.
import server/scenarios { checkpoint, send_sigterm, udp_connect_to, write_bytes }

with scenarios

const catalog_file = `
  {"images": [
    {"name": "new", "min_memory_mb": 2048, "requires": ["cpu:x86-64"]},
    {"name": "safe", "min_memory_mb": 512}
  ], "workarounds": [{"component": "wifi:*", "options": ["noapic", "irqpoll"]}]}
  `

fn with_server(scenario: fn()) {
  scenarios.run(
    main,
    settings: ["--listen", "127.0.0.1:8090", "--catalog", "catalog.json", "--data", "data"],
    files: [("catalog.json", catalog_file)],
    scenario,
  )
}

// Sends a datagram from the named socket, and returns the reply, which is empty if none came.
fn send(request: Str, socket: Str = "machine") -> Text {
  udp_connect_to(socket, 8090)
  write_bytes(socket, request, 5s).bytes().utf8_lossy().trim_end()
}

test "a machine is offered the best image that it can run" {
  with_server(() => {
    expect send("BOOT a s1 unknown 2048 cpu:x86-64") == "OFFER s1 new"
    expect send("BOOT b s1 unknown 2047 cpu:x86-64") == "OFFER s1 safe"
    expect send("BOOT c s1 unknown 4096 cpu:i686") == "OFFER s1 safe"
    expect send("BOOT d s1 unknown 256 cpu:x86-64") == "NONE s1"
  })
}

test "an offer has the options that the machine's hardware needs" {
  with_server(() => {
    expect send("BOOT a s1 unknown 512 wifi:b43") == "OFFER s1 safe noapic irqpoll"
  })
}

test "a bad request gets an error, and any other datagram gets nothing" {
  with_server(() => {
    expect send("BOOT a") == "ERROR syntax"
    expect send("ERROR syntax") == ""
  })
}

test "an idle server shuts down at once" {
  with_server(() => {
    since = checkpoint()
    send_sigterm()
    expect since.exit_codes() == [0] and checkpoint().at - since.at < 1000
  })
}
