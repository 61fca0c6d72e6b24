// Sends the largest request that the protocol allows, which gets the largest offer.
import ./support/catalogs { Workaround, new_and_safe }
import ./support/client { connect, expect_reply }
import ./support/server { start_server, stop_server }

fn main() {
  longest_option = "x".repeat(8_000)
  var catalog = new_and_safe()
  catalog.workarounds = [Workaround { component: "odd:*", options: [longest_option] }]
  server = start_server(catalog, has_admin_port: false)

  id = "a".repeat(64)
  components = List.filled_by(128, n => "odd:{n.zero_pad(60)}").join(" ")
  request = "BOOT {id} {id} failed:{id} 4294967295 {components}".pad_end(9_000)
  expect_reply(connect(), request, "OFFER {id} new {longest_option}")
  stop_server(server)
}
