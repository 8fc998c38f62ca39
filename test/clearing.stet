// Clears full routes on the built relay, and the largest one once memory is too short for new
// stops.
import exec
import json
import net
import tasks
import ./support/clients { Client, about, free_ports, settle, start_relay, stop_relay, take_update }
import ./support/filling { Shape, fill_memory }

fn add_request(driver: Str, stop: Str, address: Str = "Elm St") -> Text {
  about("add", driver).put("stop", stop).put("address", address).finish()
}

fn expect_refusal(edit desk: Client, request: Str, code: Str) {
  desk.send(request)
  if desk.receive().at("code").opt_text() != code { panic("{request} didn't get {code}") }
}

fn deliver(handhelds: net.Port, driver: Str, stops: [Text]) {
  (link, update) = take_update(handhelds, driver)
  var van = link
  for stop in stops {
    report = json.object().put("type", "report").put("stop", stop).put("outcome", "delivered")
    van.send(report.put("update", update.at("update").int()).finish())
    var reply = van.receive()
    while reply.at("type").text() == "update" { reply = van.receive() }
    if reply.at("result").opt_text() != "recorded" { panic("a report wasn't recorded") }
  }
}

fn clear(edit desk: Client, driver: Str, count: Int) {
  desk.send(about("clear", driver).finish())
  if desk.receive().at("count").int() != count { panic("the clear didn't count {count} stops") }
}

fn clear_full_route(dispatchers: net.Port, handhelds: net.Port) {
  var desk = Client.new(dispatchers)
  stops = List.filled_by(1000, n => "s{n + 1}")
  for stop in stops { desk.request(add_request("ann", stop)) }
  deliver(handhelds, "ann", stops[..600])
  settle(dispatchers, handhelds, "ann", 400, 0, finished: 600)
  expect_refusal(edit desk, add_request("ann", "s1001"), "route_full")

  clear(edit desk, "ann", 600)
  settle(dispatchers, handhelds, "ann", 400, 600)
  desk.send(about("show", "ann").finish())
  shown = desk.receive()
  if shown.at("stops").items().map(stop => Text(stop.at("id").text())) != stops[600..] {
    panic("the wrong stops are left")
  }

  desk.request(add_request("ann", "s1001"))
}

// Each name and address is as long as it may be.
fn clear_largest_route_in_full_memory(dispatchers: net.Port, handhelds: net.Port) {
  var desk = Client.new(dispatchers)
  driver = "d".repeat(64)
  stops = List.filled_by(1000, n => n.zero_pad(64))
  for stop in stops { desk.request(add_request(driver, stop, "x".repeat(500))) }
  deliver(handhelds, driver, stops)
  shape = Shape { stops: 10, address_size: 500 }
  _ = tasks.map_index(8, n => fill_memory(dispatchers, "desk-{n}", shape))

  clear(edit desk, driver, 1000)
  settle(dispatchers, handhelds, driver, 0, 1000)
}

fn main() {
  (dispatchers, handhelds) = free_ports()
  relay = start_relay(dispatchers, handhelds, [exec.EnvVar { name: "STET_MEMORY", value: "32M" }])
  clear_full_route(dispatchers, handhelds)
  clear_largest_route_in_full_memory(dispatchers, handhelds)
  stop_relay(relay)
}
