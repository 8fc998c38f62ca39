// Clears full routes on the built relay, and the largest one once memory is too short for new
// stops.
import json
import tasks
import ./support/clients { Client, about, settle, take_update }
import ./support/filling { Shape, fill_memory }
import ./support/relays { Relay, memory_limit }

fn add_request(driver: Str, stop: Str, address: Str = "Elm St") -> Text {
  about("add", driver).put("stop", stop).put("address", address).finish()
}

fn expect_refusal(edit desk: Client, request: Str, code: Str) {
  desk.send(request)
  if desk.receive().at("code").opt_text() != code { panic("{request} didn't get {code}") }
}

fn deliver(relay: Relay, driver: Str, stops: [Text]) {
  (link, update) = take_update(relay, driver)
  var van = link
  for stop in stops {
    report = json.object().put("type", "report").put("stop", stop).put("outcome", "delivered")
    van.send(report.put("update", update.at("update").int()).finish())
    var reply = van.receive()
    while reply.at("type").text() == "update" { reply = van.receive() }
    if reply.at("result").opt_text() != "recorded" { panic("a report wasn't recorded") }
  }
}

fn clear(edit desk: Client, driver: Str, count: Int) {
  desk.send(about("clear", driver).finish())
  if desk.receive().at("count").int() != count { panic("the clear didn't count {count} stops") }
}

fn clear_full_route(relay: Relay) {
  var desk = Client.new(relay.dispatchers)
  stops = List.filled_by(1000, n => "s{n + 1}")
  for stop in stops { desk.request(add_request("ann", stop)) }
  deliver(relay, "ann", stops[..600])
  settle(relay, "ann", 400, 0, finished: 600)
  expect_refusal(edit desk, add_request("ann", "s1001"), "route_full")

  clear(edit desk, "ann", 600)
  settle(relay, "ann", 400, 600)
  desk.send(about("show", "ann").finish())
  shown = desk.receive()
  if shown.at("stops").items().map(stop => Text(stop.at("id").text())) != stops[600..] {
    panic("the wrong stops are left")
  }

  desk.request(add_request("ann", "s1001"))
}

// Each name and address is as long as it may be.
fn clear_largest_route_in_full_memory(relay: Relay) {
  var desk = Client.new(relay.dispatchers)
  driver = "d".repeat(64)
  stops = List.filled_by(1000, n => n.zero_pad(64))
  for stop in stops { desk.request(add_request(driver, stop, "x".repeat(500))) }
  deliver(relay, driver, stops)
  shape = Shape { stops: 10, address_size: 500 }
  _ = tasks.map_index(8, n => fill_memory(relay, "desk-{n}", shape))

  clear(edit desk, driver, 1000)
  settle(relay, driver, 0, 1000)
}

fn main() {
  relay = Relay.start(memory: memory_limit)
  clear_full_route(relay)
  clear_largest_route_in_full_memory(relay)
  relay.stop()
}
