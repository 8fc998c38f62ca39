// Clears full routes on the built relay, and the largest one once memory is too short for new
// stops.
import tasks
import ./support/clients { Client, about, add_request, settle, take_update }
import ./support/driving { expect_recorded, report }
import ./support/filling { Shape, fill_memory, plan_route }
import ./support/relays { Relay, memory_limit }

fn expect_refusal(edit desk: Client, request: Str, code: Str) {
  desk.send(request)
  if desk.receive().at("code").opt_text() != code { panic("{request} didn't get {code}") }
}

fn deliver(relay: Relay, driver: Str, stops: [Text]) {
  (link, update) = take_update(relay, driver)
  var van = link
  number = update.at("update").int()
  for stop in stops {
    expect_recorded(report(edit van, stop, number, "delivered", answers_updates: false))
  }
}

fn clear(edit desk: Client, driver: Str, count: Int) {
  desk.send(about("clear", driver).finish())
  if desk.receive().at("count").int() != count { panic("the clear didn't count {count} stops") }
}

fn clear_full_route(relay: Relay) {
  var desk = Client.new(relay.dispatchers)
  stops = List.filled_by(1000, n => "s{n + 1}")
  for stop in stops { desk.request(add_request("ann", stop)) }
  deliver(relay, "ann", stops[..600])
  settle(relay, "ann", 400, 0, finished: 600)
  expect_refusal(edit desk, add_request("ann", "s1001"), "route_full")

  clear(edit desk, "ann", 600)
  settle(relay, "ann", 400, 600)
  desk.send(about("show", "ann").finish())
  shown = desk.receive()
  if shown.at("stops").items().map(stop => Text(stop.at("id").text())) != stops[600..] {
    panic("the wrong stops are left")
  }

  desk.request(add_request("ann", "s1001"))
}

fn clear_largest_route_in_full_memory(relay: Relay) {
  var desk = Client.new(relay.dispatchers)
  driver = "d".repeat(64)
  largest = Shape.of_largest_stops(1000)
  plan_route(relay, driver, largest)
  deliver(relay, driver, List.filled_by(largest.stops, n => largest.stop_name(n)))
  _ = tasks.map_index(8, n => fill_memory(relay, "desk-{n}", Shape.of_largest_stops(10)))

  clear(edit desk, driver, 1000)
  settle(relay, driver, 0, 1000)
}

fn main() {
  relay = Relay.start(memory: memory_limit)
  clear_full_route(relay)
  clear_largest_route_in_full_memory(relay)
  relay.stop()
}
