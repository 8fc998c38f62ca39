// Runs the built relay on real sockets and a real disk, with a fleet of vans whose links drop, a
// van that's stuck on the largest route, a shutdown while cancellations are owed, and a run that's
// short of memory.
import tasks
import ./support/clients { Client, about, add_request, cancel_request, settle, take_update }
import ./support/filling { Shape, fill_memory, plan_route }
import ./support/relays { Relay }

const van_count = 200
const stops_each = 10
const largest_route = Shape.of_largest_stops(1000)

// The stops go out, the link drops before any answer, and then every second stop is canceled.
fn plan_then_cancel(relay: Relay, driver: Str) {
  var desk = Client.new(relay.dispatchers)
  for n in 0..stops_each { desk.request(add_request(driver, "{n}", "{n} Elm St")) }

  _ = take_update(relay, driver)
  for n in 0..stops_each by 2 { desk.request(cancel_request(driver, "{n}")) }
}

fn leave_cancellations_owed(stuck_driver: Str) {
  relay = Relay.start()
  plan_route(relay, stuck_driver, largest_route)
  stuck = Client.new(relay.handhelds)  // It never reads.
  stuck.send(about("hello", stuck_driver).finish())
  tasks.each_index(van_count, n => plan_then_cancel(relay, "van-{n}"))
  relay.stop()
}

fn settle_after_restart(stuck_driver: Str) {
  relay = Relay.start()
  tasks.each_index(van_count, n => settle(relay, "van-{n}", stops_each / 2, stops_each / 2))
  settle(relay, stuck_driver, largest_route.stops, 0)
  relay.stop()
}

// Once new stops are refused, a van can still be sent its update, and confirm it.
fn settle_in_full_memory() {
  // The runtime asks for a limit of at least eight times the size of the program.
  relay = Relay.start(memory: "64M")
  plan_then_cancel(relay, "late")
  _ = tasks.map_index(8, n => fill_memory(relay, "filler-{n}", Shape.of_largest_stops(stops_each)))
  Client.new(relay.dispatchers).request(cancel_request("late", "1"))
  settle(relay, "late", stops_each / 2 - 1, stops_each / 2 + 1)

  // A route's first update makes its saved row larger, so room has to be left for that.
  for n in 0..20 { settle(relay, "filler-0-{n}", stops_each, 0) }

  relay.stop()
}

fn main() {
  stuck_driver = "s".repeat(64)
  leave_cancellations_owed(stuck_driver)
  settle_after_restart(stuck_driver)
  settle_in_full_memory()
}
