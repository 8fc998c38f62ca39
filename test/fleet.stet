// Runs the built relay on real sockets and a real disk, with a fleet of vans whose links drop, a
// van that's stuck on the largest route, a shutdown while cancellations are owed, and a run that's
// short of memory.
import tasks
import ./support/clients { Client, about, settle, take_update }
import ./support/relays { Relay, memory_limit }

const van_count = 200
const stops_each = 10
const largest_route = 1000

// Each name and address is as long as it may be.
fn plan_largest_route(relay: Relay, driver: Str) {
  var desk = Client.new(relay.dispatchers)
  for n in 0..largest_route {
    stop = n.zero_pad(64)
    desk.request(about("add", driver).put("stop", stop).put("address", "x".repeat(500)).finish())
  }
}

// The stops go out, the link drops before any answer, and then every second stop is canceled.
fn plan_then_cancel(relay: Relay, driver: Str) {
  var desk = Client.new(relay.dispatchers)
  for n in 0..stops_each {
    desk.request(about("add", driver).put("stop", "{n}").put("address", "{n} Elm St").finish())
  }

  _ = take_update(relay, driver)
  for n in 0..stops_each by 2 {
    desk.request(about("cancel", driver).put("stop", "{n}").finish())
  }
}

// Adds stops for other drivers until the relay has no memory for one.
fn fill_memory(relay: Relay, prefix: Str) {
  var desk = Client.new(relay.dispatchers)
  for n in 0..100_000 {
    request = about("add", "{prefix}-{n / stops_each}").put("stop", n.zero_pad(64))
    desk.send(request.put("address", "x".repeat(500)).finish())
    reply = desk.receive()
    if reply.at("type").text() == "ok" { continue }
    if reply.at("code").text() == "not_saved" { return }
    panic("a stop was refused for another reason")
  }

  panic("the memory never filled")
}

fn leave_cancellations_owed(stuck_driver: Str) {
  relay = Relay.start()
  plan_largest_route(relay, stuck_driver)
  stuck = Client.new(relay.handhelds)  // It never reads.
  stuck.send(about("hello", stuck_driver).finish())
  tasks.each_index(van_count, n => plan_then_cancel(relay, "van-{n}"))
  relay.stop()
}

fn settle_after_restart(stuck_driver: Str) {
  relay = Relay.start()
  tasks.each_index(van_count, n => settle(relay, "van-{n}", stops_each / 2, stops_each / 2))
  settle(relay, stuck_driver, largest_route, 0)
  relay.stop()
}

// Once new stops are refused, a van can still be sent its update, and confirm it.
fn settle_in_full_memory() {
  // The runtime asks for a limit of at least eight times the size of the program.
  relay = Relay.start(memory: 2 * memory_limit)
  plan_then_cancel(relay, "late")
  tasks.each_index(8, n => fill_memory(relay, "filler-{n}"))
  Client.new(relay.dispatchers).request(about("cancel", "late").put("stop", "1").finish())
  settle(relay, "late", stops_each / 2 - 1, stops_each / 2 + 1)

  // A route's first update makes its saved row larger, so room has to be left for that.
  for n in 0..20 { settle(relay, "filler-0-{n}", stops_each, 0) }

  relay.stop()
}

fn main() {
  stuck_driver = "s".repeat(64)
  leave_cancellations_owed(stuck_driver)
  settle_after_restart(stuck_driver)
  settle_in_full_memory()
}
