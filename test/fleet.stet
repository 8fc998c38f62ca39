// Runs the built relay on real sockets and a real disk, with a fleet of vans whose links drop, a
// van that's stuck on the largest route, a shutdown while cancellations are owed, and a run that's
// short of memory.
import exec
import net
import tasks
import ./support/clients { Client, about, free_ports, settle, start_relay, stop_relay, take_update }

const van_count = 200
const stops_each = 10
const largest_route = 1000

// Each name and address is as long as it may be.
fn plan_largest_route(dispatchers: net.Port, driver: Str) {
  var desk = Client.new(dispatchers)
  for n in 0..largest_route {
    stop = n.zero_pad(64)
    desk.request(about("add", driver).put("stop", stop).put("address", "x".repeat(500)).finish())
  }
}

// The stops go out, the link drops before any answer, and then every second stop is canceled.
fn plan_then_cancel(dispatchers: net.Port, handhelds: net.Port, driver: Str) {
  var desk = Client.new(dispatchers)
  for n in 0..stops_each {
    desk.request(about("add", driver).put("stop", "{n}").put("address", "{n} Elm St").finish())
  }

  _ = take_update(handhelds, driver)
  for n in 0..stops_each by 2 {
    desk.request(about("cancel", driver).put("stop", "{n}").finish())
  }
}

// Adds stops for other drivers until the relay has no memory for one.
fn fill_memory(dispatchers: net.Port, prefix: Str) {
  var desk = Client.new(dispatchers)
  for n in 0..100_000 {
    request = about("add", "{prefix}-{n / stops_each}").put("stop", n.zero_pad(64))
    desk.send(request.put("address", "x".repeat(500)).finish())
    reply = desk.receive()
    if reply.at("type").text() == "ok" { continue }
    if reply.at("code").text() == "not_saved" { return }
    panic("a stop was refused for another reason")
  }

  panic("the memory never filled")
}

fn main() {
  (dispatchers, handhelds) = free_ports()
  stuck_driver = "s".repeat(64)

  first_run = start_relay(dispatchers, handhelds)
  plan_largest_route(dispatchers, stuck_driver)
  stuck = Client.new(handhelds)  // It never reads.
  stuck.send(about("hello", stuck_driver).finish())
  tasks.each_index(van_count, n => plan_then_cancel(dispatchers, handhelds, "van-{n}"))
  stop_relay(first_run)

  second_run = start_relay(dispatchers, handhelds)
  tasks.each_index(
    van_count,
    n => settle(dispatchers, handhelds, "van-{n}", stops_each / 2, stops_each / 2),
  )
  settle(dispatchers, handhelds, stuck_driver, largest_route, 0)
  stop_relay(second_run)

  // Once new stops are refused, a van can still be sent its update, and confirm it. The runtime
  // asks for a limit of at least eight times the size of the program.
  short_run =
    start_relay(dispatchers, handhelds, [exec.EnvVar { name: "STET_MEMORY", value: "64M" }])
  plan_then_cancel(dispatchers, handhelds, "late")
  tasks.each_index(8, n => fill_memory(dispatchers, "filler-{n}"))
  Client.new(dispatchers).request(about("cancel", "late").put("stop", "1").finish())
  settle(dispatchers, handhelds, "late", stops_each / 2 - 1, stops_each / 2 + 1)

  // A route's first update makes its saved row larger, so room has to be left for that.
  for n in 0..20 {
    settle(dispatchers, handhelds, "filler-0-{n}", stops_each, 0)
  }

  stop_relay(short_run)
}
