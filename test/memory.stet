// Gives the built relay stops until it has no memory for more, and then has vans collect them.
// Every stop that it accepted has to go out and be confirmed.
import exec
import io
import net
import tasks
import ./support/clients { free_ports, settle, start_relay, stop_relay, take_update }
import ./support/filling { Accepted, Shape, fill_memory, memory_limit }

// Takes the route and acknowledges it. This fails only if the link does.
fn collect(handhelds: net.Port, route: Accepted) {
  (van, update) = take_update(handhelds, route.driver)
  if update.at("type").text() != "update" or update.at("stops").items().count() != route.stops {
    panic("{route.driver} didn't get their route")
  }

  van.send(`{"type":"ack","update":1}`)
}

fn fill_then_deliver(shape: Shape) {
  (dispatchers, handhelds) = free_ports()
  relay = start_relay(dispatchers, handhelds, [exec.EnvVar { name: "STET_MEMORY", value: "32M" }])
  routes = tasks.map_index(8, n => fill_memory(dispatchers, "desk-{n}", shape)).join([])
  accepted_bytes = routes.sum(route => route.stops) * (64 + shape.address_size)
  if accepted_bytes < memory_limit / 16 { panic("stops were refused far too soon") }

  // Vans that all connect at once may lose their links for lack of memory, but not their routes.
  _ = tasks.map(routes, max_tasks: 32, route => collect(handhelds, route) catch _ {})
  for route in routes { settle(dispatchers, handhelds, route.driver, route.stops, 0) }

  stop_relay(relay)
  io.remove_tree("data")
}

fn main() {
  fill_then_deliver(Shape { stops: 10, address_size: 500 })
  fill_then_deliver(Shape { stops: 100, address_size: 500 })

  // A route that's nearly all names grows the most when it's sent.
  fill_then_deliver(Shape { stops: 50, address_size: 1 })

  // The store packs a row this small, but only until it's sent.
  fill_then_deliver(Shape { stops: 13, address_size: 1 })
}
