// Gives the built relay stops until it has no memory for more, and then has vans collect them.
// Every stop that it accepted has to go out and be confirmed.
import tasks
import ./support/clients { settle, take_update }
import ./support/filling { Accepted, Shape, fill_memory }
import ./support/relays { Relay, memory_limit, memory_limit_bytes }

// Takes the route and acknowledges it. This fails only if the link does.
fn collect(relay: Relay, route: Accepted) {
  (van, update) = take_update(relay, route.driver)
  if update.at("type").text() != "update" or update.at("stops").items().count() != route.stops {
    panic("{route.driver} didn't get their route")
  }

  van.send(`{"type":"ack","update":1}`)
}

fn fill_then_deliver(shape: Shape) {
  relay = Relay.start(memory: memory_limit)
  routes = tasks.map_index(8, n => fill_memory(relay, "desk-{n}", shape)).join([])
  accepted_bytes = routes.sum(route => route.stops) * (64 + shape.address_size)
  if accepted_bytes < memory_limit_bytes / 16 { panic("stops were refused far too soon") }

  // Vans that all connect at once may lose their links for lack of memory, but not their routes.
  _ = tasks.map(routes, max_tasks: 32, route => collect(relay, route) catch _ {})
  for route in routes { settle(relay, route.driver, route.stops, 0) }

  relay.stop_and_remove_data()
}

fn main() {
  fill_then_deliver(Shape { stops: 10, address_size: 500 })
  fill_then_deliver(Shape { stops: 100, address_size: 500 })

  // A route that's nearly all names grows the most when it's sent.
  fill_then_deliver(Shape { stops: 50, address_size: 1 })

  // The store packs a row this small, but only until it's sent.
  fill_then_deliver(Shape { stops: 13, address_size: 1 })
}
