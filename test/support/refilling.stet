// Fills and empties the built relay's memory, day after day.
import tasks
import ./clients { Client, cancel_request, settle, take_update }
import ./driving { clear_route, deliver_route, dismiss }
import ./filling { Accepted, Shape, fill_memory }
import ./relays { Relay, memory_limit }

// The ways in which a stop can leave the record.
pub type Ending = delivered | canceled_unsent | canceled_once_sent

const vans_at_once = 8

fn cancel_route(edit desk: Client, route: Accepted, shape: Shape) {
  for n in 0..route.stops {
    desk.request(cancel_request(route.driver, shape.stop_name(n)))
  }
}

fn empty_route(relay: Relay, route: Accepted, shape: Shape, ending: Ending) {
  var desk = Client.new(relay.dispatchers)
  match ending {
    :delivered => {
      var van = deliver_route(relay, route.driver)
      clear_route(edit desk, edit van, route.driver)
    }
    :canceled_unsent => cancel_route(edit desk, route, shape)
    :canceled_once_sent => {
      _ = take_update(relay, route.driver)
      cancel_route(edit desk, route, shape)
      settle(relay, route.driver, 0, route.stops)
    }
  }
}

// Each day has new drivers, so that the earlier ones have gone for good.
fn plan_day(relay: Relay, day: Int, shape: Shape) -> List<Accepted> {
  tasks.map_index(8, n => fill_memory(relay, "{day}-{n}", shape)).join([])
}

// Fills the relay with routes of that shape, and again after each of those ways of emptying it.
// Each time, it has to take four fifths of what it did when fresh, which this returns.
pub fn check_room_comes_back(shape: Shape, endings: [Ending]) -> Int {
  relay = Relay.start(memory: memory_limit)
  var desk = Client.new(relay.dispatchers), routes = plan_day(relay, 0, shape), reported = 0
  when_fresh = routes.sum(route => route.stops)
  for day, ending in endings {
    for batch in routes.chunks(vans_at_once) {
      _ = tasks.map(batch, route => empty_route(relay, route, shape, ending))
      if ending is :delivered {
        reported += batch.sum(route => route.stops)
        dismiss(edit desk, reported)
      }
    }

    routes = plan_day(relay, day + 1, shape)
    accepted = routes.sum(route => route.stops)
    if accepted * 5 < when_fresh * 4 {
      panic("it took {when_fresh} stops when fresh, and {accepted} after they were {ending}")
    }
  }

  for route in routes { settle(relay, route.driver, route.stops, 0) }
  relay.stop_and_remove_data()
  when_fresh
}
