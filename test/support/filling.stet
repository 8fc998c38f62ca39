// Plans routes of a given shape on the built relay, even until its memory is full.
import ./clients { Client, add_request }
import ./relays { Relay, memory_limit_bytes }

pub data Shape { stops: Int, address_size: Int, name_size: Int = 64 }

// Each name and address is as long as it may be.
pub fn Shape.of_largest_stops(stops: Int) -> Shape { Shape { stops, address_size: 500 } }

pub fn Shape.stop_name(self, n: Int) -> Text { n.zero_pad(@name_size) }

pub fn Shape.add_stop_request(self, driver: Str, n: Int) -> Text {
  add_request(driver, @stop_name(n), "x".repeat(@address_size))
}

pub fn plan_route(relay: Relay, driver: Str, shape: Shape) {
  var desk = Client.new(relay.dispatchers)
  for n in 0..shape.stops { desk.request(shape.add_stop_request(driver, n)) }
}

// A route as far as the relay accepted it.
pub data Accepted { driver: Text, stops: Int }

// Plans routes of that shape until a stop is refused.
pub fn fill_memory(relay: Relay, prefix: Str, shape: Shape) -> List<Accepted> {
  var desk = Client.new(relay.dispatchers), routes = List<Accepted>()
  for n in 0..memory_limit_bytes / (shape.name_size + shape.address_size) / shape.stops {
    driver = "{prefix}-{n}"
    for stops in 0..shape.stops {
      desk.send(shape.add_stop_request(driver, stops))
      reply = desk.receive()
      if reply.at("type").text() == "ok" { continue }
      if reply.at("code").text() != "not_saved" { panic("a stop was refused for another reason") }
      if stops > 0 { routes.push(Accepted { driver, stops }) }
      return routes
    }

    routes.push(Accepted { driver, stops: shape.stops })
  }

  panic("the memory never filled")
}
