// Fills the built relay's memory with stops.
import ./clients { Client, about }
import ./relays { Relay, memory_limit }

pub data Shape { stops: Int, address_size: Int, name_size: Int = 64 }

// A route as far as the relay accepted it.
pub data Accepted { driver: Text, stops: Int }

// Plans routes of that shape until a stop is refused.
pub fn fill_memory(relay: Relay, prefix: Str, shape: Shape) -> List<Accepted> {
  var desk = Client.new(relay.dispatchers), routes = List<Accepted>()
  address = "x".repeat(shape.address_size)
  for n in 0..memory_limit / (shape.name_size + shape.address_size) / shape.stops {
    driver = "{prefix}-{n}"
    for stops in 0..shape.stops {
      request = about("add", driver).put("stop", stops.zero_pad(shape.name_size))
      desk.send(request.put("address", address).finish())
      reply = desk.receive()
      if reply.at("type").text() == "ok" { continue }
      if reply.at("code").text() != "not_saved" { panic("a stop was refused for another reason") }
      if stops > 0 { routes.push(Accepted { driver, stops }) }
      return routes
    }

    routes.push(Accepted { driver, stops: shape.stops })
  }

  panic("the memory never filled")
}
