// One driver's route, and the rules for changing it. Nothing here waits or uses a port.
import json { Json }
import server/store

// These sizes are far beyond a day's work for a van. The spec gives none.
pub const max_stops = 1000

pub type Name = Text where 1 <= it.size <= 64
pub type Address = Text where 1 <= it.size <= 500

pub data Stop is Json { id: Name, address: Address }

// Why a dispatcher's change wasn't made.
pub table Refusal | message: Str {
  duplicate_stop  | "that stop is already on the route"
  unknown_stop    | "that stop isn't on the route"
  unknown_place   | "the stop to put it before isn't on the route"
  route_full      | "the route has no room for another stop"
}

pub type Route { pub readonly stops: List<Stop> = [] }

pub Route is store.Row

pub fn Route.new() -> Route { Route {} }

fn Route.position_of(self, id: Name) -> Int? { @stops.find_where(stop => stop.id == id) }

// Where a stop goes if it's to come before that one, or with none, last.
fn Route.place_before(self, before: Name?) -> Int {
  id = before else return @stops.size
  @position_of(id) else fail Refusal.unknown_place
}

pub fn Route.add(edit self, stop: Stop, before: Name?) {
  if @position_of(stop.id) is not none { fail Refusal.duplicate_stop }
  if @stops.size >= max_stops { fail Refusal.route_full }
  @stops.insert(@place_before(before), stop)
}

pub fn Route.move(edit self, id: Name, before: Name?) {
  at = @position_of(id) else fail Refusal.unknown_stop
  place = @place_before(before)
  stop = @stops.remove(at)
  @stops.insert(if at < place { place - 1 } else { place }, stop)
}

pub fn Route.cancel(edit self, id: Name) {
  at = @position_of(id) else fail Refusal.unknown_stop
  @stops.remove(at)
}
