// The dispatchers' changes to a route: add, move, cancel and clear.
part of routes

// Why a dispatcher's change to a route wasn't made.
pub table Refusal   | message: Str {
  duplicate_stop    | "that stop is already on the route"
  still_canceling   | "a stop with that name and another address is still being canceled"
  already_delivered | "that stop has already been delivered"
  unknown_stop      | "that stop isn't on the route"
  unknown_place     | "the stop to put it before isn't on the route"
  route_full        | "the route has no room for another stop"
}

spec fn Route.plans(self, id: Name) -> Bool {
  any entry in @entries {
    entry.stop.id == id and entry.change != :canceled and entry.outcome is none
  }
}

spec fn Route.has_place(self, before: Name?) -> Bool {
  if before is some(next) { @plans(next) }
}

// Whether that stop comes just before the other one, or with none, last.
spec fn Route.is_placed(self, id: Name, before: Name?) -> Bool {
  any at in 0..@entries.size {
    @entries[at].stop.id == id and @entries.get(at + 1)?.stop.id == before
  }
}

// Where a stop goes if it's to come before that one, or with none, last.
fn Route.place_before(self, before: Name?) -> Int {
  id = before else return @entries.size
  place = @position_of(id) else fail Refusal.unknown_place
  if not @entries[place].is_planned() { fail Refusal.unknown_place }
  place
}

pub fn Route.add(edit self, stop: Stop, before: Name?) {
  // A new stop needs room. One that's on the record has to have the same address, and either have
  // failed, or be canceled and not delivered.
  claim succeeds
    == ((old self).has_place(before)
      and if any entry in old @entries { entry.stop.id == stop.id } {
        any entry in old @entries {
          entry.stop == stop
            and (entry.outcome is some(:failed)
              or (entry.change == :canceled and entry.outcome is none))
        }
      } else {
        (old @entries).size < 1000
      })

  // The stop is planned where it was asked for, and waits for the next update.
  claim if succeeds {
    @is_placed(stop.id, before) and any entry in @entries {
      entry.stop == stop
        and entry.change != :canceled
        and entry.outcome is none
        and entry.update > @sent
    }
  }

  // A try begins with the next update, unless this only withdraws a cancellation.
  claim if succeeds {
    every entry in @entries {
      if entry.stop.id == stop.id {
        if any was in old @entries { was.stop == stop and was.outcome is none } {
          any was in old @entries { was.stop == stop and was.tried_from == entry.tried_from }
        } else {
          entry.tried_from == @sent + 1
        }
      }
    }
  }

  claim without(@entries, stop.id) == without(old @entries, stop.id)
  claim if fails { identical(self, old self) }

  place = @place_before(before)
  update = @sent + 1
  if @position_of(stop.id) is some(at) {
    @entries[at] = @entries[at].added_again(stop.address, update)
    relocate(edit @entries, at, place)
  } else {
    if @entries.size >= max_stops { fail Refusal.route_full }
    @entries.insert(place, Entry {
      stop,
      change: :added,
      update,
      listed_from: update,
      tried_from: update,
      outcome: none,
    })
  }
}

// Withdraws the stop's cancellation, if it has one, and queues another try, if it failed.
fn Entry.added_again(self, address: Address, update: Size) -> Entry {
  if @outcome is some(:delivered) { fail Refusal.already_delivered }
  has_failed = @outcome is some(:failed)
  if @change is :canceled {
    // The driver may still be heading for the old address, so that has to stay on the record.
    if address != @stop.address { fail Refusal.still_canceling }
  } else if not has_failed or address != @stop.address {
    fail Refusal.duplicate_stop
  }

  tried_from = if has_failed { update } else { @tried_from }
  Entry { ..self, change: :restored, update, tried_from, outcome: none }
}

pub fn Route.move(edit self, id: Name, before: Name?) {
  claim succeeds == ((old self).plans(id) and (old self).has_place(before))
  claim if succeeds and before != id { @is_placed(id, before) }

  // Nothing changes but that stop's place.
  claim without(@entries, id) == without(old @entries, id)
  claim every entry in old @entries { @entries.has(entry) }
  claim if fails or before == id { identical(self, old self) }

  at = @position_of(id) else fail Refusal.unknown_stop
  if not @entries[at].is_planned() { fail Refusal.unknown_stop }
  place = @place_before(before)
  relocate(edit @entries, at, place)
}

// Moves the entry that's at `at` to just before the one that's now at `place`.
fn relocate(edit entries: List<Entry>, at: Int, place: Int) {
  claim without(entries, (old entries)[at].stop.id)
    == without(old entries, (old entries)[at].stop.id)

  entry = entries.remove(at)
  spec rest = entries
  spec id = entry.stop.id
  prove without(rest, id) == without(old entries, id)
  entries.insert(if at < place { place - 1 } else { place }, entry)
}

fn Route.driver_may_have(self, entry: Entry) -> Bool {
  entry.change is not :added or entry.update <= @sent
}

pub fn Route.cancel(edit self, id: Name) {
  claim succeeds == any entry in old @entries { entry.stop.id == id }

  // The other stops are left alone, in their order.
  claim without(@entries, id) == without(old @entries, id)
  claim every entry in old @entries { entry.stop.id == id or @entries.has(entry) }

  // A repeat or a refusal changes nothing.
  claim if every entry in old @entries { entry.stop.id != id or entry.change == :canceled } {
    identical(self, old self)
  }

  // A stop that went out becomes a cancellation, and one that didn't vanishes.
  claim every entry in @entries {
    if entry.stop.id == id {
      entry.change == :canceled and (old self).holds_as_sent(entry.stop)
    }
  }

  at = @position_of(id) else fail Refusal.unknown_stop
  entry = @entries[at]

  // A repeat keeps the first cancellation, whose receipt may be on its way.
  if entry.change is :canceled { return }
  if @driver_may_have(entry) {
    @entries[at] = Entry { ..entry, change: :canceled, update: @sent + 1 }
  } else {
    @entries.remove(at)
  }
}

fn Entry.can_be_cleared(self) -> Bool { @change is not :canceled and @outcome is some(:delivered) }

// Cancels every stop that shows as delivered, and returns how many there were. They all went out,
// so each stays on the record until its receipt.
pub fn Route.clear(edit self) -> Int {
  claim result == (old @entries).count(was => (old self).status_of(was) == :delivered)
  claim if result == 0 { identical(self, old self) }

  // Those stops' cancellations wait for the next update. The rest keep their places and statuses.
  claim @entries.size == (old @entries).size and every i, was in old @entries {
    if (old self).status_of(was) == :delivered {
      @entries[i] == Entry { ..was, change: :canceled, update: @entries[i].update }
        and @entries[i].update == @sent + 1
    } else {
      @entries[i] == was and @status_of(was) == (old self).status_of(was)
    }
  }

  count = @entries.count(entry => entry.can_be_cleared())
  update = @sent + 1
  for edit entry in @entries {
    if entry.can_be_cleared() { entry = Entry { ..entry, change: :canceled, update } }
  }

  count
}
