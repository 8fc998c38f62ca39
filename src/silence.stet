// How long the relay has been waiting for a driver. Dispatchers are told once that's too long.
import ./routes { Route }

// Returns when the wait began, given when it had begun before the route changed. It's none if
// nothing is owed.
pub fn waiting_since(earlier: Moment?, before: Route, after: Route, now: Moment) -> Moment? {
  claim (result is none) == after.is_settled()
  claim if result is some(since) { since == now or earlier == since }

  // A wait doesn't start again while the oldest thing that was owed still is.
  claim if earlier is not none and result is not none and still_owes_oldest(before, after) {
    result == earlier
  }

  if after.is_settled() { return none }
  if is_progress(before, after) { now } else { earlier else now }
}

// Whether the driver has yet to confirm that update in full, or an earlier one.
spec fn owes(route: Route, update: Int) -> Bool {
  route.acknowledged < update
    or any entry in route.entries { entry.change == :canceled and entry.update <= update }
}

spec fn still_owes_oldest(before: Route, after: Route) -> Bool {
  every update: Int {
    if owes(before, update) { owes(after, update) }
  }
}

// Only an answer to the oldest thing that's owed counts. Otherwise a handheld that acknowledges
// every update could hide a cancellation that it never confirms.
fn is_progress(before: Route, after: Route) -> Bool {
  is_answer = after.acknowledged > before.acknowledged or after.entries.size < before.entries.size
  is_answer and first_unconfirmed_update(after) > first_unconfirmed_update(before)
}

fn first_unconfirmed_update(route: Route) -> Int {
  claim owes(route, result) and not owes(route, result - 1)

  var first = route.acknowledged + 1
  for entry in route.entries {
    if entry.change is :canceled { first = min(first, entry.update) }
  }

  first
}
