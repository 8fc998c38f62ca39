// How long the relay has been waiting for a driver. Dispatchers are told once that's too long.
import ./routes { Route }

// Returns when the wait began, given when it had begun before the route changed. It's none if
// nothing is owed.
pub fn waiting_since(earlier: Moment?, before: Route, after: Route, now: Moment) -> Moment? {
  claim (result is none) == after.is_settled()

  if after.is_settled() { return none }
  if is_progress(before, after) { now } else { earlier else now }
}

// Only an answer to the oldest thing that's owed counts. Otherwise a handheld that acknowledges
// every update could hide a cancellation that it never confirms.
fn is_progress(before: Route, after: Route) -> Bool {
  is_answer = after.acknowledged > before.acknowledged or after.entries.size < before.entries.size
  is_answer and first_unconfirmed_update(after) > first_unconfirmed_update(before)
}

fn first_unconfirmed_update(route: Route) -> Int {
  var first = route.acknowledged + 1
  for entry in route.entries {
    if entry.change is :canceled { first = min(first, entry.update) }
  }

  first
}
