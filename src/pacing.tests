import ./routes { Stop }

// Sends each update as soon as it's due, and returns the seconds that it waited before each.
fn waits_between_sends(edit route: Route, edit pacer: Pacer, is_acknowledged: Bool) -> List<Int> {
  var now = Clock.monotonic(), waits = List<Int>()
  for _ in 0..7 {
    wait = pacer.time_until_due(route, now) else break
    waits.push(wait.seconds())
    now += wait
    update = route.issue_update().update
    pacer.note_sent(update, now)
    if is_acknowledged {
      route.acknowledge(update)
      pacer.note_ack(update)
    }
  }

  waits
}

test "an update that has no answer is retried, up to a minute apart" {
  var route = Route.new(), pacer = Pacer.new()
  route.add(Stop { id: "a", address: "Elm" }, none)
  expect waits_between_sends(edit route, edit pacer, false) == [0, 5, 10, 20, 40, 60, 60]
}

test "an acknowledgment ends the retries, unless a receipt is missing" {
  var route = Route.new(), pacer = Pacer.new()
  route.add(Stop { id: "a", address: "Elm" }, none)
  expect waits_between_sends(edit route, edit pacer, true) == [0]
  route.cancel("a")
  expect waits_between_sends(edit route, edit pacer, true) == [0, 5, 10, 20, 40, 60, 60]
}
