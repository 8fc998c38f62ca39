import ./messages { Stop }

// Sends each update as soon as it's due, and returns the seconds that it waited before each.
fn waits_between_sends(
  edit route: Route,
  edit pacer: Pacer,
  is_acknowledged: Bool,
  line_size: Size = 100,
) -> List<Int> {
  var now = Clock.monotonic(), waits = List<Int>()
  for _ in 0..7 {
    wait = pacer.time_until_due(route, now) else break
    waits.push(wait.seconds())
    now += wait
    update = route.issue_update().update
    pacer.note_sent(update, line_size, now)
    if is_acknowledged {
      route.acknowledge(update)
      pacer.note_ack(update)
    }
  }

  waits
}

test "an update that has no answer is retried, up to a minute apart" {
  var route = Route.new(), pacer = Pacer.new()
  route.add(Stop { id: "a", address: "Elm" }, none)
  expect waits_between_sends(edit route, edit pacer, false) == [0, 5, 10, 20, 40, 60, 60]
}

test "an acknowledgment ends the retries, unless a receipt is missing" {
  var route = Route.new(), pacer = Pacer.new()
  route.add(Stop { id: "a", address: "Elm" }, none)
  expect waits_between_sends(edit route, edit pacer, true) == [0]
  route.cancel("a")
  expect waits_between_sends(edit route, edit pacer, true) == [0, 5, 10, 20, 40, 60, 60]
}

test "a retry waits a second for each full 250 bytes, up to a minute" {
  for (line_size, waits) in [
    (1499, [0, 5, 10, 20, 40, 60, 60]),
    (1500, [0, 6, 10, 20, 40, 60, 60]),
    (14_999, [0, 59, 59, 59, 59, 60, 60]),
    (4_000_000, [0, 60, 60, 60, 60, 60, 60]),
  ] {
    var route = Route.new(), pacer = Pacer.new()
    route.add(Stop { id: "a", address: "Elm" }, none)
    expect waits_between_sends(edit route, edit pacer, false, line_size) == waits
  }
}
