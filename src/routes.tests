fn stop(id: Name) -> Stop { Stop { id, address: "somewhere" } }

fn route_of(ids: [Name]) -> Route {
  var route = Route.new()
  for id in ids { route.add(stop(id), none) }
  route
}

fn order_after_move(id: Name, before: Name?) -> Text {
  var route = route_of(["a", "b", "c"])
  route.move(id, before)
  route.issue_update().stops.map(stop => stop.id).join("")
}

test order_after_move {
  "a", "c"  => "bac"
  "c", "a"  => "cab"
  "a", none => "bca"
  "a", "b"  => "abc"
  "b", "b"  => "abc"
}

test "a change that names the wrong stop is refused" {
  var route = route_of(["a"])
  expect route.add(stop("a"), none) fails :duplicate_stop
  expect route.add(stop("b"), "x") fails :unknown_place
  expect route.move("x", none) fails :unknown_stop
  expect route.move("a", "x") fails :unknown_place
  expect route.cancel("x") fails :unknown_stop
  expect route == route_of(["a"])
}

test "a route holds 1,000 stops" {
  var route = route_of(List.filled_by(1000, n => Name("{n}")))
  expect route.add(stop("a"), none) fails :route_full
  route.cancel("7")
  expect route.add(stop("a"), none) succeeds
}

test "a stop that's being canceled counts toward the 1,000 until its receipt" {
  var route = route_of(List.filled_by(1000, n => Name("{n}")))
  _ = route.issue_update()
  route.cancel("7")
  route.cancel("8")
  receipts = route.issue_update().cancellations
  expect route.add(stop("a"), none) fails :route_full

  // Withdrawing a cancellation takes no more room.
  expect route.add(stop("8"), none) succeeds
  for receipt in receipts { route.accept_receipt(receipt) }
  expect route.add(stop("a"), none) succeeds
  expect route.add(stop("b"), none) fails :route_full
}

fn Route.statuses(self) -> List<Status> { @entries.map(entry => @status_of(entry)) }

test "changes that pile up go out as one update" {
  var route = route_of(["a", "b", "c"])
  route.move("c", "a")
  route.cancel("b")
  expect route.issue_update()
    == Update { update: 1, stops: [stop("c"), stop("a")], cancellations: [] }
}

test "changes that undo each other leave nothing to send" {
  var route = route_of(["a", "b"])
  route.acknowledge(route.issue_update().update)
  route.add(stop("c"), "a")
  route.move("a", none)
  route.cancel("c")
  route.move("b", none)
  expect route.is_settled()
}

test "an acknowledgment covers just the stops that its update had" {
  var route = route_of(["a"])
  _ = route.issue_update()
  route.add(stop("b"), none)
  _ = route.issue_update()
  route.add(stop("c"), none)
  for update in [1, 0, -1, 3] { route.acknowledge(update) }
  expect route.statuses() == [:acknowledged, :sent, :queued]
}

test "a stop that went out stays until its receipt, whether or not it was acknowledged" {
  var route = route_of(["a"])
  _ = route.issue_update()
  if each(true, false) { route.acknowledge(1) }
  route.cancel("a")
  receipt = Cancellation { stop: "a", cancellation: 2 }
  route.accept_receipt(receipt)  // This one is too early to be real.
  expect route.issue_update().cancellations == [receipt]

  route.acknowledge(2)
  route.cancel("a")
  route.accept_receipt(Cancellation { stop: "a", cancellation: 1 })
  route.accept_receipt(Cancellation { stop: "b", cancellation: 2 })
  expect route.statuses() == [:canceling] and not route.is_settled()
  expect route.move("a", none) fails :unknown_stop
  expect route.add(stop("b"), "a") fails :unknown_place

  route.accept_receipt(receipt)
  expect route.entries == [] and route.is_settled()
}

test "the receipt for a withdrawn cancellation removes nothing" {
  var route = route_of(["a"])
  _ = route.issue_update()
  route.cancel("a")
  withdrawn = route.issue_update().cancellations[0]
  route.add(stop("a"), none)
  route.accept_receipt(withdrawn)
  expect route.statuses() == [:queued]

  // The driver may never have heard of the first cancellation, so the stop can't just vanish.
  route.cancel("a")
  expect route.issue_update().cancellations == [Cancellation { stop: "a", cancellation: 3 }]
  route.accept_receipt(withdrawn)
  expect route.statuses() == [:canceling]
}
