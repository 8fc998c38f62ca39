fn stop(id: Name) -> Stop { Stop { id, address: "somewhere" } }

fn route_of(ids: [Name]) -> Route {
  var route = Route.new()
  for id in ids { route.add(stop(id), none) }
  route
}

fn order_after_move(id: Name, before: Name?) -> Text {
  var route = route_of(["a", "b", "c"])
  route.move(id, before)
  route.issue_update().stops.map(stop => stop.id).join("")
}

test order_after_move {
  "a", "c"  => "bac"
  "c", "a"  => "cab"
  "a", none => "bca"
  "a", "b"  => "abc"
  "b", "b"  => "abc"
}

test "a change that names the wrong stop is refused" {
  var route = route_of(["a"])
  expect route.add(stop("a"), none) fails :duplicate_stop
  expect route.add(stop("b"), "x") fails :unknown_place
  expect route.move("x", none) fails :unknown_stop
  expect route.move("a", "x") fails :unknown_place
  expect route.cancel("x") fails :unknown_stop
  expect route == route_of(["a"])
}

test "a route holds 1,000 stops" {
  var route = route_of(List.filled_by(1000, n => Name("{n}")))
  expect route.add(stop("a"), none) fails :route_full
  route.cancel("7")
  expect route.add(stop("a"), none) succeeds
}

test "a stop that's being canceled counts toward the 1,000 until its receipt" {
  var route = route_of(List.filled_by(1000, n => Name("{n}")))
  _ = route.issue_update()
  route.cancel("7")
  route.cancel("8")
  receipts = route.issue_update().cancellations
  expect route.add(stop("a"), none) fails :route_full

  // Withdrawing a cancellation takes no more room.
  expect route.add(stop("8"), none) succeeds
  for receipt in receipts { route.accept_receipt(receipt) }
  expect route.add(stop("a"), none) succeeds
  expect route.add(stop("b"), none) fails :route_full
}

fn Route.statuses(self) -> List<Status> { @entries.map(entry => @status_of(entry)) }

test "changes that pile up go out as one update" {
  var route = route_of(["a", "b", "c"])
  route.move("c", "a")
  route.cancel("b")
  expect route.issue_update()
    == Update { update: 1, stops: [stop("c"), stop("a")], cancellations: [] }
}

test "changes that undo each other leave nothing to send" {
  var route = route_of(["a", "b"])
  route.acknowledge(route.issue_update().update)
  route.add(stop("c"), "a")
  route.move("a", none)
  route.cancel("c")
  route.move("b", none)
  expect route.is_settled()
}

test "an acknowledgment covers just the stops that its update had" {
  var route = route_of(["a"])
  _ = route.issue_update()
  route.add(stop("b"), none)
  _ = route.issue_update()
  route.add(stop("c"), none)
  for update in [1, 0, -1, 3] { route.acknowledge(update) }
  expect route.statuses() == [:acknowledged, :sent, :queued]
}

test "a stop that went out stays until its receipt, whether or not it was acknowledged" {
  var route = route_of(["a"])
  _ = route.issue_update()
  if each(true, false) { route.acknowledge(1) }
  route.cancel("a")
  receipt = Cancellation { stop: "a", cancellation: 2 }
  route.accept_receipt(receipt)  // This one is too early to be real.
  expect route.issue_update().cancellations == [receipt]

  route.acknowledge(2)
  route.cancel("a")
  route.accept_receipt(Cancellation { stop: "a", cancellation: 1 })
  route.accept_receipt(Cancellation { stop: "b", cancellation: 2 })
  expect route.statuses() == [:canceling] and not route.is_settled()
  expect route.move("a", none) fails :unknown_stop
  expect route.add(stop("b"), "a") fails :unknown_place

  route.accept_receipt(receipt)
  expect route.entries == [] and route.is_settled()
}

test "the receipt for a withdrawn cancellation removes nothing" {
  var route = route_of(["a"])
  _ = route.issue_update()
  route.cancel("a")
  withdrawn = route.issue_update().cancellations[0]
  route.add(stop("a"), none)
  route.accept_receipt(withdrawn)
  expect route.statuses() == [:queued]

  // The driver may never have heard of the first cancellation, so the stop can't just vanish.
  route.cancel("a")
  expect route.issue_update().cancellations == [Cancellation { stop: "a", cancellation: 3 }]
  route.accept_receipt(withdrawn)
  expect route.statuses() == [:canceling]
}

// ## Reports

fn Route.report(edit self, id: Name, update: Int, outcome: Outcome) -> Verdict {
  @accept_report(Report { stop: id, update, outcome })
}

fn sent_route_of(ids: [Name]) -> Route {
  var route = route_of(ids)
  route.acknowledge(route.issue_update().update)
  route
}

test "a report counts from the first update that listed its stop to the latest sent" {
  var route = sent_route_of(["a"])
  route.add(stop("b"), none)
  _ = route.issue_update()
  route.cancel(each("a", "b"))
  _ = route.issue_update()
  if each(true, false) {
    route.cancel("b")
    route.add(stop("b"), none)
  }

  before = copy route
  update = each(Int.min_value(), 0, 1, 2, 3, 4, Int.max_value())
  verdict = route.report("b", update, each(Outcome.all))
  if update is 2..=3 {
    expect verdict == :recorded
  } else {
    expect verdict == :unknown and route == before
  }
}

test "a finished stop counts toward the 1,000 until it's canceled and confirmed" {
  var route = sent_route_of(List.filled_by(1000, n => Name("{n}")))
  expect route.report("7", 1, :delivered) == :recorded
    and route.report("8", 1, :failed) == :recorded
  expect route.add(stop("a"), none) fails :route_full
  expect route.add(stop("8"), none) succeeds

  route.accept_receipt(Cancellation { stop: "7", cancellation: 1 })  // It isn't canceled yet.
  route.cancel("7")
  expect route.add(stop("a"), none) fails :route_full
  route.accept_receipt(route.issue_update().cancellations[0])
  expect route.add(stop("a"), none) succeeds
}

test "a failed stop is tried again where asked, even if it's being canceled" {
  var route = sent_route_of(["a", "b"])
  expect route.report("b", 1, :failed) == :recorded
  elsewhere = Stop { id: "b", address: "elsewhere" }
  if each(true, false) {
    route.cancel("b")
    expect route.add(elsewhere, none) fails :still_canceling
  } else {
    expect route.add(elsewhere, none) fails :duplicate_stop
  }

  expect route.report("b", 1, :failed) == :repeat
  expect route.add(stop("b"), "b") fails :unknown_place
  route.add(stop("b"), "a")
  expect route.report("b", 1, :failed) == :repeat and route.statuses() == [:queued, :acknowledged]
  expect route.report("b", 1, :delivered) == :recorded
  expect route.issue_update().stops == [stop("a")]
}

test "canceling another try takes a receipt, even if that try never went out" {
  var route = sent_route_of(["a"])
  expect route.report("a", 1, :failed) == :recorded
  route.add(stop("a"), none)
  route.cancel("a")
  expect route.issue_update().cancellations == [Cancellation { stop: "a", cancellation: 2 }]
}

test "a report that doesn't change what updates list leaves nothing to send" {
  var route = sent_route_of(["a", "b"])
  expect route.report("a", 1, :failed) == :recorded
  route.cancel("b")
  route.acknowledge(route.issue_update().update)
  expect route.report(each("a", "b"), 1, :delivered) == :recorded and not route.has_unsent_changes()
}

// ## Clearing

test "clearing cancels just the stops that show as delivered" {
  var route = sent_route_of(["a", "b", "c", "d", "e"])
  for id in ["a", "c", "e"] { expect route.report(Name(id), 1, :delivered) == :recorded }
  expect route.report("b", 1, :failed) == :recorded
  route.cancel("c")
  route.add(stop("f"), none)
  _ = route.issue_update()
  route.add(stop("g"), none)

  expect route.clear() == 2
  expect route.statuses()
    == [:canceling, :failed, :canceling, :acknowledged, :canceling, :sent, :queued]
  expect route.issue_update().cancellations.map(sent => "{sent.stop}/{sent.cancellation}")
    == ["a/3", "c/2", "e/3"]

  before = copy route
  expect route.clear() == 0 and route == before
}

test "the receipt for a withdrawn cancellation doesn't remove a cleared stop" {
  var route = sent_route_of(["a"])
  route.cancel("a")
  withdrawn = route.issue_update().cancellations[0]
  route.add(stop("a"), none)
  expect route.report("a", 1, :delivered) == :recorded and route.clear() == 1
  expect route.issue_update().cancellations == [Cancellation { stop: "a", cancellation: 3 }]
  route.accept_receipt(withdrawn)
  expect route.statuses() == [:canceling]
}
