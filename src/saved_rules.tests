// A rule that allowed too much would be proved too, so these try each rule on bad changes.
import ./messages { Address, Cancellation, Outcome, Report, Stop }

fn queued(address: Address = "Elm") -> Route {
  var route = Route.new()
  route.add(Stop { id: "a", address }, none)
  route
}

fn sent(take route: Route) -> Route {
  _ = route.issue_update()
  route
}

fn acknowledged(take route: Route) -> Route {
  route.acknowledge(route.sent)
  route
}

fn canceled(take route: Route) -> Route {
  route.cancel("a")
  route
}

fn finished(outcome: Outcome) -> Route {
  var route = sent(queued())
  _ = route.accept_report(Report { stop: "a", update: 1, outcome })
  route
}

test "a route's numbers can't go back" {
  expect keeps_numbers(queued(), acknowledged(sent(queued())))
  expect not keeps_numbers(sent(queued()), Route.new())
  expect not keeps_numbers(acknowledged(sent(queued())), sent(queued()))
}

test "a stop that went out can't be dropped, given another address or counted as unsent" {
  before = each(sent(queued()), acknowledged(sent(queued())), canceled(sent(queued())))
  expect not keeps_stops_that_went_out(before, each(Route.new(), sent(queued("Oak")), queued()))
}

test "a stop can leave before it goes out, or once its cancellation has" {
  expect keeps_stops_that_went_out(queued(), canceled(queued()))

  before = sent(canceled(sent(queued())))
  var after = copy before
  after.accept_receipt(Cancellation { stop: "a", cancellation: 2 })
  expect after.entries == [] and keeps_stops_that_went_out(before, after)
}

test "a delivery can't be undone, but a failure can" {
  expect not keeps_deliveries(finished(:delivered), each(sent(queued()), finished(:failed)))
  expect keeps_deliveries(finished(:delivered), canceled(finished(:delivered)))
  expect keeps_deliveries(finished(:failed), sent(queued()))
}

test "a wait can start again only after an answer" {
  before = Driver { route: sent(canceled(sent(queued()))), waiting_since: Moment.epoch() }
  var after = Driver { ..before, waiting_since: Moment.from_seconds(1) }
  expect keeps_waiting(before, before) and not keeps_waiting(before, after)

  if each(true, false) {
    after.route.acknowledge(1)
  } else {
    after.route.accept_receipt(Cancellation { stop: "a", cancellation: 2 })
  }

  expect keeps_waiting(before, after)
}
