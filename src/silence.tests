import ./messages { Cancellation, Name, Stop }

const long_ago = Moment.epoch()
const now = Moment.from_seconds(1000)

fn stop(id: Name) -> Stop { Stop { id, address: "somewhere" } }

// Update 2 canceled stop a, and was acknowledged with no receipt. Update 3 added b.
fn route_with_debts() -> Route {
  var route = Route.new()
  route.add(stop("a"), none)
  _ = route.issue_update()
  route.cancel("a")
  route.acknowledge(route.issue_update().update)
  route.add(stop("b"), none)
  _ = route.issue_update()
  route
}

fn wait_after<E>(change: fn(edit Route) fails E) -> Moment? {
  var route = route_with_debts()
  change(edit route)
  waiting_since(long_ago, route_with_debts(), route, now)
}

test "the wait starts again at the oldest missing answer, and ends at the last" {
  receipt = Cancellation { stop: "a", cancellation: 2 }
  expect wait_after(route => route.acknowledge(3)) == long_ago
  expect wait_after(route => route.accept_receipt(receipt)) == now
  expect wait_after(route => {
    route.accept_receipt(receipt)
    route.acknowledge(3)
  }) is none
}

test "a dispatcher's change doesn't make a driver look less silent" {
  expect wait_after(route => route.add(stop("c"), none)) == long_ago
  expect wait_after(route => route.add(stop("a"), none)) == long_ago
  expect wait_after(route => route.cancel("b")) == long_ago
}
