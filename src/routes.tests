fn stop(id: Name) -> Stop { Stop { id, address: "somewhere" } }

fn route_of(ids: [Name]) -> Route {
  var route = Route.new()
  for id in ids { route.add(stop(id), none) }
  route
}

fn order_after_move(id: Name, before: Name?) -> Text {
  var route = route_of(["a", "b", "c"])
  route.move(id, before)
  route.stops.map(stop => stop.id).join("")
}

test order_after_move {
  "a", "c"  => "bac"
  "c", "a"  => "cab"
  "a", none => "bca"
  "a", "b"  => "abc"
  "b", "b"  => "abc"
}

test "a change that names the wrong stop is refused" {
  var route = route_of(["a"])
  expect route.add(stop("a"), none) fails :duplicate_stop
  expect route.add(stop("b"), "x") fails :unknown_place
  expect route.move("x", none) fails :unknown_stop
  expect route.move("a", "x") fails :unknown_place
  expect route.cancel("x") fails :unknown_stop
  expect route == route_of(["a"])
}

test "a route holds 1,000 stops" {
  var route = route_of(List.filled_by(1000, n => Name("{n}")))
  expect route.add(stop("a"), none) fails :route_full
  route.cancel("7")
  expect route.add(stop("a"), none) succeeds
}
