const limit = 32 << 20
const share = limit / 100 * 25 - own_needs

fn using(percent: Int) -> Memory { Memory { limit, used: limit / 100 * percent } }

test "data that's within its share has room, whatever earlier work has left in use" {
  load = Load { stops_and_reports: share - 100_001, empty_routes: 1000 }
  memory = using(each(0, 25, 40, 74))
  expect load.has_room_for(:stops, memory) and load.has_room_for(:reports, memory)
}

test "stops end at their share, and reports once 40% of the memory is in use" {
  load = Load { stops_and_reports: share, empty_routes: 0 }
  expect not load.has_room_for(:stops, using(0))
  expect load.has_room_for(:reports, using(39)) and not load.has_room_for(:reports, using(40))
  expect load.has_room_for(:stops, none) and load.has_room_for(:reports, none)
}

test "reports also end once the data is estimated at 35%, however little is in use yet" {
  for (percent, has_room) in [(34, true), (35, false)] {
    load = Load { stops_and_reports: limit / 100 * percent - own_needs, empty_routes: 0 }
    expect load.has_room_for(:reports, using(0)) == has_room
  }
}

test "empty routes leave stops their whole share, until memory is really short" {
  load = Load { stops_and_reports: share - 1, empty_routes: 50_000 }
  expect load.has_room_for(:stops, using(49)) and not load.has_room_for(:stops, using(50))
}
