const limit = 32 << 20

test "stops end at a quarter of the memory, and reports at 40%" {
  for (percent, takes_stops, takes_reports) in [
    (24, true, true),
    (25, false, true),
    (39, false, true),
    (40, false, false),
  ] {
    load = Load { stops_and_reports: limit / 100 * percent - own_needs, empty_routes: 0 }
    expect load.has_room_for_stops(limit) == takes_stops
    expect load.has_room_for_reports(limit) == takes_reports
    expect load.has_room_for_stops(none) and load.has_room_for_reports(none)
  }
}

test "empty routes leave stops their whole quarter, until they'd endanger what's owed" {
  almost_full = limit / 100 * 25 - own_needs - 1
  expect Load { stops_and_reports: almost_full, empty_routes: 50_000 }.has_room_for_stops(limit)
  expect not Load { stops_and_reports: 0, empty_routes: 150_000 }.has_room_for_stops(limit)
}
