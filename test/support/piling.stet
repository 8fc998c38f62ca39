// Piles up reports on a built relay that's full of stops.
import json
import tasks
import ./clients { Client, settle, take_update }
import ./driving { clear_route, deliver_route, dismiss, expect_recorded, plan_days_route, report }
import ./filling { Shape, fill_memory, plan_route }
import ./relays { Relay, memory_limit, memory_limit_bytes }

const unlucky_route = Shape.of_largest_stops(10)

// Has the stops of that driver's `unlucky_route` fail again and again, and returns how many reports
// there was room for.
fn pile_up_reports(relay: Relay, driver: Str) -> Int {
  var desk = Client.new(relay.dispatchers), recorded = 0
  note = "x".repeat(200)
  while recorded < memory_limit_bytes / 500 {
    (link, update) = take_update(relay, driver)
    var van = link
    number = update.at("update").int()
    for n in 0..unlucky_route.stops {
      stop = unlucky_route.stop_name(n)
      reply = report(edit van, stop, number, "failed", note, answers_updates: false)
      if reply.at("code").opt_text() == "try_later" { return recorded }
      expect_recorded(reply)
      recorded += 1
      desk.request(unlucky_route.add_stop_request(driver, n))
    }
  }

  panic("the reports never ended")
}

fn count_reports(edit desk: Client, dismissed: Int) -> Int {
  var count = 0
  loop {
    desk.send(json.object().put("type", "reports").put("after", dismissed + count).finish())
    on_page = desk.receive().at("reports").items().count()
    if on_page == 0 { return count }
    count += on_page
  }
}

// Takes that many vans through a day. They all stay connected until its end.
fn work_day(edit desk: Client, relay: Relay, van_count: Int) {
  drivers = List.filled_by(van_count, n => "d{n}")
  for driver in drivers { plan_days_route(edit desk, driver) }
  var vans = List<Client>()
  for n, driver in drivers {
    var van = deliver_route(relay, driver)
    dismiss(edit desk, (n + 1) * 140)
    clear_route(edit desk, edit van, driver)
    vans.push(van)
  }
}

// `earlier_vans` have had a day's work first, which leaves the memory in part-used pages.
pub fn fill_with_reports_then_deliver(shape: Shape, earlier_vans: Int = 0) {
  relay = Relay.start(memory: memory_limit)
  var desk = Client.new(relay.dispatchers)
  work_day(edit desk, relay, earlier_vans)
  dismissed = earlier_vans * 140
  unlucky = "u".repeat(64)
  plan_route(relay, unlucky, unlucky_route)
  routes = tasks.map_index(4, n => fill_memory(relay, "desk-{n}", shape)).join([])

  recorded = pile_up_reports(relay, unlucky)
  if recorded < if earlier_vans == 0 { 2000 } else { 500 } {
    panic("reports were refused far too soon")
  }

  _ = tasks.map(routes, max_tasks: 8, route => settle(relay, route.driver, route.stops, 0))

  if count_reports(edit desk, dismissed) != recorded { panic("the reports weren't all listed") }
  dismiss(edit desk, dismissed + recorded)
  if count_reports(edit desk, dismissed) != 0 { panic("the reports weren't all dismissed") }
  if pile_up_reports(relay, unlucky) < 500 { panic("dismissing made no room") }

  relay.stop_and_remove_data()
}
