// One van reports its day's route on the built relay, while 1,000 others are connected and idle.
import json
import tasks
import ../test/support/clients { Client, HungUp, answer, await_settled, take_update }
import ../test/support/driving { expect_recorded, plan_days_route, report }
import ../test/support/relays { Relay }

fn set_out(relay: Relay, driver: Str) -> Client {
  var desk = Client.new(relay.dispatchers)
  plan_days_route(edit desk, driver)
  (van, update) = take_update(relay, driver)
  answer(van, update)
  await_settled(edit desk, driver, 140)
  van
}

fn main() {
  relay = Relay.start()
  var idle = tasks.map_index(1000, max_tasks: 32, n => set_out(relay, "d{n}"))
  var van = set_out(relay, "ann"), desk = Client.new(relay.dispatchers)

  began_at = Clock.monotonic()
  plan_days_route(edit desk, "bob")
  added_at = Clock.monotonic()
  for n in 0..140 { expect_recorded(report(edit van, "s{n}", 1, "delivered")) }
  (adds, reports) = (added_at - began_at, Clock.monotonic() - added_at)

  // Each report takes three saves: its own, the update that it causes, and that one's ack.
  Log.line("the adds took {adds}, and the reports {reports}")
  if reports > adds * 6 { panic("the reports took too long") }

  desk.send(json.object().put("type", "reports").finish())
  numbers = desk.receive().at("reports").items().map(listed => listed.at("report").int())
  if numbers != List.filled_by(140, n => n + 1) { panic("the reports weren't numbered 1 to 140") }

  relay.stop()
  for edit other in idle {
    _ = other.receive() catch HungUp(_) { continue }
    panic("an idle van was sent something")
  }
}
