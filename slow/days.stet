// Runs four days of 250 vans on the built relay in 32 MiB, with no restart. Every day's stops have
// to be accepted.
import json
import tasks
import ../test/support/clients { Client }
import ../test/support/driving { clear_route, deliver_route, dismiss, plan_days_route }
import ../test/support/relays { Relay, memory_limit }

fn run_four_days(do_vans_stay: Bool) {
  relay = Relay.start(memory: memory_limit)
  drivers = List.filled_by(250, n => "d{n}")
  var desk = Client.new(relay.dispatchers), reported = 0
  for _ in 0..4 {
    for driver in drivers { plan_days_route(edit desk, driver) }

    var vans = List<Client>()
    for driver in drivers {
      var van = deliver_route(relay, driver)
      reported += 140
      dismiss(edit desk, reported)
      clear_route(edit desk, edit van, driver)
      if do_vans_stay { vans.push(van) }
    }

    vans.clear()
    _ = tasks.sleep(10s)
  }

  desk.send(json.object().put("type", "dismiss").put("through", 140_001).finish())
  if reported != 140_000 or desk.receive().at("code").opt_text() != "unknown_report" {
    panic("the last report wasn't number 140,000")
  }

  relay.stop_and_remove_data()
}

fn main() {
  run_four_days(do_vans_stay: true)
  run_four_days(do_vans_stay: false)
}
