// Takes a route through its working day on the built relay.
import json
import ./clients { Client, about, answer, await_settled, take_update }
import ./relays { Relay }

// Reports the stop, and answers the updates that come before it's noted.
pub fn report_delivered(edit van: Client, stop: Str, update: Int) {
  report = json.object().put("type", "report").put("stop", stop).put("outcome", "delivered")
  van.send(report.put("update", update).finish())
  var reply = van.receive()
  while reply.at("type").text() == "update" {
    answer(van, reply)
    reply = van.receive()
  }

  if reply.at("result").opt_text() != "recorded" { panic("a report wasn't recorded") }
}

// Connects, and reports every stop of the route. Returns the van, which is still connected.
pub fn deliver_route(relay: Relay, driver: Str) -> Client {
  (link, update) = take_update(relay, driver)
  if update.at("type").text() != "update" { panic("{driver} got an error, and no update") }
  var van = link
  answer(van, update)
  for stop in update.at("stops").items() {
    report_delivered(edit van, stop.at("id").text(), update.at("update").int())
  }

  van
}

// Clears a route whose stops are all delivered, and has its van answer until it's empty.
pub fn clear_route(edit desk: Client, edit van: Client, driver: Str) {
  desk.send(about("clear", driver).finish())
  if desk.receive().at("type").text() != "cleared" { panic("{driver}'s route wasn't cleared") }
  loop {
    update = van.receive()
    answer(van, update)
    if update.at("cancellations").items().count() > 0 { break }
  }

  await_settled(edit desk, driver, 0)
}

pub fn dismiss(edit desk: Client, through: Int) {
  desk.request(json.object().put("type", "dismiss").put("through", through).finish())
}

// Adds s0 to s139, with addresses of 40 bytes.
pub fn plan_days_route(edit desk: Client, driver: Str) {
  for n in 0..140 {
    desk.request(about("add", driver).put("stop", "s{n}").put("address", "x".repeat(40)).finish())
  }
}
