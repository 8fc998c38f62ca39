// Takes a route through its working day on the built relay.
import json
import ./clients { Client, about, add_request, answer, await_settled, take_update }
import ./relays { Relay }

// Sends a report, and returns the first reply that isn't an update. The updates that come before
// that are answered only if `answers_updates`.
pub fn report(
  edit van: Client,
  stop: Str,
  update: Int,
  outcome: Str,
  note: Str? = none,
  answers_updates: Bool = true,
) -> json.Doc {
  fields = json.object()
    .put("type", "report")
    .put("stop", stop)
    .put("update", update)
    .put("outcome", outcome)
  van.send(if note is some(text) { fields.put("note", text).finish() } else { fields.finish() })

  loop {
    reply = van.receive()
    if reply.at("type").text() != "update" { return reply }
    if answers_updates { answer(van, reply) }
  }
}

pub fn expect_recorded(reply: json.Doc) {
  if reply.at("result").opt_text() != "recorded" { panic("a report wasn't recorded") }
}

// Connects, and reports every stop of the route. Returns the van, which is still connected.
pub fn deliver_route(relay: Relay, driver: Str) -> Client {
  (link, update) = take_update(relay, driver)
  if update.at("type").text() != "update" { panic("{driver} got an error, and no update") }
  var van = link
  answer(van, update)
  for stop in update.at("stops").items() {
    expect_recorded(report(edit van, stop.at("id").text(), update.at("update").int(), "delivered"))
  }

  van
}

// Clears a route whose stops are all delivered, and has its van answer until it's empty.
pub fn clear_route(edit desk: Client, edit van: Client, driver: Str) {
  desk.send(about("clear", driver).finish())
  if desk.receive().at("type").text() != "cleared" { panic("{driver}'s route wasn't cleared") }
  loop {
    update = van.receive()
    answer(van, update)
    if update.at("cancellations").items().count() > 0 { break }
  }

  await_settled(edit desk, driver, 0)
}

pub fn dismiss(edit desk: Client, through: Int) {
  desk.request(json.object().put("type", "dismiss").put("through", through).finish())
}

// Adds s0 to s139, with addresses of 40 bytes.
pub fn plan_days_route(edit desk: Client, driver: Str) {
  for n in 0..140 { desk.request(add_request(driver, "s{n}", "x".repeat(40))) }
}
