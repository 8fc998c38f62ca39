// Helpers with which scripts play the built relay's clients.
import json
import net
import streams
import system
import tasks
import ./relays { Relay }

pub type HungUp {}

pub HungUp is Shown {
  fn text(self) -> LogLine { "the relay hung up" }
}

pub type Client { socket: net.Conn, lines: streams.LineReader }

pub fn Client.new(port: net.Port) -> Client {
  Client { socket: net.connect("127.0.0.1", port), lines: streams.LineReader.new(system.no_limit) }
}

pub fn Client.send(self, message: Str) { @socket.add("{message}\n") }

pub fn Client.receive(edit self) -> json.Doc {
  if not tasks.limit_waits(1m, () => @socket.next_line(edit @lines)) { fail HungUp {} }
  json.parse(@lines.line())
}

pub fn Client.request(edit self, message: Str) {
  @send(message)
  if @receive().at("type").text() != "ok" { panic("the relay refused {message}") }
}

pub fn about(kind: Str, driver: Str) -> json.Writer {
  json.object().put("type", kind).put("driver", driver)
}

pub fn add_request(driver: Str, stop: Str, address: Str = "Elm St") -> Text {
  about("add", driver).put("stop", stop).put("address", address).finish()
}

pub fn cancel_request(driver: Str, stop: Str) -> Text {
  about("cancel", driver).put("stop", stop).finish()
}

// Connects, takes one update, and returns the link with the update still unanswered.
pub fn take_update(relay: Relay, driver: Str) -> (Client, json.Doc) {
  var van = Client.new(relay.handhelds)
  van.send(about("hello", driver).finish())
  update = van.receive()
  (van, update)
}

// Sends the update's ack, and a receipt for each of its cancellations.
pub fn answer(van: Client, update: json.Doc) {
  van.send(json.object().put("type", "ack").put("update", update.at("update").int()).finish())
  for each in update.at("cancellations").items() {
    receipt = json.object().put("type", "receipt").put("stop", each.at("stop").text())
    van.send(receipt.put("cancellation", each.at("cancellation").int()).finish())
  }
}

// Waits until the route is settled, with that many stops on its record.
pub fn await_settled(edit desk: Client, driver: Str, stops: Int) {
  for _ in 0..6000 {
    desk.send(about("show", driver).finish())
    route = desk.receive()
    if route.at("settled").bool() and route.at("stops").items().count() == stops { return }
    _ = tasks.sleep(10ms)
  }

  panic("{driver} never settled")
}

// Answers one update in full, and checks that this settles the route with that many stops,
// besides the finished ones.
pub fn settle(relay: Relay, driver: Str, stops: Int, cancellations: Int, finished: Int = 0) {
  (van, update) = take_update(relay, driver)
  if update.at("type").text() != "update" { panic("{driver} got an error, and no update") }
  if update.at("stops").items().count() != stops
      or update.at("cancellations").items().count() != cancellations {
    panic("{driver} got the wrong update")
  }

  answer(van, update)
  var desk = Client.new(relay.dispatchers)
  await_settled(edit desk, driver, stops + finished)
}
