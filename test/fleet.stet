// Runs the built relay on real sockets and a real disk, with a fleet of vans whose links drop, a
// van that's stuck on the largest route, a shutdown while cancellations are owed, and a run that's
// short of memory.
import exec
import json
import net
import settings
import streams
import system
import tasks

const van_count = 200
const stops_each = 10
const largest_route = 1000

type Client { socket: net.Conn, lines: streams.LineReader }

fn Client.new(port: net.Port) -> Client {
  Client { socket: net.connect("127.0.0.1", port), lines: streams.LineReader.new(system.no_limit) }
}

fn Client.send(self, message: Str) { @socket.add("{message}\n") }

fn Client.receive(edit self) -> json.Doc {
  if not tasks.limit_waits(1m, () => @socket.next_line(edit @lines)) { panic("the relay hung up") }
  json.parse(@lines.line())
}

fn Client.request(edit self, message: Str) {
  @send(message)
  if @receive().at("type").text() != "ok" { panic("the relay refused {message}") }
}

fn about(kind: Str, driver: Str) -> json.Writer {
  json.object().put("type", kind).put("driver", driver)
}

fn start_relay(
  dispatchers: net.Port,
  handhelds: net.Port,
  settings: List<exec.EnvVar> = [],
) -> exec.Child {
  program = Env.get("PROGRAM") else panic("PROGRAM isn't set")
  command = exec.any_program(program, [
    "--dispatchers",
    "127.0.0.1:{dispatchers}",
    "--handhelds",
    "127.0.0.1:{handhelds}",
  ])
  :started(relay) = exec.start(command, exec.Start { output: :pipe, error: :inherit, settings })
    else panic("the relay didn't start")

  output = Exec.stream(relay, :output) else panic("its output is a pipe")
  var lines = streams.LineReader.new(system.no_limit)
  for _ in 0..2 {
    if not output.next_line(edit lines) { panic("the relay didn't listen") }
  }

  relay
}

fn stop_relay(relay: exec.Child) {
  if exec.stop(relay, :term, 10s) is not :exited(0) { panic("the relay didn't stop cleanly") }
}

// Connects, takes one update, and returns the link with the update still unanswered.
fn take_update(handhelds: net.Port, driver: Str) -> (Client, json.Doc) {
  var van = Client.new(handhelds)
  van.send(about("hello", driver).finish())
  update = van.receive()
  (van, update)
}

// Each name and address is as long as it may be.
fn plan_largest_route(dispatchers: net.Port, driver: Str) {
  var desk = Client.new(dispatchers)
  for n in 0..largest_route {
    stop = n.zero_pad(64)
    desk.request(about("add", driver).put("stop", stop).put("address", "x".repeat(500)).finish())
  }
}

// The stops go out, the link drops before any answer, and then every second stop is canceled.
fn plan_then_cancel(dispatchers: net.Port, handhelds: net.Port, driver: Str) {
  var desk = Client.new(dispatchers)
  for n in 0..stops_each {
    desk.request(about("add", driver).put("stop", "{n}").put("address", "{n} Elm St").finish())
  }

  _ = take_update(handhelds, driver)
  for n in 0..stops_each by 2 {
    desk.request(about("cancel", driver).put("stop", "{n}").finish())
  }
}

// Answers one update in full, and checks that this settles the route with that many stops.
fn settle(dispatchers: net.Port, handhelds: net.Port, driver: Str, stops: Int, cancellations: Int) {
  (van, update) = take_update(handhelds, driver)
  canceled = update.at("cancellations").items().list()
  if update.at("stops").items().count() != stops or canceled.size != cancellations {
    panic("{driver} got the wrong update")
  }

  van.send(json.object().put("type", "ack").put("update", update.at("update").int()).finish())
  for each in canceled {
    receipt = json.object().put("type", "receipt").put("stop", each.at("stop").text())
    van.send(receipt.put("cancellation", each.at("cancellation").int()).finish())
  }

  var desk = Client.new(dispatchers)
  for _ in 0..600 {
    desk.send(about("show", driver).finish())
    route = desk.receive()
    if route.at("settled").bool() and route.at("stops").items().count() == stops { return }
    _ = tasks.sleep(100ms)
  }

  panic("{driver} never settled")
}

// Adds stops for other drivers until the relay has no memory for one.
fn fill_memory(dispatchers: net.Port, prefix: Str) {
  var desk = Client.new(dispatchers)
  for n in 0..100_000 {
    request = about("add", "{prefix}-{n / stops_each}").put("stop", n.zero_pad(64))
    desk.send(request.put("address", "x".repeat(500)).finish())
    reply = desk.receive()
    if reply.at("type").text() == "ok" { continue }
    if reply.at("code").text() == "not_saved" { return }
    panic("a stop was refused for another reason")
  }

  panic("the memory never filled")
}

fn main() {
  dispatchers = settings.port("PORT") else panic("PORT isn't set")
  handhelds = net.Port.of(Int(dispatchers) + 1) else panic("there's no port after PORT")
  stuck_driver = "s".repeat(64)

  first_run = start_relay(dispatchers, handhelds)
  plan_largest_route(dispatchers, stuck_driver)
  stuck = Client.new(handhelds)  // It never reads.
  stuck.send(about("hello", stuck_driver).finish())
  tasks.each_index(van_count, n => plan_then_cancel(dispatchers, handhelds, "van-{n}"))
  stop_relay(first_run)

  second_run = start_relay(dispatchers, handhelds)
  tasks.each_index(
    van_count,
    n => settle(dispatchers, handhelds, "van-{n}", stops_each / 2, stops_each / 2),
  )
  settle(dispatchers, handhelds, stuck_driver, largest_route, 0)
  stop_relay(second_run)

  // Once new stops are refused, a van can still be sent its update, and confirm it. The runtime
  // asks for a limit of at least eight times the size of the program.
  short_run =
    start_relay(dispatchers, handhelds, [exec.EnvVar { name: "STET_MEMORY", value: "64M" }])
  plan_then_cancel(dispatchers, handhelds, "late")
  tasks.each_index(8, n => fill_memory(dispatchers, "filler-{n}"))
  Client.new(dispatchers).request(about("cancel", "late").put("stop", "1").finish())
  settle(dispatchers, handhelds, "late", stops_each / 2 - 1, stops_each / 2 + 1)

  // A route's first update makes its saved row larger, so these need the store's reserve.
  for n in 0..20 {
    settle(dispatchers, handhelds, "filler-0-{n}", stops_each, 0)
  }

  stop_relay(short_run)
}
