// Helpers with which scenes play the relay's clients.
import json
import server/scenarios { connect_to, start, write_bytes }
import ./dispatchers
import ./handhelds
import ./main

pub const ok = `{"type":"ok"}`

const handheld_port = 7002

pub const addresses: List<Text> = [
  "--dispatchers",
  "127.0.0.1:8090",
  "--handhelds",
  "127.0.0.1:{handheld_port}",
]

// `data` has the files that the relay finds in its data folder, each with its name.
pub fn with_relay(data: [(Str, [u8])] = [], scene: fn()) {
  paths = data.map(((name, _)) => "data/{name}")
  scenarios.run(
    main.main,
    settings: addresses.map(word => word[..]),
    files: List.filled_by(data.size, at => (paths[at][..], data[at].1)),
    scene,
  )
}

// Starts the relay again on the same disk, and dials the desk again. If it's still running, it's
// stopped by SIGTERM first.
pub fn restart() {
  start([])
  connect_to("desk", scenarios.port)
}

// Sends a line on the named connection, and returns what arrives within a second.
pub fn say(connection: Str, line: Str) -> Text {
  write_bytes(connection, "{line}\n", 1s).bytes().utf8_lossy().trim()
}

// ## Dispatchers

pub fn has_code(reply: [u8], code: Str) -> Bool { reply.contains("\"code\":\"{code}\"") }

pub fn is_refused(request: Str, code: Str) -> Bool { has_code(say("desk", request), code) }

// The fields that name a stop, and maybe its place. They aren't escaped, so a scene can write its
// own escapes.
fn stop_fields(driver: Str, stop: Str, before: Str? = none) -> Text {
  fields = "\"driver\":\"{driver}\",\"stop\":\"{stop}\""
  if before is some(next) { "{fields},\"before\":\"{next}\"" } else { fields }
}

pub fn add_request(driver: Str, stop: Str, address: Str = "Elm St", before: Str? = none) -> Text {
  "\{\"type\":\"add\",{stop_fields(driver, stop, before)},\"address\":\"{address}\"}"
}

pub fn add(driver: Str, stop: Str, address: Str = "Elm St", before: Str? = none) {
  expect say("desk", add_request(driver, stop, address, before)) == ok
}

pub fn move_request(driver: Str, stop: Str, before: Str? = none) -> Text {
  "\{\"type\":\"move\",{stop_fields(driver, stop, before)}}"
}

pub fn move(driver: Str, stop: Str, before: Str? = none) {
  expect say("desk", move_request(driver, stop, before)) == ok
}

pub fn cancel_request(driver: Str, stop: Str) -> Text {
  "\{\"type\":\"cancel\",{stop_fields(driver, stop)}}"
}

pub fn cancel(driver: Str, stop: Str) { expect say("desk", cancel_request(driver, stop)) == ok }

pub fn clear_request(driver: Str) -> Text { "\{\"type\":\"clear\",\"driver\":\"{driver}\"}" }

pub fn clear(driver: Str) -> Text { say("desk", clear_request(driver)) }

pub fn cleared(count: Int) -> Text { "\{\"type\":\"cleared\",\"count\":{count}}" }

pub fn show(driver: Str) -> Text { say("desk", "\{\"type\":\"show\",\"driver\":\"{driver}\"}") }

// The relay's record of a route, as in "a:sent b:queued".
pub fn record(driver: Str) -> Text {
  :route(route) = json.decode<dispatchers.Reply>(show(driver)) else panic("it wasn't shown")
  route.stops.map(stop => "{stop.id}:{stop.status}").join(" ")
}

pub fn waiting_since(driver: Str) -> Text { json.parse(show(driver)).at("waiting_since").text() }

// Returns the reply, and any list of silent drivers that follows it.
pub fn watch(connection: Str) -> Text { say(connection, `{"type":"watch"}`) }

pub fn all_reports() -> Text { say("desk", `{"type":"reports"}`) }

// The reports that are listed after that number, each as in "1 ann a delivered".
pub fn listed(after: Int = 0) -> List<Text> {
  reply = say("desk", "\{\"type\":\"reports\",\"after\":{after}}")
  :reports(page) = json.decode<dispatchers.Reply>(reply) else panic("they weren't listed")
  page.reports.map(numbered => {
    recorded = numbered.recorded.value
    "{numbered.report} {recorded.driver} {recorded.stop} {recorded.outcome}"
  })
}

pub fn dismiss_request(through: Int) -> Text { "\{\"type\":\"dismiss\",\"through\":{through}}" }

pub fn dismiss(through: Int) { expect say("desk", dismiss_request(through)) == ok }

// ## Handhelds
// These return what arrives within a second, as `describe` puts it.

// Puts an update as in "3: a b -c/2", for stops a and b, and cancellation 2 of stop c. Of an error
// it gives the code, and of a `noted` the result.
pub fn describe(lines: Str) -> Text {
  lines.lines()
    .map(line => match json.decode<handhelds.Notice>(line) {
      :error(problem) => problem.code
      :noted(noted) => Text(noted.result.name)
      :update(update) => {
        var text = "{update.update}:"
        for stop in update.stops { text.add(" {stop.id}") }
        for sent in update.cancellations { text.add(" -{sent.stop}/{sent.cancellation}") }
        text
      }
    })
    .join(" | ")
}

pub fn dial(link: Str) { connect_to(link, handheld_port) }

// Opens a link, and sends nothing on it yet. After `dial` alone, it opens with the first write.
pub fn open_stalled(link: Str) {
  dial(link)
  expect heard(link) == ""
}

pub fn hello_message(driver: Str) -> Text { "\{\"type\":\"hello\",\"driver\":\"{driver}\"}" }

pub fn greet(link: Str, driver: Str) -> Text { describe(say(link, hello_message(driver))) }

pub fn hello(link: Str, driver: Str) -> Text {
  dial(link)
  greet(link, driver)
}

pub fn ack(link: Str, update: Int) -> Text {
  describe(say(link, "\{\"type\":\"ack\",\"update\":{update}}"))
}

// Gives the driver those stops in update 1, which they acknowledge on a link of their own name.
pub fn set_out(driver: Str, stops: [Str]) {
  for stop in stops { add(driver, stop) }
  expect hello(driver, driver) == "1: {stops.join(" ")}" and ack(driver, 1) == ""
}

pub fn receipt(link: Str, stop: Str, number: Int) -> Text {
  describe(say(link, "\{\"type\":\"receipt\",\"stop\":\"{stop}\",\"cancellation\":{number}}"))
}

pub fn report_message(stop: Str, update: Int, outcome: Str, note: Str? = none) -> Text {
  message = json.object()
    .put("type", "report")
    .put("stop", stop)
    .put("update", update)
    .put("outcome", outcome)
  if note is some(text) { message.put("note", text).finish() } else { message.finish() }
}

pub fn report(link: Str, stop: Str, update: Int, outcome: Str, note: Str? = none) -> Text {
  describe(say(link, report_message(stop, update, outcome, note)))
}

pub fn heard(link: Str, patience: Duration = 1s) -> Text {
  describe(write_bytes(link, "", patience).bytes().utf8_lossy())
}
