// Helpers with which scenes play the relay's clients.
import json
import server/scenarios { write_bytes }
import ./dispatchers

pub const ok = `{"type":"ok"}`

pub const flags: List<Text> = ["--dispatchers", "127.0.0.1:8090"]

// Sends a line on the named connection, and returns what arrives within a second.
pub fn say(connection: Str, line: Str) -> Text {
  write_bytes(connection, "{line}\n", 1s).bytes().utf8_lossy().trim()
}

pub fn add_request(driver: Str, stop: Str) -> Text {
  "\{\"type\":\"add\",\"driver\":\"{driver}\",\"stop\":\"{stop}\",\"address\":\"{stop} St\"}"
}

pub fn add(driver: Str, stop: Str) { expect say("desk", add_request(driver, stop)) == ok }

pub fn cancel_request(driver: Str, stop: Str) -> Text {
  "\{\"type\":\"cancel\",\"driver\":\"{driver}\",\"stop\":\"{stop}\"}"
}

pub fn cancel(driver: Str, stop: Str) { expect say("desk", cancel_request(driver, stop)) == ok }

pub fn show(driver: Str) -> Text { say("desk", "\{\"type\":\"show\",\"driver\":\"{driver}\"}") }

// The relay's record of a route, as in "a:sent b:queued".
pub fn record(driver: Str) -> Text {
  :route(report) = json.decode<dispatchers.Reply>(show(driver)) else panic("it wasn't shown")
  report.stops.map(stop => "{stop.id}:{stop.status}").join(" ")
}
