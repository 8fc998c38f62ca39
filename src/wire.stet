// What all connections have in common: each message is one line of JSON.
import json { Json }
import net
import tasks
import server/listener

// The largest request fits, even if each of its characters is escaped.
pub const max_line_size = 8192

pub const options: listener.Options = listener.Options {
  idle_timeout: forever,  // A client may only listen. TCP keepalive drops a dead one.
  read_timeout: 1m,
  shutdown_timeout: 4s,
  files_per_connection: 0,
}

pub data Problem is Json { code: Text, message: Text }

pub fn bad_message(reason: Str) -> Problem { Problem { code: "bad_message", message: reason } }

// An unknown field is refused, since it may be a misspelling of an optional one.
pub fn parse<T: Json + Owned>(line: [u8]) -> T fails Problem {
  json.decode_strict<T>(line) catch e { fail bad_message("{e}") }
}

// Returns the next line, or none if the time runs out, just part of a line arrives, or `has_news`
// is true after a wake of `key`. It never waits for the rest of a line, since a link may stall
// there.
pub fn read_line_within(
  edit connection: listener.Connection,
  timeout: Duration,
  key: tasks.Notify,
  has_news: concurrent nonblocking fn() -> Bool,
) -> List<u8>? {
  connection.mark_idle()
  if connection.wait_for_more_input_or(key, timeout, has_news) is not :input { return none }

  if connection.buffered().has('\n') { return connection.read_line(max_line_size) }

  // There may be one more byte, since the CR of a CR LF doesn't count.
  if connection.buffered_size() > max_line_size + 1 { fail listener.EndReason.too_long }
  none
}

// Returns the size of the line, with its LF.
pub fn send<T: Json>(edit connection: listener.Connection, message: T) -> Size {
  line = "{json.encode(message)}\n"
  connection.send(line)
  line.size
}

// A client needs no reason for the end of its connection, since it always just connects again.
pub fn send_goodbye(_socket: net.Conn, _reason: listener.EndReason) {}
