// When one connection to a handheld sends its next update. It has one update out at a time, and
// the changes that come meanwhile wait to be merged into the next, or into the retry.
import backoff
import ./routes { Route }

const first_timeout = 5s
const longest_timeout = 1m
const slow_link_speed = 250  // in bytes a second, since the relay can't know a link's own

// A new connection starts from nothing, since the handheld may have been replaced.
pub type Pacer {
  last_sent: Int = 0,
  awaits_ack: Bool = false,
  tries: Int = 0,
  retry_at: MonotonicTime = MonotonicTime.distant_past(),
}
  // Nothing but sending an update puts off the next one.
  claim every method except [note_sent] { @retry_at == old @retry_at }

pub fn Pacer.new() -> Pacer { Pacer {} }

// Returns how long until an update is due if nothing changes, or none if there's nothing to send.
pub fn Pacer.time_until_due(self, route: Route, now: MonotonicTime) -> Duration? {
  // Whenever something is owed, an update is due by the time of the retry.
  claim if not route.is_settled() {
    result is some(wait) and 0s <= wait <= max(@retry_at - now, 0s)
  }

  // While an update is out, changes wait for its ack or its retry.
  claim if @awaits_ack and now < @retry_at { result is some(wait) and wait > 0s }

  // A handheld that has confirmed everything is left in peace.
  claim if route.is_settled() and @last_sent == route.sent and not @awaits_ack { result is none }

  has_news = route.sent > @last_sent or route.has_unsent_changes()
  if has_news and not @awaits_ack { return 0s }
  lacks_answer = @awaits_ack or route.acknowledged < route.sent or route.awaits_receipt()
  if lacks_answer { max(@retry_at - now, 0s) } else { none }
}

pub fn Pacer.note_sent(edit self, update: Int, line_size: Size, now: MonotonicTime) {
  claim @awaits_ack and @last_sent == update
  claim now + 5s <= @retry_at <= now + 1m

  // No copy queues behind the line, on any link of 300 bytes a second or more that carries it
  // within a minute.
  claim every speed: Int {
    if speed >= 300 and line_size <= speed * 60 {
      now + Duration.from_seconds(line_size.ceil_div(speed)) <= @retry_at
    }
  }

  // An ack alone doesn't restart the backoff, or a missing receipt would be asked for at full rate.
  is_retry = @awaits_ack or update == @last_sent
  @tries = if is_retry { @tries + 1 } else { 1 }
  time_to_arrive = min(Duration.from_seconds(line_size / slow_link_speed), longest_timeout)
  @retry_at = now + max(backoff.delay_after(@tries, first_timeout, longest_timeout), time_to_arrive)
  @last_sent = update
  @awaits_ack = true
}

pub fn Pacer.note_ack(edit self, update: Int) {
  claim @awaits_ack == (old @awaits_ack and update != @last_sent)

  if update == @last_sent { @awaits_ack = false }
}

pub proof fn new_connection_is_served_at_once(route: Route, now: MonotonicTime) {
  claim if not route.is_settled() { Pacer.new().time_until_due(route, now) == 0s }
}
