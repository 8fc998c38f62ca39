// When one connection to a handheld sends its next update. It has one update out at a time, and
// the changes that come meanwhile wait to be merged into the next, or into the retry.
import backoff
import ./routes { Route }

const first_timeout = 5s
const longest_timeout = 1m

// A new connection starts from nothing, since the handheld may have been replaced.
pub type Pacer {
  last_sent: Int = 0,
  awaits_ack: Bool = false,
  tries: Int = 0,
  retry_at: MonotonicTime = MonotonicTime.distant_past(),
}

pub fn Pacer.new() -> Pacer { Pacer {} }

// Returns how long until an update is due if nothing changes, or none if there's nothing to send.
pub fn Pacer.time_until_due(self, route: Route, now: MonotonicTime) -> Duration? {
  has_news = route.sent > @last_sent or route.has_unsent_changes()
  if has_news and not @awaits_ack { return 0s }
  if @awaits_ack or route.awaits_receipt() { max(@retry_at - now, 0s) } else { none }
}

pub fn Pacer.note_sent(edit self, update: Int, now: MonotonicTime) {
  // An ack alone doesn't restart the backoff, or a missing receipt would be asked for at full rate.
  is_retry = @awaits_ack or update == @last_sent
  @tries = if is_retry { @tries + 1 } else { 1 }
  @retry_at = now + backoff.delay_after(@tries, first_timeout, longest_timeout)
  @last_sent = update
  @awaits_ack = true
}

pub fn Pacer.note_ack(edit self, update: Int) {
  if update == @last_sent { @awaits_ack = false }
}
