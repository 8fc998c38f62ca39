// When one connection to a handheld sends its next update. It has one update out at a time, and
// the changes that come meanwhile wait to be merged into the next.
import ./routes { Route }

// A new connection starts from nothing, since the handheld may have been replaced.
pub type Pacer { last_sent: Int = 0, awaits_ack: Bool = false }

pub fn Pacer.new() -> Pacer { Pacer {} }

fn Pacer.has_news(self, route: Route) -> Bool {
  route.sent > @last_sent or route.has_unsent_changes()
}

pub fn Pacer.is_due(self, route: Route) -> Bool { not @awaits_ack and @has_news(route) }

pub fn Pacer.note_sent(edit self, update: Int) {
  @last_sent = update
  @awaits_ack = true
}

pub fn Pacer.note_ack(edit self, update: Int) {
  if update == @last_sent { @awaits_ack = false }
}
