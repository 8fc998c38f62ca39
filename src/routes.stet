// The record of one driver's route, and the rules that every change to it keeps. The changes
// themselves are in its parts. Nothing here waits or uses a port.
//
// Updates are numbered from 1, and each has all that the driver should know: the planned stops, and
// the cancellations that have no receipt yet. So changes merge by themselves, and any update makes
// up for the ones that were lost before it.
//
// A stop is finished once its driver has reported it. It stays on the record, but isn't planned.
part routes/planning, routes/exchange, routes/upgrade

import server/store
import ./messages { Address, Cancellation, Name, Outcome, Report, Stop, Update, Verdict }

// This is far beyond a day's work for a van. The spec gives no limit.
pub const max_stops = 1000

// A stop is `restored` if it was added again after it failed, or while its cancellation had no
// receipt. Unlike one that was just `added`, the driver may have it from before.
pub type Change = added | restored | canceled

// A stop on the record.
pub data Entry {
  stop: Stop,
  change: Change,     // the dispatchers' latest change to it
  update: Size,       // the first update that carries or will carry that change
  listed_from: Size,  // a report from before this update is of another stop with the same name
  tried_from: Size,   // a failure from before this update is of an earlier try
  outcome: Outcome?,  // it's none until the stop is reported, and again when another try is queued
}

pub type Status = queued | sent | acknowledged | delivered | failed | canceling

pub type Route {
  pub readonly entries: List<Entry> = [],  // in driving order, with the canceled ones among them
  pub readonly sent: Size = 0,             // the latest update that may have gone out
  pub readonly acknowledged: Size = 0,     // the latest update that the handheld has answered
  sent_order: List<Name> = [],             // the stops that update `sent` lists
}
  // Only what was sent counts as acknowledged.
  claim @acknowledged <= @sent

  // No change is put off beyond the next update.
  claim every entry in @entries { entry.update - 1 <= @sent }

  // A stop that hasn't gone out has no outcome, and no report can count for it.
  claim every entry in @entries {
    if entry.change == :added and entry.update > @sent {
      entry.outcome is none and entry.listed_from > @sent
    }
  }

  // No stop is on the record twice.
  // allow(slow-guard): a route has at most `max_stops` entries.
  claim every i in 0..@entries.size {
    every j in 0..i { @entries[i].stop.id != @entries[j].stop.id }
  }

  // Only a receipt can take a stop that the driver may have off the record, or change its address.
  claim every method except [accept_receipt] {
    every entry in old @entries {
      if (old self).went_out(entry) { @holds_as_sent(entry.stop) }
    }
  }

  // Even a stop that's only queued isn't dropped unless it's canceled.
  claim every method except [cancel, accept_receipt] {
    every entry in old @entries { @holds(entry.stop) }
  }

  // Only an update makes a stop count as sent.
  claim every method except [issue_update] {
    every entry in @entries {
      if @went_out(entry) { (old self).holds_as_sent(entry.stop) }
    }
  }

  // Only an update changes what counts as sent, and only an ack what counts as acknowledged.
  claim every method except [issue_update] { @sent == old @sent and @sent_order == old @sent_order }
  claim every method except [acknowledge] { @acknowledged == old @acknowledged }

  // No route outgrows its limit, counting the stops that are being canceled.
  claim every method { @entries.size <= max((old @entries).size, 1000) }

  // A new cancellation's number was never sent before, so no earlier receipt can confirm it.
  claim every method {
    @sent >= old @sent and every entry in @entries {
      entry.update > old @sent
        or any was in old @entries { entry == Entry { ..was, outcome: entry.outcome } }
    }
  }

  // A stop counts as listed from the update after it joined the record, whatever happens to it
  // there.
  claim every method {
    every entry in @entries {
      if any was in old @entries { was.stop.id == entry.stop.id } {
        any was in old @entries {
          was.stop == entry.stop and was.listed_from == entry.listed_from
        }
      } else {
        entry.listed_from == old @sent + 1
      }
    }
  }

  // Only a report gives a stop an outcome.
  claim every method except [accept_report] {
    every entry in @entries {
      entry.outcome is none
        or any was in old @entries { was.stop == entry.stop and was.outcome == entry.outcome }
    }
  }

  // Only adding a stop again makes the record forget which of its tries have failed.
  claim every method except [add, accept_report] {
    every entry in @entries {
      any was in old @entries {
        was.stop == entry.stop
          and was.outcome == entry.outcome
          and was.tried_from == entry.tried_from
      }
    }
  }

pub spec fn Route.went_out(self, entry: Entry) -> Bool {
  entry.change != :added or entry.update <= @sent
}

pub spec fn Route.holds(self, stop: Stop) -> Bool {
  any entry in @entries { entry.stop == stop }
}

spec fn Route.holds_as_sent(self, stop: Stop) -> Bool {
  any entry in @entries { entry.stop == stop and @went_out(entry) }
}

// The stops that the driver still has to make, in their order.
spec fn Route.plan(self) -> [Stop] {
  @entries
    .filter(entry => entry.change != :canceled and entry.outcome is none)
    .map(entry => entry.stop)
}

// The rest of the record, in its order.
spec fn without(entries: [Entry], id: Name) -> [Entry] {
  entries.filter(entry => entry.stop.id != id)
}

pub Route is store.Row

pub fn Route.new() -> Route { Route {} }

// ## What the record says

fn Entry.is_planned(self) -> Bool { @change is not :canceled and @outcome is none }

pub fn Route.status_of(self, entry: Entry) -> Status {
  // `clear` goes by this, so it can't take a stop that's still to be made, or one that failed.
  claim if result == :delivered { entry.outcome is some(:delivered) }

  if entry.change is :canceled { return :canceling }
  if entry.outcome is some(:delivered) { return :delivered }
  if entry.outcome is some(:failed) { return :failed }
  if entry.update <= @acknowledged { return :acknowledged }
  if entry.update <= @sent { :sent } else { :queued }
}

fn Route.planned_stops(self) -> List<Stop> {
  @entries.filter(entry => entry.is_planned()).map(entry => entry.stop)
}

fn Route.planned_order(self) -> List<Name> { @planned_stops().map(stop => stop.id) }

// Whether there are changes that no update has carried. Changes that undo each other don't count.
pub fn Route.has_unsent_changes(self) -> Bool {
  @entries.any(entry => entry.update > @sent) or @planned_order() != @sent_order
}

pub fn Route.awaits_receipt(self) -> Bool { @entries.any(entry => entry.change is :canceled) }

// Whether the driver has confirmed everything, so that nothing is owed.
pub fn Route.is_settled(self) -> Bool {
  // The latest update is acknowledged, and listed just the planned stops, in their order.
  claim result
    == (@acknowledged == @sent
      and @plan().map(stop => stop.id) == @sent_order
      and every entry in @entries { entry.change != :canceled and entry.update <= @acknowledged })

  @acknowledged == @sent and not @has_unsent_changes() and not @awaits_receipt()
}

fn Route.position_of(self, id: Name) -> Int? { @entries.find_where(entry => entry.stop.id == id) }

pub fn Route.entry_of(self, id: Name) -> read Entry? {
  @entries.first_where(entry => entry.stop.id == id)
}
