// One driver's route, and the rules for changing it. Nothing here waits or uses a port.
//
// Updates are numbered from 1, and each has all that the driver should know: the planned stops, and
// the cancellations that have no receipt yet. So changes merge by themselves, and any update makes
// up for the ones that were lost before it.
//
// A stop is finished once its driver has reported it. It stays on the record, but isn't planned.
import server/store
import ./messages { Address, Cancellation, Name, Outcome, Report, Stop, Update, Verdict }

// This is far beyond a day's work for a van. The spec gives no limit.
pub const max_stops = 1000

// A stop is `restored` if it was added again after it failed, or while its cancellation had no
// receipt. Unlike one that was just `added`, the driver may have it from before.
pub type Change = added | restored | canceled

// A stop on the record.
pub data Entry {
  stop: Stop,
  change: Change,     // the dispatchers' latest change to it
  update: Size,       // the first update that carries or will carry that change
  listed_from: Size,  // a report from before this update is of another stop with the same name
  tried_from: Size,   // a failure from before this update is of an earlier try
  outcome: Outcome?,  // it's none until the stop is reported, and again when another try is queued
}

pub Entry is store.Row {
  version = 2

  fn upgrade(take old: EntryV1) -> Entry {
    // Canceling a stop used to overwrite the update that first listed it, so that may be any.
    listed_from = if old.change is :added { old.update } else { 1 }
    Entry {
      stop: old.stop,
      change: old.change,
      update: old.update,
      listed_from,
      tried_from: listed_from,
      outcome: none,
    }
  }
}

// An entry as it was saved before there were reports.
data EntryV1 { stop: Stop, change: Change, update: Size }

pub EntryV1 is store.Row

pub type Status = queued | sent | acknowledged | delivered | failed | canceling

// Why a dispatcher's change wasn't made.
pub table Refusal   | message: Str {
  duplicate_stop    | "that stop is already on the route"
  still_canceling   | "a stop with that name and another address is still being canceled"
  already_delivered | "that stop has already been delivered"
  unknown_stop      | "that stop isn't on the route"
  unknown_place     | "the stop to put it before isn't on the route"
  route_full        | "the route has no room for another stop"
  unknown_report    | "no report has had that number yet"
}

pub type Route {
  pub readonly entries: List<Entry> = [],  // in driving order, with the canceled ones among them
  pub readonly sent: Size = 0,             // the latest update that may have gone out
  pub readonly acknowledged: Size = 0,     // the latest update that the handheld has answered
  sent_order: List<Name> = [],             // the stops that update `sent` lists
}
  // Only what was sent counts as acknowledged.
  claim @acknowledged <= @sent

  // No change is put off beyond the next update.
  claim every entry in @entries { entry.update - 1 <= @sent }

  // A stop that hasn't gone out has no outcome, and no report can count for it.
  claim every entry in @entries {
    if entry.change == :added and entry.update > @sent {
      entry.outcome is none and entry.listed_from > @sent
    }
  }

  // No stop is on the record twice.
  // allow(slow-guard): a route has at most `max_stops` entries.
  claim every i in 0..@entries.size {
    every j in 0..i { @entries[i].stop.id != @entries[j].stop.id }
  }

  // Only a receipt can take a stop that the driver may have off the record, or change its address.
  claim every method except [accept_receipt] {
    every entry in old @entries {
      if (old self).went_out(entry) { @holds_as_sent(entry.stop) }
    }
  }

  // Even a stop that's only queued isn't dropped unless it's canceled.
  claim every method except [cancel, accept_receipt] {
    every entry in old @entries { @holds(entry.stop) }
  }

  // Only an update makes a stop count as sent.
  claim every method except [issue_update] {
    every entry in @entries {
      if @went_out(entry) { (old self).holds_as_sent(entry.stop) }
    }
  }

  // Only an update changes what counts as sent, and only an ack what counts as acknowledged.
  claim every method except [issue_update] { @sent == old @sent and @sent_order == old @sent_order }
  claim every method except [acknowledge] { @acknowledged == old @acknowledged }

  // No route outgrows its limit, counting the stops that are being canceled.
  claim every method { @entries.size <= max((old @entries).size, 1000) }

  // A new cancellation's number was never sent before, so no earlier receipt can confirm it.
  claim every method {
    @sent >= old @sent and every entry in @entries {
      entry.update > old @sent
        or any was in old @entries { entry == Entry { ..was, outcome: entry.outcome } }
    }
  }

  // A stop counts as listed from the update after it joined the record, whatever happens to it
  // there.
  claim every method {
    every entry in @entries {
      if any was in old @entries { was.stop.id == entry.stop.id } {
        any was in old @entries {
          was.stop == entry.stop and was.listed_from == entry.listed_from
        }
      } else {
        entry.listed_from == old @sent + 1
      }
    }
  }

  // Only a report gives a stop an outcome.
  claim every method except [accept_report] {
    every entry in @entries {
      entry.outcome is none
        or any was in old @entries { was.stop == entry.stop and was.outcome == entry.outcome }
    }
  }

  // Only adding a stop again makes the record forget which of its tries have failed.
  claim every method except [add, accept_report] {
    every entry in @entries {
      any was in old @entries {
        was.stop == entry.stop
          and was.outcome == entry.outcome
          and was.tried_from == entry.tried_from
      }
    }
  }

pub spec fn Route.went_out(self, entry: Entry) -> Bool {
  entry.change != :added or entry.update <= @sent
}

pub spec fn Route.holds(self, stop: Stop) -> Bool {
  any entry in @entries { entry.stop == stop }
}

spec fn Route.holds_as_sent(self, stop: Stop) -> Bool {
  any entry in @entries { entry.stop == stop and @went_out(entry) }
}

spec fn Route.plans(self, id: Name) -> Bool {
  any entry in @entries {
    entry.stop.id == id and entry.change != :canceled and entry.outcome is none
  }
}

// The stops that the driver still has to make, in their order.
spec fn Route.plan(self) -> [Stop] {
  @entries
    .filter(entry => entry.change != :canceled and entry.outcome is none)
    .map(entry => entry.stop)
}

spec fn Route.has_place(self, before: Name?) -> Bool {
  if before is some(next) { @plans(next) }
}

// The rest of the record, in its order.
spec fn without(entries: [Entry], id: Name) -> [Entry] {
  entries.filter(entry => entry.stop.id != id)
}

// Whether that stop comes just before the other one, or with none, last.
spec fn Route.is_placed(self, id: Name, before: Name?) -> Bool {
  any at in 0..@entries.size {
    @entries[at].stop.id == id and @entries.get(at + 1)?.stop.id == before
  }
}

pub Route is store.Row

pub fn Route.new() -> Route { Route {} }

// ## What the record says

fn Entry.is_planned(self) -> Bool { @change is not :canceled and @outcome is none }

fn Entry.can_be_cleared(self) -> Bool { @change is not :canceled and @outcome is some(:delivered) }

fn Route.driver_may_have(self, entry: Entry) -> Bool {
  entry.change is not :added or entry.update <= @sent
}

pub fn Route.status_of(self, entry: Entry) -> Status {
  if entry.change is :canceled { return :canceling }
  if entry.outcome is some(:delivered) { return :delivered }
  if entry.outcome is some(:failed) { return :failed }
  if entry.update <= @acknowledged { return :acknowledged }
  if entry.update <= @sent { :sent } else { :queued }
}

fn Route.planned_stops(self) -> List<Stop> {
  @entries.filter(entry => entry.is_planned()).map(entry => entry.stop)
}

fn Route.cancellations(self) -> List<Cancellation> {
  @entries
    .filter(entry => entry.change is :canceled)
    .map(entry => Cancellation { stop: entry.stop.id, cancellation: entry.update })
}

fn Route.planned_order(self) -> List<Name> { @planned_stops().map(stop => stop.id) }

// Whether there are changes that no update has carried. Changes that undo each other don't count.
pub fn Route.has_unsent_changes(self) -> Bool {
  @entries.any(entry => entry.update > @sent) or @planned_order() != @sent_order
}

pub fn Route.awaits_receipt(self) -> Bool { @entries.any(entry => entry.change is :canceled) }

// Whether the driver has confirmed everything, so that nothing is owed.
pub fn Route.is_settled(self) -> Bool {
  // The latest update is acknowledged, and listed just the planned stops, in their order.
  claim result
    == (@acknowledged == @sent
      and @plan().map(stop => stop.id) == @sent_order
      and every entry in @entries { entry.change != :canceled and entry.update <= @acknowledged })

  @acknowledged == @sent and not @has_unsent_changes() and not @awaits_receipt()
}

fn Route.position_of(self, id: Name) -> Int? { @entries.find_where(entry => entry.stop.id == id) }

pub fn Route.entry_of(self, id: Name) -> read Entry? {
  @entries.first_where(entry => entry.stop.id == id)
}

// Where a stop goes if it's to come before that one, or with none, last.
fn Route.place_before(self, before: Name?) -> Int {
  id = before else return @entries.size
  place = @position_of(id) else fail Refusal.unknown_place
  if not @entries[place].is_planned() { fail Refusal.unknown_place }
  place
}

// ## Dispatchers' changes

pub fn Route.add(edit self, stop: Stop, before: Name?) {
  // A new stop needs room. One that's on the record has to have the same address, and either have
  // failed, or be canceled and not delivered.
  claim succeeds
    == ((old self).has_place(before)
      and if any entry in old @entries { entry.stop.id == stop.id } {
        any entry in old @entries {
          entry.stop == stop
            and (entry.outcome is some(:failed)
              or (entry.change == :canceled and entry.outcome is none))
        }
      } else {
        (old @entries).size < 1000
      })

  // The stop is planned where it was asked for, and waits for the next update.
  claim if succeeds {
    @is_placed(stop.id, before) and any entry in @entries {
      entry.stop == stop
        and entry.change != :canceled
        and entry.outcome is none
        and entry.update > @sent
    }
  }

  // A try begins with the next update, unless this only withdraws a cancellation.
  claim if succeeds {
    every entry in @entries {
      if entry.stop.id == stop.id {
        if any was in old @entries { was.stop == stop and was.outcome is none } {
          any was in old @entries { was.stop == stop and was.tried_from == entry.tried_from }
        } else {
          entry.tried_from == @sent + 1
        }
      }
    }
  }

  claim without(@entries, stop.id) == without(old @entries, stop.id)
  claim if fails { identical(self, old self) }

  place = @place_before(before)
  update = @sent + 1
  if @position_of(stop.id) is some(at) {
    @entries[at] = @entries[at].added_again(stop.address, update)
    relocate(edit @entries, at, place)
  } else {
    if @entries.size >= max_stops { fail Refusal.route_full }
    @entries.insert(place, Entry {
      stop,
      change: :added,
      update,
      listed_from: update,
      tried_from: update,
      outcome: none,
    })
  }
}

// Withdraws the stop's cancellation, if it has one, and queues another try, if it failed.
fn Entry.added_again(self, address: Address, update: Size) -> Entry {
  if @outcome is some(:delivered) { fail Refusal.already_delivered }
  has_failed = @outcome is some(:failed)
  if @change is :canceled {
    // The driver may still be heading for the old address, so that has to stay on the record.
    if address != @stop.address { fail Refusal.still_canceling }
  } else if not has_failed or address != @stop.address {
    fail Refusal.duplicate_stop
  }

  tried_from = if has_failed { update } else { @tried_from }
  Entry { ..self, change: :restored, update, tried_from, outcome: none }
}

pub fn Route.move(edit self, id: Name, before: Name?) {
  claim succeeds == ((old self).plans(id) and (old self).has_place(before))
  claim if succeeds and before != id { @is_placed(id, before) }

  // Nothing changes but that stop's place.
  claim without(@entries, id) == without(old @entries, id)
  claim every entry in old @entries { @entries.has(entry) }
  claim if fails or before == id { identical(self, old self) }

  at = @position_of(id) else fail Refusal.unknown_stop
  if not @entries[at].is_planned() { fail Refusal.unknown_stop }
  place = @place_before(before)
  relocate(edit @entries, at, place)
}

// Moves the entry that's at `at` to just before the one that's now at `place`.
fn relocate(edit entries: List<Entry>, at: Int, place: Int) {
  claim without(entries, (old entries)[at].stop.id)
    == without(old entries, (old entries)[at].stop.id)

  entry = entries.remove(at)
  spec rest = entries
  spec id = entry.stop.id
  prove without(rest, id) == without(old entries, id)
  entries.insert(if at < place { place - 1 } else { place }, entry)
}

pub fn Route.cancel(edit self, id: Name) {
  claim succeeds == any entry in old @entries { entry.stop.id == id }

  // The other stops are left alone, in their order.
  claim without(@entries, id) == without(old @entries, id)
  claim every entry in old @entries { entry.stop.id == id or @entries.has(entry) }

  // A repeat or a refusal changes nothing.
  claim if every entry in old @entries { entry.stop.id != id or entry.change == :canceled } {
    identical(self, old self)
  }

  // A stop that went out becomes a cancellation, and one that didn't vanishes.
  claim every entry in @entries {
    if entry.stop.id == id {
      entry.change == :canceled and (old self).holds_as_sent(entry.stop)
    }
  }

  at = @position_of(id) else fail Refusal.unknown_stop
  entry = @entries[at]

  // A repeat keeps the first cancellation, whose receipt may be on its way.
  if entry.change is :canceled { return }
  if @driver_may_have(entry) {
    @entries[at] = Entry { ..entry, change: :canceled, update: @sent + 1 }
  } else {
    @entries.remove(at)
  }
}

// Cancels every stop that shows as delivered, and returns how many there were. They all went out,
// so each stays on the record until its receipt.
pub fn Route.clear(edit self) -> Int {
  claim result == (old @entries).count(was => (old self).status_of(was) == :delivered)
  claim if result == 0 { identical(self, old self) }

  // Those stops' cancellations wait for the next update. The rest keep their places and statuses.
  claim @entries.size == (old @entries).size and every i, was in old @entries {
    if (old self).status_of(was) == :delivered {
      @entries[i] == Entry { ..was, change: :canceled, update: @entries[i].update }
        and @entries[i].update == @sent + 1
    } else {
      @entries[i] == was and @status_of(was) == (old self).status_of(was)
    }
  }

  // A driver never loses a stop that's still to be made, or a dispatcher one that failed.
  claim every was in old @entries { was.outcome is some(:delivered) or @entries.has(was) }

  count = @entries.count(entry => entry.can_be_cleared())
  update = @sent + 1
  for edit entry in @entries {
    if entry.can_be_cleared() { entry = Entry { ..entry, change: :canceled, update } }
  }

  count
}

// ## The exchange with the handheld

// Returns the update to send, and from now on counts it as sent. So save the route before sending.
pub fn Route.issue_update(edit self) -> Update {
  // One update has every planned stop and every cancellation that lacks a receipt.
  claim every entry in @entries {
    if entry.change == :canceled {
      any sent in result.cancellations {
        sent.stop == entry.stop.id and sent.cancellation == entry.update
      }
    } else {
      result.stops.has(entry.stop) == (entry.outcome is none)
    }
  }

  // It lists just the planned stops, in their order.
  claim result.stops == @plan()

  claim @entries == old @entries

  // The record counts this update as sent, and all that it carries, so their answers will be taken.
  claim result.update == @sent and every entry in @entries { entry.update <= @sent }
  claim @sent_order == result.stops.map(stop => stop.id)

  // All the changes share one new number, so no ack of an earlier update can settle them.
  claim @sent == old @sent + 1 or identical(self, old self)

  // A retry with nothing new keeps its number, so a slow ack of the first try still counts.
  claim if @sent_order == old @sent_order
      and every entry in @entries { entry.update <= old @sent } {
    @sent == old @sent
  }

  // The driver is told of no stop without the record saying so.
  claim every stop in result.stops { @holds_as_sent(stop) }

  // It cancels only what the record does, so the driver never hears of a stop that vanished.
  claim every sent in result.cancellations {
    any entry in @entries {
      entry.stop.id == sent.stop and entry.update == sent.cancellation
    }
  }

  // It never lists a canceled stop, or cancels a planned one.
  claim every entry in @entries {
    if entry.change == :canceled {
      every stop in result.stops { stop.id != entry.stop.id }
    } else {
      every sent in result.cancellations { sent.stop != entry.stop.id }
    }
  }

  if @has_unsent_changes() {
    @sent += 1
    @sent_order = @planned_order()
  }

  Update { update: @sent, stops: @planned_stops(), cancellations: @cancellations() }
}

// Answers may come late or twice, so one that says nothing new is ignored.
pub fn Route.acknowledge(edit self, update: Int) {
  claim @acknowledged
    == if update <= @sent { max(update, old @acknowledged) } else { old @acknowledged }
  claim @entries == old @entries

  if @acknowledged < update <= @sent { @acknowledged = update }
}

pub fn Route.accept_receipt(edit self, receipt: Cancellation) {
  // A receipt removes a stop exactly when it names that stop's cancellation, and that has been
  // sent.
  claim every entry in old @entries {
    @entries.has(entry)
      != (entry.change == :canceled
        and entry.stop.id == receipt.stop
        and entry.update == receipt.cancellation
        and entry.update <= @sent)
  }

  // Nothing takes the removed stop's place.
  claim every entry in @entries { (old @entries).has(entry) }

  // The other stops are left alone, in their order.
  claim without(@entries, receipt.stop) == without(old @entries, receipt.stop)

  if receipt.cancellation > @sent { return }  // It can't confirm what hasn't been sent.
  @entries.retain(entry => {
    entry.change is not :canceled
      or entry.stop.id != receipt.stop
      or entry.update != receipt.cancellation
  })
}

spec fn Route.is_about(self, report: Report, entry: Entry) -> Bool {
  entry.stop.id == report.stop and entry.listed_from <= report.update <= @sent
}

spec fn is_old_news(report: Report, entry: Entry) -> Bool {
  match report.outcome {
    :delivered => entry.outcome is some(:delivered)
    :failed => entry.outcome is not none or report.update < entry.tried_from
  }
}

pub fn Route.accept_report(edit self, report: Report) -> Verdict {
  claim (result == :unknown) == not any was in old @entries { (old self).is_about(report, was) }
  claim every was in old @entries {
    if (old self).is_about(report, was) { (result == :repeat) == is_old_news(report, was) }
  }

  // Nothing changes but the outcome of the stop whose report is recorded.
  claim if result != :recorded { identical(self, old self) }
  claim @entries.size == (old @entries).size and every i, was in old @entries {
    if result == :recorded and was.stop.id == report.stop {
      @entries[i] == Entry { ..was, outcome: report.outcome }
    } else {
      @entries[i] == was
    }
  }

  at = @position_of(report.stop) else return :unknown
  entry = @entries[at]
  if report.update < entry.listed_from or report.update > @sent { return :unknown }
  if entry.outcome is some(:delivered) { return :repeat }

  has_try_failed = entry.outcome is some(:failed) or report.update < entry.tried_from
  if report.outcome is :failed and has_try_failed { return :repeat }
  @entries[at] = Entry { ..entry, outcome: report.outcome }
  :recorded
}
