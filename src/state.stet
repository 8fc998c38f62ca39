// The saved routes and reports. A change is on disk before anyone is told of it, so there's never
// anything that a shutdown or a crash could lose.
import error
import server/rules
import server/saved_state
import server/store
import ./doubts { Doubts }
import ./messages { Name, Report, Verdict }
import ./reports { Discarded, Ledger, Recorded }
import ./room { Load }
import ./routes { Refusal, Route }
import ./saved_rules
import ./silence

// How far in the future a wait may begin before its driver counts as silent, because the clock has
// been set back. A new wait can lead by this much, since the store keeps a change's time from going
// back with the clock by up to a minute.
const max_clock_lead = 1m

// The store fails with this same status, HTTP's "Insufficient Storage", when it's full. It counts
// as having had no effect, so a dispatcher gets `not_saved`, and no doubt is raised.
const insufficient_storage = 507

pub data Driver { route: Route = Route.new(), waiting_since: Moment? = none }

// `sizes` has every route that has stops under this one key, so that the store keeps their total.
const routes_with_stops = 0

data DriverIndexes { waiting_since: store.Index<Moment>, sizes: store.Index<Int> }

DriverIndexes is store.Indexes<Text, Driver> {
  fn add_keys(edit self, name: Text, driver: Driver) {
    if driver.waiting_since is some(since) { @waiting_since.add(since) }
    if not driver.route.entries.is_empty() {
      @sizes.add_amount(routes_with_stops, room.route_size(name, driver.route))
    }
  }
}

// Whatever changes belongs in a table. A save that edits any other field wakes every van's watch.
pub type State {
  drivers: store.Table<Text, Driver, store.InMemory, DriverIndexes> = store.Table(),
  pub readonly reports: Ledger = Ledger.new(),
}

pub State is store.Tables

pub State is saved_state.Stored {
  // These are proved of every change and never run, since they'd compare each pair of stops.
  fn rules(before: State, after: State, edit _tx: saved_state.Tx) {
    proved require every name: Text {
      saved_rules.keeps_numbers(before.saved(name).route, after.saved(name).route)
    }

    proved require every name: Text {
      saved_rules.keeps_stops_that_went_out(before.saved(name).route, after.saved(name).route)
    }

    proved require every name: Text {
      if before.is_awaited_if_owed(name) { after.is_awaited_if_owed(name) }
    }

    proved require every name: Text {
      saved_rules.keeps_waiting(before.saved(name), after.saved(name))
    }

    proved require every name: Text {
      saved_rules.keeps_deliveries(before.saved(name).route, after.saved(name).route)
    }

    // Reports take the numbers in turn, and none is skipped.
    proved require after.reports.latest() == before.reports.latest()
      or (after.reports.latest() == before.reports.latest() + 1
        and after.reports.saved(after.reports.latest()) is not none)

    // A report is never altered, and its number never goes to another.
    proved require every number: Int {
      after.reports.saved(number) is none
        or after.reports.saved(number) == before.reports.saved(number)
        or before.reports.latest() < number <= after.reports.latest()
    }
  }
}

spec fn State.saved(self, name: Text) -> Driver { @drivers.row(name) else Driver {} }

spec fn State.is_awaited_if_owed(self, name: Text) -> Bool {
  (@saved(name).waiting_since is none) == @saved(name).route.is_settled()
}

pub proof fn new_state_awaits_nobody(name: Text) { claim State {}.is_awaited_if_owed(name) }

pub const database = saved_state.Database<State>.new()

// A driver needs no registering, and starts with an empty route.
pub fn State.driver(self, name: Name) -> Driver { @drivers.get(name) else Driver {} }

pub fn State.route(self, driver: Name) -> Route {
  claim result == @saved(driver).route

  @driver(driver).route
}

// The drivers who have owed an answer for that long, in the order of `waiting_since`. If a wait
// seems to begin in the future, the clock has been set back, so it may be of any length.
pub fn State.silent_drivers(self, now: Moment, silent_after: Duration) -> List<Text> {
  claim every name: Text {
    result.has(name)
      == (@saved(name).waiting_since is some(since)
        and (since <= now - silent_after or since > now + 1m))
  }

  overdue = @drivers.all_by(it => it.waiting_since).through(now - silent_after).keys()
  misdated = @drivers.all_by(it => it.waiting_since).after(now + max_clock_lead).keys()
  overdue + misdated
}

pub fn State.count_awaited(self) -> Int { @drivers.all_by(it => it.waiting_since).count() }

fn State.load(self) -> Load {
  Load {
    stops_and_reports: @drivers.sum_by(it => it.sizes, routes_with_stops) + @reports.total_size(),
    empty_routes: @drivers.size() - @drivers.count_by(it => it.sizes, routes_with_stops),
  }
}

fn State.set_route(edit self, driver: Name, take route: Route, now: Moment) {
  claim @saved(driver).route == old route and @drivers.differs_only_at(old @drivers, driver)

  before = @driver(driver)
  waiting_since = silence.waiting_since(before.waiting_since, before.route, route, now)
  @drivers.put(driver, Driver { route, waiting_since })
}

// What a change returns to its caller, and whether it edited the state. If it didn't, nothing is
// written to the disk.
data Effect<T> { outcome: T, has_edited: Bool }

// Makes one change to the store, and keeps track of whether a restart could differ from what's
// shown.
inline fn save<T: Copy + Owned, E: Copy + Owned>(change: saved_state.Edit<State, Effect<T>, E>) -> T
    fails E | error.Error {
  // A doubt that's raised from now on may be about a change that comes after this one.
  earlier = Doubts.count()
  effect = database.change(rules.no_caller(), change) catch error.Error(failure) {
    if not failure.had_no_effect() { Doubts.raise() }
    fail failure
  }

  if effect.has_edited { Doubts.resolve(earlier) }
  effect.outcome
}

// This is a function of its own so that a claim can name what `apply` did.
fn edited<T: Copy + Owned, E: Copy + Owned>(
  take route: Route,
  apply: pure fn(edit Route) -> T fails E uses nothing,
) -> (Route, T) fails E {
  outcome = apply(edit route)
  (route, outcome)
}

// Edits a driver's route, and returns once that's on disk. If `apply` fails, nothing is saved.
pub fn change_route<T: Copy + Owned, E: Copy + Owned>(
  driver: Name,
  apply: pure fn(edit Route) -> T fails E uses nothing,
) -> T fails E | error.Error {
  claim if succeeds { saved_state.Database.change returned _ }
  claim saved_state.Database.change.calls.size <= 1

  memory = room.read_memory()
  save((state, tx) => {
    claim state.drivers.differs_only_at(old state.drivers, driver)
    claim State.set_route called or identical(state, old state)
    claim identical(state.reports, old state.reports)

    // All that `apply` does to the driver's route is saved.
    claim if succeeds {
      last edited<T>((old state).saved(driver).route, _) returned (wanted, _)
        and state.saved(driver).route == wanted
    }

    before = state.route(driver)
    (route, outcome) = edited(before, apply)
    has_edited = route != before
    if has_edited {
      // When room is short, new stops are refused first, and the store's reserve goes to the rest.
      if route.entries.size <= before.entries.size {
        tx.allow_when_full()
      } else if not state.load().has_room_for(:stops, memory) {
        fail error.new(
          insufficient_storage,
          "the memory that's left is kept for sending what's owed",
        )
      }

      state.set_route(driver, route, tx.now)
    }

    Effect { outcome, has_edited }
  })
}

// Whether the latest report says what the driver did, and agrees with its stop on their route.
spec fn State.ends_with_report(self, driver: Name, report: Report) -> Bool {
  @reports.saved(@reports.latest()) is some(latest)
    and latest.driver == driver
    and latest.stop == report.stop
    and latest.outcome == report.outcome
    and latest.note == report.note
    and any entry in @saved(driver).route.entries {
      entry.stop.id == latest.stop
        and entry.stop.address == latest.address
        and entry.outcome == latest.outcome
        and (entry.change == :canceled) == latest.while_canceling
    }
}

// Finishes the stop and numbers its report in one change, so that a crash can't part the two. It
// returns once that's on disk.
pub fn record_report(driver: Name, report: Report) -> Verdict {
  claim if succeeds { saved_state.Database.change returned _ }

  memory = room.read_memory()
  save((state, tx) => {
    claim state.drivers.differs_only_at(old state.drivers, driver)
    claim if succeeds {
      last Route.accept_report(_, report) returned given and given == result.outcome
    }

    // A recorded report finishes its stop and is saved once. No other changes anything.
    claim if succeeds and result.outcome == :recorded {
      state.reports.latest() == (old state).reports.latest() + 1
        and state.ends_with_report(driver, report)
    } else {
      identical(state, old state)
    }

    claim every number: Int {
      if number <= (old state).reports.latest() {
        state.reports.saved(number) == (old state).reports.saved(number)
      }
    }

    var route = state.route(driver)
    verdict = route.accept_report(report)
    if verdict is :recorded {
      // One page is always allowed, so dismissing helps whatever else has taken the room.
      if state.reports.has_full_page() and not state.load().has_room_for(:reports, memory) {
        fail error.new(
          insufficient_storage,
          "there's no memory for more reports until some are dismissed",
        )
      }

      tx.allow_when_full()
      entry = route.entry_of(report.stop) else panic("a reported stop stays on the record")
      state.reports.append(Recorded.new(driver, report, entry, tx.now))
      state.set_route(driver, route, tx.now)
    }

    Effect { outcome: verdict, has_edited: verdict is :recorded }
  })
}

fn dismiss_page(through: Int) -> Discarded {
  claim if succeeds { saved_state.Database.change returned _ }

  save((state, tx) => {
    claim identical(state.drivers, old state.drivers)

    tx.allow_when_full()
    discarded = state.reports.discard_oldest(through)
    Effect { outcome: discarded, has_edited: discarded.count > 0 }
  })
}

// Discards the reports up to that number, and returns once that's on disk. Each page is a change of
// its own, so a long backlog holds up nobody, and needs little memory.
pub fn dismiss_reports(through: Int) {
  claim if succeeds {
    last dismiss_page(through) returned discarded and not discarded.has_more
  }

  var page = dismiss_page(through)
  while page.has_more {
    page = dismiss_page(through) catch error.Error(failure) { fail failure.as_partly_done() }
  }
}
