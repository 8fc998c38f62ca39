// The saved routes. A change is on disk before anyone is told of it, so there's never anything that
// a shutdown or a crash could lose.
import error
import server/rules
import server/saved_state
import server/store
import ./routes { Name, Refusal, Route }
import ./silence

pub data Driver { route: Route = Route.new(), waiting_since: Moment? = none }

data DriverIndexes { waiting_since: store.Index<Moment> }

DriverIndexes is store.Indexes<Text, Driver> {
  fn add_keys(edit self, _name: Text, driver: Driver) {
    if driver.waiting_since is some(since) { @waiting_since.add(since) }
  }
}

pub type State { drivers: store.Table<Text, Driver, store.InMemory, DriverIndexes> = store.Table() }

pub State is store.Tables

pub State is saved_state.Stored {
  // The rules are all about one route, so Route keeps them itself.
  fn rules(_before: State, _after: State, edit _tx: saved_state.Tx) {}
}

pub const database = saved_state.Database<State>.new()

// A driver needs no registering, and starts with an empty route.
pub fn State.driver(self, name: Name) -> Driver { @drivers.get(name) else Driver {} }

pub fn State.route(self, driver: Name) -> Route { @driver(driver).route }

// The drivers who have owed an answer since that time or before, with the longest wait first.
pub fn State.awaited_since(self, time: Moment) -> List<Text> {
  @drivers.all_by(it => it.waiting_since).through(time).keys()
}

pub fn State.count_awaited(self) -> Int { @drivers.all_by(it => it.waiting_since).count() }

// Edits a driver's route, and returns once that's on disk. If `apply` fails, nothing is saved.
pub fn change_route<T: Copy + Owned, E: Copy + Owned>(
  driver: Name,
  apply: pure fn(edit Route) -> T fails E uses nothing,
) -> T fails E | error.Error {
  database.change(rules.no_caller(), (state, tx) => {
    before = state.driver(driver)
    var route = copy before.route
    outcome = apply(edit route)
    if route != before.route {
      // When room is short, only new stops are refused, so that what's owed can still be settled.
      if route.entries.size <= before.route.entries.size { tx.allow_when_full() }
      waiting_since = silence.waiting_since(before.waiting_since, before.route, route, tx.now)
      state.drivers.put(driver, Driver { route, waiting_since })
    }

    outcome
  })
}
