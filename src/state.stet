// The saved routes. A change is on disk before anyone is told of it, so there's never anything that
// a shutdown or a crash could lose.
import error
import server/rules
import server/saved_state
import server/store
import ./routes { Name, Refusal, Route }

pub type State { routes: store.Table<Text, Route> = store.Table() }

pub State is store.Tables

pub State is saved_state.Stored {
  // The rules are all about one route, so Route keeps them itself.
  fn rules(_before: State, _after: State, edit _tx: saved_state.Tx) {}
}

pub const database = saved_state.Database<State>.new()

// A driver needs no registering, and starts with an empty route.
pub fn State.route(self, driver: Name) -> Route { @routes.get(driver) else Route.new() }

// Edits a driver's route, and returns once that's on disk. If `apply` fails, nothing is saved.
pub fn change_route<T: Copy + Owned, E: Copy + Owned>(
  driver: Name,
  apply: pure fn(edit Route, Moment) -> T fails E uses nothing,
) -> T fails E | error.Error {
  database.change(rules.no_caller(), (state, tx) => {
    before = state.route(driver)
    var route = copy before
    outcome = apply(edit route, tx.now)
    if route != before { state.routes.put(driver, route) }
    outcome
  })
}
