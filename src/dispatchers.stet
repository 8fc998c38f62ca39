// Serves one dispatcher's connection. Each request gets one reply, and after a `watch` the
// dispatcher is also told whenever the list of silent drivers changes.
import error
import json { Json }
import tasks
import server/listener
import ./doubts { Doubts }
import ./messages { Address, Name, Stop }
import ./reports { Ledger, Numbered, UnknownReport }
import ./routes { Refusal, Route, Status }
import ./state { Driver, change_route, database, dismiss_reports }
import ./wire

const watch_interval = 1s
const never_woken = tasks.Notify.new()

pub type Request =
  | add(Add)
  | move(Move)
  | cancel(Cancel)
  | clear(Clear)
  | show(Show)
  | watch
  | reports(Reports)
  | dismiss(Dismiss)

pub data Add { driver: Name, stop: Name, address: Address, before: Name? = none }
pub data Move { driver: Name, stop: Name, before: Name? = none }
pub data Cancel { driver: Name, stop: Name }
pub data Clear { driver: Name }
pub data Show { driver: Name }
pub data Reports { after: ReportNumber = 0 }
pub data Dismiss { through: ReportNumber }

pub type ReportNumber = Int where it >= 0

pub Request is Json { tag = :member("type") }

pub type Reply =
  | ok
  | cleared(Cleared)
  | route(ShownRoute)
  | silent(SilentDrivers)
  | reports(ReportPage)
  | error(wire.Problem)

pub data Cleared { count: Int }
pub data SilentDrivers { drivers: List<Text> }
pub data ReportPage { reports: List<Numbered> }

pub data ShownRoute {
  driver: Name,
  settled: Bool,
  waiting_since: Moment?,
  uncertain: Bool?,
  stops: List<ShownStop>,
}

pub data ShownStop { id: Name, address: Address, status: Status }

pub Reply is Json { tag = :member("type") }

pub fn serve(edit connection: listener.Connection, silent_after: Duration) {
  var reported: List<Text>? = none  // It's none until the dispatcher asks to watch.
  loop {
    if reported is not none {
      drivers = database.state().silent_drivers(Clock.now(), silent_after)
      if reported != drivers {
        _ = wire.send(edit connection, Reply.silent(SilentDrivers { drivers }))
      }

      reported = drivers
    }

    timeout = if reported is none { forever } else { watch_interval }
    line = wire.read_line_within(edit connection, timeout, never_woken, () => false) else continue

    // Later requests may depend on the one that couldn't be read, so they mustn't be carried out.
    request = wire.parse<Request>(line) catch problem {
      _ = wire.send(edit connection, Reply.error(problem))
      return
    }

    if request is :watch and reported is none { reported = [] }
    _ = wire.send(edit connection, respond(request))
  }
}

fn respond(request: Request) -> Reply {
  // A change is confirmed only once it's on disk.
  claim if result is :ok and request is not :watch {
    if request is :dismiss(given) {
      dismiss_reports(given.through) returned _
    } else {
      change_route returned _
    }
  }

  // So is a clear, whose count is the one that its save returned.
  claim if result is :cleared(cleared) {
    last change_route<Int> returned count and count == cleared.count
  }

  carry_out(request) catch e {
    match e {
      Refusal(refusal) => :error(wire.Problem { code: refusal.name, message: refusal.message })
      UnknownReport(_) => :error(wire.Problem {
        code: "unknown_report",
        message: "no report has had that number yet",
      })
      error.Error(failure) => {
        Log.line("can't save a dispatcher's change: {failure}")
        :error(storage_problem(failure))
      }
    }
  }
}

fn storage_problem(failure: error.Error) -> wire.Problem {
  if failure.had_no_effect() {
    wire.Problem { code: "not_saved", message: "the change couldn't be saved" }
  } else {
    wire.Problem { code: "maybe_saved", message: "the change may or may not have been saved" }
  }
}

spec fn Request.names(self, driver: Name) -> Bool {
  match self {
    :add(given) => given.driver == driver
    :move(given) => given.driver == driver
    :cancel(given) => given.driver == driver
    :clear(given) => given.driver == driver
    :show(_) | :watch | :reports(_) | :dismiss(_) => false
  }
}

fn carry_out(request: Request) -> Reply {
  // It makes just the change that was asked for, on the route of the driver who was named.
  claim before change_route(changed, _) { request.names(changed) }
  claim before Route.add(_, stop, place) {
    request is :add(given)
      and stop == Stop { id: given.stop, address: given.address }
      and place == given.before
  }

  claim before Route.move(_, id, place) {
    request is :move(given) and id == given.stop and place == given.before
  }

  claim before Route.cancel(_, id) { request is :cancel(given) and id == given.stop }
  claim before Route.clear(_) { request is :clear(_) }
  claim before Ledger.discard_oldest(_, number) {
    request is :dismiss(given) and number == given.through
  }

  // A change to a route takes one save, so it's made whole or not at all.
  claim change_route.calls.size <= 1

  match request {
    :add(Add { driver, stop, address, before }) =>
      change_route(driver, route => route.add(Stop { id: stop, address }, before))
    :move(Move { driver, stop, before }) => change_route(driver, route => route.move(stop, before))
    :cancel(Cancel { driver, stop }) => change_route(driver, route => route.cancel(stop))
    :clear(Clear { driver }) =>
      return :cleared(Cleared { count: change_route(driver, route => route.clear()) })
    :show(Show { driver }) => return :route(show_route(driver))
    :watch => {}
    :reports(Reports { after }) =>
      return :reports(ReportPage { reports: database.state().reports.page_after(after) })
    :dismiss(Dismiss { through }) => dismiss_reports(through)
  }

  :ok
}

fn show_route(driver: Name) -> ShownRoute {
  Driver { route, waiting_since } = database.state().driver(driver)
  stops = route.entries.map(entry => {
    ShownStop { id: entry.stop.id, address: entry.stop.address, status: route.status_of(entry) }
  })

  uncertain: Bool? = if Doubts.any_remain() { true } else { none }
  ShownRoute { driver, settled: route.is_settled(), waiting_since, uncertain, stops }
}
