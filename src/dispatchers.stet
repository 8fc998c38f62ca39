// Serves one dispatcher's connection. Each request gets one reply.
import error
import json { Json }
import server/listener
import ./routes { Address, Name, Refusal, Status, Stop }
import ./state { change_route, database }
import ./wire

pub type Request = add(Add) | move(Move) | cancel(Cancel) | show(Show)
pub data Add { driver: Name, stop: Name, address: Address, before: Name? = none }
pub data Move { driver: Name, stop: Name, before: Name? = none }
pub data Cancel { driver: Name, stop: Name }
pub data Show { driver: Name }

pub Request is Json { tag = :member("type") }

pub type Reply = ok | route(RouteReport) | error(wire.Problem)
pub data RouteReport { driver: Name, settled: Bool, stops: List<StopReport> }
pub data StopReport { id: Name, address: Address, status: Status }

pub Reply is Json { tag = :member("type") }

pub fn serve(edit connection: listener.Connection) {
  loop {
    connection.mark_idle()
    line = connection.read_line(wire.max_line_size)

    // Later requests may depend on the one that couldn't be read, so they mustn't be carried out.
    request = wire.parse<Request>(line) catch problem {
      return wire.send(edit connection, Reply.error(problem))
    }

    wire.send(edit connection, respond(request))
  }
}

fn respond(request: Request) -> Reply {
  carry_out(request) catch e {
    match e {
      Refusal(refusal) => :error(wire.Problem { code: refusal.name, message: refusal.message })
      error.Error(failure) => {
        Log.line("can't save a dispatcher's change: {failure}")
        :error(storage_problem(failure))
      }
    }
  }
}

fn storage_problem(failure: error.Error) -> wire.Problem {
  if failure.had_no_effect() {
    wire.Problem { code: "not_saved", message: "the change couldn't be saved" }
  } else {
    wire.Problem { code: "maybe_saved", message: "the change may or may not have been saved" }
  }
}

fn carry_out(request: Request) -> Reply {
  match request {
    :add(Add { driver, stop, address, before }) =>
      change_route(driver, (route, _) => route.add(Stop { id: stop, address }, before))
    :move(Move { driver, stop, before }) =>
      change_route(driver, (route, _) => route.move(stop, before))
    :cancel(Cancel { driver, stop }) => change_route(driver, (route, _) => route.cancel(stop))
    :show(Show { driver }) => return :route(report_on(driver))
  }

  :ok
}

fn report_on(driver: Name) -> RouteReport {
  route = database.state().route(driver)
  stops = route.entries.map(entry => {
    StopReport { id: entry.stop.id, address: entry.stop.address, status: route.status_of(entry) }
  })

  RouteReport { driver, settled: route.is_settled(), stops }
}
