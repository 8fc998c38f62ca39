// relay --dispatchers HOST:PORT --handhelds HOST:PORT [--data FOLDER] [--silent-after DURATION]
//
// Relays dispatchers' route changes to drivers' handhelds. README.md describes the messages.
import cli
import net
import system
import tasks
import server/listener
import server/saved_state
import ./dispatchers
import ./doubts { Doubts }
import ./handhelds
import ./links { Links }
import ./messages { Update }
import ./reports { Ledger }
import ./routes { Route }
import ./state { database }
import ./wire

// Relays route changes to delivery drivers.
data Options {
  dispatchers: net.Address,     // where dispatchers connect
  handhelds: net.Address,       // where handhelds connect
  data: cli.File?,              // the folder that holds the routes and reports (data by default)
  silent_after: Patience = 2m,  // how long a driver may owe an answer before dispatchers are told
}

type Patience = Duration where 0s <= it <= 24h * 365

Options is cli.Cli {
  data as "--data FOLDER"
  silent_after as "--silent-after DURATION"
}

// A stop leaves a saved route only by the receipt for its cancellation, or by a cancel before it
// went out.
claim before state.State.set_route(saved, driver, route, _) inside state.change_route,
    state.record_report {
  every entry in saved.route(driver).entries {
    route.holds(entry.stop)
      or if saved.route(driver).went_out(entry) {
        any Route.accept_receipt(_, receipt) returned _ {
          receipt.stop == entry.stop.id and receipt.cancellation == entry.update
        }
      } else {
        Route.cancel(_, entry.stop.id) returned _
      }
  }
}

// Every change to the store goes through `save`. That `save` then makes `show` uncertain when it
// should is only tested.
claim never uses saved_state.Database.change except [state.save]

// Only these three save anything, and each has claims about what it may change.
claim never uses state.save except [state.change_route, state.record_report, state.dismiss_page]

// Only a dispatcher's request can change what's planned.
claim never uses Route.add except [dispatchers.carry_out]
claim never uses Route.move except [dispatchers.carry_out]
claim never uses Route.cancel except [dispatchers.carry_out]
claim never uses Route.clear except [dispatchers.carry_out]

// Only a handheld's answer can confirm anything.
claim never uses Route.accept_receipt except [handhelds.record_answer]
claim never uses Route.acknowledge except [handhelds.record_answer]

// Only a handheld can report a stop, and only a dispatcher can dismiss the report.
claim never uses Route.accept_report except [handhelds.record_answer]
claim never uses Ledger.discard_oldest except [dispatchers.carry_out]

// No stop is finished without its report being saved.
claim never uses Route.accept_report except [state.record_report]

// An update is sent only once the change that issued it is on disk.
claim before wire.send<handhelds.Notice>(_, notice) inside handhelds.serve {
  if notice is :update(update) {
    last state.change_route<Update> returned saved and saved == update
  }
}

// A report is noted only once it's on disk, since the handheld then stops repeating it.
claim before wire.send<handhelds.Notice>(_, notice) inside handhelds.serve {
  if notice is :noted(noted) {
    last state.record_report returned verdict and verdict == noted.result
  }
}

// Serves clients until a signal stops the relay.
fn listen(
  clients: Literal,
  address: net.Address,
  serve: concurrent fn(edit listener.Connection) fails listener.EndReason,
) {
  has_listened = listener.serve(
    address.host,
    address.port,
    wire.options,
    port => Console.line("listening for {clients} on {address.line_with_port(port)}"),
    serve,
    wire.send_goodbye,
  )
  if not has_listened { tasks.quit(1) }
}

// The exit code is 2 for a bad option, 3 if the data is in use, 4 if it's damaged, and 1 for any
// other failure.
fn main() {
  system.private_file_modes()  // The routes hold customers' addresses.
  options = cli.read<Options>("relay")
  data: Path = options.data?.path() else "data"
  with saved_state.Store = database.open_in(data), Links = links.new(), Doubts = doubts.new() {
    database.upkeep().run(() => {
      _ = tasks.all(
        () => listen(
          "dispatchers",
          options.dispatchers,
          connection => dispatchers.serve(edit connection, options.silent_after),
        ),
        () => listen("handhelds", options.handhelds, handhelds.serve),
      )

      owed = database.state().count_awaited()
      Log.line("stopping with everything saved; drivers with updates still owed: {owed}")
    })
  }
}
