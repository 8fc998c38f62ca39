// Serves one handheld's connection: it sends the driver's updates, and records the answers. Each
// connection has a task of its own, which waits for nothing but its link and the disk.
import error
import json { Json }
import server/listener
import ./links { Links }
import ./messages { Cancellation, Name, Outcome, Report, Update, Verdict }
import ./pacing { Pacer }
import ./routes { Route }
import ./state { change_route, database, record_report }
import ./wire

pub type Message = hello(Hello) | ack(Ack) | receipt(Cancellation) | report(Report)
pub data Hello { driver: Name }
pub data Ack { update: Int }

pub Message is Json { tag = :member("type") }

pub type Notice = update(Update) | noted(Noted) | error(wire.Problem)
pub data Noted { stop: Name, update: Int, outcome: Outcome, result: Verdict }

pub Notice is Json { tag = :member("type") }

pub fn serve(edit connection: listener.Connection) {
  serve_driver(edit connection) catch e {
    problem = match e {
      listener.EndReason(reason) => fail reason
      wire.Problem(problem) => problem

      // Nothing is lost, since whatever wasn't recorded is sent again on the next connection.
      error.Error(failure) => {
        Log.line("can't save an exchange with a handheld: {failure}")
        wire.Problem { code: "try_later", message: "the relay can't save anything now" }
      }
    }

    _ = wire.send(edit connection, Notice.error(problem))
  }
}

fn serve_driver(edit connection: listener.Connection) {
  number = Links.next_number()
  connection.mark_idle()
  :hello(Hello { driver }) = wire.parse<Message>(connection.read_line(wire.max_line_size))
    else fail wire.bad_message("the first message has to be a hello")

  links.until_replaced(driver, number, () => exchange(edit connection, driver))
}

fn exchange(edit connection: listener.Connection, driver: Name) {
  // One driver's answers never count for another.
  claim before change_route(changed, _) { changed == driver }
  claim before record_report(reporter, _) { reporter == driver }

  var pacer = Pacer.new()
  loop {
    route = database.state().route(driver)
    timeout = pacer.time_until_due(route, Clock.monotonic()) else forever
    if timeout == 0s {
      send_update(edit connection, edit pacer, driver)
      continue
    }

    news = database.watch(state => state.route(driver) != route)
    line =
      wire.read_line_within(edit connection, timeout, news.key, () => news.is_due()) else continue
    record_answer(edit connection, edit pacer, driver, wire.parse<Message>(line))
  }
}

fn send_update(edit connection: listener.Connection, edit pacer: Pacer, driver: Name) {
  // The wait for a retry goes by the line that was just sent.
  claim before Pacer.note_sent(_, _, noted_size, _) {
    last wire.send<Notice> returned sent_size and sent_size == noted_size
  }

  // The save comes first. Otherwise a crash could make a stop that went out look unsent.
  update = change_route(driver, route => route.issue_update())
  line_size = wire.send(edit connection, Notice.update(update))
  connection.flush()
  pacer.note_sent(update.update, line_size, Clock.monotonic())
}

fn record_answer(
  edit connection: listener.Connection,
  edit pacer: Pacer,
  driver: Name,
  message: Message,
) {
  // It records just what the handheld said. In particular, an ack isn't a receipt.
  claim before Route.accept_receipt(_, receipt) { message is :receipt(given) and given == receipt }
  claim before Route.acknowledge(_, update) { message is :ack(given) and given.update == update }
  claim before Route.accept_report(_, report) { message is :report(given) and given == report }

  match message {
    :hello(_) => fail wire.bad_message("a connection has just one hello")
    :ack(Ack { update }) => {
      change_route(driver, route => route.acknowledge(update))
      pacer.note_ack(update)
    }
    :receipt(receipt) => change_route(driver, route => route.accept_receipt(receipt))
    :report(report) => {
      verdict = record_report(driver, report)
      noted = Noted {
        stop: report.stop,
        update: report.update,
        outcome: report.outcome,
        result: verdict,
      }

      _ = wire.send(edit connection, Notice.noted(noted))
      connection.flush()
    }
  }
}
