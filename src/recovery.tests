// What's owed to a driver has to outlast a shutdown, a crash, a power failure and a bad disk.
import json
import tasks
import server/scenarios {
  checkpoint, connect_to, kill, power_loss, send_sigterm, start, wait, write_bytes,
}
import ./handhelds
import ./players {
  ack, add, add_request, cancel, cancel_request, dial, hello, ok, receipt, record, say, show,
  with_relay,
}

fn redial_desk() { connect_to("desk", scenarios.port) }

test "a shutdown is prompt, says what's owed, and the next run delivers it" with scenarios {
  with_relay(() => {
    for driver in ["ann", "bo", "cy"] { add(driver, "a") }
    expect hello("ann", "ann") == "1: a" and ack("ann", 1) == ""
    expect hello("cy", "cy") == "1: a" and ack("cy", 1) == ""
    cancel("ann", "a")
    expect say("watcher", `{"type":"watch"}`) == ok

    since = checkpoint()
    send_sigterm()
    expect since.exit_codes() == [0] and checkpoint().at - since.at < 1000
    expect since.was_logged("drivers with updates still owed: 2")

    start([])
    redial_desk()
    expect hello("ann", "ann") == "2: -a/2" and hello("bo", "bo") == "1: a"
    expect receipt("ann", "a", 2) == "" and record("ann") == ""
    expect record("cy") == "a:acknowledged"
  })
}

test "a stop that went out just before a crash still needs its cancellation" with scenarios {
  with_relay(() => {
    add("ann", "a")
    expect hello("van", "ann") == "1: a"
    if each(true, false) { kill() } else { power_loss() }
    start([])
    redial_desk()
    cancel("ann", "a")
    expect hello("van", "ann") == "2: -a/2"
  })
}

// Plays ann's handheld for one connection, until the relay has nothing more to say. It lets go of a
// stop only when it's told to cancel it.
fn check_in(edit held: List<Text>) {
  dial("van")
  var outgoing = `{"type":"hello","driver":"ann"}` + "\n"
  while outgoing != "" {
    incoming = write_bytes("van", outgoing, 1s).bytes().utf8_lossy()
    outgoing = ""
    for line in incoming.lines() {
      some(:update(update)) = json.try_decode<handhelds.Notice>(line) else continue
      for stop in update.stops { held.push_unique(stop.id) }
      outgoing.add(
        "{json.encode(handhelds.Message.ack(handhelds.Ack { update: update.update }))}\n"
      )
      for canceled in update.cancellations {
        held.retain(id => id != canceled.stop)
        outgoing.add("{json.encode(handhelds.Message.receipt(canceled))}\n")
      }
    }
  }
}

fn recorded_stops() -> List<Text> { record("ann").words().map(entry => Text(entry.cut(':').0)) }

test "whatever fails, confirmed changes reach the van, and it has no stop off the record"
    with scenarios {
  with_relay(() => {
    var held = List<Text>()
    add("ann", "a")
    check_in(edit held)
    stops_midway = each(false, true)

    (_, (was_added, was_canceled), _) = simulate(
      () => tasks.all(
        () => check_in(edit held),
        () => (
          say("desk", add_request("ann", "b")) == ok,
          say("desk", cancel_request("ann", "a")) == ok,
        ),
        () => if stops_midway {
          wait(110ms)
          start([])
        },
      )
    )

    power_loss()
    start([])
    redial_desk()
    recorded = recorded_stops()
    expect held.all(id => recorded.has(id))

    check_in(edit held)
    expect show("ann").contains(`"settled":true`) and held == recorded_stops()
    if was_added { expect held.has("b") }
    if was_canceled { expect not held.has("a") }
  })
}
