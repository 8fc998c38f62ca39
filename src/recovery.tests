// What's owed to a driver has to outlast a shutdown, a crash, a power failure and a bad disk.
import json
import tasks
import server/scenarios {
  checkpoint, connect_to, kill, main_host, power_loss, send_sigterm, set_disk_fault, start, wait,
  write_bytes,
}
import ./handhelds
import ./players {
  ack, add, add_request, cancel, cancel_request, dial, heard, hello, ok, receipt, record, say, show,
  with_relay,
}

fn redial_desk() { connect_to("desk", scenarios.port) }

test "a shutdown is prompt, says what's owed, and the next run delivers it" with scenarios {
  with_relay(() => {
    for driver in ["ann", "bo", "cy"] { add(driver, "a") }
    expect hello("ann", "ann") == "1: a" and ack("ann", 1) == ""
    expect hello("cy", "cy") == "1: a" and ack("cy", 1) == ""
    cancel("ann", "a")
    expect say("watcher", `{"type":"watch"}`) == ok

    since = checkpoint()
    send_sigterm()
    expect since.exit_codes() == [0] and checkpoint().at - since.at < 1000
    expect since.was_logged("drivers with updates still owed: 2")

    start([])
    redial_desk()
    expect hello("ann", "ann") == "2: -a/2" and hello("bo", "bo") == "1: a"
    expect receipt("ann", "a", 2) == "" and record("ann") == ""
    expect record("cy") == "a:acknowledged"
  })
}

test "a stop that went out just before a crash still needs its cancellation" with scenarios {
  with_relay(() => {
    add("ann", "a")
    expect hello("van", "ann") == "1: a"
    if each(true, false) { kill() } else { power_loss() }
    start([])
    redial_desk()
    cancel("ann", "a")
    expect hello("van", "ann") == "2: -a/2"
  })
}

test "a change whose sync fails is maybe_saved, and isn't shown or sent" with scenarios {
  with_relay(() => {
    add("ann", "a")
    expect hello("van", "ann") == "1: a" and ack("van", 1) == ""
    set_disk_fault(:error)
    expect say("desk", cancel_request("ann", "a")).contains(`"code":"maybe_saved"`)
    expect record("ann") == "a:acknowledged" and heard("van") == ""

    set_disk_fault(:ok)
    wait(10s)
    if each(true, false) {
      power_loss()
      start([])
      redial_desk()
    }

    expect record("ann") == "a:acknowledged"
    cancel("ann", "a")
    expect hello("van", "ann") == "2: -a/2"
  })
}

test "on a slow disk, each ok waits for its own change, and comes in order" with scenarios {
  with_relay(() => {
    add("ann", "a")
    set_disk_fault(:slow(1500ms))
    expect say("desk", add_request("ann", "b")) == ""
    expect say("desk", cancel_request("ann", "a")) == ok  // This is the add's reply.
    waits_for_cancel = each(true, false)
    if waits_for_cancel { expect write_bytes("desk", "", 2s).bytes() == "{ok}\n" }

    power_loss()
    set_disk_fault(:ok)
    start([])
    redial_desk()
    expect record("ann") == if waits_for_cancel { "b:queued" } else { "a:queued b:queued" }
  })
}

test "a receipt that can't be saved is asked for again" with scenarios {
  with_relay(() => {
    add("ann", "a")
    _ = hello("van", "ann")
    cancel("ann", "a")
    expect ack("van", 1) == "2: -a/2" and ack("van", 2) == ""
    set_disk_fault(:error)
    expect receipt("van", "a", 2) == "try_later" and record("ann") == "a:canceling"

    set_disk_fault(:ok)
    wait(10s)
    expect hello("van", "ann") == "2: -a/2"
    expect receipt("van", "a", 2) == "" and record("ann") == ""
  })
}

// The store may have a little room left in its files, so this adds stops until one is refused.
fn fill_disk() {
  main_host().edit_disk(disk => { disk.free_bytes = 0 })
  for n in 0..200 {
    reply = say("desk", add_request("filler", "{n}", "x".repeat(500)))
    if reply.contains(`"code":"not_saved"`) { return }
    expect reply == ok
  }

  panic("the disk never filled")
}

test "on a full disk, new stops are refused, and what's owed can still be settled" with scenarios {
  with_relay(() => {
    for stop in ["a", "b", "c"] { add("ann", stop) }
    fill_disk()
    expect say("desk", add_request("ann", "d")).contains(`"code":"not_saved"`)

    expect hello("van", "ann") == "1: a b c"
    cancel("ann", "a")
    expect say("desk", `{"type":"move","driver":"ann","stop":"b"}`) == ok
    expect ack("van", 1) == "2: c b -a/2" and ack("van", 2) == "" and receipt("van", "a", 2) == ""

    power_loss()
    start([])
    redial_desk()
    expect record("ann") == "c:acknowledged b:acknowledged"
  })
}

test "an update that's too large for a full disk's reserve goes out once there's room"
    with scenarios {
  with_relay(() => {
    for n in 0..300 {
      expect say("desk", add_request("ann", "{n}", "x".repeat(500))) == ok
    }

    fill_disk()
    expect hello("van", "ann") == "try_later" and record("ann").ends_with("299:queued")

    main_host().edit_disk(disk => { disk.free_bytes = 1_000_000_000 })
    wait(10s)
    expect hello("van", "ann").ends_with("298 299")
    add("ann", "a")
  })
}

// Plays ann's handheld for one connection, until the relay has nothing more to say. It lets go of a
// stop only when it's told to cancel it.
fn check_in(edit held: List<Text>) {
  dial("van")
  var outgoing = `{"type":"hello","driver":"ann"}` + "\n"
  while outgoing != "" {
    incoming = write_bytes("van", outgoing, 1s).bytes().utf8_lossy()
    outgoing = ""
    for line in incoming.lines() {
      some(:update(update)) = json.try_decode<handhelds.Notice>(line) else continue
      for stop in update.stops { held.push_unique(stop.id) }
      outgoing.add(
        "{json.encode(handhelds.Message.ack(handhelds.Ack { update: update.update }))}\n"
      )
      for canceled in update.cancellations {
        held.retain(id => id != canceled.stop)
        outgoing.add("{json.encode(handhelds.Message.receipt(canceled))}\n")
      }
    }
  }
}

fn recorded_stops() -> List<Text> { record("ann").words().map(entry => Text(entry.cut(':').0)) }

test "whatever fails, confirmed changes reach the van, and it has no stop off the record"
    with scenarios {
  with_relay(() => {
    var held = List<Text>()
    add("ann", "a")
    check_in(edit held)
    stops_midway = each(false, true)

    (_, (was_added, was_canceled), _) = simulate(
      () => tasks.all(
        () => check_in(edit held),
        // On one connection, a late reply to the add could pass for the cancel's.
        () => (
          say("desk", add_request("ann", "b")) == ok,
          say("other desk", cancel_request("ann", "a")) == ok,
        ),
        () => if stops_midway {
          wait(110ms)
          start([])
        },
      )
    )

    power_loss()
    start([])
    redial_desk()
    recorded = recorded_stops()
    expect held.all(id => recorded.has(id))

    check_in(edit held)
    expect show("ann").contains(`"settled":true`) and held == recorded_stops()
    if was_added { expect held.has("b") }
    if was_canceled { expect not held.has("a") }
  })
}
