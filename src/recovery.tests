// What's owed to a driver, and what they've reported, has to outlast a shutdown, a crash, a power
// failure and a bad disk.
import json
import tasks
import server/scenarios {
  checkpoint, kill, main_host, power_loss, send_sigterm, set_disk_fault, start, wait, write_bytes,
}
import ./handhelds
import ./players {
  ack, add, add_request, all_reports, cancel, cancel_request, clear, clear_request, cleared, dial,
  dismiss, dismiss_request, has_code, heard, hello, hello_message, is_refused, listed, move, ok,
  receipt, record, report, report_message, restart, say, set_out, show, watch, with_relay,
}

test "a shutdown is prompt, says what's owed, and the next run delivers it" with scenarios {
  with_relay(() => {
    for driver in ["ann", "bo", "cy"] { add(driver, "a") }
    expect hello("ann", "ann") == "1: a" and ack("ann", 1) == ""
    expect hello("cy", "cy") == "1: a" and ack("cy", 1) == ""
    cancel("ann", "a")
    expect watch("watcher") == ok

    since = checkpoint()
    send_sigterm()
    expect since.exit_codes() == [0] and checkpoint().at - since.at < 1000
    expect since.was_logged("drivers with updates still owed: 2")

    restart()
    expect hello("ann", "ann") == "2: -a/2" and hello("bo", "bo") == "1: a"
    expect receipt("ann", "a", 2) == "" and record("ann") == ""
    expect record("cy") == "a:acknowledged"
  })
}

test "a stop that went out just before a crash still needs its cancellation" with scenarios {
  with_relay(() => {
    add("ann", "a")
    expect hello("van", "ann") == "1: a"
    if each(true, false) { kill() } else { power_loss() }
    restart()
    cancel("ann", "a")
    expect hello("van", "ann") == "2: -a/2"
  })
}

test "a change whose sync fails is maybe_saved, and isn't shown or sent" with scenarios {
  with_relay(() => {
    add("ann", "a")
    expect hello("van", "ann") == "1: a" and ack("van", 1) == ""
    set_disk_fault(:error)
    expect is_refused(cancel_request("ann", "a"), "maybe_saved")
    expect record("ann") == "a:acknowledged" and heard("van") == ""

    set_disk_fault(:ok)
    wait(10s)
    if each(true, false) {
      power_loss()
      restart()
    }

    expect record("ann") == "a:acknowledged"
    cancel("ann", "a")
    expect hello("van", "ann") == "2: -a/2"
  })
}

test "on a slow disk, each ok waits for its own change, and comes in order" with scenarios {
  with_relay(() => {
    add("ann", "a")
    set_disk_fault(:slow(1500ms))
    expect say("desk", add_request("ann", "b")) == ""
    expect say("desk", cancel_request("ann", "a")) == ok  // This is the add's reply.
    waits_for_cancel = each(true, false)
    if waits_for_cancel { expect write_bytes("desk", "", 2s).bytes() == "{ok}\n" }

    power_loss()
    set_disk_fault(:ok)
    restart()
    expect record("ann") == if waits_for_cancel { "b:queued" } else { "a:queued b:queued" }
  })
}

test "a receipt that can't be saved is asked for again" with scenarios {
  with_relay(() => {
    add("ann", "a")
    _ = hello("van", "ann")
    cancel("ann", "a")
    expect ack("van", 1) == "2: -a/2" and ack("van", 2) == ""
    set_disk_fault(:error)
    expect receipt("van", "a", 2) == "try_later" and record("ann") == "a:canceling"

    set_disk_fault(:ok)
    wait(10s)
    expect hello("van", "ann") == "2: -a/2"
    expect receipt("van", "a", 2) == "" and record("ann") == ""
  })
}

// The store may have a little room left in its files, so this adds stops until one is refused.
fn fill_disk() {
  main_host().edit_disk(disk => { disk.free_bytes = 0 })
  for n in 0..200 {
    reply = say("desk", add_request("filler", "{n}", "x".repeat(500)))
    if has_code(reply, "not_saved") { return }
    expect reply == ok
  }

  panic("the disk never filled")
}

test "on a full disk, new stops are refused, and what's owed can still be settled" with scenarios {
  with_relay(() => {
    for stop in ["a", "b", "c"] { add("ann", stop) }
    fill_disk()
    expect is_refused(add_request("ann", "d"), "not_saved")

    expect hello("van", "ann") == "1: a b c"
    cancel("ann", "a")
    move("ann", "b")
    expect ack("van", 1) == "2: c b -a/2" and ack("van", 2) == "" and receipt("van", "a", 2) == ""

    power_loss()
    restart()
    expect record("ann") == "c:acknowledged b:acknowledged"
  })
}

test "an update that's too large for a full disk's reserve goes out once there's room"
    with scenarios {
  with_relay(() => {
    for n in 0..300 { add("ann", "{n}", "x".repeat(500)) }

    fill_disk()
    expect hello("van", "ann") == "try_later" and record("ann").ends_with("299:queued")

    main_host().edit_disk(disk => { disk.free_bytes = 1_000_000_000 })
    wait(10s)
    expect hello("van", "ann").ends_with("298 299")
    add("ann", "a")
  })
}

// Plays ann's handheld for one connection, until the relay has nothing more to say. It lets go of a
// stop only when it's told to cancel it.
fn check_in(edit held: List<Text>) {
  dial("van")
  var outgoing = hello_message("ann") + "\n"
  while outgoing != "" {
    incoming = write_bytes("van", outgoing, 1s).bytes().utf8_lossy()
    outgoing = ""
    for line in incoming.lines() {
      some(:update(update)) = json.try_decode<handhelds.Notice>(line) else continue
      for stop in update.stops { held.push_unique(stop.id) }
      outgoing.add(
        "{json.encode(handhelds.Message.ack(handhelds.Ack { update: update.update }))}\n"
      )
      for canceled in update.cancellations {
        held.retain(id => id != canceled.stop)
        outgoing.add("{json.encode(handhelds.Message.receipt(canceled))}\n")
      }
    }
  }
}

fn recorded_stops() -> List<Text> { record("ann").words().map(entry => Text(entry.cut(':').0)) }

test "whatever fails, confirmed changes reach the van, and it has no stop off the record"
    with scenarios {
  with_relay(() => {
    var held = List<Text>()
    add("ann", "a")
    check_in(edit held)
    stops_midway = each(false, true)

    (_, (was_added, was_canceled), _) = simulate(
      () => tasks.all(
        () => check_in(edit held),
        // On one connection, a late reply to the add could pass for the cancel's.
        () => (
          say("desk", add_request("ann", "b")) == ok,
          say("other desk", cancel_request("ann", "a")) == ok,
        ),
        () => if stops_midway {
          wait(110ms)
          start([])
        },
      )
    )

    power_loss()
    restart()
    recorded = recorded_stops()
    expect held.all(id => recorded.has(id))

    check_in(edit held)
    expect show("ann").contains(`"settled":true`) and held == recorded_stops()
    if was_added { expect held.has("b") }
    if was_canceled { expect not held.has("a") }
  })
}

// ## Reports

test "reports, their numbers and their dismissal outlast a crash" with scenarios {
  with_relay(() => {
    for stop in ["s1", "s2"] { add("ann", stop) }
    expect hello("van", "ann") == "1: s1 s2" and ack("van", 1) == ""
    expect report("van", "s1", 1, "delivered") == "recorded | 2: s2"
    if each(true, false) { kill() } else { power_loss() }
    restart()
    expect listed() == ["1 ann s1 delivered"] and hello("van", "ann") == "2: s2"
    expect is_refused(dismiss_request(2), "unknown_report")
    for _ in 0..2 { dismiss(1) }

    if each(true, false) { send_sigterm() } else { power_loss() }
    restart()
    expect hello("van", "ann") == "2: s2"
    expect report("van", "s1", 1, "delivered") == "repeat" and listed() == []
    expect report("van", "s2", 2, "delivered") == "recorded" and listed() == ["2 ann s2 delivered"]
  })
}

test "a report that can't be saved isn't noted or listed, and takes no number" with scenarios {
  with_relay(() => {
    add("ann", "a")
    expect hello("van", "ann") == "1: a" and ack("van", 1) == ""
    set_disk_fault(each(:error, :full))
    expect report("van", "a", 1, "delivered") == "try_later"
    expect listed() == [] and record("ann") == "a:acknowledged"

    set_disk_fault(:ok)
    wait(10s)
    expect hello("van", "ann") == "1: a" and report("van", "a", 1, "delivered") == "recorded"
    expect listed() == ["1 ann a delivered"]
  })
}

test "a repeat isn't noted while the report that it repeats is on its way to the disk"
    with scenarios {
  with_relay(() => {
    add("ann", "a")
    expect hello("old", "ann") == "1: a" and ack("old", 1) == ""
    set_disk_fault(:slow(3s))
    expect report("old", "a", 1, "delivered") == ""
    dial("new")
    expect say("new", hello_message("ann") + "\n" + report_message("a", 1, "delivered")) == ""
    expect listed() == []

    set_disk_fault(:ok)
    expect heard("new", 5s) == "2: | repeat" and listed() == ["1 ann a delivered"]
  })
}

test "on a full disk, a stop can still be reported, and the report dismissed" with scenarios {
  with_relay(() => {
    add("ann", "a")
    fill_disk()
    expect hello("van", "ann") == "1: a" and report("van", "a", 1, "failed") == "recorded"
    dismiss(1)
    expect listed() == []
  })
}

test "a dismiss that fails partway is maybe_saved, and can be sent again" with scenarios {
  set_time_limit(120s)
  with_relay(() => {
    for n in 0..251 { add("ann", "{n}") }
    _ = hello("van", "ann")
    for outcome in ["failed", "delivered"] {
      _ = say("van", List.filled_by(251, n => report_message("{n}", 1, outcome)).join("\n"))
    }

    main_host().edit_disk(disk => { disk.syncs_before_failure = 1 })
    expect is_refused(dismiss_request(502), "maybe_saved")
    expect listed() == ["501 ann 249 delivered", "502 ann 250 delivered"]

    main_host().edit_disk(disk => { disk.syncs_before_failure = none })
    wait(10s)
    dismiss(502)
    expect listed() == []
  })
}

// Reports stop a as delivered on a new connection, and returns whether that was noted.
fn try_to_report(driver: Str) -> Bool {
  dial(driver)
  lines = "{hello_message(driver)}\n{report_message("a", 1, "delivered")}"
  say(driver, lines).contains(`"type":"noted"`)
}

test "whatever fails, a report is listed once, and just if its stop is finished" with scenarios {
  with_relay(() => {
    drivers = ["ann", "bo"]
    for driver in drivers {
      add(driver, "a")
      expect hello(driver, driver) == "1: a"
    }

    were_noted =
      simulate(() => tasks.map(drivers, driver => try_to_report(driver) or try_to_report(driver)))

    power_loss()
    restart()
    survivors = listed()
    for at, driver in drivers {
      is_listed = survivors.any(line => line.contains(driver))
      if were_noted[at] { expect is_listed }
      expect record(driver) == if is_listed { "a:delivered" } else { "a:sent" }
      expect try_to_report(driver)
    }

    expect listed().first_items(survivors.size) == survivors
    expect listed().join(", ") is "1 ann a delivered, 2 bo a delivered"
      | "1 bo a delivered, 2 ann a delivered"
  })
}

// ## Clearing

test "a confirmed clear outlasts a crash, and so does the report" with scenarios {
  with_relay(() => {
    set_out("ann", ["s1", "s2"])
    expect report("ann", "s1", 1, "delivered") == "recorded | 2: s2" and ack("ann", 2) == ""
    expect clear("ann") == cleared(1)
    if each(true, false) { kill() } else { power_loss() }
    restart()
    expect hello("ann", "ann") == "3: s2 -s1/3"
    expect ack("ann", 3) == "" and receipt("ann", "s1", 3) == ""
    expect record("ann") == "s2:acknowledged" and listed() == ["1 ann s1 delivered"]
  })
}

const before_clearing = "a:delivered b:failed c:delivered"
const after_clearing = "a:canceling b:failed c:canceling"

fn finish_three_stops() {
  set_out("ann", ["a", "b", "c"])
  for (stop, outcome) in [("a", "delivered"), ("b", "failed"), ("c", "delivered")] {
    _ = report("ann", stop, 1, outcome)
  }

  expect ack("ann", 2) == "3:" and ack("ann", 3) == "" and record("ann") == before_clearing
}

test "a clear that can't be saved says so, and can be sent again" with scenarios {
  with_relay(() => {
    finish_three_stops()
    set_disk_fault(:error)
    expect is_refused(clear_request("ann"), "maybe_saved")

    // The store now knows that the disk is bad.
    expect is_refused(clear_request("ann"), "not_saved")
    expect record("ann") == before_clearing and heard("ann") == ""

    set_disk_fault(:ok)
    wait(10s)
    expect clear("ann") == cleared(2) and record("ann") == after_clearing
  })
}

test "on a full disk, delivered stops can still be cleared" with scenarios {
  with_relay(() => {
    finish_three_stops()
    fill_disk()
    expect clear("ann") == cleared(2) and heard("ann") == "4: -a/4 -c/4"
    for stop in ["a", "c"] { expect receipt("ann", stop, 4) == "" }
    expect record("ann") == "b:failed"
  })
}

test "whatever fails, a clear is made whole or not at all, and changes no report" with scenarios {
  with_relay(() => {
    finish_three_stops()
    reports = all_reports()
    was_confirmed = simulate(() => clear("ann") == cleared(2))

    power_loss()
    restart()
    survivors = record("ann")
    expect survivors == after_clearing or (survivors == before_clearing and not was_confirmed)
    expect all_reports() == reports
  })
}
