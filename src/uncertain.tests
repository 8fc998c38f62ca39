// Scenes in which a failing disk leaves it open whether a change was saved.
import tasks
import server/scenarios { kill, main_host, power_loss, send_sigterm, set_disk_fault, wait }
import ./players {
  ack, add, add_request, cancel, cancel_request, clear, cleared, dismiss, dismiss_request, hello,
  is_refused, move_request, ok, receipt, record, report, restart, say, set_out, show, with_relay,
}

// Lets that many writes, syncs and truncations through, and fails the rest. After just one, a
// change has been written, but can be neither synced nor taken back.
fn break_disk(after: Int = 1) {
  main_host().edit_disk(disk => { disk.failing_changes = [after] + List.filled(1000, 0) })
}

fn mend_disk() {
  main_host().edit_disk(disk => { disk.failing_changes = [] })
}

fn is_uncertain(driver: Str) -> Bool {
  shown = show(driver)
  expect shown.contains("uncertain") == shown.contains(`"uncertain":true`)
  shown.contains("uncertain")
}

fn leave_cancel_in_doubt() {
  set_out("ann", ["s1"])
  expect not is_uncertain("ann")
  break_disk()
  expect is_refused(cancel_request("ann", "s1"), "maybe_saved") and is_uncertain("ann")
}

test "after maybe_saved, show is uncertain until a restart" with scenarios {
  with_relay(() => {
    leave_cancel_in_doubt()
    _ = clear("zed")
    expect is_uncertain("ann") and record("ann") == "s1:acknowledged"

    send_sigterm()
    mend_disk()
    restart()
    expect not is_uncertain("ann")
    expect record("ann") == "s1:canceling" and hello("van", "ann") == "2: -s1/2"
  })
}

test "show is certain again once another change is saved, and a restart agrees" with scenarios {
  with_relay(() => {
    leave_cancel_in_doubt()
    mend_disk()
    wait(1m)
    expect say("desk", add_request("bob", "s9")) == ok and not is_uncertain("ann")

    shown = show("ann")
    kill()
    restart()
    expect show("ann") == shown
  })
}

// ## Every kind of change

type Change = add | move | cancel | clear | dismiss | update | ack | receipt | report

// Leaves each kind of change something to do.
fn prepare() {
  set_out("bob", ["a", "b", "c", "d"])
  expect report("bob", "a", 1, "delivered") == "recorded | 2: b c d"
  cancel("bob", "d")
  expect ack("bob", 2) == "3: b c -d/3"
  add("cy", "a")
}

fn make(change: Change) {
  _ = match change {
    :add => say("desk", add_request("bob", "e"))
    :move => say("desk", move_request("bob", "b"))
    :cancel => say("desk", cancel_request("bob", "b"))
    :clear => clear("bob")
    :dismiss => say("desk", dismiss_request(1))
    :update => hello("cy", "cy")
    :ack => ack("bob", 3)
    :receipt => receipt("bob", "d", 3)
    :report => report("bob", "b", 3, "failed")
  }
}

// Kills the relay, which has to come back with what it showed, unless it said that it's uncertain.
fn expect_restart_to_agree(drivers: [Str]) {
  before = drivers.map(driver => show(driver))
  if each(true, false) { kill() } else { power_loss() }
  mend_disk()
  restart()
  for at, driver in drivers {
    if not before[at].contains(`"uncertain":true`) { expect show(driver) == before[at] }
    expect not is_uncertain(driver)
  }
}

test "wherever the disk fails, a restart makes no answered change that a certain show lacks"
    with scenarios {
  with_relay(() => {
    prepare()
    break_disk(after: each(0..4))
    make(each(Change.all))
    expect_restart_to_agree(["bob", "cy"])
  })
}

test "the same holds of dispatchers and a van who act at once" with scenarios {
  with_relay(() => {
    prepare()
    break_disk(after: each(0..6))
    _ = simulate(
      only: [],
      () => tasks.all(
        () => tasks.map(
          ["ann", "bob", "cy"],
          driver => say("{driver}'s desk", add_request(driver, "z")),
        ),
        () => make(:report),
      ),
    )
    expect_restart_to_agree(["ann", "bob", "cy"])
  })
}

test "any change that's written ends the doubt, and none that writes nothing" with scenarios {
  with_relay(() => {
    prepare()
    leave_cancel_in_doubt()
    mend_disk()
    wait(1m)

    expect hello("bob", "bob") == "3: b c -d/3" and ack("bob", 2) == ""
    expect receipt("bob", "d", 2) == "" and report("bob", "a", 1, "delivered") == "repeat"
    expect clear("zed") == cleared(0) and is_refused(add_request("bob", "b"), "duplicate_stop")
    cancel("bob", "d")
    dismiss(0)
    expect is_uncertain("ann")

    make(each(Change.all))
    expect not is_uncertain("ann")
    expect_restart_to_agree(["ann"])
  })
}

test "a change that was surely refused, or was only slow, leaves no doubt" with scenarios {
  with_relay(() => {
    prepare()
    if each(true, false) {
      set_disk_fault(:full)
      expect is_refused(add_request("bob", "e"), "not_saved")
    } else {
      // The van connects again while its report is being saved.
      set_disk_fault(:slow(3s))
      make(:report)
      expect hello("again", "bob") == "" and not is_uncertain("bob")
    }

    for _ in 0..10 {
      expect not is_uncertain("bob")
      wait(1s)
    }
  })
}
