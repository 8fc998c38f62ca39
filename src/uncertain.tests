// Scenes in which a failing disk leaves it open whether a change was saved.
import server/scenarios { connect_to, kill, main_host, send_sigterm, start, wait }
import ./players {
  add_request, cancel_request, clear, hello, is_refused, ok, record, say, set_out, show, with_relay,
}

// Lets that many writes, syncs and truncations through, and fails the rest. After just one, a
// change has been written, but can be neither synced nor taken back.
fn break_disk(after: Int = 1) {
  main_host().edit_disk(disk => { disk.failing_changes = [after] + List.filled(1000, 0) })
}

fn mend_disk() {
  main_host().edit_disk(disk => { disk.failing_changes = [] })
}

fn start_on_working_disk() {
  mend_disk()
  start([])
  connect_to("desk", scenarios.port)
}

fn is_uncertain(driver: Str) -> Bool {
  shown = show(driver)
  expect shown.contains("uncertain") == shown.contains(`"uncertain":true`)
  shown.contains("uncertain")
}

fn leave_cancel_in_doubt() {
  set_out("ann", ["s1"])
  expect not is_uncertain("ann")
  break_disk()
  expect is_refused(cancel_request("ann", "s1"), "maybe_saved") and is_uncertain("ann")
}

test "after maybe_saved, show is uncertain until a restart" with scenarios {
  with_relay(() => {
    leave_cancel_in_doubt()
    _ = clear("zed")
    expect is_uncertain("ann") and record("ann") == "s1:acknowledged"

    send_sigterm()
    start_on_working_disk()
    expect not is_uncertain("ann")
    expect record("ann") == "s1:canceling" and hello("van", "ann") == "2: -s1/2"
  })
}

test "show is certain again once another change is saved, and a restart agrees" with scenarios {
  with_relay(() => {
    leave_cancel_in_doubt()
    mend_disk()
    wait(1m)
    expect say("desk", add_request("bob", "s9")) == ok and not is_uncertain("ann")

    shown = show("ann")
    kill()
    start_on_working_disk()
    expect show("ann") == shown
  })
}
