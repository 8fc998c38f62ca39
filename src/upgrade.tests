// Data that older relays saved has to open, with its reports, and its stops have to be reportable.
import server/scenarios { power_loss }
import ./players {
  add, all_reports, cancel, dismiss, dismiss_request, hello, is_refused, listed, record, report,
  restart, show, with_relay,
}

// The relay wrote these files before it took reports, and the journal's padding has been cut.
// - Ann acked update 1, which listed s1 and s2, and lost her link. Then s2 was canceled.
// - Bob's update 1 listed s1 and s2, and update 2 canceled both. Update 3 listed a new s1, after
//   the receipt for the first, and s2, whose cancellation was withdrawn. Then s3 was added.
const before_reports = embed "../test/before_reports/"

// It wrote these while the latest report's number was a field of the State. Ann delivered s1, s2
// and s3, and those reports were dismissed. Then Bob's s1 failed, as report 4, and he acked update
// 2, which listed s2.
const counter_as_field = embed "../test/counter_as_field/"

// It wrote these just before its code was split into more modules, and was then killed. Ann acked
// update 1, which listed s1 and s2, delivered s1, acked update 2 and left. Then s1 was cleared.
const before_tidying = embed "../test/before_tidying/"

test "an older relay's stops can be reported, even one that's being canceled" with scenarios {
  with_relay(data: before_reports, () => {
    expect record("ann") == "s1:acknowledged s2:canceling" and hello("van", "ann") == "2: s1 -s2/2"
    for stop in ["s1", "s2"] { expect report("van", stop, 1, "delivered") == "recorded" }
    expect listed() == ["1 ann s1 delivered", "2 ann s2 delivered"]
    reply = all_reports()
    expect reply.contains(`"while_canceling":false},{`)
      and reply.ends_with(`"while_canceling":true}]}`)
  })
}

test "an older relay's stop is told from an earlier one with its name" with scenarios {
  with_relay(data: before_reports, () => {
    expect record("bob") == "s1:sent s2:sent s3:queued"
    if each(true, false) {
      cancel("bob", "s1")
      add("bob", "s1", "9 Ash St")
    }

    _ = hello("van", "bob")
    expect report("van", "s1", 1, "delivered") == "unknown"
    expect report("van", "s3", 3, "delivered") == "unknown"
    expect report("van", "s1", 3, "delivered") == "recorded"
    expect report("van", "s2", 1, "failed") == "recorded"
  })
}

test "an older relay's reports keep their numbers, and the next one follows them" with scenarios {
  with_relay(data: counter_as_field, () => {
    expect listed() == ["4 bob s1 failed"] and is_refused(dismiss_request(5), "unknown_report")
    is_dismissed = each(true, false)
    if is_dismissed { dismiss(4) }

    expect hello("van", "bob") == "2: s2" and report("van", "s2", 2, "failed") == "recorded"
    expect listed(if is_dismissed { 0 } else { 4 }) == ["5 bob s2 failed"]

    dismiss(5)
    power_loss()
    restart()
    expect hello("van", "bob") == "3:" and report("van", "s2", 2, "delivered") == "recorded"
    expect listed() == ["6 bob s2 delivered"]
  })
}

test "a killed relay's data gives the replies that it gave, and what it owed goes out"
    with scenarios {
  with_relay(data: before_tidying, () => {
    expect show("ann")
      == `{"type":"route","driver":"ann","settled":false,`
        + `"waiting_since":"2027-01-07T08:11:04.512Z","stops":[`
        + `{"id":"s1","address":"1 Elm St","status":"canceling"},`
        + `{"id":"s2","address":"1 Elm St","status":"acknowledged"}]}`
    expect all_reports()
      == `{"type":"reports","reports":[{"report":1,"driver":"ann","stop":"s1","address":"1 Elm St",`
        + `"outcome":"delivered","at":"2027-01-07T08:11:03.911Z","while_canceling":false}]}`

    expect hello("van", "ann") == "3: s2 -s1/3"
      and report("van", "s2", 3, "delivered") == "recorded"
    expect listed() == ["1 ann s1 delivered", "2 ann s2 delivered"]
  })
}
