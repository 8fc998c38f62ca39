// Scenes in which drivers report their stops, and dispatchers read the reports.
import tasks
import server/scenarios { close, wait, write_bytes, write_bytes_until }
import ./players {
  ack, add, add_request, all_reports, cancel, describe, dial, dismiss, dismiss_request, heard,
  hello, is_refused, listed, move_request, receipt, record, report, report_message, say, set_out,
  show, waiting_since, with_relay,
}

test "a delivered stop leaves the updates, and its name can be used again after its receipt"
    with scenarios {
  with_relay(() => {
    add("ann", "s1", "1 Elm St")
    add("ann", "s2", "2 Oak St")
    expect hello("ann", "ann") == "1: s1 s2" and ack("ann", 1) == ""
    expect report("ann", "s1", 1, "delivered") == "recorded | 2: s2" and ack("ann", 2) == ""
    expect show("ann").contains(`"settled":true`)
      and record("ann") == "s1:delivered s2:acknowledged"
    expect report("ann", "s1", 1, "delivered") == "repeat"
    expect say("ann", report_message("s1", 1, "failed", "no answer"))
      == `{"type":"noted","stop":"s1","update":1,"outcome":"failed","result":"repeat"}`

    first_listing = all_reports()
    expect first_listing.starts_with(
      `{"type":"reports","reports":[{"report":1,"driver":"ann","stop":"s1","address":"1 Elm St",`
        + `"outcome":"delivered","at":"2027-03-01T09:00:0`
    )
    expect first_listing.ends_with(`Z","while_canceling":false}]}`) and listed().size == 1

    expect is_refused(add_request("ann", "s1", each("1 Elm St", "9 Ash St")), "already_delivered")
    expect is_refused(move_request("ann", "s1"), "unknown_stop")
    expect is_refused(move_request("ann", "s2", before: "s1"), "unknown_place")
    expect is_refused(add_request("ann", "s3", before: "s1"), "unknown_place")

    cancel("ann", "s1")
    expect heard("ann") == "3: s2 -s1/3" and ack("ann", 3) == "" and receipt("ann", "s1", 3) == ""
    add("ann", "s1", "9 Ash St")
    expect heard("ann") == "4: s2 s1"
    for update in [1, 3, 5] { expect report("ann", "s1", update, "delivered") == "unknown" }
    expect record("ann") == "s2:acknowledged s1:sent" and all_reports() == first_listing
  })
}

test "a stop that's being canceled can be reported, and still needs its receipt" with scenarios {
  with_relay(() => {
    set_out("bob", ["s1"])
    close("bob")
    cancel("bob", "s1")
    expect hello("bob", "bob") == "2: -s1/2" and report("bob", "s1", 1, "delivered") == "recorded"
    expect record("bob") == "s1:canceling"
      and is_refused(add_request("bob", "s1"), "already_delivered")
    expect ack("bob", 2) == "" and receipt("bob", "s1", 2) == ""
    expect show("bob") == `{"type":"route","driver":"bob","settled":true,"stops":[]}`
    expect listed() == ["1 bob s1 delivered"] and all_reports().contains(`"while_canceling":true`)
  })
}

test "each try of a stop can fail once, and a delivery can follow" with scenarios {
  with_relay(() => {
    set_out("cy", ["s1"])
    expect report("cy", "s1", 1, "failed", "gate locked") == "recorded | 2:" and ack("cy", 2) == ""
    expect record("cy") == "s1:failed"
      and is_refused(add_request("cy", "s1", "Oak St"), "duplicate_stop")
    add("cy", "s1")
    expect heard("cy") == "3: s1" and ack("cy", 3) == ""
    expect report("cy", "s1", 1, "failed", "gate locked") == "repeat"
      and record("cy") == "s1:acknowledged"

    expect report("cy", "s1", 3, "failed") == "recorded | 4:"
    expect report("cy", "s1", 3, "delivered") == "recorded"
    expect listed() == ["1 cy s1 failed", "2 cy s1 failed", "3 cy s1 delivered"]
    (first, rest) = all_reports().cut_text(`"report":2`)
    expect first.contains(`"note":"gate locked"`) and rest?.contains(`"note"`) == false
  })
}

test "a report isn't an ack, and doesn't restart a wait" with scenarios {
  with_relay(() => {
    for stop in ["s1", "s2"] { add("dee", stop) }
    expect hello("dee", "dee") == "1: s1 s2"
    add("dee", "s3")
    since = waiting_since("dee")
    wait(1s)
    expect report("dee", "s3", 1, "delivered") == "unknown"
    expect report("dee", "s1", 1, "delivered") == "recorded"
    expect record("dee") == "s1:delivered s2:sent s3:queued" and waiting_since("dee") == since
    expect heard("dee", 5s) == "2: s2 s3"
  })
}

test "a report needs a hello, a known outcome, and no note or one of 1 to 200 bytes"
    with scenarios {
  with_relay(() => {
    set_out("dee", ["s1"])
    expect report("dee", "s1", 1, "lost") == "bad_message"
    for note in ["", "x".repeat(201), "é".repeat(101)] {
      expect hello("dee", "dee") == "1: s1"
        and report("dee", "s1", 1, "failed", note) == "bad_message"
    }

    dial("early")
    expect report("early", "s1", 1, "failed") == "bad_message" and listed() == []
    expect hello("dee", "dee") == "1: s1"
      and report("dee", "s1", 1, "failed", "x".repeat(200)) == "recorded"
  })
}

test "a driver can't report another's stop, and a replacement handheld gets no finished one"
    with scenarios {
  with_relay(() => {
    set_out("ann", ["a", "b", "c"])
    set_out("bob", ["a"])
    expect report("bob", "c", 1, "delivered") == "unknown"
    expect report("ann", "a", 1, "delivered") == "recorded | 2: b c"
    expect report("ann", "b", 1, "failed") == "recorded"
    expect hello("replacement", "ann") == "3: c" and record("bob") == "a:acknowledged"
  })
}

test "drivers who report at once share the numbers, and a page has 500" with scenarios {
  set_time_limit(120s)
  with_relay(() => {
    drivers = ["ann", "bob"]
    stops = List.filled_by(300, n => "s{n}")
    for driver in drivers { set_out(driver, stops.map(stop => stop[..])) }
    messages = stops.map(stop => "{report_message(stop, 1, "delivered")}\n").join("")
    replies = tasks.map(drivers, driver => {
      write_bytes_until(driver, messages, 5s, reply => reply.contains(`"stop":"s299"`))
        .bytes()
        .utf8_lossy()
    })

    expect replies.all(reply => describe(reply).count("recorded") == 300)
    (first, second) = (listed(), listed(500))
    expect first.size == 500 and second.size == 100
    expect listed(600) == [] and listed(Int.max_value()) == []

    var seen = Set<Text>()
    for at, line in first + second {
      expect line.strip_prefix("{at + 1} ") is some(rest) and seen.add(rest)
    }

    expect drivers.all(driver => stops.all(stop => seen.has("{driver} {stop} delivered")))

    dismiss(599)  // That's more than one page.
    expect listed() == second[99..]
  })
}

test "dismissing discards just the reports up to that number, and changes no route" with scenarios {
  with_relay(() => {
    dismiss(0)
    expect is_refused(dismiss_request(1), "unknown_report")
    set_out("ann", ["a", "b", "c", "d"])
    for stop in ["a", "b", "c"] { _ = report("ann", stop, 1, "failed") }
    route = show("ann")

    for through in [4, Int.max_value()] {
      expect is_refused(dismiss_request(through), "unknown_report")
    }

    expect listed().size == 3
    for through in [2, 2, 1] {
      dismiss(through)
      expect listed() == ["3 ann c failed"] and show("ann") == route
    }

    expect report("ann", "a", 1, "failed") == "repeat"
  })
}

test "a report's number can't be negative, and a dismiss needs one" with scenarios {
  with_relay(() => {
    bad = each(
      `{"type":"reports","after":-1}`,
      `{"type":"dismiss","through":-1}`,
      `{"type":"dismiss"}`,
    )
    expect is_refused(bad, "bad_message")
  })
}
