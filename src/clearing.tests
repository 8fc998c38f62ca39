// Scenes in which dispatchers clear drivers' delivered stops.
import json
import tasks
import server/scenarios { close, wait }
import ./players {
  ack, add, add_request, all_reports, clear, clear_request, cleared, heard, hello, is_refused,
  listed, receipt, record, report, say, set_out, show, waiting_since, watch, with_relay,
}

// Acknowledges that update, and returns the receipts for the cancellations that were new in it.
fn confirm(link: Str, update: Int, canceled: [Str]) {
  expect ack(link, update) == ""
  for stop in canceled { expect receipt(link, stop, update) == "" }
}

test "clearing removes just the delivered stops, keeps their reports and frees their names"
    with scenarios {
  with_relay(() => {
    set_out("ann", ["s1", "s2", "s3", "s4"])
    expect report("ann", "s1", 1, "delivered") == "recorded | 2: s2 s3 s4" and ack("ann", 2) == ""
    expect report("ann", "s2", 2, "failed") == "recorded | 3: s3 s4" and ack("ann", 3) == ""
    expect report("ann", "s3", 3, "delivered") == "recorded | 4: s4" and ack("ann", 4) == ""
    reports = all_reports()

    expect clear("ann") == `{"type":"cleared","count":2}` and heard("ann") == "5: s4 -s1/5 -s3/5"
    confirm("ann", 5, ["s1", "s3"])
    expect record("ann") == "s2:failed s4:acknowledged" and show("ann").contains(`"settled":true`)
    expect clear("ann") == cleared(0) and heard("ann", 2m) == ""
    expect all_reports() == reports and listed().size == 3

    add("ann", "s1", "9 Ash St")
    expect heard("ann") == "6: s4 s1" and ack("ann", 6) == ""
    expect report("ann", "s1", 1, "delivered") == "unknown"
    expect report("ann", "s1", 6, "delivered") == "recorded | 7: s4" and ack("ann", 7) == ""
    expect all_reports().contains(`"report":4,"driver":"ann","stop":"s1","address":"9 Ash St"`)
    expect clear("ann") == cleared(1)
  })
}

test "a clear doesn't wait for the van, but its stops stay until their receipts" with scenarios {
  with_relay(() => {
    set_out("ann", ["s1", "s2"])
    expect report("ann", "s1", 1, "delivered") == "recorded | 2: s2" and ack("ann", 2) == ""
    close("ann")
    expect clear("ann") == cleared(1)

    wait(3m)
    expect clear("ann") == cleared(0)
    expect watch("watcher").ends_with(`{"type":"silent","drivers":["ann"]}`)
    expect hello("ann", "ann") == "3: s2 -s1/3" and ack("ann", 3) == ""
    expect report("ann", "s1", 1, "delivered") == "repeat"
    expect is_refused(add_request("ann", "s1", each("Elm St", "9 Ash St")), "already_delivered")
    expect record("ann") == "s1:canceling s2:acknowledged"
    expect receipt("ann", "s1", 3) == "" and record("ann") == "s2:acknowledged"
  })
}

test "with nothing to clear, nothing changes" with scenarios {
  with_relay(() => {
    expect clear("zed") == cleared(0)
    expect show("zed") == `{"type":"route","driver":"zed","settled":true,"stops":[]}`

    for stop in ["s1", "s2"] { add("cy", stop) }
    since = waiting_since("cy")
    wait(10s)
    expect clear("cy") == cleared(0)
    expect record("cy") == "s1:queued s2:queued" and waiting_since("cy") == since
  })
}

test "a clear doesn't restart a wait, and merges with the other changes" with scenarios {
  with_relay(() => {
    set_out("ann", ["s1", "s2"])
    expect report("ann", "s1", 1, "delivered") == "recorded | 2: s2"
    since = waiting_since("ann")
    wait(1s)
    add("ann", "s3")
    expect clear("ann") == cleared(1) and waiting_since("ann") == since
    expect ack("ann", 2) == "3: s2 s3 -s1/3"
  })
}

test "a clear leaves other drivers' stops alone" with scenarios {
  with_relay(() => {
    for driver in ["ann", "bob"] {
      set_out(driver, ["s1"])
      expect report(driver, "s1", 1, "delivered") == "recorded | 2:" and ack(driver, 2) == ""
    }

    expect clear("ann") == cleared(1) and heard("ann") == "3: -s1/3"
    confirm("ann", 3, ["s1"])
    expect record("ann") == "" and record("bob") == "s1:delivered" and heard("bob") == ""
  })
}

fn count_cleared(desk: Str, driver: Str) -> Int {
  json.parse(say(desk, clear_request(driver))).at("count").int()
}

test "when dispatchers clear while a driver reports, each stop is counted once" with scenarios {
  with_relay(() => {
    stops = ["a", "b", "c", "d"]
    set_out("ann", stops)
    (_, counts) = tasks.all(
      () => for stop in stops {
        expect report("ann", stop, 1, "delivered").contains("recorded")
      },
      () => tasks.map_index(3, desk => stops.sum(_ => count_cleared("desk {desk}", "ann"))),
    )

    expect counts.sum() > 0 and counts.sum() + count_cleared("desk", "ann") == 4
    expect record("ann") == "a:canceling b:canceling c:canceling d:canceling" and listed().size == 4
  })
}

test "a clear needs a valid driver" with scenarios {
  with_relay(() => {
    bad = each(`{"type":"clear"}`, clear_request(""), clear_request("x".repeat(65)))
    expect is_refused(bad, "bad_message")
  })
}
