// These tests run the real main on a simulated network, disk and clock, and play its clients.
import tasks
import server/scenarios { close, move_clock, power_loss, set_disk_fault, start, wait, write_bytes }
import ./players {
  ack, add, add_request, addresses, cancel, cancel_request, dial, dismiss_request, greet, has_code,
  heard, hello, hello_message, is_refused, move, move_request, ok, open_stalled, receipt, record,
  restart, say, show, watch, with_relay,
}

// ## Dispatchers

test "a stop goes last, or before the one that's named" with scenarios {
  with_relay(() => {
    add("ann", "a")
    add("ann", "b", "Elm", before: "a")
    expect record("ann") == "b:queued a:queued"
    expect show("ann").contains(`{"id":"b","address":"Elm","status":"queued"}`)
    expect show("bo") == `{"type":"route","driver":"bo","settled":true,"stops":[]}`
  })
}

test "stops can be moved and canceled" with scenarios {
  with_relay(() => {
    for stop in ["a", "b", "c"] { add("ann", stop) }
    move("ann", "c", before: "a")
    cancel("ann", "b")
    expect record("ann") == "c:queued a:queued"
    expect is_refused(cancel_request("ann", "b"), "unknown_stop")
  })
}

fn refusal(code: Str, message: Str) -> Text {
  "\{\"type\":\"error\",\"code\":\"{code}\",\"message\":\"{message}\"}"
}

test "a refusal has a code and a message" with scenarios {
  with_relay(() => {
    expect say("desk", dismiss_request(1))
      == refusal("unknown_report", "no report has had that number yet")
    add("ann", "s1", "1 Elm St")
    expect say("desk", add_request("ann", "s1", "1 Elm St"))
      == refusal("duplicate_stop", "that stop is already on the route")
    expect say("desk", add_request("ann", "s1", "1 Elm St", before: "s9"))
      == refusal("unknown_place", "the stop to put it before isn't on the route")
    expect say("desk", move_request("ann", "s8", before: "s9"))
      == refusal("unknown_stop", "that stop isn't on the route")
  })
}

test "of dispatchers who add one stop at once, just one succeeds" with scenarios {
  with_relay(() => {
    replies = simulate(only: [], () => {
      tasks.map_index(3, i => say("desk-{i}", add_request("ann", "a")))
    })

    expect replies.count(reply => reply == ok) == 1
    expect replies.count(reply => has_code(reply, "duplicate_stop")) == 2
  })
}

test "a bad request ends the connection, and what follows it isn't done" with scenarios {
  with_relay(() => {
    bad = each(
      "hello",
      `{"type":"add","driver":"","stop":"a","address":"Elm"}`,
      `{"type":"add","driver":"ann","stop":"a","address":"Elm","befor":"b"}`,
    )
    reply = write_bytes("other", "{bad}\n{add_request("ann", "b")}\n", 1s)
    expect has_code(reply.bytes(), "bad_message") and reply.is_closed()
    expect record("ann") == ""
  })
}

test "requests can be sent without waiting, and are answered in order" with scenarios {
  with_relay(() => {
    requests = "{add_request("ann", "a")}\n{cancel_request("ann", "b")}\n\{\"type\""
    replies = write_bytes("desk", requests, 1s).bytes().utf8_lossy()
    expect replies.lines() is [first, second] and first == ok and has_code(second, "unknown_stop")
  })
}

test "a change is confirmed only once it's on disk" with scenarios {
  with_relay(() => {
    add("ann", "a")
    set_disk_fault(:full)
    expect is_refused(add_request("ann", "b"), "not_saved")
    set_disk_fault(:ok)
    power_loss()
    restart()
    expect record("ann") == "a:queued"
  })
}

// ## Handhelds

test "a stop is sent, acknowledged, canceled, and removed by its receipt" with scenarios {
  with_relay(() => {
    expect hello("van", "ann") == ""
    add("ann", "a")
    expect write_bytes("van", "", 1s).bytes()
      == `{"type":"update","update":1,"stops":[{"id":"a","address":"Elm St"}],"cancellations":[]}`
        + "\n"
    expect record("ann") == "a:sent"
    expect ack("van", 1) == "" and record("ann") == "a:acknowledged"

    cancel("ann", "a")
    expect heard("van") == "2: -a/2"
    expect ack("van", 2) == "" and record("ann") == "a:canceling"
    expect receipt("van", "a", 2) == "" and record("ann") == ""
  })
}

test "changes merge while a van is away, and while its answer is awaited" with scenarios {
  with_relay(() => {
    for stop in ["a", "b", "c"] { add("ann", stop) }
    cancel("ann", "b")
    expect hello("van", "ann") == "1: a c"

    for stop in ["d", "e", "f"] { add("ann", stop) }
    for stop in ["a", "e"] { cancel("ann", stop) }
    expect heard("van") == ""
    expect ack("van", 1) == "2: c d f -a/2"
  })
}

test "a move has to be acknowledged, unless it changes nothing" with scenarios {
  with_relay(() => {
    for stop in ["s1", "s2"] { add("ann", stop, "1 Elm St") }
    expect hello("van", "ann") == "1: s1 s2" and ack("van", 1) == ""

    move("ann", "s2", before: "s1")
    expect heard("van") == "2: s2 s1" and record("ann") == "s2:acknowledged s1:acknowledged"
    expect show("ann").contains(`"settled":false`)
    expect ack("van", 2) == "" and show("ann").contains(`"settled":true`)

    move("ann", "s1")
    expect heard("van", 2m) == "" and show("ann").contains(`"settled":true`)
  })
}

test "a stop that went out with no answer has its cancellation sent" with scenarios {
  with_relay(() => {
    add("ann", "a")
    expect hello("van", "ann") == "1: a"
    close("van")
    cancel("ann", "a")
    expect record("ann") == "a:canceling"
    expect hello("van", "ann") == "2: -a/2"
  })
}

test "a stop that went out can't get another address until its receipt comes" with scenarios {
  with_relay(() => {
    add("ann", "a")
    expect hello("van", "ann") == "1: a" and ack("van", 1) == ""
    cancel("ann", "a")
    expect is_refused(add_request("ann", "a", "Oak St"), "still_canceling")
    expect show("ann").contains(`{"id":"a","address":"Elm St","status":"canceling"}`)

    expect heard("van") == "2: -a/2" and receipt("van", "a", 2) == ""
    add("ann", "a", "Oak St")
  })
}

test "one driver's receipt doesn't count for another" with scenarios {
  with_relay(() => {
    for driver in ["ann", "bo"] {
      add(driver, "a")
      expect hello(driver, driver) == "1: a"
      cancel(driver, "a")
      expect ack(driver, 1) == "2: -a/2"
    }

    _ = receipt("bo", "a", 2)
    expect record("ann") == "a:canceling" and record("bo") == ""
  })
}

test "a new connection gets the whole route, and ends the old one" with scenarios {
  with_relay(() => {
    add("ann", "a")
    expect hello("old", "ann") == "1: a" and ack("old", 1) == ""
    expect hello("new", "ann") == "1: a" and ack("new", 1) == ""
    add("ann", "b")
    expect heard("new") == "2: a b"
    last_words = write_bytes("old", "", 1s)
    expect last_words.bytes().is_empty() and last_words.is_closed()
  })
}

test "a handheld that breaks the protocol is told so" with scenarios {
  with_relay(() => {
    dial("early")
    expect ack("early", 1) == "bad_message"
    _ = hello("van", "ann")
    bad = each(hello_message("bo"), cancel_request("ann", "a"))
    expect has_code(say("van", bad), "bad_message")
  })
}

test "an update isn't sent unless that can be recorded" with scenarios {
  with_relay(() => {
    add("ann", "a")
    set_disk_fault(:error)
    expect hello("van", "ann") == "try_later"
  })
}

test "a cancel that races with the first update either comes first, or is sent" with scenarios {
  with_relay(() => {
    add("ann", "a")
    (first, _) =
      simulate(only: [], () => tasks.all(() => hello("van", "ann"), () => cancel("ann", "a")))
    if first.contains("a") {
      expect ack("van", 1) == "2: -a/2" and record("ann") == "a:canceling"
    } else {
      expect record("ann") == ""
    }
  })
}

// ## Bad links

test "an update with no answer is sent again, with the changes since" with scenarios {
  with_relay(() => {
    add("ann", "a")
    expect hello("van", "ann") == "1: a"
    expect heard("van", 4s) == "" and heard("van", 2s) == "1: a"

    add("ann", "b")
    cancel("ann", "a")
    expect heard("van", 8s) == "" and heard("van", 2s) == "2: b -a/2"

    // The first update's answer turns up late, and settles nothing.
    expect ack("van", 1) == "" and record("ann") == "a:canceling b:sent"
    expect heard("van", 20s) == "2: b -a/2"
  })
}

test "a cancellation is sent until its receipt comes, and then no more" with scenarios {
  with_relay(() => {
    add("ann", "a")
    _ = hello("van", "ann")
    cancel("ann", "a")
    expect ack("van", 1) == "2: -a/2" and ack("van", 2) == ""
    expect heard("van", 5s) == "2: -a/2" and ack("van", 2) == ""
    expect receipt("van", "a", 2) == "" and heard("van", 3m) == ""
  })
}

test "a link that stalls in the middle of a line still gets its retry" with scenarios {
  with_relay(() => {
    add("ann", "a")
    _ = hello("van", "ann")
    _ = write_bytes("van", `{"type":"ack",`, 1s)
    expect heard("van", 5s) == "1: a"
    expect say("van", `"update":1}`) == "" and record("ann") == "a:acknowledged"
  })
}

test "a hello that turns up late on an abandoned link doesn't take over" with scenarios {
  with_relay(() => {
    add("ann", "a")
    open_stalled("abandoned")
    expect hello("van", "ann") == "1: a" and ack("van", 1) == ""

    expect greet("abandoned", "ann") == ""
    add("ann", "b")
    expect heard("van") == "2: a b"
  })
}

test "a line that never ends closes its connection" with scenarios {
  with_relay(() => {
    _ = hello("van", "ann")
    expect write_bytes("van", "x".repeat(9000), 1s).is_closed()
  })
}

test "a van that stops reading holds up nobody, and can connect again" with scenarios {
  with_relay(() => {
    // This route is more than the link's buffer holds, so the relay's write to it blocks.
    address = "x".repeat(500)
    for n in 0..200 { add("ann", "{n}", address) }
    dial("stuck")
    _ = write_bytes("stuck", hello_message("ann") + "\n", 0s)
    wait(1s)
    expect record("ann").ends_with("199:sent")

    cancel("ann", "199")
    add("bo", "a")
    expect hello("van", "bo") == "1: a" and ack("van", 1) == ""
    expect record("bo") == "a:acknowledged"
    expect hello("again", "ann").ends_with("198 -199/2")
  })
}

// ## Silent drivers

fn alerts(patience: Duration) -> Text {
  write_bytes("watcher", "", patience).bytes().utf8_lossy().trim()
}

test "a watching dispatcher is told when a driver falls silent, and when they answer"
    with scenarios {
  with_relay(() => {
    expect watch("watcher") == ok
    for driver in ["ann", "bo"] { add(driver, "a") }
    _ = hello("bo", "bo")
    _ = ack("bo", 1)

    expect alerts(1m) == ""
    add("ann", "b")
    expect alerts(55s) == ""
    expect alerts(10s) == `{"type":"silent","drivers":["ann"]}`
    expect show("ann").contains(`"waiting_since":"2027-03-01T09:00:`)

    expect hello("ann", "ann") == "1: a b" and alerts(2s) == ""
    _ = ack("ann", 1)
    expect alerts(2s) == `{"type":"silent","drivers":[]}`
  })
}

test "a driver who fell silent before a restart is reported at once" with scenarios {
  with_relay(() => {
    add("ann", "a")
    wait(3m)
    restart()
    expect watch("watcher").lines() == [ok, `{"type":"silent","drivers":["ann"]}`]
  })
}

test "--silent-after sets how long a driver may owe an answer" with scenarios {
  with_relay(() => {
    seconds = each(10, 300)
    start(addresses + ["--silent-after", "{seconds}s"])
    expect watch("watcher") == ok
    add("ann", "a")
    expect alerts(1s * (seconds - 1)) == ""
    expect alerts(2s) == `{"type":"silent","drivers":["ann"]}`
  })
}

test "a second watch doesn't repeat the list, and a watcher can still make changes" with scenarios {
  with_relay(() => {
    start(addresses + ["--silent-after", "2s"])
    expect watch("watcher") == ok and say("watcher", add_request("ann", "s1", "1 Elm St")) == ok
    expect alerts(4s) == `{"type":"silent","drivers":["ann"]}`
    expect watch("watcher") == ok and alerts(3s) == ""
    expect say("watcher", cancel_request("ann", "s1")).lines()
      == [ok, `{"type":"silent","drivers":[]}`]
  })
}

test "every watcher is told of every silent driver, with the longest wait first" with scenarios {
  with_relay(() => {
    expect watch("watcher") == ok

    // Cy's van never connects, Ann's never answers, and Bo's acks but sends no receipt.
    for driver in ["cy", "ann", "bo"] {
      add(driver, "a")
      wait(10s)
    }

    expect hello("ann", "ann") == "1: a" and hello("bo", "bo") == "1: a"
    cancel("bo", "a")
    expect ack("bo", 1) == "2: -a/2" and ack("bo", 2) == ""

    expect alerts(2m) == `{"type":"silent","drivers":["cy"]}`
    expect alerts(2m) == `{"type":"silent","drivers":["cy","ann"]}`
    all_three = `{"type":"silent","drivers":["cy","ann","bo"]}`
    expect alerts(2m) == all_three
    expect watch("latecomer").lines() == [ok, all_three]

    _ = ack("ann", 1)
    two_left = `{"type":"silent","drivers":["cy","bo"]}`
    expect alerts(2s) == two_left and write_bytes("latecomer", "", 2s).bytes() == "{two_left}\n"

    // Nothing is owed for a stop that vanished.
    cancel("cy", "a")
    expect alerts(2s) == `{"type":"silent","drivers":["bo"]}`
  })
}

test "drivers who fall silent at the same moment are all reported" with scenarios {
  with_relay(() => {
    drivers = ["ann", "bo", "cy"]
    replies =
      simulate(only: [], () => tasks.map(drivers, driver => say(driver, add_request(driver, "a"))))
    expect replies == [ok, ok, ok]
    wait(2m)
    report = watch("watcher")
    expect drivers.all(driver => report.contains("\"{driver}\""))
  })
}

test "time while the relay is down counts toward a driver's silence" with scenarios {
  with_relay(() => {
    add("ann", "a")
    power_loss()
    wait(100s)
    restart()
    expect watch("watcher") == ok and alerts(15s) == ""
    expect alerts(10s) == `{"type":"silent","drivers":["ann"]}`
  })
}

test "a silent driver is still reported when a fast clock is put right" with scenarios {
  with_relay(() => {
    move_clock(24h)
    add("ann", "a")
    wait(3m)
    expect watch("watcher").lines() == [ok, `{"type":"silent","drivers":["ann"]}`]

    move_clock(-24h)
    expect alerts(5m) == ""
    expect hello("van", "ann") == "1: a" and ack("van", 1) == ""
    expect alerts(2s) == `{"type":"silent","drivers":[]}`
  })
}

fn is_reported(driver: Str) -> Bool {
  report = watch("asker")
  close("asker")
  report.contains("\"{driver}\"")
}

test "however the clock is set, a driver who doesn't answer is never hidden for long"
    with scenarios {
  with_relay(() => {
    add("ann", "a")
    wait(each(0s, 3m))
    move_clock(each(1h, -30s, -90s, -4m, -6m, -1h, -24h * 365))

    // The limit is --silent-after and a minute more.
    var hidden_for = 0s
    for _ in 0..16 {
      hidden_for = if is_reported("ann") { 0s } else { hidden_for + 30s }
      expect hidden_for <= 3m
      wait(30s)
    }
  })
}

test "setting the clock back doesn't make a driver look silent for a later change" with scenarios {
  with_relay(() => {
    add("bo", "a")
    move_clock(each(-1s, -59s, -61s, -1h))
    add("ann", "a")
    expect not is_reported("ann")
    wait(115s)
    expect not is_reported("ann")
  })
}
