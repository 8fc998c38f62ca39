// These tests run the real main on a simulated network, disk and clock, and play its clients.
import tasks
import server/scenarios { close, power_loss, set_disk_fault, start, write_bytes }
import ./players { add, add_request, cancel, cancel_request, ok, record, say, show }

fn with_relay(scene: fn()) {
  scenarios.run(main, settings: players.flags.map(flag => flag[..]), scene)
}

// ## Dispatchers

test "a stop goes last, or before the one that's named" with scenarios {
  with_relay(() => {
    add("ann", "a")
    expect say("desk", `{"type":"add","driver":"ann","stop":"b","address":"Elm","before":"a"}`)
      == ok
    expect record("ann") == "b:queued a:queued"
    expect show("ann").contains(`{"id":"b","address":"Elm","status":"queued"}`)
    expect show("bo") == `{"type":"route","driver":"bo","settled":true,"stops":[]}`
  })
}

test "stops can be moved and canceled" with scenarios {
  with_relay(() => {
    for stop in ["a", "b", "c"] { add("ann", stop) }
    expect say("desk", `{"type":"move","driver":"ann","stop":"c","before":"a"}`) == ok
    cancel("ann", "b")
    expect record("ann") == "c:queued a:queued"
    expect say("desk", cancel_request("ann", "b")).contains(`"code":"unknown_stop"`)
  })
}

test "of dispatchers who add one stop at once, just one succeeds" with scenarios {
  with_relay(() => {
    replies = simulate(only: [], () => {
      tasks.map_index(3, i => say("desk-{i}", add_request("ann", "a")))
    })

    expect replies.count(reply => reply == ok) == 1
    expect replies.count(reply => reply.contains(`"code":"duplicate_stop"`)) == 2
  })
}

test "a bad request ends the connection, and what follows it isn't done" with scenarios {
  with_relay(() => {
    bad = each(
      "hello",
      `{"type":"add","driver":"","stop":"a","address":"Elm"}`,
      `{"type":"add","driver":"ann","stop":"a","address":"Elm","befor":"b"}`,
    )
    reply = write_bytes("other", "{bad}\n{add_request("ann", "b")}\n", 1s)
    expect reply.contains(`"code":"bad_message"`) and reply.is_closed()
    expect record("ann") == ""
  })
}

test "a change is confirmed only once it's on disk" with scenarios {
  with_relay(() => {
    add("ann", "a")
    set_disk_fault(:full)
    expect say("desk", add_request("ann", "b")).contains(`"code":"not_saved"`)
    set_disk_fault(:ok)
    power_loss()
    start([])
    close("desk")
    expect record("ann") == "a:queued"
  })
}
