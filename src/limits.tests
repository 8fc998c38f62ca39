// The limits on what a client may send, and on how long it may stall.
import server/scenarios { connect_to, wait, write_bytes }
import ./players {
  ack, add, add_request, dial, has_code, heard, hello, hello_message, is_refused, ok, record, say,
  watch, with_relay,
}

// Opens the connection "client", at each of the points where the relay waits for a line.
fn open_each_client() {
  match each(0..4) {
    0 => connect_to("client", scenarios.port)
    1 => expect watch("client") == ok
    2 => dial("client")
    else => expect hello("client", "ann") == ""
  }
}

test "a line that stalls for a minute closes its connection, with no reply" with scenarios {
  with_relay(() => {
    open_each_client()
    expect not write_bytes("client", `{"type":`, 59s).is_closed()
    last_words = write_bytes("client", "", 2s)
    expect last_words.is_closed() and last_words.bytes().is_empty()
  })
}

test "retries don't keep a stalled link open" with scenarios {
  with_relay(() => {
    add("ann", "a")
    expect hello("van", "ann") == "1: a"
    _ = write_bytes("van", `{"type":"ack",`, 1s)
    wait(57s)
    expect not write_bytes("van", "", 1s).is_closed()
    expect write_bytes("van", "", 4s).is_closed()
    expect hello("van", "ann") == "1: a"
  })
}

test "a client may be quiet between lines for as long as it likes" with scenarios {
  with_relay(() => {
    add("bo", "a")
    expect hello("van", "ann") == ""
    wait(24h, jumps: 10)
    add("ann", "a")
    expect heard("van") == "1: a"
  })
}

test "a blocked write is given up after a minute, and the update is still owed" with scenarios {
  with_relay(() => {
    // This route is more than the link's buffer holds.
    for n in 0..200 { add("ann", "{n}", "x".repeat(500)) }

    dial("van")
    _ = write_bytes("van", hello_message("ann") + "\n", 0s)

    is_in_time = each(true, false)
    wait(if is_in_time { 58s } else { 62s })
    arrived = write_bytes("van", "", 1s)
    expect arrived.bytes().ends_with("\n") == is_in_time and arrived.is_closed() != is_in_time
    expect hello("again", "ann").ends_with("198 199") and ack("again", 1) == ""
    expect record("ann").ends_with("199:acknowledged")
  })
}

test "a line may have 8,192 bytes, and no more" with scenarios {
  with_relay(() => {
    expect say("desk", add_request("ann", "a").pad_end(8192)) == ok
    last_words = write_bytes("other", add_request("ann", "b").pad_end(8193) + "\n", 1s)
    expect last_words.is_closed() and last_words.bytes().is_empty()
    expect record("ann") == "a:queued"
  })
}

test "the longest line may pause between its CR and its LF" with scenarios {
  with_relay(() => {
    expect not write_bytes("desk", add_request("ann", "a").pad_end(8192) + "\r", 1s).is_closed()
    expect say("desk", "") == ok
  })
}

test "only a line's size decides if it's too long, however it ends or is split" with scenarios {
  with_relay(() => {
    size = each(8191..=8194)
    line = add_request("ann", "a").pad_end(size) + each("\n", "\r\n")
    split_at = line.size - each(1..=3)
    var reply = write_bytes("client", line[..split_at], 1s)
    if not reply.is_closed() { reply = write_bytes("client", line[split_at..], 1s) }

    fits = size <= 8192
    expect reply.is_closed() != fits
    expect record("ann") == if fits { "a:queued" } else { "" }
  })
}

test "a name may have 64 bytes and an address 500, even if every one is escaped" with scenarios {
  with_relay(() => {
    x = `\u0078`
    add(x.repeat(64), x.repeat(64), x.repeat(500))
    too_long = each(
      add_request(x.repeat(65), "a"),
      add_request("ann", x.repeat(65)),
      add_request("ann", "a", x.repeat(501)),
    )
    expect is_refused(too_long, "bad_message")
  })
}

test "names are compared exactly, and measured in bytes" with scenarios {
  with_relay(() => {
    longest = "é".repeat(32)
    for stop in ["s1", "S1"] { add("ann", stop, "1 Elm St") }
    add("Ann", "s1", "1 Elm St")
    add("ann", longest, "1 Elm St")
    expect record("Ann") == "s1:queued" and hello("van", "ann") == "1: s1 S1 {longest}"

    reply = write_bytes("desk", add_request("ann", "é".repeat(33), "1 Elm St") + "\n", 1s)
    expect has_code(reply.bytes(), "bad_message") and reply.is_closed()
  })
}
