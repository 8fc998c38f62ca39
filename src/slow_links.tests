// Scenes in which an update takes a long time to cross a van's link.
import server/scenarios { checkpoint, wait, write_bytes }
import ./players { add, cancel, describe, dial, heard, hello, hello_message, with_relay }

// A link that carries `speed` bytes a second. `queued` is what it has yet to carry.
type SlowLink { speed: Int, queued: Text = "" }

fn SlowLink.write(edit self, text: Str) {
  @queued.add(write_bytes("van", text, 100ms).bytes().utf8_lossy())
}

fn SlowLink.send(edit self, line: Str) { @write("{line}\n") }

fn SlowLink.read_line(edit self) -> Text {
  @write("")
  (line, rest) = @queued.cut('\n')
  wait(1s * (line.size + 1) / @speed)
  described = describe(line)
  @queued = Text(rest else panic("no line is on its way"))
  described
}

fn plan(driver: Str, stops: Int) {
  for n in 0..stops { add(driver, "s{n}", "x".repeat(100)) }
}

test "on a slow link, a cancellation comes straight after the route" with scenarios {
  with_relay(() => {
    plan("ann", 140)
    dial("van")
    var link = SlowLink { speed: 400 }
    link.send(hello_message("ann"))
    expect link.read_line().starts_with("1: s0 s1 ")
    link.send(`{"type":"ack","update":1}`)

    cancel("ann", "s0")
    since = checkpoint()
    next = link.read_line()
    expect next.starts_with("2: s1 ") and next.ends_with(" s139 -s0/2")
    expect 44_000 <= checkpoint().at - since.at <= 46_000
  })
}

// The seconds between that many copies of an update, the first of which has just arrived.
fn waits_between_copies(link: Str, count: Int) -> List<Int> {
  var waits = List<Int>()
  for _ in 0..count {
    since = checkpoint()
    expect heard(link, 2m).starts_with("1: s0")
    waits.push((checkpoint().at - since.at + 500) / 1000)
  }

  waits
}

test "a large update is retried later than a small one, but at once on a new connection"
    with scenarios {
  with_relay(() => {
    plan("bob", 40)
    expect hello("bob", "bob").starts_with("1: s0")
    expect waits_between_copies("bob", 6) == [20, 20, 20, 40, 60, 60]
    expect heard("bob", 10s) == "" and hello("again", "bob").starts_with("1: s0")

    plan("cy", 1)
    expect hello("cy", "cy") == "1: s0"
    expect waits_between_copies("cy", 5) == [5, 10, 20, 40, 60]
  })
}
