// Data that the relay saved before it took reports has to open, and its stops have to be
// reportable.
import server/scenarios
import ./main
import ./players { add, addresses, cancel, hello, listed, record, report, say }

// That relay wrote these files, from which the journal's padding has been cut.
// - Ann acked update 1, which listed s1 and s2, and lost her link. Then s2 was canceled.
// - Bob's update 1 listed s1 and s2, and update 2 canceled both. Update 3 listed a new s1, after
//   the receipt for the first, and s2, whose cancellation was withdrawn. Then s3 was added.
const old_header: [u8] = embed "../test/before_reports/state.0"
const old_journal: [u8] = embed "../test/before_reports/state.1"
const old_end: [u8] = embed "../test/before_reports/state.end"

fn with_old_data(scene: fn()) {
  scenarios.run(
    main.main,
    settings: addresses.map(word => word[..]),
    files: [
      ("data/state.0", old_header),
      ("data/state.1", old_journal),
      ("data/state.end", old_end),
    ],
    scene,
  )
}

test "an older relay's stops can be reported, even one that's being canceled" with scenarios {
  with_old_data(() => {
    expect record("ann") == "s1:acknowledged s2:canceling" and hello("van", "ann") == "2: s1 -s2/2"
    for stop in ["s1", "s2"] { expect report("van", stop, 1, "delivered") == "recorded" }
    expect listed() == ["1 ann s1 delivered", "2 ann s2 delivered"]
    reply = say("desk", `{"type":"reports"}`)
    expect reply.contains(`"while_canceling":false},{`)
      and reply.ends_with(`"while_canceling":true}]}`)
  })
}

test "an older relay's stop is told from an earlier one with its name" with scenarios {
  with_old_data(() => {
    expect record("bob") == "s1:sent s2:sent s3:queued"
    if each(true, false) {
      cancel("bob", "s1")
      add("bob", "s1", "9 Ash St")
    }

    _ = hello("van", "bob")
    expect report("van", "s1", 1, "delivered") == "unknown"
    expect report("van", "s3", 3, "delivered") == "unknown"
    expect report("van", "s1", 3, "delivered") == "recorded"
    expect report("van", "s2", 1, "failed") == "recorded"
  })
}
