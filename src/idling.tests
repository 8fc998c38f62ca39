// An idle van mustn't add to the work of anyone else's messages.
import runtime
import server/scenarios { close }
import ./players {
  ack, add, cancel, clear, cleared, dismiss, heard, hello, listed, move, ok, receipt, record,
  report, set_out, watch, with_relay,
}

const idle_vans = 30

// Waking a van's task, only to find nothing new, takes about five times this.
const max_steps_for_each = 1000

// Work takes no time in a scene, so this counts it.
fn steps_of(work: fn()) -> Int {
  before = runtime.read(:test_steps) else panic("a test counts its steps")
  work()
  (runtime.read(:test_steps) else panic("a test counts its steps")) - before
}

// Sends every kind of message for that driver, and returns the steps that each took.
fn steps_of_each_message(driver: Str, first_report: Int) -> List<(Str, Int)> {
  steps: List<(Str, Int)> = [
    ("add for a new driver", steps_of(() => add(driver, "a"))),
    ("add", steps_of(() => add(driver, "b"))),
    ("move", steps_of(() => move(driver, "a"))),
    ("hello", steps_of(() => { expect hello(driver, driver) == "1: b a" })),
    ("second hello", steps_of(() => { expect hello("van", driver) == "1: b a" })),
    ("ack", steps_of(() => { expect ack("van", 1) == "" })),
    (
      "report",
      steps_of(() => {
        expect report("van", "a", 1, "delivered") == "recorded | 2: b"
      }),
    ),
    ("reports", steps_of(() => { expect listed().size == 1 })),
    ("dismiss", steps_of(() => dismiss(first_report))),
    ("clear", steps_of(() => { expect clear(driver) == cleared(1) })),
    ("cancel", steps_of(() => cancel(driver, "b"))),
    ("ack with news", steps_of(() => { expect ack("van", 2) == "3: -b/3 -a/3" })),
    ("receipt", steps_of(() => { expect receipt("van", "a", 3) == "" })),
    ("show", steps_of(() => { expect record(driver) == "b:canceling" })),
    ("watch", steps_of(() => { expect watch("watcher") == ok })),
  ]
  for link in ["van", "watcher", driver] { close(link) }
  steps
}

test "no message takes more work for the vans that are connected and idle" with scenarios {
  with_relay(() => {
    drivers = List.filled_by(idle_vans, n => "d{n}")
    for driver in drivers {
      set_out(driver, ["a"])
      close(driver)
    }

    alone = steps_of_each_message("ann", 1)
    for driver in drivers {
      expect hello(driver, driver) == "1: a" and ack(driver, 1) == ""
    }

    in_fleet = steps_of_each_message("bob", 2)

    var slowed = List<Str>()
    for at, (message, steps) in in_fleet {
      if steps > alone[at].1 + idle_vans * max_steps_for_each { slowed.push(message) }
    }

    expect slowed == []
    expect drivers.all(driver => heard(driver) == "")
  })
}
