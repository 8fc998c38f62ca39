// Which of a driver's connections is served, when their hellos arrive in any order.
import server/scenarios { write_bytes }
import ./players { add, describe, hello_message, open_stalled, with_relay }

test "each driver is served on the last link that they opened, and on no other" with scenarios {
  with_relay(() => {
    links: List<(Text, Text)> = [
      ("first", "ann"),
      ("second", "ann"),
      ("third", "ann"),
      ("other", "bo"),
    ]
    for (link, _) in links { open_stalled(link) }

    var stalled = copy links, accepted = List<Text>()
    while not stalled.is_empty() {
      (link, driver) = stalled.remove(each(0..stalled.size))
      reply = write_bytes(link, hello_message(driver) + "\n", 1s)
      expect reply.bytes().is_empty()
      if not reply.is_closed() { accepted.push(link) }
    }

    newest: List<Text> = ["third", "other"]
    expect newest.all(link => accepted.has(link))
    for driver in ["ann", "bo"] { add(driver, "a") }
    for link in accepted {
      arrived = write_bytes(link, "", 1s)
      expect describe(arrived.bytes().utf8_lossy()) == if newest.has(link) { "1: a" } else { "" }
      expect arrived.is_closed() != newest.has(link)
    }
  })
}
