# Notes

## Rules that must always hold
1. A stop that a driver has, or may have, stays on the record, with its address, until the handheld returns the receipt for that very cancellation, which is sent until then. If a canceled stop never went out, the driver never hears of it.
2. Once a van is in reach, it ends up with exactly the stops that the dispatchers planned and that aren't finished, in their order. However many changes pile up for it, they go out as one update.
3. A van that's unreachable or idle never holds up another van or a dispatcher, and adds nothing noticeable to the time of their messages.
4. However the relay stops, nothing that's owed to a driver is forgotten, and no change that was confirmed is undone.
5. Dispatchers can find out about every driver who isn't answering.
6. A recorded report is listed exactly once, unaltered, until it's dismissed, however often it's repeated and however the relay stops. Reports are numbered from 1 with no gaps, and no number is reused.
7. A report finishes only the stop that it was made for, never a later one with the same name. Once a stop is recorded as delivered, no later update lists it, and its outcome never changes.
8. A clear is made whole or not at all, and touches nothing but that driver's delivered stops. Every other stop keeps its status and its order.
9. A day's work that fits on a fresh relay, with a fifth of its room to spare, fits again once the day before has been cleared away, apart from the room that new drivers' names have taken. A relay that's full can still deliver all that it accepted.
10. Unless it says that it's uncertain, `show` never lacks an answered change that a restart then makes.

## Other rules

### Stops
- Names are compared exactly, and a stop's name only has to be unique on its route.
- Drivers aren't registered. A change for a misspelled name is accepted, and that driver is then reported as silent.
- An `add` whose `before` is unknown gets `unknown_place`, whatever else is wrong with it.
- A stop that's being canceled keeps its first cancellation, even if it's delivered. Canceling it again succeeds, and `clear` doesn't count it. It can't be moved, or named in `before`.
- A stop that's added again, after it failed or while it's being canceled, shows as `queued` and has to be acknowledged again, even if the cancellation never went out. Canceling it again still takes a receipt. It starts another try only if it had failed, so otherwise a `failed` from before the cancellation still counts.
- A report that doesn't change what updates list causes no update, and starts no wait. That's a report of a stop that's being canceled, or a `delivered` for one that shows as `failed`.
- In data from before the relay took reports, a stop that was being canceled, or whose cancellation was withdrawn, counts as listed from update 1. So a report for an earlier stop of that name counts for it too.

### Connections
- The relay takes a handheld's word for its driver, and encrypts nothing. Idle clients can take all of an address's connections.
- A line ends in LF or CR LF. One of over 8,192 bytes without that ending, or one that stalls for a minute partway, closes its connection with no reply. So does a minute in which a client reads nothing of a blocked write. Otherwise a stalled link stays open.
- A driver's newest connection closes the older one. The newest is the one that was opened last, whichever hello arrives first. It's sent the route until it acknowledges it, but a route that an earlier handheld had confirmed stays settled meanwhile, so the driver isn't silent.
- An update counts as having gone out once the relay starts to send it, even if the link turns out to be dead.
- An ack or a receipt that's late, repeated or for something that was never sent is ignored, with no reply.
- A shutdown doesn't wait for answers, and gives a blocked write up to 4 seconds.

### Silent drivers
- A driver is silent once something has been owed for `--silent-after` with no answer to the oldest thing owed, whether or not the van is connected. Time while the relay is down counts. So one who never returns a receipt stays silent, and one who is owed nothing never is.
- Waits are measured by the machine's clock. If that's set back, a driver whose wait now seems to begin over a minute in the future counts as silent too. So a driver who doesn't answer is never off the list for longer than `--silent-after` and a minute at a stretch, once the clock is left alone.

### The disk
- If the relay can't save an exchange with a handheld, it sends the error `try_later` and closes the connection. What's owed is kept, and goes out once it can be saved.
- `show` is uncertain for every driver at once. A handheld's `try_later` makes it so too, if that exchange may have been saved. The disk's recovery doesn't end that by itself.
- A `dismiss` of over 500 reports discards them 500 at a time, oldest first. If it's cut short, it gets `maybe_saved` or no reply.
- On a full disk, new stops are refused first. Other changes then draw on a small reserve, so a large route or a busy fleet soon gets `not_saved` and `try_later` too.

### Memory
- 32 MiB holds over 100,000 stops with addresses of 40 bytes if they're in routes of 10 to 16, but only about 44,000 in routes of 17 to 20. Such a route, or one of very short stops, counts for the room that it takes once it's sent, which can be three times as much as before.
- Reports may go beyond the quarter of the memory limit at which new stops end, until the relay really uses 40% of it, which comes sooner after a day's work, or the stops and reports are estimated at 35%. Then a new one gets `try_later` if 500 are waiting. That leaves room for sending routes and listing reports.
- An empty route keeps a small row, so that its update numbers never go back. Once the relay really uses half of its memory limit, each of those rows takes 100 bytes from the room for stops, so in 32 MiB about 13,000 of them can use up the spare fifth in rule 9.
- A connected van takes memory too: 70 to 200 KB with a route of 100 stops, which doesn't count toward the quarter. If there isn't enough for the whole fleet, connections are refused, reset or told `try_later`.
