# Notes

## Open questions
- **How does a delivered stop leave a route?** The spec lets an acknowledged stop go only by a cancellation and its receipt. So the relay has no "delivered" message, and dispatchers cancel the stops that are done.
- **May a stop be added again while its cancellation is unconfirmed?** At the same address we allow it, so that a dispatcher can undo a mistake while a van is out of reach. The cancellation is withdrawn, and its receipt no longer counts. At another address it's refused with `still_canceling`, since the stop that the driver has would leave the record with no receipt. To correct an address at once, cancel the stop and add one with another name.
- **Who may connect?** The spec has no sign-in, so the relay takes a handheld's word for its driver, and encrypts nothing. Dispatchers and handhelds have separate addresses, and both belong on a private network. Idle clients can also take all of an address's connections.
- **Should a stalled link be hung up on?** We keep it open and go on retrying. Each retry has all the changes so far, but a link that recovers after five minutes delivers some seven of them in a row, and a stop that one of them listed needs its receipt. The alternative is to close a link after a few unanswered tries, so that the van connects again and gets just one update.
- **Does a replaced handheld make its driver silent?** A new connection is always sent the route, until it's acknowledged. But if an earlier handheld had confirmed it all, the route stays settled meanwhile, and dispatchers aren't told. The alternative is to report every reconnection that doesn't answer.
- **How is a driver retired?** There's no way to. One who never returns a receipt stays on the list of silent drivers, and every name that was ever given a stop keeps a small row.

## Rules that must always hold
1. A stop that a driver has, or may have, stays on the record, with its address, until the handheld returns the receipt for that very cancellation.
2. If a canceled stop ever went out, its cancellation is sent until it's confirmed. If it never went out, the driver never hears of it.
3. Once a van is in reach, it ends up with exactly the stops that the dispatchers planned, in their order.
4. However many changes pile up for a driver, they go out as one update.
5. One unreachable van never holds up another van, or a dispatcher.
6. Nothing that's owed to a driver is forgotten when the relay stops, however it stops.
7. Dispatchers can find out about every driver who isn't answering.

## Other rules
- A route holds 1,000 stops, counting those that are being canceled. A driver's or a stop's name has 1 to 64 bytes, and an address 1 to 500. Names are compared exactly, and a stop's name only has to be unique on its route.
- A line ends in LF or CR LF. One of over 8,192 bytes without that ending, or one that stalls for a minute partway, closes its connection with no reply. So does a minute in which a client reads nothing of a blocked write.
- Drivers aren't registered. A change for a misspelled name is accepted, and that driver is then reported as silent.
- Canceling a stop that's already being canceled succeeds, and keeps the first cancellation. Such a stop can't be moved, or named in `before`.
- A stop that's added again while it's being canceled shows as `queued`, and has to be acknowledged again, even if the cancellation never went out. Canceling it again still takes a receipt.
- An update counts as having gone out once the relay starts to send it, even if the link turns out to be dead.
- An ack or a receipt that's late, repeated or for something that was never sent is ignored, with no reply.
- A driver's newest connection closes the older one. The newest is the one that was opened last, whichever hello arrives first.
- A driver is silent once something has been owed for `--silent-after` with no answer to the oldest thing owed, whether or not the van is connected. Time while the relay is down counts. A driver who is owed nothing is never silent.
- Waits are measured by the machine's clock. If that's set back, a driver whose wait now seems to begin over a minute in the future counts as silent too. So a driver who doesn't answer is never off the list for longer than `--silent-after` and a minute at a stretch, once the clock is left alone.
- If the relay can't save an exchange with a handheld, it sends the error `try_later` and closes the connection. What's owed is kept, and goes out once it can be saved.
- New stops get `not_saved` once the data takes a quarter of the memory limit (`STET_MEMORY`, or else the machine's), to leave room for sending the stops that were accepted. Memory comes back slowly as stops are removed, and at once on a restart.
- A connected van takes memory too: 70 to 200 KB with a route of 100 stops. If there isn't enough for the whole fleet, connections are refused, reset or told `try_later`, and nothing that's owed is lost.
- On a full disk, new stops are refused first. Other changes then draw on a small reserve, so a large route or a busy fleet soon gets `not_saved` and `try_later` too.
- A shutdown doesn't wait for answers, and gives a blocked write up to 4 seconds.
