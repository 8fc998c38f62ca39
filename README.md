# Driver route update relay
Dispatchers at a delivery company keep adding, reordering and canceling stops while the vans are out. This relay carries those changes to the drivers' handhelds, over links that drop and stall. Changes that pile up for a driver merge into one update, which is sent until it's answered, and dispatchers are told of any driver who stays silent. Drivers report each stop as delivered or failed, and dispatchers read those reports.

The relay keeps a record of each driver's route. A stop that the driver may have stays on that record until the handheld returns a receipt for its cancellation, so no van is left with a stop that the dispatchers believe is gone.

## Trying it
Build the relay and start it. It keeps its data in a new folder named data, and Ctrl-C stops it.

    stet build
    tmp/main --dispatchers 127.0.0.1:7001 --handhelds 127.0.0.1:7002

Paste the following into bash in another terminal. It plays a dispatcher and Ann's handheld, and takes one stop through its day. The lines that begin with `#>` show what a fresh relay replies, though your report will have another time.

    exec 3<>/dev/tcp/127.0.0.1/7001 4<>/dev/tcp/127.0.0.1/7002
    desk() { echo "$1" >&3; read -r line <&3; echo "$line"; }
    van() { echo "$1" >&4; }
    hear() { read -r line <&4; echo "$line"; }

    # The dispatcher adds a stop. The handheld connects, gets it and acknowledges it.
    desk '{"type":"add","driver":"ann","stop":"s1","address":"1 Elm St"}'
    #> {"type":"ok"}
    van '{"type":"hello","driver":"ann"}'; hear; van '{"type":"ack","update":1}'
    #> {"type":"update","update":1,"stops":[{"id":"s1","address":"1 Elm St"}],"cancellations":[]}

    # Ann delivers it, so her next update no longer lists it.
    van '{"type":"report","stop":"s1","update":1,"outcome":"delivered"}'; hear
    #> {"type":"noted","stop":"s1","update":1,"outcome":"delivered","result":"recorded"}
    hear; van '{"type":"ack","update":2}'
    #> {"type":"update","update":2,"stops":[],"cancellations":[]}

    # The dispatcher reads her report, dismisses it, and clears her delivered stops.
    desk '{"type":"reports"}'
    #> {"type":"reports","reports":[{"report":1,"driver":"ann","stop":"s1","address":"1 Elm St","outcome":"delivered","at":"2027-01-07T09:30:00.123Z","while_canceling":false}]}
    desk '{"type":"dismiss","through":1}'
    #> {"type":"ok"}
    desk '{"type":"clear","driver":"ann"}'
    #> {"type":"cleared","count":1}

    # The handheld gets the cancellation and returns its receipt, which empties the route.
    hear; van '{"type":"ack","update":3}'; van '{"type":"receipt","stop":"s1","cancellation":3}'
    #> {"type":"update","update":3,"stops":[],"cancellations":[{"stop":"s1","cancellation":3}]}
    sleep 1; desk '{"type":"show","driver":"ann"}'
    #> {"type":"route","driver":"ann","settled":true,"stops":[]}

**Dispatchers should clear each route before the handhelds are switched off for the day.** A cleared stop keeps its name, and its room on the route, until its receipt comes. Until then that name can't be used for tomorrow's stop, and a driver whose handheld is off becomes silent.

## Running it
There's no sign-in, so keep both addresses on a private network. `--data FOLDER` says where the routes and reports are kept (data by default), and only the user who runs the relay can read them. `--silent-after 90s` says how long a driver may owe an answer before dispatchers are told (2m by default).

SIGTERM or Ctrl-C stops the relay. Each change is on disk before it's confirmed or sent, so the next run carries on with whatever is owed, even after a crash. An older relay's data opens as it is, with any reports and their numbers. That relay may not open it afterward, so keep a copy if you may go back.

| Exit code | What it means |
|-|-|
| 0 | The relay stopped cleanly. Its log says how many drivers are still owed updates. |
| 1 | It failed for a reason that has no code of its own, such as a port that's in use. |
| 2 | An option or a setting isn't valid. |
| 3 | Another relay is using the data folder. |
| 4 | The data is damaged. |
| 101, 102 or 143 | Stet's runtime ended it, after a bug, for lack of memory, or because the shutdown interrupted a write. |

The environment variable `STET_MEMORY` sets the relay's memory limit, as in `STET_MEMORY=2G`. Without it, the limit is the container's, or else all of the machine's memory. New stops get `not_saved` once the stops and reports take an estimated quarter of the limit, which leaves room for sending the stops that were accepted. So 32 MiB holds about 44,000 stops with addresses of 40 bytes. Room comes back as soon as a stop leaves the record or a report is dismissed. NOTES.md has the finer points.

Keep these limits in mind too:
- **The limit on open files caps the fleet.** A hard limit of 1,024 allows 352 vans, and the next one's connection is closed with no message. The log says how far to raise `ulimit -Hn`.
- **Don't move or swap the data folder while the relay is running.** Some changes would still get `ok`, and go to the old folder.
- **A data file that's cut short after a crash opens without its last confirmed changes.** After a clean stop, the same damage is refused with exit code 4.
- **A driver's name is never retired.** Each one keeps a little memory for good, so a fleet that keeps making up new names will in the end have less room for stops.

## Messages
Each message is one line of JSON over TCP, and its `type` says what it is. A message that can't be read gets an `error` with the code `bad_message`, and ends its connection. A driver's or a stop's name has 1 to 64 bytes, and an address 1 to 500.

### Dispatchers
| Type | Fields | What it does |
|-|-|-|
| `add` | `driver`, `stop`, `address`, and maybe `before` | Adds a stop before another one, or else last. One that's being canceled can be added again only at the same address, which withdraws the cancellation. So can a failed one, which queues another try. A delivered one can't, until it has left the record |
| `move` | `driver`, `stop`, and maybe `before` | Moves a stop in the same way |
| `cancel` | `driver`, `stop` | Cancels a stop. One that never went out just vanishes |
| `clear` | `driver` | Cancels every stop that shows as `delivered`, in one change, and replies `{"type":"cleared","count":140}` once that's saved. Each shows as `canceling` until its receipt, which frees its name and its room on the route |
| `show` | `driver` | Replies with the `route`: its `stops`, whether it's `settled`, and if not, `waiting_since` when. Each stop's `status` is `queued`, `sent`, `acknowledged`, `delivered`, `failed` or `canceling`. After a disk failure it may have `"uncertain":true` (see below) |
| `watch` | | From now on, sends `{"type":"silent","drivers":["ann"]}` whenever the list of silent drivers changes. It starts out empty |
| `reports` | maybe `after` (0 by default) | Replies with the first 500 `reports` numbered above that, in order. Each has `report` (its number), `driver`, `stop`, `address`, `outcome`, any `note`, `at` (when it was recorded) and `while_canceling` |
| `dismiss` | `through` | Discards the reports numbered up to that. They outlast their stops, and take memory until they're dismissed |

A route is *settled* once its driver has confirmed all of it. A stop is *planned* unless it has been reported or is being canceled.

The requests with no reply of their own get `{"type":"ok"}`. One that fails gets an `error`, with a `message` and one of these as its `code`:

| Code | When |
|-|-|
| `duplicate_stop` | An `add` names a stop that's already planned, or that failed at another address |
| `still_canceling` | An `add` names a stop that's being canceled at another address |
| `already_delivered` | An `add` names a delivered stop that's still on the record |
| `route_full` | An `add` of a new stop finds 1,000 on the record, counting those that are reported or being canceled |
| `unknown_stop` | A `move` names a stop that isn't planned, or a `cancel` one that isn't on the record |
| `unknown_place` | `before` names a stop that isn't planned |
| `unknown_report` | A `dismiss` names a number that hasn't been given yet |
| `not_saved` | The change wasn't made, because memory is short or the disk is full or failing |
| `maybe_saved` | The change may have been made (see below) |

With no reply, the change may still be on its way, so it can yet be made after a `show` that lacks it.

`maybe_saved` means that a save was cut short, usually by a failing disk:
- **After a change to a route,** ask for `show`. If it has no `uncertain` field, it tells what happened.
- **While `show` has `"uncertain":true`,** a restart could still make a change that it lacks, so don't count on that change either way. Have the disk seen to, and call the driver if it's urgent. If you still want the change, send it again for as long as it gets `not_saved` or `maybe_saved`. The field goes once any change has been written to disk, or the relay restarts. Then ask for `show` again, and put right whatever isn't as you want it. A request that changes nothing, such as a `clear` with a count of 0, doesn't settle the matter.
- **After a `dismiss`,** some or all of those reports may be gone, and those that are still listed may go at a restart. Send the same `dismiss` until it gets `ok`. That's safe, since no number is reused.

### Handhelds
A handheld connects, sends `{"type":"hello","driver":"ann"}`, and gets updates:

    {"type":"update","update":7,"stops":[{"id":"s2","address":"2 Oak St"}],"cancellations":[{"stop":"s1","cancellation":6}]}

Each has all the unfinished stops in driving order, and every cancellation that has no receipt yet. The handheld applies each update as it comes, even a repeat. Then it sends `{"type":"ack","update":7}`, and `{"type":"receipt","stop":"s1","cancellation":6}` for each cancellation, even of a stop that it never had. An ack isn't a receipt.

While an answer is missing, the update is sent again after 5 s, 10 s, 20 s, 40 s and then every minute, with any newer changes merged in. A large update gets longer: each wait is at least one second for each full 250 bytes of the update's line that was last sent, counting its LF, but never over a minute. So a line of 5,090 bytes waits 20 s, 20 s, 20 s, 40 s and then a minute. A handheld that has acked is sent any news at once.

Copies still queue on a link that takes longer than that wait to carry the line and bring back the ack, and a change then waits behind them. That takes a long stall, or one of these:
- **The link carries less than about 250 bytes a second,** and the line takes it over 5 s. The wait is in whole seconds, so a short line can need up to 300.
- **The line takes over a minute.** That's over 15,000 bytes at 250 bytes a second, or 24,000 at 400, which is about 190 stops with addresses of 100 bytes.

When a link drops, or after an `error`, the handheld connects again and reads only the new connection, on which the latest update is sent at once. The relay sends nothing while nothing is owed, so a handheld should use TCP keepalive to notice a dead link.

A handheld reports a stop as `delivered` or `failed`, with the latest update in which it saw the stop, and maybe a `note` of 1 to 200 bytes. It repeats the report unchanged until it's noted, and sends its reports before its receipts.

    {"type":"report","stop":"s2","update":7,"outcome":"failed","note":"gate locked"}
    {"type":"noted","stop":"s2","update":7,"outcome":"failed","result":"recorded"}

| Result | When |
|-|-|
| `unknown` | The stop isn't on that driver's record, or `update` isn't between the first that listed it and the latest sent. A name that's used again after its receipt is a new stop |
| `repeat` | The stop was already delivered, or this is a `failed` for a try that already failed |
| `recorded` | Otherwise, so `delivered` may follow `failed`. Only this changes anything |

A reported stop is finished. It keeps its place in `show`, but updates no longer list it, and it can't be moved or named in `before`. It leaves the record only by `cancel` or `clear`, and then the receipt. A stop that's being canceled can be reported too, and stays `canceling`. A report is neither an ack nor a receipt.

## What's proved
`stet prove` shows that the following hold for every input. The proofs trust Stet's store to save and find its rows correctly. They don't promise that a change can be saved, so one that's allowed may still get `not_saved` or `try_later`.

- **No stop is lost.** One that may have reached its driver stays on the record, with its address, until the handheld returns the receipt for that very cancellation. One that's canceled before it went out just vanishes.
- **A route changes as it was asked to.** It refuses an `add`, a `move` or a `cancel` in just the cases above, and is then left as it was. A stop goes where it was put, and the others keep their order. A `clear` cancels and counts just the delivered stops, in one save.
- **An update has the whole route.** It lists just the planned stops, in their order, and the cancellations that have no receipt. A route is settled exactly when its latest update is acknowledged, no change is waiting to be sent and no receipt is missing.
- **Reports are kept faithfully.** Each gets the result in the table above, and a delivered stop stays delivered. A recorded report is saved once, under the next number, and stays unaltered until it's dismissed. It can't finish a later stop with the same name, apart from some stops that an older relay saved (see NOTES.md).
- **Saving comes first.** No change is confirmed, no update is sent and no report is noted until its save has succeeded.
- **Each side keeps to its own part.** Only a dispatcher's request adds, moves, cancels or clears a stop, and only on the route that it names. Only a handheld's message acknowledges, confirms or reports one, and each connection changes just one driver's route.
- **The rule for retries never gives up.** While anything is owed, it makes an update due at once on a new connection, and otherwise within a minute. While an update has no ack, the next on that connection isn't due before a link of 300 bytes a second could have carried it, unless that takes over a minute.
- **Dispatchers' changes can't hide a silent driver.** A driver's wait lasts for as long as their route isn't settled, and only an ack or a receipt starts it again. The search for silent drivers finds everyone who has waited too long.

## What's only tested
The proofs cover the rules above, and tests cover the rest of the job. Most of them run the whole relay on a simulated network, disk and clock, and some run the built program. They check these things:

- The relay reads and carries out each message, for the right driver, and its replies and updates say what the rules worked out. That includes which code a refusal gets, what `show` and `reports` list, and that a `dismiss` leaves none of the reports that it names.
- Updates go out when they're due, with the waits above, on the driver's newest connection. A handheld ends up with the planned route, even if its link is slow, or loses and repeats messages.
- Watchers are told of silent drivers on time, even if the clock is set back.
- A stuck or idle van holds up nobody, and dispatchers who act at once don't disturb each other.
- What's owed, reported or cleared outlasts a shutdown, a crash, a power failure or a bad disk, and `show` says when it's uncertain. An older relay's data opens.
- A relay whose memory is full can still deliver the stops that it accepted, and gets its room back once it's emptied.
- The limits on sizes and stalled lines hold, the data is private, and the exit codes 0 to 4 are as listed.

A few things are checked as the relay runs. It checks the sizes of names, addresses and notes as it reads them, that a route from the disk is consistent, and that a new report's number is unused.

`stet test --scripts` runs the tests, apart from the scripts in slow/, which take minutes. Run one of those from an empty folder, as in `PROGRAM=$PROJECT/tmp/main PORT=7001 stet run $PROJECT/slow/days.stet`.
