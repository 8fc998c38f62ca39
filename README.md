# Driver route update relay
Relays dispatchers' route changes to drivers' handhelds, over links that drop and stall. Changes that pile up for a driver merge into one update, which is retried until it's answered. A stop that a driver may have stays on the record until the handheld returns the receipt for its cancellation. Drivers report stops as delivered or failed, and dispatchers read those reports.

    stet build
    tmp/main --dispatchers 127.0.0.1:7001 --handhelds 127.0.0.1:7002

`--data FOLDER` says where the routes and reports are kept (data by default), and `--silent-after 90s` how long a driver may owe an answer before dispatchers are told (2m by default). SIGTERM or Ctrl-C stops the relay. Each change is on disk before it's confirmed or sent, so the next run carries on with whatever is owed, even after a crash. There's no sign-in, so keep both addresses on a private network.

An older relay's data opens as it is, with any reports and their numbers. That relay may not open it afterward, so keep a copy if you may go back.

To try it, play a dispatcher and a handheld from bash:

    exec 3<>/dev/tcp/127.0.0.1/7001 4<>/dev/tcp/127.0.0.1/7002
    echo '{"type":"add","driver":"ann","stop":"s1","address":"1 Elm St"}' >&3; head -1 <&3
    echo '{"type":"hello","driver":"ann"}' >&4; head -1 <&4
    echo '{"type":"ack","update":1}' >&4
    echo '{"type":"cancel","driver":"ann","stop":"s1"}' >&3; head -1 <&3; head -1 <&4
    echo '{"type":"ack","update":2}' >&4
    echo '{"type":"receipt","stop":"s1","cancellation":2}' >&4; sleep 1
    echo '{"type":"show","driver":"ann"}' >&3; head -1 <&3

## Messages
Each message is one line of JSON over TCP, and its `type` says what it is. A message that can't be read gets an `error` with the code `bad_message`, and ends its connection.

### Dispatchers
| Type | Fields | What it does |
|-|-|-|
| `add` | `driver`, `stop`, `address`, and maybe `before` | Adds a stop before another one, or else last. One that's being canceled can be added again only at the same address, which withdraws the cancellation. So can a failed one, which queues another try. A delivered one can't, until it has left the record |
| `move` | `driver`, `stop`, and maybe `before` | Moves a stop in the same way |
| `cancel` | `driver`, `stop` | Cancels a stop. One that never went out just vanishes |
| `clear` | `driver` | Cancels every stop that shows as `delivered`, in one change, and replies `{"type":"cleared","count":140}` once that's saved. Each shows as `canceling` until its receipt, which frees its name and its room on the route |
| `show` | `driver` | Replies with the `route`: its `stops`, whether it's `settled`, and if not, `waiting_since` when. Each stop's `status` is `queued`, `sent`, `acknowledged`, `delivered`, `failed` or `canceling`. After a disk failure it may have `"uncertain":true` (see below) |
| `watch` | | From now on, sends `{"type":"silent","drivers":["ann"]}` whenever the list of silent drivers changes. It starts out empty |
| `reports` | maybe `after` (0 by default) | Replies with the first 500 `reports` numbered above that, in order. Each has `report` (its number), `driver`, `stop`, `address`, `outcome`, any `note`, `at` (when it was recorded) and `while_canceling` |
| `dismiss` | `through` | Discards the reports numbered up to that. They outlast their stops, and take memory until they're dismissed |

The other requests get `{"type":"ok"}`, or an `error` with a `message` and a `code`: `duplicate_stop`, `still_canceling`, `already_delivered`, `unknown_stop`, `unknown_place`, `route_full`, `unknown_report` (for a number that hasn't been given yet), `not_saved` or `maybe_saved`. A `clear` can get the last two as well. With no reply, the change may still be on its way, so it can yet be made after a `show` that lacks it.

`maybe_saved` means that a save was cut short, usually by a failing disk:
- **After a change to a route,** ask for `show`. If it has no `uncertain` field, it tells what happened.
- **While `show` has `"uncertain":true`,** a restart could still make a change that it lacks, so don't count on that change either way. Have the disk seen to, and call the driver if it's urgent. If you still want the change, send it again for as long as it gets `not_saved` or `maybe_saved`. The field goes once any change has been written to disk, or the relay restarts. Then ask for `show` again, and put right whatever isn't as you want it. A request that changes nothing, such as a `clear` with a count of 0, doesn't settle the matter.
- **After a `dismiss`,** some or all of those reports may be gone, and those that are still listed may go at a restart. Send the same `dismiss` until it gets `ok`. That's safe, since no number is reused.

### Handhelds
A handheld connects, sends `{"type":"hello","driver":"ann"}`, and gets updates:

    {"type":"update","update":7,"stops":[{"id":"s2","address":"2 Oak St"}],"cancellations":[{"stop":"s1","cancellation":6}]}

Each has all the unfinished stops in driving order, and every cancellation that has no receipt yet. The handheld applies each update as it comes, even a repeat. Then it sends `{"type":"ack","update":7}`, and `{"type":"receipt","stop":"s1","cancellation":6}` for each cancellation, even of a stop that it never had. An ack isn't a receipt.

While an answer is missing, the update is sent again after 5 s, 10 s, 20 s, 40 s and then every minute, with any newer changes merged in. A large update gets longer: each wait is at least one second for each full 250 bytes of the update's line that was last sent, counting its LF, but never over a minute. So a line of 5,090 bytes waits 20 s, 20 s, 20 s, 40 s and then a minute. A handheld that has acked is sent any news at once.

Copies still queue on a link that takes longer than that wait to carry the line and bring back the ack, and a change then waits behind them. That takes a long stall, or one of these:
- **The link carries less than about 250 bytes a second,** and the line takes it over 5 s. The wait is in whole seconds, so a short line can need up to 300.
- **The line takes over a minute.** That's over 15,000 bytes at 250 bytes a second, or 24,000 at 400, which is about 190 stops with addresses of 100 bytes.

When a link drops, or after an `error`, the handheld connects again and reads only the new connection, on which the latest update is sent at once. The relay sends nothing while nothing is owed, so a handheld should use TCP keepalive to notice a dead link.

A handheld reports a stop as `delivered` or `failed`, with the latest update in which it saw the stop, and maybe a `note` of 1 to 200 bytes. It repeats the report unchanged until it's noted, and sends its reports before its receipts.

    {"type":"report","stop":"s2","update":7,"outcome":"failed","note":"gate locked"}
    {"type":"noted","stop":"s2","update":7,"outcome":"failed","result":"recorded"}

| Result | When |
|-|-|
| `unknown` | The stop isn't on that driver's record, or `update` isn't between the first that listed it and the latest sent. A name that's used again after its receipt is a new stop |
| `repeat` | The stop was already delivered, or this is a `failed` for a try that already failed |
| `recorded` | Otherwise, so `delivered` may follow `failed`. Only this changes anything |

A reported stop is finished. It keeps its place in `show`, but updates no longer list it, and it can't be moved or named in `before`. It leaves the record only by `cancel` or `clear`, and then the receipt. A stop that's being canceled can be reported too, and stays `canceling`. A report is neither an ack nor a receipt.

## What's proved
The proofs take the store's word that it saves and indexes rows correctly. They say what each change does, and when it may be made. It's only tested that the relay does carry out each message, and that its replies and updates say what these rules worked out. Nor is it proved that a change can be saved: one that the rules allow may still get `not_saved` or `try_later`.

Of one route's record (src/routes.stet), on which a stop is *planned* unless it's finished or being canceled:
- Every stop in an update is recorded as having gone out. Nothing but a receipt takes such a stop off the record, and nothing changes its address.
- A receipt removes a stop exactly when it names that stop's current cancellation, and that cancellation has been sent. A new cancellation's number is above that of every update so far, so an old receipt can't confirm it.
- A route refuses a change in exactly these cases, and is then left as it was:
  - `add`, if the stop is already planned, delivered or on the record at another address, or if it's new and the route has 1,000 stops.
  - `move`, if the stop isn't planned.
  - `add` or `move`, if `before` names a stop that isn't planned.
  - `cancel`, if the stop isn't on the record.
- An added or moved stop goes where it was asked for, and the other stops keep their order. A route never grows beyond 1,000 stops, counting those that are finished or being canceled.
- Canceling a stop that went out leaves a cancellation. Canceling one that didn't removes it.
- `clear` cancels exactly the stops that show as `delivered`, and counts them. Every other stop keeps its status and its place. With a count of 0, nothing changes.
- An update has exactly the planned stops, in their order, and exactly the unconfirmed cancellations. It lists no finished stop. However many changes it carries, they take one number, and a retry with nothing new keeps that number.
- A route is settled exactly when its latest update is acknowledged and listed just its planned stops, in their order, with no change since and no receipt missing.
- A report's result is as in the table above. A recorded one changes only its stop's outcome, and any other changes nothing. Nothing else gives a stop an outcome.
- No report counts for a stop if its update is from before that stop joined the record, so it can't finish a later stop with the same name. That leaves out stops that an older relay saved (see NOTES.md).

Of every change to the saved routes and reports, whatever code makes it (src/state.stet, src/saved_rules.stet, src/reports.stet and src/main.stet):
- A stop leaves a saved route only by the receipt for its cancellation, or by a cancel before it went out. A route's update numbers never go back, and a change touches one driver's route alone.
- A driver has a `waiting_since` exactly when their route isn't settled, and only an ack or a receipt starts that wait again.
- The search for silent drivers finds exactly those whose `waiting_since` is at least a given time ago, or over a minute in the future.
- A delivered stop stays delivered for as long as it's on the record.
- A recorded report is saved once, under the next number, in the change that finishes its stop. It has the handheld's outcome and note, the stop's address, and whether the stop was being canceled. No number is skipped or reused.
- A saved report is never altered, and is discarded only by a dispatcher's `dismiss` through its number or a later one. A dispatcher's change to a route, such as a `clear`, leaves the reports as they were.
- A `dismiss` changes no route, and discards nothing if its number hasn't been given yet.

Of the rules for timing (src/pacing.stet and src/silence.stet). It's only tested that the relay follows them, and gives them the right times:
- Whenever a route isn't settled, an update falls due: at once on a new connection, and otherwise within a minute of the last one. While an update has no ack, the next on that connection is due no sooner than 5 seconds after it. Nor is it due before a link of 300 bytes a second or more could have carried that update's line, unless that takes over a minute.
- The wait for a driver doesn't start again until their oldest unanswered update has both its ack and its receipts.

Of the connections (src/dispatchers.stet, src/handhelds.stet and src/main.stet):
- A dispatcher's change gets `ok` or `cleared` only after a save has succeeded. The same goes for each update or `noted` that a handheld is sent. The count, the update or the result comes from that save.
- A save keeps all that its change did to the route.
- A stop is added, moved, canceled or cleared only by a dispatcher's request of that kind, with the values in it, on the route that it names. Each such request makes at most one save.
- An ack, a receipt or a report is recorded only from a handheld's message of that kind, with the values in it. A handheld's connection changes just one driver's route. That it's the driver in its `hello` is only tested.

## What's only tested
- The exact retry times, when the wait for a driver does start again, and that a handheld ends up with the planned route, against a plain model over a link that loses and repeats messages and reconnects (src/model.tests).
- By running the whole program on a simulated network (src/main.tests): reading and writing the messages, what `show` reports, which refusal a request gets, sending an update when it falls due, telling watchers after `--silent-after`, even if the clock is set back, and that a stuck van holds up nobody.
- That a slow link gets a cancellation straight after its route, and the waits between copies of a large update (src/slow_links.tests).
- That `reports` lists each saved report once, in order and with its time, and that a `dismiss` leaves none of those that it names (src/reporting.tests).
- That a `clear` replies with its count, that its stops go once the handheld answers, and that dispatchers who clear at once count each stop once (src/clearing.tests).
- That idle vans add no work to any kind of message (src/idling.tests), and that 1,000 of them don't slow reports on the built relay (slow/idle.stet).
- That an older relay's data opens, with its reports' numbers, and which reports count for its stops (src/upgrade.tests).
- Which of a driver's connections is served, in every order of their hellos (src/links.tests).
- The limits on sizes, stalled lines and blocked writes (src/limits.tests).
- That what's owed, reported or cleared outlasts a shutdown, a crash, a power failure or a bad disk, and what can still be done on a full one (src/recovery.tests).
- That `show` is uncertain whenever a restart could make an answered change that it lacks, for each kind of change and wherever the disk fails, and when that ends (src/uncertain.tests).
- The built program, with 200 vans, the largest route, a restart and full memory (test/fleet.stet), and, for four shapes of route, that the stops that it accepts before its memory is full can all be delivered (test/memory.stet).
- That a relay which has been filled and emptied takes its stops again (test/room.stet), for five shapes of route and three ways of emptying them (slow/room.stet), and for four days of 250 vans (slow/days.stet).
- That routes still go out, and reports can be listed and dismissed, once reports have taken all the memory that they may (test/backlog.stet), even after a day's work (slow/backlog.stet).
- That a full route can be cleared, and so can the largest one while new stops are refused for lack of memory (test/clearing.stet).

`stet test --scripts` leaves out the scripts in slow/, which take minutes. Run one from an empty folder, as in `PROGRAM=$PROJECT/tmp/main PORT=7001 stet run $PROJECT/slow/days.stet`.

## What's checked at run time
Names, addresses and notes are checked for size as they're read. A route that's read from disk is checked for a repeated stop, for impossible update numbers, and for an outcome on a stop that never went out. Saving a report checks that no other has its number. The rules about changes are proved, so they aren't checked again.
