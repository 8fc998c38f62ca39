# Reviews

## 2027-01-06, of commit f347197
One bug was found. Everything here was seen on the built program.

### Bug: a relay that has been emptied still refuses new stops for lack of memory
**Input.** Start a fresh relay with `STET_MEMORY=32MiB`.
1. Add s0 to s139, with addresses of 40 bytes, for each of 300 drivers. All 42,000 get `ok`.
2. For each driver in turn, connect a handheld, report every stop `delivered`, `dismiss` those reports, `clear` the route, and answer each update in full. Leave the handheld connected.
3. Close all the handhelds' connections, and wait 10 seconds. Every route is now empty, and `reports` lists nothing.
4. Add the same stops again, as the next day's routes.

**The right answer** is `ok`. The ticket has `clear` make way for tomorrow's routes, and NOTES.md refuses new stops only "once the data takes a quarter of the memory limit". Here the data is 300 empty routes, and no van is connected. NOTES.md does say that memory "comes back slowly as stops are removed", but every stop has been removed, so dispatchers have nothing left to do about it.

**What it did.** The very first `add` got `not_saved`, as did the rest of that driver's 140, and again two minutes later. In a similar run, with the vans left connected, it still refused after five minutes. After a restart on the same data, all 42,000 got `ok`.

The first day needn't come near the limit. These runs added each day's routes until one was refused:

| `STET_MEMORY` | Drivers | Accepted on day 1 | On day 2 | On day 3 |
|-|-|-|-|-|
| 32MiB | 300 | all 42,000 | 0 | not tried |
| 32MiB | 250 | all 35,000 | 75 | 979 |
| 32MiB | 150 | all 21,000 | 14,278 | 10,632 |
| 64MiB | 500 | all 70,000 | 38,331 | 39,479 |

It didn't show with plenty of memory: in six days of 100 drivers with 128MiB, or two of 400 drivers with no limit set.

### For the owner to decide
These aren't counted as bugs, but each could hurt a user. README.md or NOTES.md names the first three.
- **A clear while the van is out of reach frees nothing.** Ann delivered s1 and disconnected. `clear` got 1, but s1 stayed `canceling`, adding it at a new address got `already_delivered`, and she became silent. This is the open question in NOTES.md.
- **A replacement handheld that never answers isn't reported.** Bob's route was settled, and a second connection took over and acked nothing. `show` still said `acknowledged` and settled, and no watcher was told, though he may have had no route.
- **Anyone who can reach the handhelds' port can be any driver.** A new connection that said it was bob took over from his, and returned the receipt for a cancellation. The stop left the record, and a later report of its delivery got `unknown`.
- **The limit on open files caps the fleet.** With a hard limit of 1,024, the 353rd van's connection was closed with no message. The log says what to raise, but README.md doesn't mention it.
- **A data file that's cut short after a crash opens with confirmed changes missing.** After 50 confirmed stops and a SIGKILL, state.1 was cut to 10,000 bytes. The relay started with 25 stops, and logged only that it removed an incomplete line. After a clean stop, the same cut is refused with exit code 4.
- **Swapping the data folder under a running relay isn't noticed at once.** The folder was renamed, and a copy put in its place. Another 16 stops got `ok` before the rest got `not_saved`. Those 16 were only in the renamed folder.

### What else was tried, and held
- 24,000 random steps by four drivers at once, against a separate model of the documented rules, with late, repeated and premature answers, reused names, and 40 restarts by SIGKILL, SIGTERM or SIGINT between rounds. Every reply, update and status matched, as did the 1,600 reports.
- Malformed and odd messages: repeated and unknown fields, bad UTF-8, control characters, extreme numbers, lines of 8,192 and 8,193 bytes, a byte at a time, and 300 requests followed by junk or a half close.
- The largest route, with nearly every character escaped, added, sent, reported, cleared, killed and then confirmed.
- 400 vans and 400 dispatchers at once, with 140 stops each.
- Vans that never answer, only ack, stall partway through a line or stop reading. Retries and notices of silence came on time, nobody else was held up, and a shutdown with a blocked write took under 4 seconds.
- Each data file emptied, removed or with a bit flipped, the folder removed while in use, and a second relay on the same data through a link.

Not tried: a full disk, a clock that's set back, and an older relay's data, whose gap the owner has already accepted.
