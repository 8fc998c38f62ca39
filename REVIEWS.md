# Reviews

## 2027-01-06, of commit f347197
One bug was found. Everything here was seen on the built program.

### Bug: a relay that has been emptied still refuses new stops for lack of memory
**Input.** Start a fresh relay with `STET_MEMORY=32MiB`.
1. Add s0 to s139, with addresses of 40 bytes, for each of 300 drivers. All 42,000 get `ok`.
2. For each driver in turn, connect a handheld, report every stop `delivered`, `dismiss` those reports, `clear` the route, and answer each update in full. Leave the handheld connected.
3. Close all the handhelds' connections, and wait 10 seconds. Every route is now empty, and `reports` lists nothing.
4. Add the same stops again, as the next day's routes.

**The right answer** is `ok`. The ticket has `clear` make way for tomorrow's routes, and NOTES.md refuses new stops only "once the data takes a quarter of the memory limit". Here the data is 300 empty routes, and no van is connected. NOTES.md does say that memory "comes back slowly as stops are removed", but every stop has been removed, so dispatchers have nothing left to do about it.

**What it did.** The very first `add` got `not_saved`, as did the rest of that driver's 140, and again two minutes later. In a similar run, with the vans left connected, it still refused after five minutes. After a restart on the same data, all 42,000 got `ok`.

The first day needn't come near the limit. These runs added each day's routes until one was refused:

| `STET_MEMORY` | Drivers | Accepted on day 1 | On day 2 | On day 3 |
|-|-|-|-|-|
| 32MiB | 300 | all 42,000 | 0 | not tried |
| 32MiB | 250 | all 35,000 | 75 | 979 |
| 32MiB | 150 | all 21,000 | 14,278 | 10,632 |
| 64MiB | 500 | all 70,000 | 38,331 | 39,479 |

It didn't show with plenty of memory: in six days of 100 drivers with 128MiB, or two of 400 drivers with no limit set.

### For the owner to decide
These aren't counted as bugs, but each could hurt a user. README.md or NOTES.md names the first three.
- **A clear while the van is out of reach frees nothing.** Ann delivered s1 and disconnected. `clear` got 1, but s1 stayed `canceling`, adding it at a new address got `already_delivered`, and she became silent. This is the open question in NOTES.md.
- **A replacement handheld that never answers isn't reported.** Bob's route was settled, and a second connection took over and acked nothing. `show` still said `acknowledged` and settled, and no watcher was told, though he may have had no route.
- **Anyone who can reach the handhelds' port can be any driver.** A new connection that said it was bob took over from his, and returned the receipt for a cancellation. The stop left the record, and a later report of its delivery got `unknown`.
- **The limit on open files caps the fleet.** With a hard limit of 1,024, the 353rd van's connection was closed with no message. The log says what to raise, but README.md doesn't mention it.
- **A data file that's cut short after a crash opens with confirmed changes missing.** After 50 confirmed stops and a SIGKILL, state.1 was cut to 10,000 bytes. The relay started with 25 stops, and logged only that it removed an incomplete line. After a clean stop, the same cut is refused with exit code 4.
- **Swapping the data folder under a running relay isn't noticed at once.** The folder was renamed, and a copy put in its place. Another 16 stops got `ok` before the rest got `not_saved`. Those 16 were only in the renamed folder.

### What else was tried, and held
- 24,000 random steps by four drivers at once, against a separate model of the documented rules, with late, repeated and premature answers, reused names, and 40 restarts by SIGKILL, SIGTERM or SIGINT between rounds. Every reply, update and status matched, as did the 1,600 reports.
- Malformed and odd messages: repeated and unknown fields, bad UTF-8, control characters, extreme numbers, lines of 8,192 and 8,193 bytes, a byte at a time, and 300 requests followed by junk or a half close.
- The largest route, with nearly every character escaped, added, sent, reported, cleared, killed and then confirmed.
- 400 vans and 400 dispatchers at once, with 140 stops each.
- Vans that never answer, only ack, stall partway through a line or stop reading. Retries and notices of silence came on time, nobody else was held up, and a shutdown with a blocked write took under 4 seconds.
- Each data file emptied, removed or with a bit flipped, the folder removed while in use, and a second relay on the same data through a link.

Not tried: a full disk, a clock that's set back, and an older relay's data, whose gap the owner has already accepted.

## 2027-01-07, of commit 788aef6
A second review of the same code, which looked where the first didn't. Two more bugs were found, both on the built program. The bug and the questions above are still open.

### Bug: each report takes longer for every van that's connected, even an idle one
**Input.** Start a fresh relay, with no memory limit set.
1. Add s0 to s139, with addresses of 40 bytes, for each of 400 drivers.
2. Connect each driver's handheld, ack its update, and leave it connected. Every route is now settled.
3. For 60 of those vans, one after another, report all 140 stops `delivered`, read the `noted` replies, and ack any updates. The other vans send nothing, and are sent nothing.

**The right answer** is 8,400 `recorded` in a few seconds. The same reports take 2.9 seconds if only the van that's reporting is connected. A report changes one driver's route, and SPEC.md has the relay serve "many drivers' handhelds at once", which stay connected to get their updates.

**What it did.** All were `recorded`, but they took 133 seconds, with a core busy throughout. Meanwhile a dispatcher's `add` typically took 22 ms, and not 0.6 ms.

The time grows with the fleet. Here one van sent 140 reports, and then a dispatcher 140 adds, each waiting for its reply:

| Idle vans, with 140 stops each | The reports | The adds |
|-|-|-|
| 0 | 0.07 s | 0.08 s |
| 100 | 0.45 s | 0.07 s |
| 400 | 2.1 s | 0.07 s |
| 1,000 | 5.6 s | 0.14 s |
| 2,000 | 10.8 s | 0.15 s |
| 4,000 | 20.4 s | 0.29 s |

With 2,000 vans reporting at the pace of an eight-hour day, under 10 reports a second in all, the relay used 74% of a core. It hardly shows when the whole fleet reports at once: 400 vans' 56,000 reports then took 31 seconds.

### Bug: after `maybe_saved`, `show` can say that a change wasn't made, and a restart then makes it
This takes a failing disk, so it's much rarer.

**Input.**
1. Add s1 for ann, and have her handheld ack it.
2. Make the disk refuse both to sync and to truncate, as one may after an I/O error: `strace -f -o /dev/null -e inject=fdatasync,fsync,ftruncate:error=EIO -p PID`.
3. `cancel` s1, which gets `maybe_saved`, and then `show` ann's route.
4. Stop the relay with SIGTERM, start it on a working disk, and connect ann again.

**The right answer** is that `show` says the same in steps 3 and 4, or doesn't claim to know in step 3. README.md says "After `maybe_saved`, `show` tells what happened", and warns of a change that's made later only where there was no reply.

**What it did.** In step 3, `show` had s1 `acknowledged` and the route settled, and still did 30 seconds later. The relay exited with 0. After the restart s1 was `canceling`, and ann was sent the cancellation, of a stop that the dispatcher had been shown was still hers. That happened in three runs of three. An `add` came back in the same way, after SIGTERM or SIGKILL. It didn't happen if only the syncs failed, or if the disk recovered while the relay was running.

### For the owner to decide
- **On a slow link, a change waits behind copies of an update that the van already has.** NOTES.md names queued retries only for a stalled link. A van read steadily at 400 bytes a second, and answered everything, so its 140 stops took 44 seconds. A stop that was canceled as they arrived stayed on the handheld for another 178 seconds, while three more copies of the old route came first. With 1,000 long addresses at 4,000 bytes a second, it was 264 seconds.

### What else was tried, and held
- 60 stops by SIGKILL, SIGTERM, SIGINT or SIGHUP while 16 drivers' stops were being added, reported and cleared, with names holding NUL, newlines, quotes and lookalike Unicode. No confirmed stop or clear was lost, and the 108,353 reports were each listed once, with no gaps.
- Data written by the relay of commit a70b985, from before reports, with up to 943 routes, after a crash or a clean stop, and with its memory full. Each route showed as before, and could be sent, reported and cleared. The older relay then refused the data, with exit code 4.
- A full disk, played by failing the relay's writes with ENOSPC and by a limit on file size, and starting on one. Also failed syncs, and read-only errors. No confirmed change was lost, none that got `not_saved` appeared, and saving resumed once the fault was lifted.
- The relay's own view of the clock set back 30 seconds and an hour, and forward a year and back. Silent drivers were listed as NOTES.md says.
- Connections that were always partway through a line for over a minute, or split a line after a long quiet, text that resembles HTTP or TLS, and a dispatcher's reply fed to the handhelds' port.
- With 32MiB: 40,000 handheld connections in turn, the largest page of reports, and 20 dispatchers who asked for such pages and never read them. Some of those were dropped, and a new dispatcher and van were still served.
- Restarts with 4,020 routes of 140 stops, and with 60 full ones, each in under a second. Odd values of `--data` and `--silent-after`, and a port in use.

Not tried: a file system that's really full, and a real power failure.
