# Reviews

## 2027-01-07, at 2fd9678 (after RESTORE)
Two bugs, both in RESTORE and both seen on the built server. Neither loses a place or gives a bay to two trucks.

Below, bay north has two sensors that report EMPTY, and dana is a dispatcher. A *slow disk* is the server run under

    strace --seccomp-bpf -f -o /dev/null -e trace=fsync,fdatasync -e inject=fsync,fdatasync:delay_enter=300ms

### Bug 1: after a RESTORE, a free bay can stand idle for the rest of the call, with trucks waiting
**Input,** on a slow disk:
1. Taco checks in, stays connected, and is called to north. Dana says `REMOVE taco`, and 0.6 s later `RESTORE taco`.
2. 0.15 s after her OK, someone walks past one sensor: it says `OCCUPIED`. 0.3 s later both sensors say `EMPTY`, and go on repeating that.
3. 1.5 s later, pho checks in. Everyone keeps sending PING.

**Right answer:** taco is called to north within a second or so of the bay's being clear again, with its old call or a new one. A free bay doesn't stand idle while a connected truck waits (SPEC.md, and rule 2 of NOTES.md).

**What it did:** nobody was called for 298 s, until the old call's end. All that time the board had `BAY north free`, both trucks `online` and `waiting`, and no alert. Taco was WAITING in place 1, and pho in place 2.

It happened with each delay from 0.05 to 0.25 s in step 2. With `CHECKIN` in place of RESTORE, taco was called in all 12 runs. An ordinary disk only makes it rarer: with one sensor, and a 0.1 s `OCCUPIED` aimed at the moment when the restored call is saved, three servers out of three did it within six tries.

### Bug 2: RESTORE gives a waiting truck a call that had been withdrawn unheard
**Input,** on a slow disk, with `--call-time 10s`:
1. Taco checks in while the sensors are silent. Half a second after its OK, both say `EMPTY`.
2. 0.25 s later, while its call is being saved, taco hangs up and dana says `REMOVE taco`. Taco has only ever been shown as waiting, to its driver and on the board.
3. 2 s later, dana says `RESTORE taco`. 1.5 s after that, pho checks in and stays connected.

**Right answer:** taco is back just as it was: waiting, offline, with 0 missed calls. Pho is called at once. NOTES.md says that a call whose truck hangs up during its save "is withdrawn unheard and doesn't count as missed", and a new call is only for a connected truck.

**What it did:** the board had taco `offline 0 called north`. Pho stayed WAITING at the empty bay, which was taco's until that call lapsed, and then taco had 1 missed call. With the default call time, that's up to five minutes. It happened with each delay from 0.2 to 0.35 s in step 2.

### For the owner to decide
README.md or NOTES.md names each of these gaps. I reproduced them, and each could hurt someone.
- **Undoing the removal of a called truck seldom gives its call back in a busy line.** The next truck has the bay within a quarter of a second, and keeps it. The call is also dropped if a sensor is silent or sees a vehicle, or if RESTORE comes after a restart and before the sensors' reports. The answer is OK all the same. If the vehicle was the truck itself, it's called again once it has loaded and driven off.
- **A truck with no signal can be restored to its call,** if nobody is waiting just then. One that checks in a second later waits out that call. That's so even for a truck that's gone from the devices file, and can never connect.
- **A truck that was loading is restored as loading, whatever is in the bay.** If the bay is clear, RESTORE says OK and the truck is OUT again at once. And if taco was removed while loading and drove off, and pho was then removed while loading there, restoring both in that order has taco loading and pho waiting. When pho drives off, taco goes OUT and pho is called again.
- **A stranger in the bay still costs a connected driver their place,** as does one whose BLOCKED gets `try-later`. RESTORE mends both, unless the driver does the natural thing on seeing OUT, and checks in again.
- **A truck that loads with no signal stays in line,** and gets a missed call.
- **A call that nobody heard stands after a crash,** and holds the bay for a driver who may not be back.
- **A driver can escape a dispatcher's pause** by LEAVE and CHECKIN, at the cost of their place.

### What else I tried, and found right
- The ticket's seven cases or close variants, REMOVE and RESTORE sent together, and two dispatchers who restore one truck at once (200 times, with one OK each time).
- RESTORE from a driver, a sensor and a stranger. Odd names, tabs, CRLF, NUL, lines of 256 and 257 bytes, and lines that are split or cut short. Huge values of each numeric option.
- 1,000 trucks called to 1,000 bays, removed, restored in reverse and kept through a kill. Each got its own call back. A command took 11 ms at that size.
- A second server on the same data, data behind a link, and a journal cut short at four places. A torn last line is dropped with a warning, and deeper cuts are refused.
- Replacing the data folder under a running server. It logs that and says `try-later`, though one command sent straight after the swap got OK and wasn't in the new folder.

I didn't try TLS, or setting the clock.

## 2027-01-07, at 6a6c3b6 (a second look at the same code)
Three more bugs, all seen on the built server, and all rare. They're numbered on from the two above, which are still open. The bay, dana and the slow disk are as above.

### Bug 3: a van can still cost a driver their place after they've hung up
**Input,** on a slow disk, with 200 other trucks connected and in line (mine were paused):
1. Taco checks in, and hears its call to north.
2. 0.2 s later, another driver says `RESUME`, which takes 0.3 s to save.
3. 0.03 s after that, taco sends `CHECKIN` three times in one write. It closes its connection 0.03 s later, with no answer yet.
4. 0.06 s after the hang-up, a van pulls in: both sensors say `OCCUPIED`. About 1.5 s later, both say `EMPTY`.
5. Taco reconnects, long before its call's end.

**Right answer:** taco hears the same call. It was never connected while the van was there, and rule 7 of NOTES.md says "My call never turns into LOADING while I'm disconnected". Rule 3 says that it keeps its place. This isn't the minute after a lost signal, since the connection was closed. Nor is it a LOADING that's shown late, since the van came after the hang-up.

**What it did:** the board had taco `offline 0 loading north`, and taco heard `OUT` when it reconnected.

It depends on timing. With step 2's delay drawn from 0.194 to 0.203 s:

| Taco's lines in step 3 | 30 other trucks | 200 | 900 |
|-|-|-|-|
| `CHECKIN` three times | 0 of 122 | 23 of 124 | 47 of 125 |
| `CHECKIN`, `PING`, `PING` | 0 of 121 | 10 of 122 | 56 of 127 |
| One `CHECKIN` | 0 of 120 | 0 of 122 | 0 of 120 |

With no aiming, `CHECKIN` and three `PING`s did it twice in about 580 tries, with 200 trucks.

### Bug 4: a connection that has been replaced can still remove a truck, and so undo a RESTORE
**Input,** on an ordinary disk, with the sensors silent, and taco and 600 other trucks waiting. The others' names have 32 characters, so the board is 51 KB.
1. Dana connects over a link that has stalled. I used a socket with `SO_RCVBUF` 2048 and `TCP_MAXSEG` 1400, and didn't read it. She sends `HELLO` and `REMOVE taco` in one write. Taco stays WAITING.
2. A second later, she signs in on a new connection. She says `REMOVE taco`, and then `RESTORE taco`. Both get OK, and taco is WAITING.
3. 30 s later, the first link recovers: its socket is read.

**Right answer:** the first connection gets `BYE replaced`, and taco stays in line. NOTES.md says that a device has one connection, the last to open, and dana's last word was RESTORE.

**What it did:** it ran the first connection's REMOVE, 30 s after that connection had been replaced, and taco went `OUT`. In the same way, an old `PAUSE taco` undid a later `RESUME taco`.

It also happened with 900 short names, but not with a board of 40 KB or of 84 KB.

### Bug 5: a bay goes to a truck that can't connect, if a dispatcher now has its name
**Input:**
1. The truck sam checks in, and then pho, while the sensors are silent.
2. Stop the server, change sam's role in the devices file from 1 to 3, and start it again.
3. The dispatcher sam and pho connect, and both sensors say `EMPTY`.

**Right answer:** pho is called, and the truck sam is `offline`, as any truck that's gone from the file is. A free bay goes to the longest-waiting *connected* truck (SPEC.md), and no driver's device can connect as sam.

**What it did:** the board had `TRUCK sam … online 0 called north`. Pho waited out two whole calls at the empty bay, until sam was paused for `missed`. With the default call time, that's ten minutes.

### More for the owner to decide
NOTES.md names each of these gaps, and the first review doesn't list them. I reproduced them all.
- **A sensor that has hung up is believed for 30 s more, with no alert that it's gone.** One said `OCCUPIED` and dropped off. 20 s later someone walked past the other, and the called truck was LOADING. It was OUT once both said `EMPTY`. A truck was also called to a bay 25 s after both its sensors had hung up.
- **The first driver in line can keep an empty bay for as long as they like.** `BLOCKED north`, or `PAUSE` and `RESUME`, just before the call's end gets them a whole new call, even though every sensor says empty. After ten turns of that, pho was still waiting, and the board had 0 missed calls, so `--ignore-limit` never applies.
- **Setting the clock back stretches every standing call by as much.** After a step of an hour, an offline truck still held an empty bay 50 minutes later. A call that's made while the clock is a year fast stands for a year, unless a command ends it. A step forward ends calls at once, and they count as ignored. I saw these in a simulated scene.
- **A call that ran out while the server was down counts as ignored,** if the driver is back before the sensors. They hear a call that has already ended, and with `--ignore-limit 1` they're paused a quarter of a second later.
- **A truck that loads while the disk is full is called again afterward,** with a missed call. The board showed nothing amiss meanwhile.

### What else I tried, and found right
- TLS: calls, each of `BYE quiet`, `replaced` and `shutdown`, and 1,000 trucks and 1,000 sensors connecting at once under Linux's default limit on files. A killed TLS helper is restarted, and open connections go on.
- With and without TLS: strangers who send nothing or trickle bytes, 4,300 of them from one address, half a line from a device, the 60 s timeout while news is arriving, a server stopped for 65 s, and a sensor's last report followed at once by a close or a reset.
- Devices files with a repeated token or name, CRLF, a BOM, hashed, long and non-ASCII tokens, and nothing at all.
- Syncs and writes that fail with EIO or ENOSPC, and then work again. A repeated or refused command isn't answered until the save that it depends on is done. Each file of the data folder deleted, emptied or with a bit flipped: the line opened whole, or was refused.
- Going back to the builds from before pauses and before RESTORE, and then forward again. Each opened the line whole, or refused it and left it intact.
- 1,000 trucks, 250 bays and 20 dispatchers, with one device flooding PING, CHECKIN, EMPTY, or PAUSE and RESUME. A visit still went through in about half a second. A first truck that keeps pausing and resuming, or reconnecting, didn't keep the others from the spare bays.

## 2027-01-07, since those reviews
Bugs 1 to 5 are fixed, and each has tests. The owner has accepted the twelve gaps, which README.md lists under Limits.
