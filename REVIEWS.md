# Reviews

## 2027-01-07, at 2fd9678 (after RESTORE)
Two bugs, both in RESTORE and both seen on the built server. Neither loses a place or gives a bay to two trucks.

Below, bay north has two sensors that report EMPTY, and dana is a dispatcher. A *slow disk* is the server run under

    strace --seccomp-bpf -f -o /dev/null -e trace=fsync,fdatasync -e inject=fsync,fdatasync:delay_enter=300ms

### Bug 1: after a RESTORE, a free bay can stand idle for the rest of the call, with trucks waiting
**Input,** on a slow disk:
1. Taco checks in, stays connected, and is called to north. Dana says `REMOVE taco`, and 0.6 s later `RESTORE taco`.
2. 0.15 s after her OK, someone walks past one sensor: it says `OCCUPIED`. 0.3 s later both sensors say `EMPTY`, and go on repeating that.
3. 1.5 s later, pho checks in. Everyone keeps sending PING.

**Right answer:** taco is called to north within a second or so of the bay's being clear again, with its old call or a new one. A free bay doesn't stand idle while a connected truck waits (SPEC.md, and rule 2 of NOTES.md).

**What it did:** nobody was called for 298 s, until the old call's end. All that time the board had `BAY north free`, both trucks `online` and `waiting`, and no alert. Taco was WAITING in place 1, and pho in place 2.

It happened with each delay from 0.05 to 0.25 s in step 2. With `CHECKIN` in place of RESTORE, taco was called in all 12 runs. An ordinary disk only makes it rarer: with one sensor, and a 0.1 s `OCCUPIED` aimed at the moment when the restored call is saved, three servers out of three did it within six tries.

### Bug 2: RESTORE gives a waiting truck a call that had been withdrawn unheard
**Input,** on a slow disk, with `--call-time 10s`:
1. Taco checks in while the sensors are silent. Half a second after its OK, both say `EMPTY`.
2. 0.25 s later, while its call is being saved, taco hangs up and dana says `REMOVE taco`. Taco has only ever been shown as waiting, to its driver and on the board.
3. 2 s later, dana says `RESTORE taco`. 1.5 s after that, pho checks in and stays connected.

**Right answer:** taco is back just as it was: waiting, offline, with 0 missed calls. Pho is called at once. NOTES.md says that a call whose truck hangs up during its save "is withdrawn unheard and doesn't count as missed", and a new call is only for a connected truck.

**What it did:** the board had taco `offline 0 called north`. Pho stayed WAITING at the empty bay, which was taco's until that call lapsed, and then taco had 1 missed call. With the default call time, that's up to five minutes. It happened with each delay from 0.2 to 0.35 s in step 2.

### For the owner to decide
README.md or NOTES.md names each of these gaps. I reproduced them, and each could hurt someone.
- **Undoing the removal of a called truck seldom gives its call back in a busy line.** The next truck has the bay within a quarter of a second, and keeps it. The call is also dropped if a sensor is silent or sees a vehicle, or if RESTORE comes after a restart and before the sensors' reports. The answer is OK all the same. If the vehicle was the truck itself, it's called again once it has loaded and driven off.
- **A truck with no signal can be restored to its call,** if nobody is waiting just then. One that checks in a second later waits out that call. That's so even for a truck that's gone from the devices file, and can never connect.
- **A truck that was loading is restored as loading, whatever is in the bay.** If the bay is clear, RESTORE says OK and the truck is OUT again at once. And if taco was removed while loading and drove off, and pho was then removed while loading there, restoring both in that order has taco loading and pho waiting. When pho drives off, taco goes OUT and pho is called again.
- **A stranger in the bay still costs a connected driver their place,** as does one whose BLOCKED gets `try-later`. RESTORE mends both, unless the driver does the natural thing on seeing OUT, and checks in again.
- **A truck that loads with no signal stays in line,** and gets a missed call.
- **A call that nobody heard stands after a crash,** and holds the bay for a driver who may not be back.
- **A driver can escape a dispatcher's pause** by LEAVE and CHECKIN, at the cost of their place.

### What else I tried, and found right
- The ticket's seven cases or close variants, REMOVE and RESTORE sent together, and two dispatchers who restore one truck at once (200 times, with one OK each time).
- RESTORE from a driver, a sensor and a stranger. Odd names, tabs, CRLF, NUL, lines of 256 and 257 bytes, and lines that are split or cut short. Huge values of each numeric option.
- 1,000 trucks called to 1,000 bays, removed, restored in reverse and kept through a kill. Each got its own call back. A command took 11 ms at that size.
- A second server on the same data, data behind a link, and a journal cut short at four places. A torn last line is dropped with a warning, and deeper cuts are refused.
- Replacing the data folder under a running server. It logs that and says `try-later`, though one command sent straight after the swap got OK and wasn't in the new folder.

I didn't try TLS, or setting the clock.
