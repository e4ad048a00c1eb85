# Notes

## Open questions about the spec
None.

## Rules that must always hold
1. A bay is never given to two trucks at once.
2. A free bay goes to the longest-waiting truck that's connected and not paused, and doesn't stand idle while such a truck waits. While the disk keeps up, a bay that the board shows as free never stays so while it shows a truck online and waiting.
3. If I lose signal, or the server restarts, I keep my check-in time and hear any call that still stands. I only lose my place when I leave, the dispatcher removes me, or I've been through a bay.
4. Nobody is sent to a bay, and no truck's stay in one ends, until every sensor there has freshly reported it empty.
5. The dispatcher is told of every silent or disagreeing sensor.
6. A device can only speak for itself, and only a dispatcher can watch the line or remove another's truck.
7. My call never turns into LOADING while I'm disconnected, or while a sensor at my bay is silent. If I hung up before a vehicle came to my bay, that vehicle never costs me my call or my place while I'm away.
8. While my truck is paused it's never called, and never taken to have pulled in. No pause changes my ticket or check-in time.
9. Only I or a dispatcher can pause or resume my truck by a command, and only a dispatcher can end a dispatcher's pause. I can still leave the line, which costs my place unless a dispatcher restores it.
10. When my truck is restored, it has the ticket and check-in time that it last had, and no other truck has that ticket.
11. Only a dispatcher can restore a truck. It only gets back a call that its driver or the board could have seen.
12. Nothing that I sent on a replaced connection undoes what I've said on the new one.

## Other rules
- A called truck has pulled in only when every sensor of its bay freshly sees a vehicle and its device is connected, both at once. Until then its call just stands, and the bay goes to nobody else. It can pull in past the call's end.
- A truck isn't taken to have pulled in while a line from its device is unread or unanswered, since a hang-up may be behind it. So a device that floods the server without a break can stay called.
- A truck that's loading stays so if it loses signal, a sensor goes silent or the server restarts.
- BLOCKED is taken on trust, so a driver who has loaded can use it to keep their place.
- A call lapses only when its time is up and the bay is known to be empty. It counts as one missed call, which the dispatcher sees, and the truck is in its old place.
- Whether a call was ignored depends only on whether its truck counts as connected when it lapses. So a driver who reconnects just before then has ignored it, and one who hangs up just before hasn't.
- A truck that ignores its call is called again, unless that brings it to `--ignore-limit`. Neither BLOCKED nor a RESUME that ends no pause resets its count.
- Ignored calls are counted even with `--ignore-limit 0`. A restart with another limit pauses or resumes nobody, and the new limit applies from a truck's next ignored call.
- A pause never ends by itself, and there's no limit on how often a driver can pause or resume.
- The line isn't emptied overnight.
- If a truck loads without being taken to have pulled in, or the server was down for its whole visit, its call lapses and it's still in line. Its driver or the dispatcher takes it out.
- A truck's visit ends when its bay is empty again. To come back, it checks in at the end of the line, unless a dispatcher restores it.
- Where putting a truck back as it was would break a rule above, RESTORE is OK, and the truck waits in its old place with no missed call. That's when another truck has its bay (rule 1), or it was called and the bay isn't clear (rule 4) or is due to a connected truck (rule 2).
- A truck with no signal gets its announced call back if no connected truck is left waiting, since nobody is passed over.
- A truck that's restored to a call is shown as waiting until the server next looks at the sensors. The call is then made again, saved and announced like any other, or else dropped for good. A restart in between usually drops it, since the sensors start out silent. If it's no longer right once it's saved, it's announced only if it's right again at the next look.
- A truck that was loading is restored as loading whatever the sensors say, and even with no signal. If its bay is clear, that visit ends at once, and a second RESTORE makes it wait.
- An exit that an older build saved doesn't say whether its call was announced, so that call can be given back either way.
- A truck's latest exit is kept until it checks in or is restored, even if it's gone from the devices file.
- A truck counts as connected only through a driver's device. One that's gone from the devices file, or whose name is now a dispatcher's, is offline and keeps its place.
- Nobody can override a sensor. To retire a broken one, or to add or revoke any device, edit the devices file and restart.
- After a restart every sensor is silent until it reports. If a bay is gone from the file, a truck that was called to it waits again, and one that was loading there stays until it leaves or is removed.
- Alerts have no grace period, so sensors that notice a truck a moment apart raise a brief one. A dispatcher who connects sees the alerts that stand, and not those that have ended.
- The server looks at the sensors four times a second. A device is sent the latest state, so it may not hear of one that had already passed.
- Of several free bays, the first by name goes first, except that a restored call is to its own bay.
- A device has one connection: the last to open, of those that it has signed in on. An older one is refused, even if its HELLO arrives after the newer one has closed. A command that an older one had already begun is saved first, and the newer one's commands wait for it. Each dispatcher's screen needs its own name and token.
- A connection is closed after 10 s with no HELLO, or 60 s with no line. A sensor's is closed after `--stale-after`, counted at first from when it opened, even if the server was too busy to read it, and PING doesn't keep its report fresh. Hanging up doesn't withdraw a report.
- A line that isn't one of the device's commands, or is over 256 bytes, closes the connection.
- A call's end is a time on the server's clock, so setting that clock moves it. That doesn't affect the order of the line, or how fresh a report is.
- A call is saved before anyone hears of it. If by then it has ended, its bay isn't clear, its truck has hung up or has a LEAVE or REMOVE on its way to disk, or a truck that has waited longer has reconnected, resumed or been restored, the call is withdrawn unheard and doesn't count as missed. A restored call is withdrawn for want of signal only if a connected truck is waiting. Its time runs from before the save, so `--call-time` has to be longer than a save takes.
- After a crash, a saved call stands, whether or not anyone heard it. So does one whose withdrawal a shutdown couldn't save.
- The server needn't keep up while its disk takes seconds to save or is full, so long as no bay is freed early and nobody loses their place.
- A pull-in is judged before it's saved, and shown afterward. So on a slow disk, LOADING can appear after a hang-up or a silence that came during that save.
- BLOCKED counts only once it's saved. If it gets `try-later`, or waits behind the driver's own earlier command, a loading truck's visit can end first.
- PAUSE and RESUME count only once they're saved. Until then a truck that's being paused can still be called, miss its call or pull in, and one that's being resumed is still passed over.
- While a round of calls is being saved, the server doesn't follow trucks in or out of their bays. So on a very slow disk it can miss a whole visit, or a truck that pulls in after its call's end, and that truck stays in line. Alerts go on.
- While a device's own command is being saved, it's sent no news and counts as connected. So a driver can hear of a call late, or be called just after hanging up, and the call stands. A call that lapses meanwhile counts as ignored. But their truck isn't taken to have pulled in until that save is over. A dispatcher hears an alert late, or not at all if it has ended.
- Now and then the store stalls the whole server for a few syncs, which a slow disk makes noticeable. After a stall of a second or more, the server reads what has arrived before it calls anyone. A report that's read just after a stall counts as made just before it, so its sensor may be silent until it reports again. A stall also counts toward the 10 s for a HELLO.
- Nobody is called once a shutdown has begun. On a slow disk, it takes up to 10 s longer, to withdraw any call that wasn't announced.
- While the disk can't be written, nobody is called and no bay changes hands.
- The devices file may list 1,000 trucks and 1,000 sensors. A name, or each half of a sensor's, is up to 32 of a-z, 0-9 and `-`.
