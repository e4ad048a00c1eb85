# Notes

## Open questions about the spec
None.

## Rules that must always hold
1. A bay is never given to two trucks at once.
2. A free bay goes to the longest-waiting truck that's connected and not paused, and doesn't stand idle while such a truck waits. While the disk keeps up, a bay that the board shows as free never stays so while it shows a truck online and waiting.
3. If I lose signal, or the server restarts, I keep my check-in time and hear any call that still stands. I only lose my place when I leave, the dispatcher removes me, or I've been through a bay.
4. Nobody is sent to a bay, and no truck's stay in one ends, until every sensor there has freshly reported it empty.
5. The dispatcher is told of every silent or disagreeing sensor.
6. A device can only speak for itself, and only a dispatcher can watch the line or remove another's truck.
7. My call never turns into LOADING while I'm disconnected, or while a sensor at my bay is silent. If I hung up before a vehicle came to my bay, that vehicle never costs me my call or my place while I'm away.
8. While my truck is paused it's never called, and never taken to have pulled in. No pause changes my ticket or check-in time.
9. Only I or a dispatcher can pause or resume my truck by a command, and only a dispatcher can end a dispatcher's pause. I can still leave the line, which costs my place unless a dispatcher restores it.
10. When my truck is restored, it has the ticket and check-in time that it last had, and no other truck has that ticket.
11. Only a dispatcher can restore a truck. It only gets back a call that its driver or the board could have seen.
12. Nothing that I sent on a replaced connection undoes what I've said on the new one.

## Other rules
**The line**
- The line isn't emptied overnight.
- Of several free bays, the first by name goes first, except that a restored call is to its own bay.
- A pause never ends by itself, and there's no limit on how often a driver can pause or resume.
- Ignored calls are counted even with `--ignore-limit 0`. A restart with another limit pauses or resumes nobody, and the new limit applies from a truck's next ignored call.
- A restored call gets its chance at the next round. If that drops it, as a restart in between usually does, it's gone for good. If it's made but is no longer right once it's saved, it's announced only if it's right again at the round after.

**Connections**
- A device has one connection: the last to open, of those that it has signed in on. An older one is refused, even if its HELLO arrives after the newer one has closed. A command that an older one had already begun is saved first, and the newer one's commands wait for it.
- A connection is closed after 10 s with no HELLO, or 60 s with no line. A sensor's is closed after `--stale-after`, counted at first from when it opened, even if the server was too busy to read it. PING doesn't keep a report fresh.
- A line that isn't one of the device's commands, or is over 256 bytes, closes the connection.
- A device that floods the server without a break can stay called, since its truck doesn't pull in while it has a line unread or unanswered.
- A device is sent the latest state, so it may not hear of one that had already passed. A dispatcher who connects sees only the alerts that stand.
- Alerts have no grace period, so sensors that notice a truck a moment apart raise a brief one.

**Restarts**
- After a restart every sensor is silent until it reports.
- If a bay is gone from the devices file, a truck that was called to it waits again, and one that was loading there stays until it leaves or is removed.
- A truck that's gone from the devices file, or whose name is now a dispatcher's, is offline. It keeps its place, or its exit if it's out.
- On a slow disk, a shutdown takes up to 10 s longer, to withdraw any unannounced call. If it can't save that, the call stands.

**A slow or full disk**
- The server needn't keep up while its disk takes seconds to save or is full, so long as no bay is freed early and nobody loses their place. While the disk can't be written, nobody is called and no bay changes hands.
- A change counts only once it's saved, and the morning goes on meanwhile:
  - During a command's save, a truck that's being paused can still be called, miss its call or pull in, one that's being resumed is still passed over, and a visit can end before its BLOCKED counts.
  - During its own command's save, a device is sent no news and counts as connected, though its truck doesn't pull in. So a driver can hear of a call late, be called just after hanging up, or be counted as ignoring a call. A dispatcher hears an alert late, or not at all if it has ended.
  - During a round's save, alerts go on, but trucks aren't followed in or out of their bays. So a whole visit can be missed, or a pull-in after the call's end, and that truck stays in line. A pull-in that the round had already judged is shown afterward, even if the driver has hung up or a sensor has gone silent since.
  - A call's time runs from before its save, so `--call-time` has to be longer than a save takes. One that fails the check before it's announced is withdrawn, and doesn't count as missed.
- Now and then the store stalls the whole server for a few syncs. After a stall of a second or more, the server reads what has arrived before it calls anyone. A report that's read just after a stall counts as made just before it, so its sensor may be silent until it reports again. A stall also counts toward the 10 s for a HELLO.
