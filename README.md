# Commissary pickup call queue

Food trucks line up each morning at a commissary, the shared kitchen where they collect supplies. This server keeps that line, and calls each truck to a loading bay when one is free. Drivers keep their places if they lose signal or the server restarts, and a bay is only given out when all of its sensors agree that it's empty.

Three kinds of device connect to it over TCP. A driver's device checks a truck in and is told where to go. A sensor says whether it sees a vehicle in its bay. A dispatcher watches a board of the trucks and bays, and can remove, restore or pause a truck.

## How a morning goes
1. A driver checks in, and their truck waits at the end of the line.
2. A bay is *clear* when every sensor there has freshly reported it empty. If no truck has that bay, the connected truck that has waited longest is called to it.
3. The truck is loading once every sensor there freshly sees a vehicle while its device is connected. Until then its call stands, and the bay goes to nobody else. A truck that's loading stays so if it loses signal, a sensor goes silent or the server restarts.
4. When the bay is clear again, the visit is over and the truck is out of line. To come back, it checks in again.

A call *lapses* when its time is up and its bay is clear, so a truck can still pull in past the call's end if the bay wasn't clear by then. A lapse counts as one missed call, and the truck keeps its place. A sensor that's silent or disagrees holds its bay, and the dispatcher gets an alert. NOTES.md has the rules that must always hold, and the finer ones that this page leaves out.

## Running it
`stet build` writes the server to tmp/main, beside a stet-tls file that has to be copied along with it.

The server needs a file of devices. Each line has a name, a role (1 for a truck, 2 for a sensor, 3 for a dispatcher) and a secret token. A sensor is named BAY/SENSOR, and that's how the server learns its bays. These commands make a file with two trucks, one bay and a dispatcher, and start the server:

    stet build
    for device in "taco 1" "pho 1" "north/floor 2" "north/beam 2" "dana 3"; do
      echo "$device $(openssl rand -hex 16)"
    done > devices
    tmp/main --listen 127.0.0.1:7000 --devices devices

Open bash in a second terminal, in the same folder, and paste all of this at once, since the server hangs up on a device that stays quiet. It plays one truck's visit:

    hello() { echo "HELLO $(awk -v name="$1" '$1 == name { print $3 }' devices)"; }
    hear() { while read -r -t 1 line; do echo "$1: $line"; done; }
    report() { echo "$1" >&3; echo "$1" >&4; }
    server=/dev/tcp/127.0.0.1/7000
    exec 3<>$server 4<>$server 5<>$server 6<>$server
    hello north/floor >&3; hello north/beam >&4; hello taco >&5
    echo CHECKIN >&5; hear taco <&5  # Taco checks in, and waits.
    report EMPTY; hear taco <&5      # The bay is clear, so taco is called.
    hello dana >&6; hear dana <&6    # The dispatcher looks at the board.
    report OCCUPIED; hear taco <&5   # Taco pulls in.
    report EMPTY; hear taco <&5      # Taco drives off.

On a new server, it prints the following, though your times will differ:

    taco: OK truck taco
    taco: OUT
    taco: OK
    taco: WAITING 2027-01-07T06:00:00.120Z 1
    taco: CALLED 2027-01-07T06:00:00.120Z north 2027-01-07T06:05:01.250Z
    dana: OK dispatcher dana
    dana: TRUCK taco 1 2027-01-07T06:00:00.120Z online 0 called north 2027-01-07T06:05:01.250Z
    dana: BAY north called taco
    taco: LOADING 2027-01-07T06:00:00.120Z north
    taco: OUT

Stop the server with Ctrl-C. The line is saved in the folder `data`, and is there again at the next start.

### Options
| Option | Meaning |
|-|-|
| `--data DIR` | where the line is saved (`data`) |
| `--call-time 5m` | how long a call stands |
| `--ignore-limit 2` | how many ignored calls pause a truck. With 0, none do |
| `--stale-after 30s` | how long a sensor's report is believed |
| `--cert FILE --key FILE` | use TLS. Without it, tokens travel in the clear |

The server exits with 2 for a bad option or devices file, 3 if another server is using its data, 4 if that data is damaged, and 1 for any other failure.

### Changing the devices
To add or revoke a device, edit the devices file and restart the server. That's also how to retire a broken sensor, since nobody can override one. Each dispatcher's screen needs its own name and token.

### Upgrading
Copy the data folder before you upgrade, because an older build may refuse a line that this one has saved. A build from before RESTORE always refuses a line that has a truck to restore.

A line that an older build saved opens as it was. If it's from before there were pauses, nobody is paused and no calls count as ignored. If it's from before RESTORE, there's nobody to restore. If an older build saved a truck's exit without noting whether its call was announced, that call can be given back either way.

## The protocol
Each message is one line of words. A device begins with `HELLO token`, and is answered `OK role name`. After that, each command gets `OK` or `ERR reason`, in order, and news may arrive between the replies. Times are in UTC. A sensor should wait for that answer before it reports, since the server can't know how long a connection took to reach it.

| Who | Command | Meaning |
|-|-|-|
| anyone | `PING` | I'm still here. Drivers and dispatchers should send it every 20 s |
| driver | `CHECKIN` | Put me in line. If I'm there already, nothing changes |
| driver | `LEAVE` | Take me out of line |
| driver | `BLOCKED bay` | Someone else is in my bay, so let me wait again in my old place |
| driver | `PAUSE` | Pass me over, but keep my place |
| driver | `RESUME` | Let me wait again in my old place |
| sensor | `OCCUPIED`, `EMPTY` | What I see now. Send it at each change, and every 10 s besides |
| dispatcher | `REMOVE truck` | Take that truck out of line |
| dispatcher | `RESTORE truck` | Undo that truck's latest exit from the line, even if it has no signal |
| dispatcher | `PAUSE truck`, `RESUME truck` | Pause or resume that truck, even if it has no signal |

The errors are `not-in-line`, `not-your-bay`, `already-loading`, `ask-dispatcher`, `nothing-to-restore` and `try-later`, which means that the change may not have been saved. Before it hangs up, the server says `BYE` and one of `bad-token`, `bad-command`, `try-later`, `replaced`, `quiet`, `full` or `shutdown`.

**A driver** is sent their status on signing in, and whenever it changes:

    OUT
    WAITING checked-in place
    CALLED checked-in bay until
    LOADING checked-in bay
    PAUSED checked-in place reason

A place counts the waiting trucks ahead, even those with no signal, but not the paused ones.

**A dispatcher** is sent every row of the board on signing in, and then each row that changes. The lowest ticket has waited longest.

    TRUCK name ticket checked-in online|offline missed-calls STAGE
    BAY name free|occupied|held
    BAY name called|loading truck
    ALERT bay silent sensor…
    ALERT bay disagree occupied=sensor,… empty=sensor,…

STAGE is `waiting`, `called bay until`, `loading bay` or `paused reason`. A bay that no truck has is `occupied` if every sensor there freshly sees a vehicle, and `held` if one is silent or they haven't all agreed either way. A row ends with `GONE TRUCK name`, `GONE ALERT bay silent` or `GONE ALERT bay disagree`.

## Pauses
A paused truck stays in line, with its ticket and check-in time, but is passed over. A free bay goes to the longest-waiting truck that's connected and not paused, and stays free if there's none.

| Reason | How the pause began | Who can end it |
|-|-|-|
| `driver` | The driver sent `PAUSE` | The driver or a dispatcher |
| `dispatcher` | A dispatcher sent `PAUSE truck` | A dispatcher. The driver gets `ERR ask-dispatcher` |
| `missed` | The truck ignored too many calls | The driver or a dispatcher |

- Pausing a called truck ends its call at once, and that's no missed call. The bay goes to the next truck once the sensors agree that it's empty. A loading truck can't be paused: `ERR already-loading`.
- Pausing a paused truck is OK. From a dispatcher it makes the reason `dispatcher`, and from the driver it changes nothing.
- RESUME takes no call from another truck. For a truck that isn't paused, it's OK and changes nothing.
- CHECKIN from a paused truck changes nothing, and BLOCKED gets `not-your-bay`. LEAVE and REMOVE take it out of line, and if it checks in again, it's last and not paused.

A call that lapses while its truck is connected is *ignored*. One that lapses with no signal isn't. When an ignored call brings the truck's count of them to `--ignore-limit` or more, the truck is paused for `missed` instead of being called again. That count starts from 0 at check-in and whenever a pause ends. The board's missed calls count every lapse since check-in.

Pauses, reasons and counts survive reconnects, restarts and crashes.

## Putting a truck back
`RESTORE truck` gives a truck back its ticket, its check-in time, and its counts of missed and ignored calls. A call is *announced* when the driver and the board can see it, which is just after it's saved.

| How it went out | How it comes back |
|-|-|
| REMOVE or LEAVE, while waiting or paused | Waiting, or paused for the same reason |
| REMOVE or LEAVE, with a call that hadn't been announced yet | Waiting. Any call that it then gets is a new one |
| REMOVE or LEAVE, while loading | Loading at the same bay. If another truck has that bay, it waits |
| REMOVE or LEAVE, while called | Waiting for a moment, and then called to the same bay until the same time, if that call is still right |
| Its visit to a bay ended | Waiting |

A call is still right if it hasn't ended, its bay is clear, no other truck has the bay, and no connected truck that has waited longer is due it. A truck with no signal gets its call back only if no connected truck is left waiting. Otherwise RESTORE is still OK, but the truck waits in its old place, and that's no missed call. RESTORE never takes a bay, or an announced call, from another truck.

A truck that's in line, or has never been in it, gets `ERR nothing-to-restore`. So a driver who checks in again gives up their old place for good.

There's no time limit, and exits survive restarts and crashes. RESTORE counts only once it's saved.

## Limits
The devices file may list 1,000 trucks and 1,000 sensors. A name, or each half of a sensor's, has up to 32 characters from a-z, 0-9 and `-`.

**The sensors can't say whose vehicle they see.**
- A truck that really loads with no signal, with a sensor down or while the server is down isn't taken to have pulled in. Its call lapses, and it stays in line until its driver leaves or the dispatcher removes it.
- A stranger is taken for a truck whose device counts as connected, which it can for a minute after losing signal. That truck loses its place unless its driver's BLOCKED is saved before the stranger's visit ends, which a full or slow disk can prevent. A dispatcher can RESTORE it, so long as its driver hasn't checked in again.
- A sensor that has hung up is believed until its report goes stale, with no alert. Meanwhile a passer-by at the other sensor can cost a connected truck its place.

**RESTORE can't undo everything.**
- Undoing the removal of a called truck seldom gives its call back in a busy line, since the next truck has the bay within a quarter of a second. If the call is dropped because the truck itself is in the bay, it's called again once it has driven off.
- A truck with no signal can be restored to its call, even if it's gone from the devices file. One that checks in a second later waits out that call.
- A truck that was loading is restored as loading, whatever is in the bay. If the bay is clear it's OUT again at once, and a second RESTORE makes it wait. If another truck is there, that truck's visit is taken for its own.

**Drivers are taken on trust.**
- A driver can escape a dispatcher's pause by LEAVE and CHECKIN, at the cost of their place.
- The first driver in line can keep an empty bay for as long as they like, by BLOCKED or by PAUSE and RESUME, and show no missed call. A driver who has loaded can also use BLOCKED to keep their place.

**A lost signal, a crash, a full disk or the clock can upset a call.**
- For a minute after a driver loses signal, a call that lapses still counts as ignored. So they can come back to find their truck paused, in its old place.
- A call that was saved but not announced stands after a crash, and holds the bay for a driver who may not be back.
- A call that ran out while the server was down counts as ignored, if the driver is back before the sensors.
- A truck that loads while the disk is full is called again afterward, with a missed call.
- Setting the clock back stretches every standing call by as much. Setting it forward ends calls at once, and they count as ignored. Neither affects the order of the line, or how fresh a report is.

## What's proved, and what's only tested
The rules of the line are proved, which means that they hold for every order of events, and not just for those that someone thought to try:
- Two trucks never have the same bay.
- A truck is only called to a bay that its sensors say is empty, and never ahead of a connected truck that's waiting and checked in earlier.
- A truck keeps its ticket and check-in time while it's in line. It only goes out if it leaves, is removed or is taken to have been through a bay, and RESTORE gives it the same ticket and time back.
- A paused truck is never called, and a driver can't resume a truck that a dispatcher has paused.
- The board has an alert for a bay's silent sensors, and for those that disagree.
- A device can only give the commands of its own role, and only a dispatcher sees the board.

Those proofs start from what the server believes about the time, the sensors and who is connected. That it keeps those up to date is only tested. So is reading each line rightly, checking tokens, acting promptly, and keeping the line through a crash or a full disk.

The rest of this page gives the details, for a programmer.

### Proved
Four times a second, the server takes a *snapshot* of the sensors and connections, and applies its rules to that in a *round*. A call is saved first, and is *unannounced* until the driver and the board can see it. A paused truck doesn't count as *waiting*.

The rules for the line, pauses and restoring are proved of the saved line, where a truck can have an unannounced call.

**The line.**
- No bay is ever held by two trucks.
- A new call, unless it's a restored one, is to a clear bay, for a connected truck and for exactly the call time, and no connected truck that checked in earlier is left waiting.
- If a round leaves a connected truck waiting, every clear bay has been given to some truck.
- In a round, a called truck becomes loading exactly when every sensor of its bay freshly sees a vehicle, its device is connected, and its connection isn't *in doubt*. Otherwise the round lets the call stand until it lapses or its bay is gone, and the truck stays in line.
- A driver's connection is in doubt exactly when it's marked as having a line to deal with or a command being saved, or the system says that it's broken or has unread input, which a hang-up counts as.
- In a round, a call to a bay that still exists lapses exactly when its time is up and the bay is clear. Each lapse adds one to the truck's missed calls, and no command or withdrawal does.
- A truck's ticket and check-in time never change while it's in line. Checking in, leaving, being removed or restored, giving a bay back, pausing and resuming each affect only the truck that's named.
- Only a device's command, a round or a shutdown changes the saved line.
- Unless it leaves or is removed, a truck drops out of line only when it had pulled into a bay that's now clear. Until then the bay stays its own, unless it gives the bay back.

**Pauses.**
- A paused truck is never called or taken to have pulled in, and a round leaves it just as it was.
- Pausing succeeds exactly when the truck is in line and isn't loading. It gives the truck its sender's reason, except that a driver changes no pause that's already there.
- Resuming makes a paused truck wait, with no calls ignored, and changes nothing for any other. It's refused exactly when the truck isn't in line, or a driver tries to end a dispatcher's pause. No command of a driver's changes such a pause, apart from leaving the line.
- In a round, a call is counted as ignored exactly when it lapses while its truck is connected. The round pauses a truck exactly when that brings its count to a limit other than 0, or past it, and never for a call that wasn't announced.

**Restoring.**
- However a truck goes out, it can be restored until it's in line again, and then has the ticket, check-in time and counts that it last had. For any other truck, RESTORE is refused and changes nothing.
- No change makes two trucks share a ticket, counting those that could be restored.
- A truck that left or was removed comes back waiting, paused or loading, as it was. It waits instead if another truck now has its bay, or if it was called. One whose visit ended comes back waiting.
- If it had an announced call, and is still waiting at the next round, that round gives it the same call. The call is dropped instead if it has ended, its bay isn't clear, or another truck has or gets the bay. A call that hadn't been announced isn't kept with the truck's exit, unless it's one that had been restored before.
- A restored call is to a clear bay, and hasn't ended. No connected truck that checked in earlier is left waiting, nor any connected truck at all if the restored one has no signal.

**A call that was slow to save.**
- While the server runs, a call is announced only after a save has succeeded, before its end and before any shutdown has begun.
- It must also pass a check on a new snapshot: its bay is clear, its truck is connected and isn't being removed, and no earlier connected truck is waiting. A restored call's truck needn't be connected, if no connected truck is waiting.
- A round that finds an unannounced call always goes on to that check, unless its save fails or the server is stopping. When the check is made and the unannounced calls all pass, they're all announced.
- A call that has been announced is never withdrawn by that check, and a truck isn't taken to have pulled in on one that hasn't.

**Sensors and alerts.**
- A bay is clear exactly when every sensor's latest report is fresh, says empty, and came after any of them last saw a vehicle.
- The roster lists each sensor of the devices file under its bay, a bay's sensors start out silent, and a snapshot has every bay that the server keeps.
- For each bay in a snapshot, the board has an alert that names the silent sensors exactly when there are some, and another that names both sides exactly when two of them disagree. It calls a bay that no truck has free exactly when it's clear, and occupied exactly when every sensor there freshly sees a vehicle.

**What devices may do and see.**
- A driver's status says CALLED exactly when the truck has an announced call, and gives its bay and its end. It says PAUSED exactly when the truck is paused, and gives its place and the reason.
- A connection is sent its whole screen before the server waits for its first command, so a driver who reconnects hears the call again. Each later update has the status if it changed, or every row that's new, changed or gone. None of it is held back while the device's next command is saved.
- A snapshot counts a truck as connected only through a connection that's marked as open and as a driver's.
- Only a dispatcher's screen is the board, and a sensor's is blank. A driver's depends on other trucks only by how many wait ahead, and a command's reply is one of seven fixed lines.
- A connection acts only as its token's owner, and runs only the commands of the role that the devices file gives it. Only a dispatcher's REMOVE, RESTORE, PAUSE and RESUME can name another device, and only a dispatcher can restore a truck, or pause or resume as a dispatcher. A connection is checked for replacement between each wait for its link and its next command, and one that's found to have been replaced runs nothing more. A command is saved only after a wait for any that the device had begun on an older connection.

The proofs take the libraries on trust, including the store, the listener and the check of a token. None says that anything happens on time.

### Checked as it runs
A saved line is refused as it's read if a bay has two trucks, a ticket was never issued, or a truck is both in line and out.

### Only tested
- Tokens, TLS, timeouts, and which connections count as a driver's, live, replaced, behind with their lines or saving a command, in whatever order their lines arrive.
- That the server keeps each of the roster's bays with all of its sensors, and that a snapshot has every connected driver. That it's up to date, even after a slow disk has stalled the server, and that a report goes stale on time even if it waited unread.
- That each line is read as the right command, is carried out, and gets the right reply.
- That rounds run, with the right time, options, snapshot, connections in doubt and list of announced calls, and that a connection wakes to send its news.
- That the board doesn't go on showing a free bay and a truck that's online and waiting.
- That a removal is told rightly which calls were announced, and holds back any other for as long as it's being saved. That a call is given back only after a RESTORE, and that the only commands that cancel it first are that truck's PAUSE, BLOCKED, LEAVE and REMOVE.
- That a shutdown withdraws just the calls that weren't announced.
- The wording of the lines, the board's rows for trucks and their order, and that nothing else is sent.
- That the line, its calls, its pauses, its counts and its exits survive crashes and a full disk, and that an older line opens.

### Running the checks
`stet prove --thorough` proves the claims, and `stet test --thorough --scripts` runs the tests. Those in src/main.tests and src/scenes/ run the whole server on a simulated network and disk, and src/yard.tests compares the rules with a plain model. These scripts run the built server:

| Script | What it does |
|-|-|
| test/largest_yard.py | It pauses and resumes 1,000 trucks, puts them through 250 bays and restores them, with kills in between. |
| test/frozen_server.py | It freezes the whole server, to hold up reports. |
| test/stalled_link.py | It replaces a dispatcher's connection while that's stuck. |
| test/tls.py | It uses TLS, and hides a hang-up behind a flood of lines. |
| slow/compaction.py | It races a call against the store's stalls. |
| slow/hang_up.py | It races a van against a hang-up, with 900 trucks. |

Each of the last two needs strace and two minutes, so run them by hand:

    stet build && for script in slow/*.py; do PROGRAM=tmp/main $script; done
