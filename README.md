# Commissary pickup call queue

A TCP server that calls waiting food trucks to a commissary's loading bays. It keeps their places across reconnects and restarts, and frees a bay only when its sensors agree. NOTES.md has its rules and the open questions.

## Running it
`stet build` writes the server to tmp/main, beside a stet-tls file that has to be copied along with it. The server needs a file of devices, each with a name, a role (1 for a truck, 2 for a sensor, 3 for a dispatcher) and a secret token. A sensor is named BAY/SENSOR, and that's how the server learns its bays.

    for device in "taco 1" "pho 1" "north/floor 2" "north/beam 2" "dana 3"; do
      echo "$device $(openssl rand -hex 16)"
    done > devices
    tmp/main --listen 127.0.0.1:7000 --devices devices

| Option | Meaning |
|-|-|
| `--data DIR` | where the line is saved (`data`) |
| `--call-time 5m` | how long a call stands |
| `--stale-after 30s` | how long a sensor's report is believed |
| `--cert FILE --key FILE` | use TLS. Without it, tokens travel in the clear |

In a second shell (bash), both sensors report an empty bay, and a truck checks in and is called:

    hello() { echo "HELLO $(awk -v name="$1" '$1 == name { print $3 }' devices)"; }
    exec 3<>/dev/tcp/127.0.0.1/7000 4<>/dev/tcp/127.0.0.1/7000 5<>/dev/tcp/127.0.0.1/7000
    { hello north/floor; echo EMPTY; } >&3
    { hello north/beam; echo EMPTY; } >&4
    { hello taco; echo CHECKIN; } >&5
    head -5 <&5

It prints:

    OK truck taco
    OUT
    OK
    WAITING 2027-01-06T06:00:00.120Z 1
    CALLED 2027-01-06T06:00:00.120Z north 2027-01-06T06:05:00.250Z

## The protocol
Each message is one line of words. A device begins with `HELLO token`, and is answered `OK role name`. After that, each command gets `OK` or `ERR reason`, in order, and news may arrive between the replies. Times are in UTC.

| Who | Command | Meaning |
|-|-|-|
| anyone | `PING` | I'm still here. Drivers and dispatchers should send it every 20 s |
| driver | `CHECKIN` | Put me in line. If I'm there already, nothing changes |
| driver | `LEAVE` | Take me out of line |
| driver | `BLOCKED bay` | Someone else is in my bay, so let me wait again in my old place |
| sensor | `OCCUPIED`, `EMPTY` | What I see now. Send it at each change, and every 10 s besides |
| dispatcher | `REMOVE truck` | Take that truck out of line |

The errors are `not-in-line`, `not-your-bay` and `try-later`, which means that the change may not have been saved. Before it hangs up, the server says `BYE` and one of `bad-token`, `bad-command`, `try-later`, `replaced`, `quiet`, `full` or `shutdown`.

**A driver** is sent their status on signing in, and whenever it changes:

    OUT
    WAITING checked-in place
    CALLED checked-in bay until
    LOADING checked-in bay

**A dispatcher** is sent every row of the board on signing in, and then each row that changes. The lowest ticket has waited longest.

    TRUCK name ticket checked-in online|offline missed-calls STAGE
    BAY name free|occupied|held
    BAY name called|loading truck
    ALERT bay silent sensor…
    ALERT bay disagree occupied=sensor,… empty=sensor,…

STAGE is `waiting`, `called bay until` or `loading bay`. A bay that no truck has is `occupied` if the sensors see a vehicle, and `held` if they haven't all agreed either way. A row ends with `GONE TRUCK name`, `GONE ALERT bay silent` or `GONE ALERT bay disagree`.

## What's proved
- No bay is ever held by two trucks.
- A new call is to a clear bay and for a connected truck, and no connected truck that checked in earlier is left waiting. After each round of calls, no clear bay is idle while a connected truck waits.
- However long a call took to save, it's first shown only if a new look at the devices finds its bay clear, its truck connected and no earlier connected truck waiting. If a round's calls all pass, they're all shown. A call that has been shown is never withdrawn that way, and a truck isn't taken to have pulled in on one that hasn't.
- A truck's ticket and check-in time never change while it's in line. Checking in, leaving, being removed and giving a bay back each affect only the truck that's named.
- Unless it leaves or is removed, a truck drops out of line only when it had pulled into a bay that's now clear. Until then the bay stays its own, unless it gives the bay back.
- A new call is for exactly the call time. A call to a bay that still exists lapses exactly when its time is up and the bay is clear. Each lapse adds one to the truck's missed calls, and nothing else does.
- A bay is clear exactly when every sensor's latest report is fresh, says empty, and came after any of them last saw a vehicle.
- Every sensor in the devices file is listed under its bay, and a new bay's sensors are silent until they report. A snapshot shows a bay as that bay's own reports have it.
- The board has an alert that names a bay's silent sensors exactly when it has some, and another that names both sides exactly when two of them disagree. An update to the board includes every row that's new, changed or gone.
- A driver's status says CALLED exactly when the truck has a call that has passed that look, and gives its bay and its end. Each connection is sent its whole screen before the server waits for a command, so a driver who reconnects hears the call again.
- Only a dispatcher is shown the board. A sensor is shown nothing, and a driver's status depends on other trucks only by how many wait ahead.
- Only a truck's line is read as a driver's command, only a sensor's as a report, and only a dispatcher's as a removal. A connection acts only as its token's owner, in the role that the devices file gives it, and only a removal can name another device.

## What's only tested
Everything around those rules: checking a token, TLS, who counts as connected, that the rules are given the right devices and times, the rest of what drivers and dispatchers are sent, and that the line survives crashes and a full disk.

src/main.tests runs the whole server on a simulated network and disk, and src/yard.tests compares the rules with a plain model. test/run.py puts 1,000 trucks through 250 bays on the built server, with a kill partway.
