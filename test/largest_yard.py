#!/usr/bin/env python3
"""Drives the built server over real sockets, with as many trucks and sensors as it allows.

PROGRAM is its path, and PORT is a free port.
"""
import contextlib
import os
import resource
import time

from harness import allow_many_connections, running_server, server_folder

PORT = int(os.environ["PORT"])
TRUCKS = [f"truck-{i:026}" for i in range(1000)]
BAYS = {f"bay-{i:028}": [f"bay-{i:028}/{j:032}" for j in range(4)] for i in range(250)}
SENSORS = [name for names in BAYS.values() for name in names]


def read_past_waiting(truck):
    """Returns the words of a driver's next line, apart from news of their place."""
    while (words := truck.read().split())[0] == "WAITING":
        pass
    return words


def limit_files():
    """These are Linux's default limits."""
    resource.setrlimit(resource.RLIMIT_NOFILE, (1024, 4096))


@contextlib.contextmanager
def timed_server(step, folder, *options):
    options = ["--stale-after", "5m", *options]
    with running_server(folder, *options, port=PORT, timeout=60, preexec_fn=limit_files) as server:
        start = time.monotonic()
        yield server
        print(f"{step}: {time.monotonic() - start:.2f} s")


def report(sensors, sight):
    for sensor in sensors:
        sensor.send(sight)
    for sensor in sensors:
        assert sensor.read() == "OK"


def check_in_everyone(server):
    """All the trucks check in at once. Returns their check-in times, longest waiting first."""
    trucks = {name: server.sign_in(name) for name in TRUCKS}
    for truck in trucks.values():
        assert truck.read() == "OUT"
        truck.send("CHECKIN")

    places = []
    for name, truck in trucks.items():
        assert truck.read() == "OK"
        status, checked_in, place = truck.read().split()
        assert status == "WAITING"
        places.append((int(place), name, checked_in))

    places.sort()
    assert [place for place, _, _ in places] == list(range(1, len(TRUCKS) + 1))
    return {name: checked_in for _, name, checked_in in places}


def ignore_every_call(server, line):
    """Each truck is paused for ignoring one call. Then the dispatcher pauses them all too."""
    trucks = {name: server.sign_in(name) for name in line}
    sensors = [server.sign_in(name) for name in SENSORS]
    report(sensors, "EMPTY")
    for name, truck in trucks.items():
        assert truck.read_until("PAUSED") == f"PAUSED {line[name]} 1 missed"

    dispatcher = server.sign_in("dana")
    dispatcher.send("\n".join(f"PAUSE {name}" for name in line))
    for name in line:
        assert dispatcher.read_until("OK", "ERR") == "OK"
        assert dispatcher.read_until(f"TRUCK {name} ").endswith(" 1 paused dispatcher")


def resume_everyone(server, line):
    """The dispatcher ends those pauses. Then all the drivers pause at once, and resume at once."""
    dispatcher = server.sign_in("dana")
    assert all(dispatcher.read().endswith(" offline 1 paused dispatcher") for _ in line)
    dispatcher.send("\n".join(f"RESUME {name}" for name in line))
    for _ in line:
        assert dispatcher.read_until("OK", "ERR") == "OK"

    trucks = {name: server.sign_in(name) for name in line}
    for command, status in [("PAUSE", "PAUSED"), ("RESUME", "WAITING")]:
        for truck in trucks.values():
            truck.send(command)
        for name, truck in trucks.items():
            assert truck.read_until("OK", "ERR") == "OK"
            assert truck.read().startswith(f"{status} {line[name]} ")


def serve_everyone(server, line):
    """The trucks reconnect, and go through the bays in turn, a full set of bays at a time."""
    trucks = {name: server.sign_in(name) for name in reversed(line)}
    dispatcher = server.sign_in("dana")
    assert [dispatcher.read().split()[1] for _ in line] == list(line)

    # The dispatcher reads no more, which mustn't hold anyone else up.
    sensors = [server.sign_in(name) for name in SENSORS]
    report(sensors, "EMPTY")
    for first in range(0, len(line), len(BAYS)):
        turn = list(line)[first : first + len(BAYS)]
        calls = {name: read_past_waiting(trucks[name]) for name in turn}
        assert all(call[:2] == ["CALLED", line[name]] for name, call in calls.items())
        assert sorted(call[2] for call in calls.values()) == sorted(BAYS)

        report(sensors, "OCCUPIED")
        for name in turn:
            assert trucks[name].read() == f"LOADING {line[name]} {calls[name][2]}"
        report(sensors, "EMPTY")
        for name in turn:
            assert trucks[name].read() == "OUT"


def dispatch(server, command, names):
    dispatcher = server.sign_in("dana")
    dispatcher.send("\n".join(f"{command} {name}" for name in names))
    for _ in names:
        assert dispatcher.read_until("OK", "ERR") == "OK"


def restore_everyone(server, line):
    """Each visit's end is undone. Then a truck is called to each bay, removed and restored."""
    trucks = {name: server.sign_in(name) for name in list(line)[-len(BAYS) :]}
    sensors = [server.sign_in(name) for name in SENSORS]
    dispatch(server, "RESTORE", list(reversed(line)))
    dispatcher = server.sign_in("dana")
    for ticket, (name, checked_in) in enumerate(line.items(), 1):
        signal = "online" if name in trucks else "offline"
        assert dispatcher.read() == f"TRUCK {name} {ticket} {checked_in} {signal} 1 waiting"

    report(sensors, "EMPTY")
    calls = {name: truck.read_until("CALLED") for name, truck in trucks.items()}
    dispatch(server, "REMOVE", trucks)
    dispatch(server, "RESTORE", list(reversed(trucks)))
    for name, truck in trucks.items():
        assert truck.read() == "OUT"
        assert truck.read_until("CALLED") == calls[name]


def main():
    allow_many_connections()
    with server_folder(TRUCKS, SENSORS, ["dana"]) as folder:
        with timed_server("checking in", folder) as server:
            line = check_in_everyone(server)

        # Each server is killed, so the next has only what was saved.
        options = ["--call-time", "2s", "--ignore-limit", "1"]
        with timed_server("ignoring and pausing", folder, *options) as server:
            ignore_every_call(server, line)

        with timed_server("resuming", folder) as server:
            resume_everyone(server, line)

        with timed_server("calling and loading", folder) as server:
            serve_everyone(server, line)
            server.process.terminate()
            assert server.process.wait(10) == 0

        with timed_server("restoring", folder) as server:
            restore_everyone(server, line)


main()
