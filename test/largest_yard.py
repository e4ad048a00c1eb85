#!/usr/bin/env python3
"""Drives the built server over real sockets, with as many trucks and sensors as it allows.

PROGRAM is its path, and PORT is a free port.
"""
import contextlib
import os
import resource
import socket
import subprocess
import time

PORT = int(os.environ["PORT"])
TRUCKS = [f"truck-{i:026}" for i in range(1000)]
BAYS = {f"bay-{i:028}": [f"bay-{i:028}/{j:032}" for j in range(4)] for i in range(250)}


def token_of(name):
    return f"secret-token-of-{name}"


class Device:
    def __init__(self, name):
        self.socket = socket.create_connection(("127.0.0.1", PORT), timeout=60)
        self.lines = self.socket.makefile("r")
        self.send(f"HELLO {token_of(name)}")
        assert self.read().endswith(f" {name}")

    def send(self, line):
        self.socket.sendall(f"{line}\n".encode())

    def read(self):
        line = self.lines.readline()
        assert line.endswith("\n"), "the server hung up"
        return line[:-1]

    def read_until(self, start):
        while not (line := self.read()).startswith(start):
            pass
        return line

    def read_past_waiting(self):
        """Returns the words of a driver's next line, apart from news of their place."""
        while (words := self.read().split())[0] == "WAITING":
            pass
        return words


def limit_files():
    """These are Linux's default limits."""
    resource.setrlimit(resource.RLIMIT_NOFILE, (1024, 4096))


@contextlib.contextmanager
def running_server(*more_options):
    options = ["--listen", f"127.0.0.1:{PORT}", "--devices", "devices", "--stale-after", "5m"]
    options += more_options
    server = subprocess.Popen(
        [os.environ["PROGRAM"], *options], stdout=subprocess.PIPE, text=True, preexec_fn=limit_files
    )
    try:
        assert server.stdout.readline().startswith("listening on")
        yield server
    finally:
        server.kill()
        server.wait()


@contextlib.contextmanager
def timed(step):
    start = time.monotonic()
    yield
    print(f"{step}: {time.monotonic() - start:.2f} s")


def report(sensors, sight):
    for sensor in sensors:
        sensor.send(sight)
    for sensor in sensors:
        assert sensor.read() == "OK"


def check_in_everyone():
    """All the trucks check in at once. Returns their check-in times, longest waiting first."""
    trucks = {name: Device(name) for name in TRUCKS}
    for truck in trucks.values():
        assert truck.read() == "OUT"
        truck.send("CHECKIN")

    places = []
    for name, truck in trucks.items():
        assert truck.read() == "OK"
        status, checked_in, place = truck.read().split()
        assert status == "WAITING"
        places.append((int(place), name, checked_in))

    places.sort()
    assert [place for place, _, _ in places] == list(range(1, len(TRUCKS) + 1))
    return {name: checked_in for _, name, checked_in in places}


def ignore_every_call(line):
    """Each truck is paused for ignoring one call. Then the dispatcher pauses them all too."""
    trucks = {name: Device(name) for name in line}
    sensors = [Device(name) for names in BAYS.values() for name in names]
    report(sensors, "EMPTY")
    for name, truck in trucks.items():
        assert truck.read_until("PAUSED") == f"PAUSED {line[name]} 1 missed"

    dispatcher = Device("dana")
    dispatcher.send("\n".join(f"PAUSE {name}" for name in line))
    for name in line:
        assert dispatcher.read_until(("OK", "ERR")) == "OK"
        assert dispatcher.read_until(f"TRUCK {name} ").endswith(" 1 paused dispatcher")


def resume_everyone(line):
    """The dispatcher ends those pauses. Then all the drivers pause at once, and resume at once."""
    dispatcher = Device("dana")
    assert all(dispatcher.read().endswith(" offline 1 paused dispatcher") for _ in line)
    dispatcher.send("\n".join(f"RESUME {name}" for name in line))
    for _ in line:
        assert dispatcher.read_until(("OK", "ERR")) == "OK"

    trucks = {name: Device(name) for name in line}
    for command, status in [("PAUSE", "PAUSED"), ("RESUME", "WAITING")]:
        for truck in trucks.values():
            truck.send(command)
        for name, truck in trucks.items():
            assert truck.read_until(("OK", "ERR")) == "OK"
            assert truck.read().startswith(f"{status} {line[name]} ")


def serve_everyone(line):
    """The trucks reconnect, and go through the bays in turn, a full set of bays at a time."""
    trucks = {name: Device(name) for name in reversed(line)}
    dispatcher = Device("dana")
    assert [dispatcher.read().split()[1] for _ in line] == list(line)

    # The dispatcher reads no more, which mustn't hold anyone else up.
    sensors = [Device(name) for names in BAYS.values() for name in names]
    report(sensors, "EMPTY")
    for first in range(0, len(line), len(BAYS)):
        turn = list(line)[first : first + len(BAYS)]
        calls = {name: trucks[name].read_past_waiting() for name in turn}
        assert all(call[:2] == ["CALLED", line[name]] for name, call in calls.items())
        assert sorted(call[2] for call in calls.values()) == sorted(BAYS)

        report(sensors, "OCCUPIED")
        for name in turn:
            assert trucks[name].read() == f"LOADING {line[name]} {calls[name][2]}"
        report(sensors, "EMPTY")
        for name in turn:
            assert trucks[name].read() == "OUT"


def dispatch(command, names):
    dispatcher = Device("dana")
    dispatcher.send("\n".join(f"{command} {name}" for name in names))
    for _ in names:
        assert dispatcher.read_until(("OK", "ERR")) == "OK"


def restore_everyone(line):
    """Each visit's end is undone. Then a truck is called to each bay, removed and restored."""
    trucks = {name: Device(name) for name in list(line)[-len(BAYS) :]}
    sensors = [Device(name) for names in BAYS.values() for name in names]
    dispatch("RESTORE", list(reversed(line)))
    dispatcher = Device("dana")
    for ticket, (name, checked_in) in enumerate(line.items(), 1):
        signal = "online" if name in trucks else "offline"
        assert dispatcher.read() == f"TRUCK {name} {ticket} {checked_in} {signal} 1 waiting"

    report(sensors, "EMPTY")
    calls = {name: truck.read_until("CALLED") for name, truck in trucks.items()}
    dispatch("REMOVE", trucks)
    dispatch("RESTORE", list(reversed(trucks)))
    for name, truck in trucks.items():
        assert truck.read() == "OUT"
        assert truck.read_until("CALLED") == calls[name]


def main():
    _, most_files = resource.getrlimit(resource.RLIMIT_NOFILE)
    resource.setrlimit(resource.RLIMIT_NOFILE, (min(most_files, 8192), most_files))
    with open("devices", "w") as file:
        sensors = [name for names in BAYS.values() for name in names]
        for role, names in [(1, TRUCKS), (2, sensors), (3, ["dana"])]:
            for name in names:
                print(name, role, token_of(name), file=file)

    with running_server(), timed("checking in"):
        line = check_in_everyone()

    # Each server is killed, so the next has only what was saved.
    with running_server("--call-time", "2s", "--ignore-limit", "1"), timed("ignoring and pausing"):
        ignore_every_call(line)

    with running_server(), timed("resuming"):
        resume_everyone(line)

    with running_server() as server, timed("calling and loading"):
        serve_everyone(line)
        server.terminate()
        assert server.wait(10) == 0

    with running_server(), timed("restoring"):
        restore_everyone(line)


main()
