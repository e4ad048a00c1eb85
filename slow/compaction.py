#!/usr/bin/env python3
"""Checks that no call is announced ahead of a report that arrived while the server was paused.

A minute after it starts, the store compacts its files, and makes those syncs on the server's own
thread. strace slows every sync, and several servers each begin to save a call at a different moment
near then. This takes about two minutes. PROGRAM is the server's path, and PORT is the first of
eight free ports.
"""
import os
import socket
import subprocess
import tempfile
import time
from concurrent.futures import ThreadPoolExecutor

SYNC_SECONDS = 1.5
CALL_SECONDS = [58.25 + i / 4 for i in range(8)]
SLOW_DISK = (
    "strace --seccomp-bpf -f -o /dev/null -e trace=fsync,fdatasync"
    f" -e inject=fsync,fdatasync:delay_enter={SYNC_SECONDS}s"
).split()


class Device:
    def __init__(self, port, name):
        self.socket = socket.create_connection(("127.0.0.1", port), timeout=60)
        self.lines = self.socket.makefile("r")
        self.send(f"HELLO secret-token-of-{name}")
        assert self.lines.readline().endswith(f" {name}\n")

    def send(self, line):
        self.socket.sendall(f"{line}\n".encode())

    def run(self, command):
        """Returns the news that came before the reply."""
        self.send(command)
        news = ""
        while (line := self.lines.readline()) != "OK\n":
            assert line, "the server hung up"
            news += line
        return news


def race(port, call_seconds):
    """Returns what the driver heard, and how long the server was paused."""
    start = time.monotonic()
    truck, sensor = Device(port, "taco"), Device(port, "north/a")
    for command in ["CHECKIN", "LEAVE"] * 5 + ["CHECKIN"]:  # These give it something to compact.
        truck.run(command)
        time.sleep(3)

    time.sleep(start + call_seconds - time.monotonic())
    sensor.run("EMPTY")
    time.sleep(SYNC_SECONDS - 0.3)  # The call can't have been saved yet.
    reported = time.monotonic()
    sensor.run("OCCUPIED")
    pause = time.monotonic() - reported
    time.sleep(20)
    return truck.run("PING"), pause


def run_server(index):
    port = int(os.environ["PORT"]) + index
    options = ["--listen", f"127.0.0.1:{port}", "--devices", "devices", "--stale-after", "5m"]
    with tempfile.TemporaryDirectory() as folder:
        with open(f"{folder}/devices", "w") as file:
            print("taco 1 secret-token-of-taco", file=file)
            print("north/a 2 secret-token-of-north/a", file=file)

        # timeout passes a signal on to the server, which strace doesn't.
        command = ["timeout", "200", *SLOW_DISK, os.path.abspath(os.environ["PROGRAM"]), *options]
        server = subprocess.Popen(
            command, cwd=folder, stdout=subprocess.PIPE, stderr=subprocess.DEVNULL, text=True
        )
        try:
            assert server.stdout.readline().startswith("listening on")
            return race(port, CALL_SECONDS[index])
        finally:
            server.terminate()
            server.wait()


with ThreadPoolExecutor(len(CALL_SECONDS)) as pool:
    results = list(pool.map(run_server, range(len(CALL_SECONDS))))

assert any(pause > 1 for _, pause in results), "no server paused, so this has tested nothing"
for heard, pause in results:
    assert "CALLED" not in heard and "LOADING" not in heard, f"after {pause:.1f} s: {heard}"
