#!/usr/bin/env python3
"""Checks that no call is announced ahead of a report that arrived while the server was frozen.

A minute after it starts, the store compacts its files, and makes those syncs on the server's own
thread. strace slows every sync, and several servers each begin to save a call at a different moment
near then. This takes about two minutes. PROGRAM is the server's path.
"""
import sys
import time

sys.path.append(f"{sys.path[0]}/../test")
from harness import run_side_by_side, running_server, server_folder

SYNC_SECONDS = 1.5
CALL_SECONDS = [58.25 + i / 4 for i in range(8)]


def run(device, command):
    """Returns the news that came before the command's OK."""
    reply, news = device.run(command)
    assert reply == "OK"
    return news


def race(server, call_seconds):
    """Returns what the driver heard, and how long the server was frozen."""
    start = time.monotonic()
    truck, sensor = server.sign_in("taco"), server.sign_in("north/a")
    for command in ["CHECKIN", "LEAVE"] * 5 + ["CHECKIN"]:  # These give it something to compact.
        run(truck, command)
        time.sleep(3)

    time.sleep(start + call_seconds - time.monotonic())
    run(sensor, "EMPTY")
    time.sleep(SYNC_SECONDS - 0.3)  # The call can't have been saved yet.
    reported = time.monotonic()
    run(sensor, "OCCUPIED")
    freeze = time.monotonic() - reported
    time.sleep(20)
    return run(truck, "PING"), freeze


def run_case(call_seconds):
    options = ["--stale-after", "5m"]
    with server_folder(["taco"], ["north/a"]) as folder:
        with running_server(folder, *options, timeout=60, sync_seconds=SYNC_SECONDS) as server:
            return race(server, call_seconds)


results = run_side_by_side(run_case, [(seconds,) for seconds in CALL_SECONDS])
assert any(freeze > 1 for _, freeze in results), "no server froze, so this has tested nothing"
for heard, freeze in results:
    assert "CALLED" not in heard and "LOADING" not in heard, f"after {freeze:.1f} s: {heard}"
