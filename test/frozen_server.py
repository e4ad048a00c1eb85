#!/usr/bin/env python3
"""Checks that a report goes stale on time, even if the server was frozen when it arrived.

The store freezes the whole server for some of its syncs, so a slow disk can do what SIGSTOP does
here. A simulated scene can't, since its devices are frozen too.
"""
import itertools
import os
import signal
import time

from harness import hello, run_side_by_side, running_server, server_folder

STALE_SECONDS = 3

# How far the sensor has got when the freeze begins. The system accepts a connection, and what's
# sent on it, even while the server is frozen.
STAGES = ["unconnected", "connected", "signed-in"]
FREEZE_SECONDS = [1.5, 2.5, STALE_SECONDS + 0.5]


def report_while_frozen(server, stage, freeze_seconds):
    sensor = None if stage == "unconnected" else server.connect()
    if stage == "signed-in":
        sensor.sign_in("north/a")

    time.sleep(0.1)
    server.process.send_signal(signal.SIGSTOP)
    os.waitpid(server.process.pid, os.WUNTRACED)
    sensor = sensor or server.connect()
    sensor.send("EMPTY" if stage == "signed-in" else f"{hello('north/a')}\nEMPTY")
    sent = time.monotonic()
    time.sleep(freeze_seconds)
    server.process.send_signal(signal.SIGCONT)

    if stage != "signed-in":
        assert sensor.read() == "OK sensor north/a"
    reply = sensor.lines.readline()
    if stage == "signed-in" and freeze_seconds > STALE_SECONDS:
        assert reply == "BYE quiet\n"

    time.sleep(max(0, sent + STALE_SECONDS - time.monotonic()))
    board = server.sign_in("dana")
    assert board.read() == "BAY north held", f"{stage} sensor, {freeze_seconds} s freeze"
    assert board.read() == "ALERT north silent north/a"

    # A report that's made after the freeze is believed.
    time.sleep(1)
    server.sign_in("north/a").send("EMPTY")
    assert board.read() == "GONE ALERT north silent"
    assert board.read() == "BAY north free"


def run_case(stage, freeze_seconds):
    with server_folder(sensors=["north/a"], dispatchers=["dana"]) as folder:
        with running_server(folder, "--stale-after", f"{STALE_SECONDS}s") as server:
            report_while_frozen(server, stage, freeze_seconds)


run_side_by_side(run_case, itertools.product(STAGES, FREEZE_SECONDS))
