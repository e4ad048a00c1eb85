#!/usr/bin/env python3
"""Checks that a report goes stale on time, even if the server was paused when it arrived.

The store pauses the whole server for some of its syncs, so a slow disk can do what SIGSTOP does
here. A simulated scene can't, since its devices are paused too.
"""
import itertools
import os
import signal
import socket
import subprocess
import time
from concurrent.futures import ThreadPoolExecutor

STALE_SECONDS = 3

# How far the sensor has got when the pause begins. The system accepts a connection, and what's sent
# on it, even while the server is paused.
STAGES = ["unconnected", "connected", "signed-in"]
PAUSE_SECONDS = [1.5, 2.5, STALE_SECONDS + 0.5]


class Device:
    def __init__(self, port):
        self.socket = socket.create_connection(("127.0.0.1", port), 30)
        self.lines = self.socket.makefile("r")

    def send(self, line):
        self.socket.sendall(f"{line}\n".encode())

    def sign_in(self, name):
        self.send(f"HELLO secret-token-of-{name}")
        assert self.lines.readline().endswith(f" {name}\n")
        return self


def report_during_pause(server, port, stage, pause_seconds):
    sensor = None if stage == "unconnected" else Device(port)
    if stage == "signed-in":
        sensor.sign_in("north/a")

    time.sleep(0.1)
    server.send_signal(signal.SIGSTOP)
    os.waitpid(server.pid, os.WUNTRACED)
    sensor = sensor or Device(port)
    sensor.send("EMPTY" if stage == "signed-in" else "HELLO secret-token-of-north/a\nEMPTY")
    sent = time.monotonic()
    time.sleep(pause_seconds)
    server.send_signal(signal.SIGCONT)

    if stage != "signed-in":
        assert sensor.lines.readline() == "OK sensor north/a\n"
    reply = sensor.lines.readline()
    if stage == "signed-in" and pause_seconds > STALE_SECONDS:
        assert reply == "BYE quiet\n"

    time.sleep(max(0, sent + STALE_SECONDS - time.monotonic()))
    board = Device(port).sign_in("dana").lines
    assert board.readline() == "BAY north held\n", f"{stage} sensor, {pause_seconds} s pause"
    assert board.readline() == "ALERT north silent north/a\n"

    # A report that's made after the pause is believed.
    time.sleep(1)
    Device(port).sign_in("north/a").send("EMPTY")
    assert board.readline() == "GONE ALERT north silent\n"
    assert board.readline() == "BAY north free\n"


def run_server(stage, pause_seconds):
    options = ["--listen", "127.0.0.1:0", "--devices", "devices"]
    options += ["--data", f"{stage}-{pause_seconds}", "--stale-after", f"{STALE_SECONDS}s"]
    server = subprocess.Popen([os.environ["PROGRAM"], *options], stdout=subprocess.PIPE, text=True)
    try:
        port = int(server.stdout.readline().removeprefix("listening on 127.0.0.1:"))
        report_during_pause(server, port, stage, pause_seconds)
    finally:
        server.kill()
        server.wait()


with open("devices", "w") as file:
    print("north/a 2 secret-token-of-north/a", file=file)
    print("dana 3 secret-token-of-dana", file=file)

cases = list(itertools.product(STAGES, PAUSE_SECONDS))
with ThreadPoolExecutor(len(cases)) as pool:
    runs = [pool.submit(run_server, *case) for case in cases]

errors = [run.exception() for run in runs if run.exception()]
if errors:
    raise ExceptionGroup("some cases failed", errors)
