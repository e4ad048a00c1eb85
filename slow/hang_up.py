#!/usr/bin/env python3
"""Checks that a van never costs a driver their call once they've hung up, whatever they had sent.

strace slows every sync, and 900 other trucks make the server slow to get back to a connection. The
driver's lines wait for a save that ends just as a round is due. This takes about two minutes.
PROGRAM is the server's path.
"""
import random
import socket
import sys
import time

sys.path.append(f"{sys.path[0]}/../test")
from harness import allow_many_connections, running_server, server_folder

OTHERS = [f"truck-{i}" for i in range(900)]
SENSORS = ["north/a", "north/b"]
TRIES = ["CHECKIN\nCHECKIN\nCHECKIN", "CHECKIN\nPING\nPING"] * 12
NO_DELAY = [(socket.IPPROTO_TCP, socket.TCP_NODELAY, 1)]


def sign_in(server, name):
    return server.connect(NO_DELAY).sign_in(name)


def send_all(devices, line):
    for device in devices:
        device.send(line)


def race(server):
    taco = sign_in(server, "taco")
    taco.send("CHECKIN")
    taco.read_until("WAITING")
    others = [sign_in(server, name) for name in OTHERS]
    send_all(others, "CHECKIN\nPAUSE")
    for other in others:
        other.read_until("PAUSED")

    sensors = [sign_in(server, name) for name in SENSORS]
    send_all(sensors, "EMPTY")
    for attempt, lines in enumerate(TRIES):
        call = taco.read_until("CALLED")
        time.sleep(random.uniform(0.194, 0.203))
        others[attempt].send("RESUME")
        time.sleep(0.03)
        taco.send(lines)
        time.sleep(0.03)
        taco.close()
        time.sleep(0.06)
        for sight in ["OCCUPIED", "EMPTY"]:
            send_all(sensors, sight)
            time.sleep(1.5)

        taco = sign_in(server, "taco")
        status = taco.read()
        assert status == call, f"try {attempt + 1}, after {lines!r}: {status}"

        # This gets taco a new call for the next try.
        send_all(others, "PING")
        taco.send("BLOCKED north")


allow_many_connections()
with server_folder(["taco", *OTHERS], SENSORS) as folder:
    with running_server(folder, timeout=60, sync_seconds=0.3) as server:
        race(server)
