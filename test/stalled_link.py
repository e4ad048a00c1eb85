#!/usr/bin/env python3
"""Checks that a command on a stalled link doesn't undo what its dispatcher has said since.

The board's size decides where the server gets stuck: nowhere, just before the command, or before it
has read the command. Each case has a server of its own.
"""
import itertools
import socket
import time

from harness import allow_many_connections, hello, run_side_by_side, running_server, server_folder

STALL_SECONDS = 30
TRUCKS = [f"truck-{i:026}" for i in range(999)]
TRUCKS_AHEAD = [400, 600, 999]  # These make boards of 34, 51 and 84 KB.
COMMANDS = [("REMOVE", "RESTORE"), ("PAUSE", "RESUME")]
NARROW_LINK = [
    (socket.SOL_SOCKET, socket.SO_RCVBUF, 2048),
    (socket.IPPROTO_TCP, socket.TCP_MAXSEG, 1400),
]


def stall(server, ahead, command, undo):
    trucks = [server.connect().send(hello(name), "CHECKIN") for name in TRUCKS[:ahead]]
    for truck in trucks:
        truck.read_until("WAITING")
    trucks.clear()  # They keep their places.
    status = server.connect().send(hello("taco"), "CHECKIN").read_until("WAITING")
    assert status.endswith(f" {ahead + 1}")

    old = server.connect(NARROW_LINK).send(hello("dana"), f"{command} taco")
    time.sleep(1)
    new = server.connect().send(hello("dana"))
    reply, _ = new.run(f"{command} taco")
    assert new.run(f"{undo} taco")[0] == "OK"

    time.sleep(STALL_SECONDS)
    heard = old.lines.read()
    assert heard.endswith("\nBYE replaced\n")
    latest = server.connect().send(hello("taco")).read_until("OUT", "WAITING", "PAUSED")
    assert latest == status, f"{ahead} trucks ahead, {command}: {latest}"

    # The old command may have been carried out, but only before the new ones.
    was_removed = command == "REMOVE" and "\nOK\n" in heard
    assert reply == ("ERR not-in-line" if was_removed else "OK")


def run_case(ahead, commands):
    with server_folder(["taco", *TRUCKS], dispatchers=["dana"]) as folder:
        with running_server(folder) as server:
            stall(server, ahead, *commands)


allow_many_connections()
run_side_by_side(run_case, itertools.product(TRUCKS_AHEAD, COMMANDS))
