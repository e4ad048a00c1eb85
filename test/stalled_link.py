#!/usr/bin/env python3
"""Checks that a command on a stalled link doesn't undo what its dispatcher has said since.

The board's size decides where the server gets stuck: nowhere, just before the command, or before it
has read the command. Each case has a server of its own.
"""
import itertools
import os
import resource
import socket
import subprocess
import time
from concurrent.futures import ThreadPoolExecutor

STALL_SECONDS = 30
TRUCKS = [f"truck-{i:026}" for i in range(999)]
TRUCKS_AHEAD = [400, 600, 999]  # These make boards of 34, 51 and 84 KB.
COMMANDS = [("REMOVE", "RESTORE"), ("PAUSE", "RESUME")]


def hello(name):
    return f"HELLO secret-token-of-{name}"


class Device:
    def __init__(self, port, is_link_narrow=False):
        self.socket = socket.socket()
        self.socket.settimeout(30)
        if is_link_narrow:
            self.socket.setsockopt(socket.SOL_SOCKET, socket.SO_RCVBUF, 2048)
            self.socket.setsockopt(socket.IPPROTO_TCP, socket.TCP_MAXSEG, 1400)
        self.socket.connect(("127.0.0.1", port))
        self.lines = self.socket.makefile("r")

    def send(self, *lines):
        self.socket.sendall("".join(f"{line}\n" for line in lines).encode())
        return self

    def read_until(self, *starts):
        while not (line := self.lines.readline()).startswith(starts):
            assert line, "the server hung up"
        return line

    def run(self, command):
        return self.send(command).read_until("OK\n", "ERR")


def stall(port, ahead, command, undo):
    trucks = [Device(port).send(hello(name), "CHECKIN") for name in TRUCKS[:ahead]]
    for truck in trucks:
        truck.read_until("WAITING")
    trucks.clear()  # They keep their places.
    status = Device(port).send(hello("taco"), "CHECKIN").read_until("WAITING")
    assert status.endswith(f" {ahead + 1}\n")

    old = Device(port, is_link_narrow=True).send(hello("dana"), f"{command} taco")
    time.sleep(1)
    new = Device(port).send(hello("dana"))
    reply = new.run(f"{command} taco")
    assert new.run(f"{undo} taco") == "OK\n"

    time.sleep(STALL_SECONDS)
    heard = old.lines.read()
    assert heard.endswith("\nBYE replaced\n")
    latest = Device(port).send(hello("taco")).read_until("OUT", "WAITING", "PAUSED")
    assert latest == status, f"{ahead} trucks ahead, {command}: {latest}"

    # The old command may have been carried out, but only before the new ones.
    was_removed = command == "REMOVE" and "\nOK\n" in heard
    assert reply == ("ERR not-in-line\n" if was_removed else "OK\n")


def run_server(ahead, commands):
    options = ["--listen", "127.0.0.1:0", "--devices", "devices"]
    options += ["--data", f"{ahead}-{commands[0]}"]
    server = subprocess.Popen([os.environ["PROGRAM"], *options], stdout=subprocess.PIPE, text=True)
    try:
        port = int(server.stdout.readline().removeprefix("listening on 127.0.0.1:"))
        stall(port, ahead, *commands)
    finally:
        server.kill()
        server.wait()


_, most_files = resource.getrlimit(resource.RLIMIT_NOFILE)
resource.setrlimit(resource.RLIMIT_NOFILE, (min(most_files, 8192), most_files))
with open("devices", "w") as file:
    for role, names in [(1, ["taco", *TRUCKS]), (3, ["dana"])]:
        for name in names:
            print(name, role, f"secret-token-of-{name}", file=file)

cases = list(itertools.product(TRUCKS_AHEAD, COMMANDS))
with ThreadPoolExecutor(len(cases)) as pool:
    runs = [pool.submit(run_server, *case) for case in cases]

errors = [run.exception() for run in runs if run.exception()]
if errors:
    raise ExceptionGroup("some cases failed", errors)
