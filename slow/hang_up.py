#!/usr/bin/env python3
"""Checks that a van never costs a driver their call once they've hung up, whatever they had sent.

strace slows every sync, and 900 other trucks make the server slow to get back to a connection. The
driver's lines wait for a save that ends just as a round is due. This takes about two minutes.
PROGRAM is the server's path, and PORT is a free port.
"""
import os
import random
import resource
import socket
import subprocess
import tempfile
import time

PORT = int(os.environ["PORT"])
OTHERS = [f"truck-{i}" for i in range(900)]
SENSORS = ["north/a", "north/b"]
TRIES = ["CHECKIN\nCHECKIN\nCHECKIN", "CHECKIN\nPING\nPING"] * 12
SLOW_DISK = (
    "strace --seccomp-bpf -f -o /dev/null -e trace=fsync,fdatasync"
    " -e inject=fsync,fdatasync:delay_enter=300ms"
).split()


class Device:
    def __init__(self, name):
        self.socket = socket.create_connection(("127.0.0.1", PORT), timeout=60)
        self.socket.setsockopt(socket.IPPROTO_TCP, socket.TCP_NODELAY, 1)
        self.lines = self.socket.makefile("r")
        self.send(f"HELLO secret-token-of-{name}")
        assert self.lines.readline().endswith(f" {name}\n")

    def send(self, line):
        self.socket.sendall(f"{line}\n".encode())

    def read_until(self, start):
        while not (line := self.lines.readline()).startswith(start):
            assert line, "the server hung up"
        return line

    def close(self):
        self.lines.close()
        self.socket.close()


def send_all(devices, line):
    for device in devices:
        device.send(line)


def race():
    taco = Device("taco")
    taco.send("CHECKIN")
    taco.read_until("WAITING")
    others = [Device(name) for name in OTHERS]
    send_all(others, "CHECKIN\nPAUSE")
    for other in others:
        other.read_until("PAUSED")

    sensors = [Device(name) for name in SENSORS]
    send_all(sensors, "EMPTY")
    for attempt, lines in enumerate(TRIES):
        call = taco.read_until("CALLED")
        time.sleep(random.uniform(0.194, 0.203))
        others[attempt].send("RESUME")
        time.sleep(0.03)
        taco.send(lines)
        time.sleep(0.03)
        taco.close()
        time.sleep(0.06)
        for sight in ["OCCUPIED", "EMPTY"]:
            send_all(sensors, sight)
            time.sleep(1.5)

        taco = Device("taco")
        status = taco.lines.readline()
        assert status == call, f"try {attempt + 1}, after {lines!r}: {status}"

        # This gets taco a new call for the next try.
        send_all(others, "PING")
        taco.send("BLOCKED north")


def main():
    _, most_files = resource.getrlimit(resource.RLIMIT_NOFILE)
    resource.setrlimit(resource.RLIMIT_NOFILE, (min(most_files, 8192), most_files))
    with tempfile.TemporaryDirectory() as folder:
        with open(f"{folder}/devices", "w") as file:
            for role, names in [(1, ["taco", *OTHERS]), (2, SENSORS)]:
                for name in names:
                    print(name, role, f"secret-token-of-{name}", file=file)

        # timeout passes a signal on to the server, which strace doesn't.
        command = ["timeout", "300", *SLOW_DISK, os.path.abspath(os.environ["PROGRAM"])]
        command += ["--listen", f"127.0.0.1:{PORT}", "--devices", "devices"]
        server = subprocess.Popen(
            command, cwd=folder, stdout=subprocess.PIPE, stderr=subprocess.DEVNULL, text=True
        )
        try:
            assert server.stdout.readline().startswith("listening on")
            race()
        finally:
            server.terminate()
            server.wait()


main()
