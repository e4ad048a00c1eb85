#!/usr/bin/env python3
"""Drives the built server over real sockets. PROGRAM is its path, and PORT is a free port."""
import os
import socket
import subprocess

PORT = int(os.environ["PORT"])
TRUCKS = [f"truck-{i}" for i in range(100)]


def token_of(name):
    return f"secret-token-of-{name}"


class Device:
    def __init__(self, name):
        self.socket = socket.create_connection(("127.0.0.1", PORT), timeout=60)
        self.lines = self.socket.makefile("r")
        self.send(f"HELLO {token_of(name)}")
        assert self.read().endswith(f" {name}")

    def send(self, line):
        self.socket.sendall(f"{line}\n".encode())

    def read(self):
        line = self.lines.readline()
        assert line.endswith("\n"), "the server hung up"
        return line[:-1]


with open("devices", "w") as file:
    for name in TRUCKS:
        print(name, 1, token_of(name), file=file)

command = [os.environ["PROGRAM"], "--listen", f"127.0.0.1:{PORT}", "--devices", "devices"]
server = subprocess.Popen(command, stdout=subprocess.PIPE, text=True)
try:
    assert server.stdout.readline().startswith("listening on")
    trucks = [Device(name) for name in TRUCKS]
    server.terminate()
    assert server.wait(10) == 0
finally:
    server.kill()
