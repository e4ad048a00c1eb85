#!/usr/bin/env python3
"""Checks that a report isn't taken as fresh if it went stale while the server couldn't read it.

The store pauses the whole server for some of its syncs, so a slow disk can do what SIGSTOP does
here. A simulated scene can't, since its devices are paused too.
"""
import os
import signal
import socket
import subprocess
import time

ADDRESS = ("127.0.0.1", int(os.environ["PORT"]))
STALE_SECONDS = 3


def sign_in(name):
    connection = socket.create_connection(ADDRESS, 30)
    connection.sendall(f"HELLO secret-token-of-{name}\n".encode())
    lines = connection.makefile("r")
    assert lines.readline().endswith(f" {name}\n")
    return connection, lines


with open("devices", "w") as file:
    print("north/a 2 secret-token-of-north/a", file=file)
    print("dana 3 secret-token-of-dana", file=file)

options = ["--listen", "%s:%d" % ADDRESS, "--devices", "devices"]
options += ["--stale-after", f"{STALE_SECONDS}s"]
server = subprocess.Popen([os.environ["PROGRAM"], *options], stdout=subprocess.PIPE, text=True)
try:
    assert server.stdout.readline().startswith("listening on")
    sensor, replies = sign_in("north/a")

    server.send_signal(signal.SIGSTOP)
    os.waitpid(server.pid, os.WUNTRACED)
    sensor.sendall(b"EMPTY\n")
    time.sleep(STALE_SECONDS + 0.5)
    server.send_signal(signal.SIGCONT)
    assert replies.readline() == "BYE quiet\n"

    _, board = sign_in("dana")
    assert board.readline() == "BAY north held\n"
    assert board.readline() == "ALERT north silent north/a\n"

    # The system accepts a connection, and what's sent on it, even while the server is paused.
    server.send_signal(signal.SIGSTOP)
    os.waitpid(server.pid, os.WUNTRACED)
    sensor = socket.create_connection(ADDRESS, 30)
    sensor.sendall(b"HELLO secret-token-of-north/a\nEMPTY\n")
    time.sleep(STALE_SECONDS + 0.5)
    server.send_signal(signal.SIGCONT)
    replies = sensor.makefile("r")
    assert replies.readline() == "OK sensor north/a\n"
    replies.readline()

    _, board = sign_in("dana")
    assert board.readline() == "BAY north held\n"
finally:
    server.kill()
    server.wait()
