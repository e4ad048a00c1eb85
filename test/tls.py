#!/usr/bin/env python3
"""Checks that a server with a certificate speaks TLS, and nothing else, and that TLS can't hide a
driver's hang-up from it.
"""
import os
import socket
import ssl
import subprocess
import time

ADDRESS = ("127.0.0.1", int(os.environ["PORT"]))
HELLO = b"HELLO secret-token-of-taco\n"

with open("devices", "w") as file:
    print("taco 1 secret-token-of-taco", file=file)
    print("north/a 2 secret-token-of-north/a", file=file)


def connect(hello):
    context = ssl.create_default_context(cafile="cert.pem")
    secure = context.wrap_socket(socket.create_connection(ADDRESS, 30), server_hostname="localhost")
    secure.sendall(hello)
    return secure


def read_status(taco):
    return next(line for line in taco.makefile("r") if line.startswith(("OUT", "CALLED")))


def hang_up_behind_flood():
    """The hang-up is held back by lines that don't fit in the server's buffers. When those end in
    part of a TLS record, the connection seems to have no input."""
    sensor = connect(b"HELLO secret-token-of-north/a\nEMPTY\n")
    taco = connect(HELLO + b"CHECKIN\n")
    call = next(line for line in taco.makefile("r") if line.startswith("CALLED"))
    for _ in range(12):
        taco.sendall(b"CHECKIN\n" * 100_000)
        taco.shutdown(socket.SHUT_WR)
        for sight, seconds in [(b"OCCUPIED\n", 1.5), (b"EMPTY\n", 0.5)]:
            sensor.sendall(sight)
            time.sleep(seconds)

        taco.close()
        taco = connect(HELLO)
        status = read_status(taco)
        assert status == call, status


subprocess.run(
    "openssl req -x509 -newkey rsa:2048 -nodes -keyout key.pem -out cert.pem"
    " -subj /CN=localhost -addext subjectAltName=DNS:localhost".split(),
    check=True,
    capture_output=True,
)

command = [os.environ["PROGRAM"], "--listen", "%s:%d" % ADDRESS, "--devices", "devices"]
assert subprocess.run([*command, "--cert", "cert.pem"], timeout=30).returncode == 2

command += ["--cert", "cert.pem", "--key", "key.pem"]
server = subprocess.Popen(command, stdout=subprocess.PIPE, text=True)
try:
    assert server.stdout.readline().startswith("listening on")

    assert connect(HELLO).makefile("r").readline() == "OK truck taco\n"

    plain = socket.create_connection(ADDRESS, 30)
    plain.sendall(HELLO)
    try:
        assert b"OK" not in plain.makefile("rb").read()
    except ConnectionResetError:
        pass

    hang_up_behind_flood()
finally:
    server.kill()
    server.wait()
