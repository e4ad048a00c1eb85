#!/usr/bin/env python3
"""Checks that a server with a certificate speaks TLS, and nothing else."""
import os
import socket
import ssl
import subprocess

ADDRESS = ("127.0.0.1", int(os.environ["PORT"]))
HELLO = b"HELLO secret-token-of-taco\n"

with open("devices", "w") as file:
    print("taco 1 secret-token-of-taco", file=file)

subprocess.run(
    "openssl req -x509 -newkey rsa:2048 -nodes -keyout key.pem -out cert.pem"
    " -subj /CN=localhost -addext subjectAltName=DNS:localhost".split(),
    check=True,
    capture_output=True,
)

command = [os.environ["PROGRAM"], "--listen", "%s:%d" % ADDRESS, "--devices", "devices"]
assert subprocess.run([*command, "--cert", "cert.pem"], timeout=30).returncode == 2

command += ["--cert", "cert.pem", "--key", "key.pem"]
server = subprocess.Popen(command, stdout=subprocess.PIPE, text=True)
try:
    assert server.stdout.readline().startswith("listening on")

    context = ssl.create_default_context(cafile="cert.pem")
    secure = context.wrap_socket(socket.create_connection(ADDRESS, 30), server_hostname="localhost")
    secure.sendall(HELLO)
    assert secure.makefile("r").readline() == "OK truck taco\n"

    plain = socket.create_connection(ADDRESS, 30)
    plain.sendall(HELLO)
    try:
        assert b"OK" not in plain.makefile("rb").read()
    except ConnectionResetError:
        pass
finally:
    server.kill()
    server.wait()
