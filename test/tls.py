#!/usr/bin/env python3
"""Checks that a server with a certificate speaks TLS, and nothing else, and that TLS can't hide a
driver's hang-up from it.
"""
import socket
import ssl
import subprocess
import time

from harness import hello, running_server, server_command, server_folder


def make_certificate(folder):
    """Returns a TLS context that trusts it."""
    subprocess.run(
        "openssl req -x509 -newkey rsa:2048 -nodes -keyout key.pem -out cert.pem"
        " -subj /CN=localhost -addext subjectAltName=DNS:localhost".split(),
        cwd=folder,
        check=True,
        capture_output=True,
    )
    return ssl.create_default_context(cafile=f"{folder}/cert.pem")


def speak_without_tls(server):
    plain = server.connect().send(hello("taco"))
    try:
        assert b"OK" not in plain.socket.makefile("rb").read()
    except ConnectionResetError:
        pass


def hang_up_behind_flood(server, tls):
    """The hang-up is held back by lines that don't fit in the server's buffers. When those end in
    part of a TLS record, the connection seems to have no input."""
    sensor = server.connect(tls=tls).send(hello("north/a"), "EMPTY")
    taco = server.connect(tls=tls).send(hello("taco"), "CHECKIN")
    call = taco.read_until("CALLED")
    for _ in range(12):
        taco.send(*["CHECKIN"] * 100_000)
        taco.socket.shutdown(socket.SHUT_WR)
        for sight, seconds in [("OCCUPIED", 1.5), ("EMPTY", 0.5)]:
            sensor.send(sight)
            time.sleep(seconds)

        taco.close()
        taco = server.connect(tls=tls).send(hello("taco"))
        status = taco.read_until("OUT", "CALLED")
        assert status == call, status


with server_folder(["taco"], ["north/a"]) as folder:
    tls = make_certificate(folder)
    without_key = subprocess.run(server_command("--cert", "cert.pem"), cwd=folder, timeout=30)
    assert without_key.returncode == 2

    with running_server(folder, "--cert", "cert.pem", "--key", "key.pem") as server:
        assert server.connect(tls=tls).send(hello("taco")).read() == "OK truck taco"
        speak_without_tls(server)
        hang_up_behind_flood(server, tls)
