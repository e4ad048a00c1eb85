"""What the scripts here and in slow/ share: a devices file, a running server and its devices.

PROGRAM is the server's path. This file has no #! line, so `stet test` doesn't run it as a script.
"""
import contextlib
import os
import resource
import signal
import socket
import subprocess
import tempfile
from concurrent.futures import ThreadPoolExecutor


def token_of(name):
    return f"secret-token-of-{name}"


def hello(name):
    return f"HELLO {token_of(name)}"


class Device:
    """One connection to the server. Lines are sent and returned without their newlines."""

    def __init__(self, connection):
        self.socket = connection
        self.lines = connection.makefile("r")

    def send(self, *lines):
        self.socket.sendall("".join(f"{line}\n" for line in lines).encode())
        return self

    def read(self):
        line = self.lines.readline()
        assert line.endswith("\n"), "the server hung up"
        return line[:-1]

    def read_until(self, *starts):
        while not (line := self.read()).startswith(starts):
            pass
        return line

    def sign_in(self, name):
        assert self.send(hello(name)).read().endswith(f" {name}")
        return self

    def run(self, command):
        """Returns the command's reply, and the news that came before it."""
        self.send(command)
        news = ""
        while (line := self.read()) != "OK" and not line.startswith("ERR"):
            news += f"{line}\n"
        return line, news

    def close(self):
        self.lines.close()
        self.socket.close()


class Server:
    def __init__(self, process, timeout):
        self.process = process
        self.timeout = timeout
        self.port = int(process.stdout.readline().removeprefix("listening on 127.0.0.1:"))

    def connect(self, socket_options=(), tls=None):
        connection = socket.socket()
        connection.settimeout(self.timeout)
        for option in socket_options:
            connection.setsockopt(*option)
        connection.connect(("127.0.0.1", self.port))
        if tls:
            connection = tls.wrap_socket(connection, server_hostname="localhost")
        return Device(connection)

    def sign_in(self, name):
        return self.connect().sign_in(name)


@contextlib.contextmanager
def server_folder(trucks=(), sensors=(), dispatchers=()):
    """A temporary folder for a server to run in, with a devices file."""
    with tempfile.TemporaryDirectory() as folder:
        with open(f"{folder}/devices", "w") as file:
            for role, names in enumerate([trucks, sensors, dispatchers], 1):
                for name in names:
                    print(name, role, token_of(name), file=file)
        yield folder


def server_command(*options, port=0):
    program = os.path.abspath(os.environ["PROGRAM"])
    return [program, "--listen", f"127.0.0.1:{port}", "--devices", "devices", *options]


def slow_disk_command(sync_seconds):
    return (
        "strace --seccomp-bpf -f -o /dev/null -e trace=fsync,fdatasync"
        f" -e inject=fsync,fdatasync:delay_enter={round(sync_seconds * 1000)}ms"
    ).split()


@contextlib.contextmanager
def running_server(folder, *options, port=0, timeout=30, sync_seconds=0, preexec_fn=None):
    """Runs the server, and then stops it. A device gives up on it after `timeout` seconds, and
    `sync_seconds` makes its disk slow."""
    command = server_command(*options, port=port)
    if sync_seconds:
        # timeout passes SIGTERM on to the server, which strace doesn't.
        command = ["timeout", "300", *slow_disk_command(sync_seconds), *command]

    errors = subprocess.DEVNULL if sync_seconds else None
    process = subprocess.Popen(
        command, cwd=folder, stdout=subprocess.PIPE, stderr=errors, text=True, preexec_fn=preexec_fn
    )
    try:
        yield Server(process, timeout)
    finally:
        process.send_signal(signal.SIGTERM if sync_seconds else signal.SIGKILL)
        process.wait()


def allow_many_connections():
    _, most_files = resource.getrlimit(resource.RLIMIT_NOFILE)
    resource.setrlimit(resource.RLIMIT_NOFILE, (min(most_files, 8192), most_files))


def run_side_by_side(function, cases):
    """Calls the function with each case's arguments, all at once, and returns the results."""
    cases = list(cases)
    with ThreadPoolExecutor(len(cases)) as pool:
        runs = [pool.submit(function, *case) for case in cases]

    if errors := [run.exception() for run in runs if run.exception()]:
        raise ExceptionGroup("some cases failed", errors)
    return [run.result() for run in runs]
