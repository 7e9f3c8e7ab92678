"""Starts the built server and talks to it, for the scripts in this folder.

The test runner sets PROGRAM and PORT, and starts each script in an empty folder.
"""
import json
import os
import socket
import subprocess
from contextlib import contextmanager

PORT = int(os.environ["PORT"])
CASEWORKERS = 100


def configure(name, statutory_days, extension_days, holidays):
    with open(f"{name}.json", "w") as file:
        config = {"statutory_days": statutory_days, "extension_days": extension_days}
        json.dump({**config, "time_zone": "UTC", "holidays": [str(day) for day in holidays]}, file)


@contextmanager
def launched(name, **process_options):
    """Launches the server, and kills it afterward if it's still running."""
    flags = ["--listen", f"127.0.0.1:{PORT}", "--config", f"{name}.json", "--data", name]
    command = [os.environ["PROGRAM"], *flags]
    server = subprocess.Popen(command, stdout=subprocess.PIPE, **process_options)
    try:
        yield server
    finally:
        server.kill()
        server.wait()


def begins_listening(server):
    """Waits until a server that has just been launched listens or exits."""
    return server.stdout.readline().startswith(b"listening on")


@contextmanager
def running(name, **process_options):
    """Like `launched`, for a server that has to start."""
    with launched(name, **process_options) as server:
        assert begins_listening(server), "the server didn't start"
        yield server


def shut_down(server):
    server.terminate()
    assert server.wait(30) == 0


class Caseworker:
    def __init__(self):
        self.socket = socket.create_connection(("127.0.0.1", PORT), timeout=60)
        self.replies = self.socket.makefile()

    def read(self):
        return self.replies.readline().rstrip("\n")

    def ask(self, line):
        self.socket.sendall(f"{line}\n".encode())
        return self.read()

    def listing(self, line):
        return [self.read() for _ in range(int(self.ask(line).removeprefix("OK ")))]

    def whole_queue(self):
        entries, page = [], self.listing("QUEUE")
        while page:
            entries += page
            page = self.listing(f"QUEUE {page[-1]}")
        return entries
