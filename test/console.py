"""Starts the built server and talks to it, for the scripts in this folder."""
import os
import socket
import subprocess
from contextlib import contextmanager

PORT = int(os.environ["PORT"])


@contextmanager
def serving(ship_path, *options, before_start=None):
    """Runs the server until the block ends, and expects it to shut down cleanly.

    `before_start` is called in the server's own process.
    """
    command = [os.environ["PROGRAM"], "--listen", f"127.0.0.1:{PORT}", "--ship", ship_path]
    server = subprocess.Popen([*command, *options], stdout=subprocess.PIPE, preexec_fn=before_start)
    try:
        assert server.stdout.readline().startswith(b"listening on ")
        yield
    finally:
        server.terminate()
    assert server.wait(timeout=10) == 0


class Officer:
    def __init__(self):
        self.stream = socket.create_connection(("127.0.0.1", PORT), timeout=60).makefile("rw")

    def ask(self, line):
        print(line, file=self.stream, flush=True)
        return self.stream.readline().strip()

    def listing(self, line):
        count = int(self.ask(line).removeprefix("OK "))
        return [self.stream.readline().split() for _ in range(count)]

    def total_liters(self):
        return sum(int(words[1].removeprefix("liters=")) for words in self.listing("TANKS"))
