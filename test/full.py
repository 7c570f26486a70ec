#!/usr/bin/env python3
"""Fills the built server with officers, by giving it few files to hold their connections."""
import os
import resource
import socket
import subprocess

PORT = int(os.environ["PORT"])
MAX_FILES = 128
SHIP = os.path.join(os.path.dirname(os.path.abspath(__file__)), "..", "ships", "bothnia.json")


def connect():
    return socket.create_connection(("127.0.0.1", PORT), timeout=60).makefile("rw")


def ask(officer, line):
    print(line, file=officer, flush=True)
    return officer.readline().strip()


def rehearse():
    mate = connect()
    assert ask(mate, "ROCK port starboard 4000 1000") == "OK pump=heeling seconds=4000"

    officers = [mate]
    for _ in range(MAX_FILES):
        newcomer = connect()
        reply = ask(newcomer, "STATUS")
        if not reply.startswith("OK "):
            break
        officers.append(newcomer)

    assert reply == "ERR server-full", reply
    assert newcomer.readline() == ""

    # Nobody has lost their place to the newcomer, and the order goes on.
    for officer in officers:
        assert " pumps=running " in ask(officer, "STATUS")


server = subprocess.Popen(
    [os.environ["PROGRAM"], "--listen", f"127.0.0.1:{PORT}", "--ship", SHIP],
    stdout=subprocess.PIPE,
    preexec_fn=lambda: resource.setrlimit(resource.RLIMIT_NOFILE, (MAX_FILES, MAX_FILES)),
)
try:
    assert server.stdout.readline().startswith(b"listening on ")
    rehearse()
finally:
    server.terminate()
assert server.wait(timeout=10) == 0
