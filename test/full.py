#!/usr/bin/env python3
"""Fills the built server with officers, by giving it few files to hold their connections."""
import os
import resource

from console import Officer, serving

MAX_FILES = 128
SHIP = os.path.join(os.path.dirname(os.path.abspath(__file__)), "..", "ships", "bothnia.json")


def rehearse():
    mate = Officer()
    assert mate.ask("ROCK port starboard 4000 1000") == "OK pump=heeling seconds=4000"

    officers = [mate]
    for _ in range(MAX_FILES):
        newcomer = Officer()
        reply = newcomer.ask("STATUS")
        if not reply.startswith("OK "):
            break
        officers.append(newcomer)

    assert reply == "ERR server-full", reply
    assert newcomer.stream.readline() == ""

    # Nobody has lost their place to the newcomer, and the order goes on.
    for officer in officers:
        assert " pumps=running " in officer.ask("STATUS")


def limit_files():
    resource.setrlimit(resource.RLIMIT_NOFILE, (MAX_FILES, MAX_FILES))


with serving(SHIP, before_start=limit_files):
    rehearse()
