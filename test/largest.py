#!/usr/bin/env python3
"""Gives the built server the largest ship and the longest orders and plans, while other officers poll."""
import json
import time
from concurrent.futures import ThreadPoolExecutor

from console import Officer, serving

NAMES = [f"{i:032}" for i in range(64)]
START_LITERS = 500_000_000


def tank(i):
    return {
        "name": NAMES[i],
        "size": {"length_m": 62.5, "width_m": 62.5, "height_m": 500},
        "floor_center": {
            "forward_m": 62.5 * (i // 8 - 3.5),
            "starboard_m": 62.5 * (i % 8 - 3.5),
            "up_m": 0,
        },
        "liters": START_LITERS,
    }


SHIP = {
    "hull": {
        "size": {"length_m": 500, "width_m": 500, "height_m": 500},
        "weight_kg": 10_000_000_000,
        "center_of_gravity": {"forward_m": 0, "starboard_m": 0, "up_m": 50},
        "water_kg_per_m3": 1000,
    },
    "limits": {"min_gm_m": 0.15, "max_lean_deg": 30},
    "tanks": [tank(i) for i in range(64)],
    "pumps": [{"name": name, "liters_per_second": 1000, "tanks": NAMES} for name in NAMES],
}


def poll(_):
    officer = Officer()
    for _ in range(10):
        assert officer.total_liters() == 64 * START_LITERS
        assert " alarm=none " in officer.ask("STATUS")


def timed(officer, line):
    started = time.monotonic()
    reply = officer.ask(line)
    print(f"{line.split()[0]} of a day's plan took {time.monotonic() - started:.3f} s")
    return reply


def run_largest_plan(mate):
    for plan in NAMES[:16]:
        for leg in range(1, 33):
            route = f"{NAMES[leg - 1]} {NAMES[64 - leg]}"
            order = f"TRANSFER {route} 2700000" if leg % 2 else f"ROCK {route} 675000 1"
            assert mate.ask(f"PLAN {plan} {leg} {order}") == f"OK legs={leg}"
    assert len(mate.listing("PLANS")) == 16
    assert len(mate.listing(f"PLAN {plan}")) == 32

    checked = timed(mate, f"CHECK {plan}")
    assert checked.startswith("OK legs=32 seconds=86400 "), checked
    assert timed(mate, f"RUN {plan}") == checked
    assert timed(mate, f"SENSOR {NAMES[6]} FAIL") == "OK"
    with ThreadPoolExecutor(100) as pool:
        list(pool.map(poll, range(100)))
    assert mate.ask(f"FORGET {plan}") == "OK"
    assert mate.ask("STOP") == "OK"
    assert mate.total_liters() == 64 * START_LITERS


def skip_through_largest_plan(mate):
    assert mate.ask("RESET") == "OK"
    assert mate.ask(f"RUN {NAMES[0]}").startswith("OK legs=32 seconds=86400 ")
    reply, leg = timed(mate, "SKIP"), 1
    while reply != "OK pumps=stopped":
        # The clock is running, so on a slow machine a leg may also end by itself.
        begun = int(reply.split()[1].removeprefix("leg="))
        assert begun > leg and reply == f"OK leg={begun} seconds_left={2700 * (33 - begun)}", reply
        reply, leg = mate.ask("SKIP"), begun
    assert mate.total_liters() == 64 * START_LITERS


def rehearse():
    mate = Officer()
    route = f"{NAMES[0]} {NAMES[63]}"
    assert len(mate.listing("PUMPS")) == 64
    assert mate.ask("STABILITY").endswith(" freeboard=332.000 least_draft=168.000")
    assert mate.ask(f"TRANSFER {route} 86400001") == "ERR too-long seconds=86401 max_seconds=86400"

    for order in [f"ROCK {route} 1000 21600", f"TRANSFER {route} 86400000"]:
        assert mate.ask("RESET") == "OK"
        started = time.monotonic()
        assert mate.ask(order) == f"OK pump={NAMES[0]} seconds=86400"
        print(f"a day's {order.split()[0]} was checked in {time.monotonic() - started:.3f} s")

    assert mate.ask(f"SENSOR {NAMES[5]} FAIL") == "OK"
    started = time.monotonic()
    with ThreadPoolExecutor(100) as pool:
        list(pool.map(poll, range(100)))
    print(f"100 officers polled 2,000 times in {time.monotonic() - started:.3f} s")
    assert mate.ask("STOP") == "OK"
    assert mate.total_liters() == 64 * START_LITERS
    run_largest_plan(mate)
    skip_through_largest_plan(mate)


with open("ship.json", "w") as file:
    json.dump(SHIP, file)
with serving("ship.json", "--speed", "600"):
    rehearse()
