#!/usr/bin/env python3
"""Fills all 1,000 moors, restarts the server, and floods it. This takes over a minute.

Run it in an empty folder, with the built program's path in PROGRAM and a free port in PORT.
"""
import os
import sys
import time
from concurrent.futures import ThreadPoolExecutor

sys.path.insert(0, os.path.join(os.path.dirname(__file__), "..", "test"))
from crowds import check_memory_beside_a_flood, check_times_among_pasters
from players import LANES, Player, Server, found_moor_of_gales

MOORS, GUESTS = 1_000, 16


def name(number):
    return f"long-keeper-{number:04}"


def player(number):
    """One address only gets 60 names an hour."""
    return Player(source=f"127.0.0.{2 + number // 50}")


def found(number):
    return found_moor_of_gales(player(number), name(number))


def invite_guests(number):
    invitations = [f"invite {name((number + 1 + i) % MOORS)}" for i in range(GUESTS)]
    replies = player(number).ask("\n".join([come_backs[number], "found", *invitations]))
    assert not any(line.startswith("!") for line in replies)


with Server(), ThreadPoolExecutor(16) as pool:
    come_backs = list(pool.map(found, range(MOORS)))
    list(pool.map(invite_guests, range(MOORS)))
    latecomer = player(MOORS)
    latecomer.ask(f"join {name(MOORS)}")
    assert latecomer.ask("found") == ["! There's no room for new moors."]

began = time.monotonic()
with Server():
    print(f"the server started in {time.monotonic() - began:.1f} s")
    visitor = Player()
    assert visitor.ask("moors") == [f"{name(i)} 256" for i in range(20)] + ["and 980 more"]
    assert visitor.ask(f"visit {name(999)}")[0].count(",") == GUESTS - 1
    assert all(line.count(":") == 20 * LANES for line in visitor.ask("score")[3:])

visit = f"visit {name(500)}"
with Server():
    check_times_among_pasters(come_backs[500], visit, "moors")
changes = ["uncap 1:1\ncap 1:1", "gusts 1 s\ngusts 1 G", "transpose 2 -1\ntranspose 2 1"]
for lines in ["moors", "listen\nscore", *changes]:
    print(f"a crowd floods the server with {lines.split()[0]}", flush=True)
    flood = f"{come_backs[500]}\n{visit}\n" + f"{lines}\n" * 500
    check_memory_beside_a_flood(come_backs[500], visit, flood, memory="128M")
