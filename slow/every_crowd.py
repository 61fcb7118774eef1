#!/usr/bin/env python3
"""Times the server beside each kind of crowd, for every command. This takes 20 minutes.

Run it in an empty folder, with the built program's path in PROGRAM and a free port in PORT. To run
just some of its parts, give their names as arguments.
"""
import os
import sys
from concurrent.futures import ThreadPoolExecutor

sys.path.insert(0, os.path.join(os.path.dirname(__file__), "..", "test"))
from crowds import SIZE, Listener, Paster, Repeater, allow_many_files, costliest_uses
from crowds import check_times_beside, check_times_beside_askers, check_times_beside_listeners
from players import Player, Server, fill_moors, found_moor_of_gales

MINUTE, SECONDS = 60, 8
MOORS = 1_000


def try_crowd(title, member, seconds=SECONDS):
    with Server():
        members = [member(number) for number in range(SIZE)]
        check_times_beside(title, members, come_backs, seconds)


def for_a_minute():
    with Server():
        check_times_beside_listeners(come_backs, MINUTE)
    asked = [("visit ann", command) for command in ["score", "look 1", "weather"]]
    for visit, command in [*asked, ("visit", "score")]:
        with Server():
            check_times_beside_askers(visit, command, come_backs, MINUTE)


def at_a_players_pace():
    opening = f"{come_backs['ann']}\nvisit ann"
    for lines in [["score"], ["look 1"], ["look"], ["uncap 1:1", "cap 1:1"]]:
        try_crowd(f"{lines[0]}, with pauses", lambda _: Repeater(opening, lines, pause=1), 20)


def on_every_moor():
    def found(number):
        """One address only gets 60 names an hour."""
        return found_moor_of_gales(Player(f"127.0.0.{3 + number // 50}"), f"keeper-{number}")

    with Server(), ThreadPoolExecutor(16) as pool:
        room = MOORS - len(Player().ask("moors"))  # Ann has one, and a crowd may have founded one.
        homes = [f"{come_back}\nfound" for come_back in pool.map(found, range(room))]
    try_crowd("every moor, listen", lambda number: Listener(homes[number % room]))
    for lines in [["score"], ["moors"], ["uncap 1:1", "score", "cap 1:1", "score"]]:
        for pause in [0, 1]:
            try_crowd(
                f"every moor, {lines[0]}, with pauses of {pause} s",
                lambda number: Repeater(homes[number % room], lines, pause=pause),
            )


def with_each_command():
    """Ann's crowd pastes its lines, and the one on the common waits for each answer."""
    for command, lines in costliest_uses(come_backs["ann"], "visit ann").items():
        paste = "\n" * 5_000 if command == "quit" else f"{lines}\n" * 100
        try_crowd(f"pasting {paste[:12]!r}", lambda _: Paster(f"{come_backs['ann']}\nfound", paste))
    for command, lines in costliest_uses(come_backs[1], "visit").items():
        if command != "quit":
            try_crowd(f"repeating {command}", lambda _: Repeater(come_backs[1], lines.split("\n")))


allow_many_files()
with Server():
    come_backs = fill_moors()
for part in [for_a_minute, at_a_players_pace, with_each_command, on_every_moor]:
    if part.__name__ in sys.argv[1:] or not sys.argv[1:]:
        part()
