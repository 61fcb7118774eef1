#!/usr/bin/env python3
"""Plays the built server over real sockets, with a full common and a crowd of listeners."""
from concurrent.futures import ThreadPoolExecutor

from crowds import check_memory_with_each_command, check_times_beside_a_hog
from players import BEATS, LANES, STEPS, Player, Server


def fill_lane(lane):
    """Builds from downwind, so each new pipe shelters the rest. Returns the line to rejoin."""
    builder = Player()
    come_back = builder.ask(f"join builder-{lane}")[1]
    for step in range(STEPS, 0, -1):
        reply = builder.ask(f"pipe {lane}:{step} {100 + step}mm")
        assert reply[0].startswith(f"{lane}:{step} now has"), reply
    return come_back


# Leaving this block kills the server.
with Server(), ThreadPoolExecutor(LANES) as pool:
    come_back, *_ = pool.map(fill_lane, range(1, LANES + 1))
    score = Player().ask("score")[3:]
    assert len(score) == BEATS and all(":" in line for line in score)

with Server() as server:
    ann = Player()
    assert ann.ask(come_back) == ["Welcome back, builder-1."]
    assert ann.ask("score")[3:] == score
    assert len(ann.ask("look")) == 1 + LANES + 2
    assert len(ann.ask("look 8")) == 2 + 2 * STEPS
    assert "It's silent: it needs 8 knots, and gets 0." in ann.ask("why 8:32 32")

    # A web page can post to a local port, but its body mustn't run as commands.
    page = Player()
    page.write("POST / HTTP/1.1\r\nHost: a\r\n\r\njoin page\n")
    assert page.lines.read() == ""
    assert Player().ask("join page")[0].startswith("Welcome, page.")

    check_times_beside_a_hog(score, "visit")
    server.terminate()
    assert server.wait(10) == 0

check_memory_with_each_command(come_back, "visit")
