#!/usr/bin/env python3
"""Plays the built server on the loudest moor there can be: a full one, with a gale on every beat."""
from crowds import check_memory_beside_a_flood, check_memory_with_each_command
from crowds import check_times_among_pasters, check_times_beside_a_hog
from players import BEATS, LANES, STEPS, Player, Server, found_moor_of_gales

KEEPER = "longest-name-yet"

with Server():
    keeper = Player()
    keeper.ask("join builder-2")
    come_back = found_moor_of_gales(keeper, KEEPER)
    assert keeper.ask("moors") == [f"{KEEPER} {LANES * STEPS}"]

    # A gale has enough wind for the first 20 pipes of its lane.
    score = keeper.ask("score")[3:]
    assert [int(line[:2]) for line in score] == list(range(1, BEATS + 1))
    assert all(line.count(":") == 20 * LANES for line in score)

    # A full lane is transposed, and each of those 20 pipes sings on every beat.
    for interval in [-1, 1]:
        reply = keeper.ask(f"transpose 2 {interval}")
        assert [line.split()[0] for line in reply[1:]] == [f"2:{n}" for n in range(1, STEPS + 1)]
        assert sum(line.endswith(" 30 31 32.") for line in reply) == 20
    score = keeper.ask("score")[3:]
    check_times_beside_a_hog(score, f"visit {KEEPER}")

with Server():
    check_times_among_pasters(come_back, f"visit {KEEPER}", "look")

# This crowd holds up scores of many versions of the moor, which can't all be shared.
paste = "uncap 1:1\nscore\ncap 1:1\nscore\n" * 500
check_memory_beside_a_flood(come_back, f"visit {KEEPER}", f"{come_back}\nfound\n{paste}")
check_memory_with_each_command(come_back, f"visit {KEEPER}")
