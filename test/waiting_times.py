#!/usr/bin/env python3
"""Times the built server beside 14,000 connections that listen, repeat `score` or paste `look`."""
from crowds import SIZE, Paster, allow_many_files
from crowds import check_times_beside, check_times_beside_askers, check_times_beside_listeners
from players import Server, fill_moors

SECONDS = 8

allow_many_files()
with Server():
    come_backs = fill_moors()
    check_times_beside_listeners(come_backs, SECONDS)
for visit in ["visit ann", "visit"]:
    with Server():
        check_times_beside_askers(visit, "score", come_backs, SECONDS)

# The listener pastes just what the crowd does, and so has to get their beats while they wait.
with Server():
    paste = "look\n" * 100
    crowd = [Paster("visit", paste) for _ in range(SIZE)]
    check_times_beside("pasting look", crowd, come_backs, SECONDS, listeners_paste=paste)
