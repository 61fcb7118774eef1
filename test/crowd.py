#!/usr/bin/env python3
"""Plays the built server beside 14,000 connections that listen, or that repeat `score`."""
from crowds import allow_many_files, fill_moors, play_beside_askers, play_beside_listeners
from players import Server

SECONDS = 10

allow_many_files()
with Server():
    come_backs = fill_moors()
    play_beside_listeners(come_backs, SECONDS)
for visit in ["visit ann", "visit"]:
    with Server():
        play_beside_askers(visit, "score", come_backs, SECONDS)
