#!/usr/bin/env python3
"""Checks how the built server ends: when it can't start, and when it's told to stop."""
import os
import subprocess
from pathlib import Path

from players import PORT, Player, Server


def exit_code(port, *options):
    command = [os.environ["PROGRAM"], "--listen", f"127.0.0.1:{port}", *options]
    return subprocess.run(command, timeout=30).returncode


with Server() as server:
    ann, listener = Player(), Player()
    ann.ask("join ann\npipe 3:5 A3")
    listener.write("listen\n")
    assert listener.read().startswith("Listening.")

    assert exit_code(PORT + 1) == 3, "the data is in use"
    assert exit_code(PORT, "--data", "other") == 1, "the port is taken"
    assert exit_code(PORT + 1, "--bogus") == 2

    server.terminate()
    for player in [ann, listener]:
        assert player.lines.readlines()[-1] == "! The server is stopping. Goodbye.\n"
    assert server.wait(10) == 0

for file in Path("data").iterdir():
    file.write_bytes(b"x" * file.stat().st_size)
assert exit_code(PORT) == 4, "the data is damaged"
