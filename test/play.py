#!/usr/bin/env python3
"""Plays the built server over real sockets, with a full moor and a crowd of listeners.

The test runner sets PROGRAM and PORT.
"""
import os
import socket
import subprocess
import time
from concurrent.futures import ThreadPoolExecutor

PORT = int(os.environ["PORT"])
LANES, STEPS, BEATS = 8, 32, 32
LISTENERS = 200


class Server:
    def __init__(self, log=None, **settings):
        self.log, self.settings = log, settings

    def __enter__(self):
        self.process = subprocess.Popen(
            [os.environ["PROGRAM"], "--listen", f"127.0.0.1:{PORT}"],
            stdout=subprocess.PIPE,
            stderr=self.log,
            env={**os.environ, **self.settings},
        )
        assert self.process.stdout.readline().startswith(b"listening on")
        return self.process

    def __exit__(self, *_):
        self.process.kill()
        self.process.wait()


class Player:
    def __init__(self):
        self.socket = socket.create_connection(("127.0.0.1", PORT), timeout=30)
        self.lines = self.socket.makefile()
        assert self.read().startswith("The Gale Organ.")

    def read(self):
        line = self.lines.readline()
        assert line, "the server closed the connection"
        return line.rstrip("\n")

    def write(self, text):
        self.socket.sendall(text.encode())

    def ask(self, command):
        """Returns the lines of a reply. The reply to a `hush` after it marks the end."""
        self.write(f"{command}\nhush\n")
        return list(iter(self.read, "Hushed."))


def fill_lane(lane):
    """Builds from downwind, so each new pipe shelters the rest. Returns the line to rejoin."""
    builder = Player()
    come_back = builder.ask(f"join builder-{lane}")[1]
    for step in range(STEPS, 0, -1):
        reply = builder.ask(f"pipe {lane}:{step} {100 + step}mm")
        assert reply[0].startswith(f"{lane}:{step} now has"), reply
    return come_back


def take_every_place():
    """Connects until the server is full. Little fits in these sockets, so replies soon back up."""
    crowd = []
    while len(crowd) < 1_000:
        client = socket.socket()
        client.setsockopt(socket.SOL_SOCKET, socket.SO_RCVBUF, 2_048)
        client.setsockopt(socket.IPPROTO_TCP, socket.TCP_MAXSEG, 256)
        client.settimeout(30)
        client.connect(("127.0.0.1", PORT))
        with client.makefile() as lines:
            if lines.readline() == "! The moor is crowded. Try again later.\n":
                return crowd
            client.sendall(b"hush\n")  # One that has said nothing would give way to the next.
            assert lines.readline() == "Hushed.\n"
        crowd.append(client)
    raise AssertionError("nobody was turned away")


def play_beside_a_crowd(come_back, flood):
    """Every other client sends `flood` and reads nothing, on a server with little memory."""
    with open("log", "w+") as log, Server(log, STET_MEMORY="32M"):
        ann, listener = Player(), Player()
        ann.ask(come_back)
        listener.write("listen\n")
        crowd = take_every_place()
        assert len(crowd) >= 100, len(crowd)
        for client in crowd:
            client.send(flood.encode())

        until = time.monotonic() + 1.5
        while time.monotonic() < until:
            assert ann.ask("remove 1:32")[0] == "1:32 is now bare."
            assert ann.ask("pipe 1:32 A3")[0].startswith("1:32 now has")
            assert len(ann.ask("score")) == 3 + BEATS
        listener.ask("look")
        log.seek(0)
        assert "task stopped" not in log.read(), "the server ran out of memory"
    for client in crowd:
        client.close()


# Leaving this block kills the server.
with Server(), ThreadPoolExecutor(LANES) as pool:
    come_back, *_ = pool.map(fill_lane, range(1, LANES + 1))
    score = Player().ask("score")[3:]
    assert len(score) == BEATS and all(":" in line for line in score)

with Server() as server:
    ann = Player()
    assert ann.ask(come_back) == ["Welcome back, builder-1."]
    assert ann.ask("score")[3:] == score
    commands = [line.split()[0] for line in ann.ask("help") if line.startswith("  ")]
    assert len(ann.ask("look")) == 1 + LANES + 2
    assert len(ann.ask("look 8")) == 2 + 2 * STEPS
    assert "It's silent: it needs 8 knots, and gets 0." in ann.ask("why 8:32 32")

    # A web page can post to a local port, but its body mustn't run as commands.
    page = Player()
    page.write("POST / HTTP/1.1\r\nHost: a\r\n\r\njoin page\n")
    assert page.lines.read() == ""
    assert Player().ask("join page")[0].startswith("Welcome, page.")

    # A client that asks for much and reads nothing mustn't hold up the listeners.
    hog = Player()
    hog.write("score\n" * 5_000)

    listeners = [Player() for _ in range(LISTENERS)]
    for listener in listeners:
        listener.write("listen\n")
    began = time.monotonic()
    for listener in listeners:
        heard = [listener.read() for _ in range(4 + 10)][4:]
        first = score.index(heard[0])
        assert heard == (score * 2)[first : first + 10], heard
    took = time.monotonic() - began
    assert 4 < took < 15, f"ten beats took {took:.1f} s"

    hog.lines.close()
    hog.socket.close()
    server.terminate()
    assert server.wait(10) == 0

# The costliest use of each command. Those that change the moor come last, so it's full for the rest.
floods = {
    "score": "score",
    "look": "look\nlook 4",
    "why": "why 4:32\nwhy 4:32 32",
    "weather": "weather",
    "help": "help",
    "listen": "listen",
    "hush": "listen\nhush",
    "quit": "quit",
    "join": come_back,
    "found": "found",
    "moors": "moors",
    "visit": "listen\nvisit builder-1\nvisit",
    "gusts": "visit builder-1\ngusts 1 G\ngusts 1 b",
    "invite": "visit builder-1\ninvite builder-2\ndismiss builder-2",
    "dismiss": "visit builder-1\ndismiss builder-2\ninvite builder-2",
    "cap": "cap 1:1\nuncap 1:1",
    "uncap": "uncap 1:1\ncap 1:1",
    "pipe": "pipe 1:1 4000mm\npipe 1:1 100mm",
    "shutter": "shutter 1:1 0\nshutter 1:1 100",
    "remove": "remove 1:1\nshutter 1:1 0",
}
assert sorted(floods) == sorted(commands)
for command, lines in floods.items():
    print(f"a crowd floods the server with {command}", flush=True)
    play_beside_a_crowd(come_back, f"{come_back}\n" + f"{lines}\n" * 500)
