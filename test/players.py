"""What the scripts share: a server, its players, and the moors that they fill.

The test runner sets PROGRAM and PORT.
"""
import os
import socket
import subprocess

PORT = int(os.environ["PORT"])
LANES, STEPS, BEATS = 8, 32, 32
GALES = "G" * BEATS


class Server:
    def __init__(self, log=None, **settings):
        self.log, self.settings = log, settings

    def __enter__(self):
        self.process = subprocess.Popen(
            [os.environ["PROGRAM"], "--listen", f"127.0.0.1:{PORT}"],
            stdout=subprocess.PIPE,
            stderr=self.log,
            env={**os.environ, **self.settings},
        )
        assert self.process.stdout.readline().startswith(b"listening on")
        return self.process

    def __exit__(self, *_):
        self.process.kill()
        self.process.wait()


class Player:
    def __init__(self, source="127.0.0.1"):
        self.socket = socket.create_connection(("127.0.0.1", PORT), 30, (source, 0))
        self.lines = self.socket.makefile()
        assert self.read().startswith("The Gale Organ.")

    def read(self):
        line = self.lines.readline()
        assert line, "the server closed the connection"
        return line.rstrip("\n")

    def write(self, text):
        self.socket.sendall(text.encode())

    def ask(self, command):
        """Returns the lines of a reply. The reply to a `hush` after it marks the end."""
        self.write(f"{command}\nhush\n")
        return list(iter(self.read, "Hushed."))


def found_moor_of_gales(player, name):
    """Joins, and founds the loudest moor there can be. Returns the line to come back with."""
    come_back = player.ask(f"join {name}\nfound")[1]
    for lane in range(1, LANES + 1):
        # From downwind, so that each new pipe shelters the rest.
        pipes = "\n".join(gale_pipe(lane, step) for step in range(STEPS, 0, -1))
        assert not any(line.startswith("!") for line in player.ask(pipes))
        assert player.ask(f"gusts {lane} {GALES}")[0] == f"Lane {lane} now has {GALES}"
    return come_back


def gale_pipe(lane, step):
    """The order that raises a moor of gales' pipe on that square."""
    return f"pipe {lane}:{step} {100 + step}mm capped"


def fill_moors():
    """Fills the common, and gives ann a full moor of gales. Returns each line to come back with."""
    player, come_backs = Player(), {}
    for lane in range(1, LANES + 1):
        come_backs[lane] = player.ask(f"join builder-{lane}")[1]
        player.ask("\n".join(f"pipe {lane}:{step} 100mm" for step in range(1, STEPS + 1)))
    come_backs["ann"] = found_moor_of_gales(player, "ann")
    return come_backs
