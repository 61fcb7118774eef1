"""What the scripts share: a server, its players, and a greedy crowd.

The test runner sets PROGRAM and PORT.
"""
import os
import socket
import subprocess
import time

PORT = int(os.environ["PORT"])
LANES, STEPS, BEATS = 8, 32, 32
GALES = "G" * BEATS
LISTENERS = 200


class Server:
    def __init__(self, log=None, **settings):
        self.log, self.settings = log, settings

    def __enter__(self):
        self.process = subprocess.Popen(
            [os.environ["PROGRAM"], "--listen", f"127.0.0.1:{PORT}"],
            stdout=subprocess.PIPE,
            stderr=self.log,
            env={**os.environ, **self.settings},
        )
        assert self.process.stdout.readline().startswith(b"listening on")
        return self.process

    def __exit__(self, *_):
        self.process.kill()
        self.process.wait()


class Player:
    def __init__(self, source="127.0.0.1"):
        self.socket = socket.create_connection(("127.0.0.1", PORT), 30, (source, 0))
        self.lines = self.socket.makefile()
        assert self.read().startswith("The Gale Organ.")

    def read(self):
        line = self.lines.readline()
        assert line, "the server closed the connection"
        return line.rstrip("\n")

    def write(self, text):
        self.socket.sendall(text.encode())

    def ask(self, command):
        """Returns the lines of a reply. The reply to a `hush` after it marks the end."""
        self.write(f"{command}\nhush\n")
        return list(iter(self.read, "Hushed."))


def found_moor_of_gales(player, name):
    """Joins, and founds the loudest moor there can be. Returns the line to come back with."""
    come_back = player.ask(f"join {name}\nfound")[1]
    for lane in range(1, LANES + 1):
        # From downwind, so that each new pipe shelters the rest.
        pipes = "\n".join(gale_pipe(lane, step) for step in range(STEPS, 0, -1))
        assert not any(line.startswith("!") for line in player.ask(pipes))
        assert player.ask(f"gusts {lane} {GALES}")[0] == f"Lane {lane} now has {GALES}"
    return come_back


def gale_pipe(lane, step):
    """The order that raises a moor of gales' pipe on that square."""
    return f"pipe {lane}:{step} {100 + step}mm capped"


def listen_beside_a_hog(score, visit):
    """A client that asks for much and reads nothing mustn't hold up the listeners."""
    hog = Player()
    hog.ask(visit)
    hog.write("score\n" * 5_000)

    listeners = [Player() for _ in range(LISTENERS)]
    for listener in listeners:
        listener.write(f"{visit}\nlisten\n")
    began = time.monotonic()
    for listener in listeners:
        heard = [listener.read() for _ in range(5 + 10)][5:]
        first = score.index(heard[0])
        assert heard == (score * 2)[first : first + 10], heard
    took = time.monotonic() - began
    assert 4 < took < 15, f"ten beats took {took:.1f} s"

    hog.lines.close()
    hog.socket.close()


def take_every_place():
    """Connects until the server is full. Little fits in these sockets, so replies soon back up."""
    crowd = []
    while len(crowd) < 1_000:
        client = socket.socket()
        client.setsockopt(socket.SOL_SOCKET, socket.SO_RCVBUF, 2_048)
        client.setsockopt(socket.IPPROTO_TCP, socket.TCP_MAXSEG, 256)
        client.settimeout(30)
        client.connect(("127.0.0.1", PORT))
        with client.makefile() as lines:
            if lines.readline() == "! The moor is crowded. Try again later.\n":
                return crowd
            client.sendall(b"hush\n")  # One that has said nothing would give way to the next.
            assert lines.readline() == "Hushed.\n"
        crowd.append(client)
    raise AssertionError("nobody was turned away")


def play_beside_a_crowd(come_back, visit, flood, memory="32M"):
    """Every other client sends `flood` and reads nothing, on a server with little memory."""
    with open("log", "w+") as log, Server(log, STET_MEMORY=memory):
        ann, listener = Player(), Player()
        ann.ask(come_back)
        ann.ask(visit)
        listener.write(f"{visit}\nlisten\n")
        crowd = take_every_place()
        assert len(crowd) >= 100, len(crowd)
        for client in crowd:
            client.send(flood.encode())

        until = time.monotonic() + 1.5
        while time.monotonic() < until:
            assert ann.ask("remove 1:32")[0] == "1:32 is now bare."
            assert ann.ask("pipe 1:32 A3")[0].startswith("1:32 now has")
            assert len(ann.ask("score")) == 3 + BEATS
        listener.ask("look")
        log.seek(0)
        assert "task stopped" not in log.read(), "the server ran out of memory"
    for client in crowd:
        client.close()


def play_beside_a_busy_crowd(come_back, visit, command):
    """A crowd sends work whose replies are too short to back up, so the server is never idle."""
    with Server():
        ann = Player()
        ann.ask(f"{come_back}\n{visit}")
        crowd = [Player() for _ in range(300)]
        for player in crowd:
            player.ask(visit)
        for player in crowd:
            player.write(f"{command}\n" * 500)

        until = time.monotonic() + 4
        while (began := time.monotonic()) < until:
            assert ann.ask("pipe 1:32 A3")[0].startswith("1:32 now has")
            assert len(ann.ask("score")) == 3 + BEATS
            took = time.monotonic() - began
            assert took < 15, f"a builder waited for {took:.1f} s"


def costliest_uses(come_back, visit):
    """Each command's lines. Those that change the moor come last, so it's full for the rest."""
    floods = {
        "score": "score",
        "look": "look\nlook 4",
        "why": "why 4:32\nwhy 4:32 32",
        "weather": "weather",
        "help": "help",
        "listen": "listen",
        "hush": "listen\nhush",
        "quit": "quit",
        "join": come_back,
        "found": "found",
        "moors": "moors",
        "visit": f"listen\nvisit\n{visit}",
        "invite": "invite builder-2\ndismiss builder-2",
        "dismiss": "dismiss builder-2\ninvite builder-2",
        "gusts": f"gusts 1 {'s' * BEATS}\ngusts 1 {GALES}",
        "cap": "cap 1:1\nuncap 1:1",
        "uncap": "uncap 1:1\ncap 1:1",
        "transpose": "transpose 1 -1\ntranspose 1 1",
        "pipe": "pipe 1:1 4000mm\npipe 1:1 100mm",
        "shutter": "shutter 1:1 0\nshutter 1:1 100",
        "remove": "remove 1:1\nshutter 1:1 0",
    }
    with Server():
        commands = [line.split()[0] for line in Player().ask("help") if line.startswith("  ")]
    assert sorted(floods) == sorted(commands)
    return floods


def flood_with_each_command(come_back, visit):
    """Floods the full moor that `visit` leads to. The builder of `come_back` has lane 1 there."""
    for command, lines in costliest_uses(come_back, visit).items():
        print(f"a crowd floods the server with {command}", flush=True)
        play_beside_a_crowd(come_back, visit, f"{come_back}\n{visit}\n" + f"{lines}\n" * 500)
