"""Crowds, and the checks that the scripts make beside them.

Each `check_times_` function times the service that others get beside a crowd. Each `check_memory_`
function sees that a server with little memory outlasts a crowd that reads nothing.
"""
import collections
import multiprocessing
import os
import resource
import select
import socket
import sys
import time
from concurrent.futures import ThreadPoolExecutor

from players import BEATS, GALES, LANES, PORT, Player, Server, gale_pipe

SIZE, FILES = 14_000, 20_000  # A crowd that nearly fills the server, and the files that it needs.
SOURCE = "127.0.0.2"  # Those who are timed share the crowd's address, so it can't single them out.
IP_BIND_ADDRESS_NO_PORT = 24


# ## A crowd and its members


def allow_many_files():
    _, most = resource.getrlimit(resource.RLIMIT_NOFILE)
    if most < FILES:
        with open(os.environ["SKIP_FILE"], "w") as reason:
            reason.write(f"a process can't open {FILES} files here")
        sys.exit(0)
    resource.setrlimit(resource.RLIMIT_NOFILE, (FILES, FILES))


class Member:
    """One connection of a crowd. `begin` returns what it types, as `hear` may after a `pause`."""

    def __init__(self, opening, pause=0):
        self.opening, self.pause, self.longest_wait = opening, pause, 0

    def check(self):
        pass


class Repeater(Member):
    """Types its lines in rotation, each once the last is answered, and checks any known `reply`."""

    def __init__(self, opening, lines, reply=None, pause=0):
        super().__init__(opening, pause)
        self.lines, self.reply, self.answers, self.received = lines, reply, 0, 0

    def begin(self):
        self.asked = time.monotonic() + (self.pause if self.answers else 0)
        return f"{self.lines[self.answers % len(self.lines)]}\n"

    def hear(self, data):
        if self.reply:
            assert self.reply.startswith(data, self.received), data[:200]
            self.received = (self.received + len(data)) % len(self.reply)
        if self.received == 0 and data.endswith(b"\n"):
            self.answers += 1
            self.longest_wait = max(self.longest_wait, time.monotonic() - self.asked)
            return self.begin()

    def check(self):
        assert self.answers > 0 or not self.reply, "one of the crowd was never answered"


class Paster(Member):
    """Pastes all of its lines at once, and reads all that it's sent."""

    def __init__(self, opening, paste):
        super().__init__(opening)
        self.paste = paste

    def begin(self):
        return self.paste

    def hear(self, data):
        pass


class Listener(Member):
    """Listens, and checks that `news` comes, with only the lines of `score` after it, in order."""

    def __init__(self, opening, news=None, score=None):
        super().__init__(opening)
        self.news, self.score, self.partial, self.since_news = news, score, b"", None

    def begin(self):
        return "listen\n"

    def hear(self, data):
        *lines, self.partial = (self.partial + data).split(b"\n")
        for line in lines:
            assert not line.startswith(b"* You fell behind"), line
            if self.since_news is not None:
                self.since_news.append(int(line[:2]))
                assert line == self.score[self.since_news[-1] - 1], line
            elif line == self.news:
                self.since_news = []

    def check(self):
        assert not self.news or (self.since_news and is_unbroken(self.since_news)), self.since_news


def is_unbroken(beats):
    return all(later == earlier % BEATS + 1 for earlier, later in zip(beats, beats[1:]))


class Crowd:
    """Runs its members in another process. They all begin at once, as the block does."""

    def __init__(self, members):
        context = multiprocessing.get_context("fork")
        self.members, self.ready, self.over = members, context.Event(), context.Event()
        self.process = context.Process(target=self.run, daemon=True)

    def __enter__(self):
        self.process.start()
        assert self.ready.wait(120), "the crowd couldn't connect"

    def __exit__(self, *_):
        self.over.set()
        self.process.join()
        assert self.process.exitcode == 0, "the crowd wasn't served rightly"

    def run(self):
        clients, poller = {}, select.epoll()
        for start in range(0, len(self.members), 200):
            batch = [(self.connect(member), member) for member in self.members[start : start + 200]]
            for client, member in batch:
                with client.makefile() as lines:
                    assert "Hushed.\n" in lines, "one of the crowd was turned away"
                clients[client.fileno()] = (client, member)
                poller.register(client, select.EPOLLIN)

        self.ready.set()
        for client, member in clients.values():
            client.sendall(member.begin().encode())
        typing = collections.deque()
        while not self.over.is_set():
            for number, _ in poller.poll(0.1):
                client, member = clients[number]
                data = client.recv(1 << 16)
                assert data, "the server closed one of the crowd"
                if line := member.hear(data):
                    typing.append((time.monotonic() + member.pause, client, line))
                self.send_due(typing)
            self.send_due(typing)

        for member in self.members:
            member.check()
        if wait := max(member.longest_wait for member in self.members):
            print(f"  one of the crowd waited for {wait:.2f} s", flush=True)

    def send_due(self, typing):
        while typing and typing[0][0] <= time.monotonic():
            _, client, line = typing.popleft()
            client.sendall(line.encode())

    def connect(self, member):
        client = socket.socket()
        client.setsockopt(socket.IPPROTO_IP, IP_BIND_ADDRESS_NO_PORT, 1)
        client.bind((SOURCE, 0))
        client.connect(("127.0.0.1", PORT))
        client.sendall(f"{member.opening}\nhush\n".encode())
        return client


# ## Checks of time


def longest_wait(builder, seconds):
    """Changes a square once a second. No wind reaches it, so the common's score stays the same."""
    waits, until = [], time.monotonic() + seconds
    while (began := time.monotonic()) < until:
        builder.write(f"shutter 8:32 {len(waits) % 100}\n")
        assert builder.read().startswith("8:32 now has") and builder.read().startswith("Before")
        waits.append(time.monotonic() - began)
        time.sleep(max(0, 1 - waits[-1]))
    return max(waits)


def longest_silence(listener, paste, seconds):
    times, beats = [time.monotonic()], []
    listener.write(f"listen\n{paste}")
    while times[-1] < times[0] + seconds:
        line = listener.read()
        if line[2:4] == " |":
            times.append(time.monotonic())
            beats.append(int(line[:2]))
    assert is_unbroken(beats), beats
    return max(later - earlier for earlier, later in zip(times, times[1:]))


def check_times_beside(
    title, members, come_backs, seconds, afterward=lambda: None, listeners_paste=""
):
    """Times a builder and a listener on the common, which `fill_moors` has filled."""
    builder, listener = Player(SOURCE), Player(SOURCE)
    builder.ask(f"{come_backs[LANES]}\npipe 8:32 100mm")
    with Crowd(members), ThreadPoolExecutor(1) as pool:
        listening = pool.submit(longest_silence, listener, listeners_paste, seconds)
        wait, silence = longest_wait(builder, seconds), listening.result()
        print(f"{title}: a wait of {wait:.2f} s, and a silence of {silence:.2f} s", flush=True)
        assert wait < 3 and silence < 2
        afterward()


def reply_to(visit, command):
    return "".join(f"{line}\n" for line in Player().ask(f"{visit}\n{command}")[1:]).encode()


def check_times_beside_listeners(come_backs, seconds):
    """The crowd listens to the gales, and in the end hears ann remove a pipe."""
    ann = Player()
    ann.ask(f"{come_backs['ann']}\nfound\nremove 1:1")
    score = reply_to("visit ann", "score").splitlines()[3:]
    ann.ask(gale_pipe(1, 1))

    def remove():
        ann.ask("remove 1:1")
        time.sleep(3)

    members = [Listener("visit ann", b"* ann cleared 1:1.", score) for _ in range(SIZE)]
    check_times_beside("listen", members, come_backs, seconds, remove)
    ann.ask(gale_pipe(1, 1))


def check_times_beside_askers(visit, command, come_backs, seconds):
    """The crowd repeats a command, and each of them has to get the right reply."""
    reply = reply_to(visit, command)
    members = [Repeater(visit, [command], reply) for _ in range(SIZE)]
    check_times_beside(f"{visit}, {command}", members, come_backs, seconds)


def check_times_among_pasters(come_back, visit, command):
    """Times a builder on the very moor where a crowd pastes enough to keep the server busy."""
    ann = Player(SOURCE)
    ann.ask(f"{come_back}\n{visit}")
    with Crowd([Paster(visit, f"{command}\n" * 500) for _ in range(300)]):
        until = time.monotonic() + 4
        while (began := time.monotonic()) < until:
            assert ann.ask("pipe 1:32 A3")[0].startswith("1:32 now has")
            assert len(ann.ask("score")) == 3 + BEATS
            took = time.monotonic() - began
            assert took < 15, f"a builder waited for {took:.1f} s"


def check_times_beside_a_hog(score, visit):
    """A client that asks for much and reads nothing mustn't hold up the listeners."""
    hog = Player()
    hog.ask(visit)
    hog.write("score\n" * 5_000)

    listeners = [Player() for _ in range(200)]
    for listener in listeners:
        listener.write(f"{visit}\nlisten\n")
    began = time.monotonic()
    for listener in listeners:
        heard = [listener.read() for _ in range(5 + 10)][5:]
        first = score.index(heard[0])
        assert heard == (score * 2)[first : first + 10], heard
    took = time.monotonic() - began
    assert 4 < took < 15, f"ten beats took {took:.1f} s"

    hog.lines.close()
    hog.socket.close()


# ## Checks of memory, which start their own servers


def take_every_place():
    """Connects until the server is full. Little fits in these sockets, so replies soon back up."""
    crowd = []
    while len(crowd) < 1_000:
        client = socket.socket()
        client.setsockopt(socket.SOL_SOCKET, socket.SO_RCVBUF, 2_048)
        client.setsockopt(socket.IPPROTO_TCP, socket.TCP_MAXSEG, 256)
        client.settimeout(30)
        client.connect(("127.0.0.1", PORT))
        with client.makefile() as lines:
            if lines.readline() == "! The moor is crowded. Try again later.\n":
                return crowd
            client.sendall(b"hush\n")  # One that has said nothing would give way to the next.
            assert lines.readline() == "Hushed.\n"
        crowd.append(client)
    raise AssertionError("nobody was turned away")


def check_memory_beside_a_flood(come_back, visit, flood, memory="32M"):
    """Every other client sends `flood` and reads nothing, on a server with little memory."""
    with open("log", "w+") as log, Server(log, STET_MEMORY=memory):
        ann, listener = Player(), Player()
        ann.ask(come_back)
        ann.ask(visit)
        listener.write(f"{visit}\nlisten\n")
        crowd = take_every_place()
        assert len(crowd) >= 100, len(crowd)
        for client in crowd:
            client.send(flood.encode())

        until = time.monotonic() + 1.5
        while time.monotonic() < until:
            assert ann.ask("remove 1:32")[0] == "1:32 is now bare."
            assert ann.ask("pipe 1:32 A3")[0].startswith("1:32 now has")
            assert len(ann.ask("score")) == 3 + BEATS
        listener.ask("look")
        log.seek(0)
        assert "task stopped" not in log.read(), "the server ran out of memory"
    for client in crowd:
        client.close()


def costliest_uses(come_back, visit):
    """Each command's lines. Those that change the moor come last, so it's full for the rest."""
    floods = {
        "score": "score",
        "look": "look\nlook 4",
        "why": "why 4:32\nwhy 4:32 32",
        "weather": "weather",
        "help": "help",
        "listen": "listen",
        "hush": "listen\nhush",
        "quit": "quit",
        "join": come_back,
        "found": "found",
        "moors": "moors",
        "visit": f"listen\nvisit\n{visit}",
        "invite": "invite builder-2\ndismiss builder-2",
        "dismiss": "dismiss builder-2\ninvite builder-2",
        "gusts": f"gusts 1 {'s' * BEATS}\ngusts 1 {GALES}",
        "cap": "cap 1:1\nuncap 1:1",
        "uncap": "uncap 1:1\ncap 1:1",
        "transpose": "transpose 1 -1\ntranspose 1 1",
        "pipe": "pipe 1:1 4000mm\npipe 1:1 100mm",
        "shutter": "shutter 1:1 0\nshutter 1:1 100",
        "remove": "remove 1:1\nshutter 1:1 0",
    }
    with Server():
        commands = [line.split()[0] for line in Player().ask("help") if line.startswith("  ")]
    assert sorted(floods) == sorted(commands)
    return floods


def check_memory_with_each_command(come_back, visit):
    """Floods the full moor that `visit` leads to. The builder of `come_back` has lane 1 there."""
    for command, lines in costliest_uses(come_back, visit).items():
        print(f"a crowd floods the server with {command}", flush=True)
        flood = f"{come_back}\n{visit}\n" + f"{lines}\n" * 500
        check_memory_beside_a_flood(come_back, visit, flood)
