#!/usr/bin/env python3
"""Plays the built server over real sockets. The test runner sets PROGRAM and PORT."""
import os
import socket
import subprocess

PORT = int(os.environ["PORT"])


class Server:
    def __enter__(self):
        self.process = subprocess.Popen(
            [os.environ["PROGRAM"], "--listen", f"127.0.0.1:{PORT}"], stdout=subprocess.PIPE
        )
        assert self.process.stdout.readline().startswith(b"listening on")
        return self.process

    def __exit__(self, *_):
        self.process.kill()
        self.process.wait()


class Player:
    def __init__(self):
        self.socket = socket.create_connection(("127.0.0.1", PORT), timeout=30)
        self.lines = self.socket.makefile()
        assert self.read().startswith("The Gale Organ.")

    def read(self):
        line = self.lines.readline()
        assert line, "the server closed the connection"
        return line.rstrip("\n")

    def send(self, line):
        """Sends a command, and returns the first line of its reply."""
        self.socket.sendall(f"{line}\n".encode())
        return self.read()


with Server():
    ann = Player()
    assert ann.send("join ann").startswith("Welcome, ann.")
    come_back = ann.read()

with Server() as server:
    assert Player().send(come_back) == "Welcome back, ann."
    server.terminate()
    assert server.wait(10) == 0
