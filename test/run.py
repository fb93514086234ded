#!/usr/bin/env python3
"""Drives the built server over real sockets. The test runner sets PROGRAM and PORT."""
import os
import socket
import subprocess
from concurrent.futures import ThreadPoolExecutor

PORT = int(os.environ["PORT"])
PASSWORD = "curds-and-whey"


class Server:
    def __init__(self, *flags):
        command = [os.environ["PROGRAM"], "--listen", f"127.0.0.1:{PORT}", *flags]
        self.process = subprocess.Popen(command, stdout=subprocess.PIPE)

    def __enter__(self):
        assert self.process.stdout.readline().startswith(b"listening on")
        return self.process

    def __exit__(self, *_):
        self.process.kill()
        self.process.wait()


class Player:
    def __init__(self, way_in, name):
        self.socket = socket.create_connection(("127.0.0.1", PORT), timeout=60)
        self.lines = self.socket.makefile()
        self.read_reply()
        welcome = self.say(f"{way_in} {name} {PASSWORD}")
        assert welcome.startswith("Welcome"), welcome

    def read_reply(self):
        """Returns the next reply, without the notices that came before it."""
        reply = ""
        while (line := self.lines.readline()) != "\n":
            assert line, "the server closed the connection"
            if not line.startswith("* "):
                reply += line
        return reply

    def say(self, line):
        self.socket.sendall(f"{line}\n".encode())
        return self.read_reply()


NAMES = [f"maker{letter}" for letter in "abcdefghijklmnopqr"]

with Server() as server, ThreadPoolExecutor(len(NAMES)) as pool:
    players = list(pool.map(lambda name: Player("join", name), NAMES))
    server.terminate()
    assert server.wait(10) == 0
