#!/usr/bin/env python3
"""Drives the built server over real sockets. The test runner sets PROGRAM and PORT."""
import os
import re
import socket
import subprocess
import time
from concurrent.futures import ThreadPoolExecutor

PORT = int(os.environ["PORT"])
PASSWORD = "curds-and-whey"


class Server:
    def __init__(self, *flags):
        command = [os.environ["PROGRAM"], "--listen", f"127.0.0.1:{PORT}", *flags]
        self.process = subprocess.Popen(command, stdout=subprocess.PIPE)

    def __enter__(self):
        assert self.process.stdout.readline().startswith(b"listening on")
        return self.process

    def __exit__(self, *_):
        self.process.kill()
        self.process.wait()


class Player:
    def __init__(self, way_in, name):
        self.socket = socket.create_connection(("127.0.0.1", PORT), timeout=60)
        self.lines = self.socket.makefile()
        self.read_reply()
        welcome = self.say(f"{way_in} {name} {PASSWORD}")
        assert welcome.startswith("Welcome"), welcome

    def read_reply(self):
        """Returns the next reply, without the notices that came before it."""
        reply = ""
        while (line := self.lines.readline()) != "\n":
            assert line, "the server closed the connection"
            if not line.startswith("* "):
                reply += line
        return reply

    def say(self, line):
        self.socket.sendall(f"{line}\n".encode())
        return self.read_reply()


# Eighteen members with four wheels each fill the cave.
NAMES = [f"maker{letter}" for letter in "abcdefghijklmnopqr"]
SHELVES = [f"{row}{bay}" for row in "ABCDEF" for bay in range(1, 13)]
CULTURES = ["white", "blue", "red", "grey", "plain"]
FEE = 3


def claim_shelves(player):
    """Everyone goes for the same shelves, in the same order. Returns the wheels that were made."""
    replies = [player.say(f"make {CULTURES[at % 5]} {shelf}") for at, shelf in enumerate(SHELVES)]
    return re.findall(r"press wheel #(\d+)", "".join(replies))


def tend_to_the_end(player, wheels):
    """Handles the wheels until each has been judged."""
    deadline = time.monotonic() + 120
    while "You have no wheels" not in player.say("status"):
        assert time.monotonic() < deadline, "the days aren't passing"
        for wheel in wheels:
            for verb in ["turn", "wash", "sample", "diary"]:
                assert not player.say(f"{verb} {wheel}").startswith("Trouble")
        assert "Bay 1" in player.say("map")
        time.sleep(0.2)


def tend_for_everyone(players, wheels):
    """The first member turns and washes all the others' wheels, for today only."""
    for player, own in zip(players[1:], wheels[1:]):
        for wheel in own:
            assert " may turn and wash " in player.say(f"entrust {wheel} {NAMES[0]} 1 {FEE} wash")
            assert f"pays you {FEE} coins" in players[0].say(f"turn {wheel}")
            assert re.fullmatch(r"You wash .*\n", players[0].say(f"wash {wheel}"))
    assert players[0].say("status").count(" may turn and wash ") == len(SHELVES) - 4


def move_among_offers(players):
    """Each of 71 wheels has an offer out, and the last goes to and from the only free shelf."""
    owners = [players[at // 4] for at in range(len(SHELVES) - 1)]
    for owner, shelf in zip(owners, SHELVES):
        assert owner.say(f"make plain {shelf}").startswith("You press")
    for wheel, owner in enumerate(owners, 1):
        assert owner.say(f"swap {wheel} {5 if wheel <= 4 else 1}").startswith(f"Offer {wheel}:")
    for number, shelf in enumerate(["F12", "F11"] * 50, 72):
        moved = owners[-1].say(f"move 71 {shelf}")
        assert moved.endswith(f"to {NAMES[0]} goes with it, as offer {number}.\n")
        offers = players[0].say("offers")
        assert offers.count("Offer ") == 71 and f"#71 on {shelf} would trade" in offers
        assert players[0].say("status").endswith(offers)
        for verb in ["accept", "decline"]:
            assert players[0].say(f"{verb} {number - 1}").endswith(f"still open:\n{offers}")


def await_reply(player, line, is_awaited):
    """Repeats a line until enough nights have passed."""
    deadline = time.monotonic() + 120
    while not is_awaited(reply := player.say(line)):
        assert time.monotonic() < deadline, "the days aren't passing"
        time.sleep(0.02)
    return reply


def make_and_sell(player, shelf, count):
    for _ in range(count):
        wheel = re.match(r"You press wheel #(\d+)", player.say(f"make plain {shelf}"))[1]
        await_reply(player, f"sell {wheel}", lambda reply: "has to spend a night" not in reply)


def overfill_the_archive(ann):
    """Finishes 5,000 wheels after Ann's #1. It takes a member for each shelf, as all go into debt."""
    records = [ann.say("look 1"), ann.say("diary 1")]
    players = [Player("join", name + letter) for name in NAMES for letter in "abcd"]
    counts = [len(range(at, 4999, len(SHELVES))) for at in range(len(SHELVES))]
    with ThreadPoolExecutor(len(SHELVES)) as pool:
        list(pool.map(make_and_sell, players, SHELVES, counts))
    assert [ann.say("look 1"), ann.say("diary 1")] == records
    make_and_sell(players[0], "A1", 1)


def check_first_wheel_is_forgotten(ann, news):
    gone = "No: that wheel's record is gone. The cave keeps only 5,000 finished wheels.\n"
    assert ann.say("look 1") == ann.say("diary 1") == gone
    assert ann.say("turn 1") == ann.say("look 99999") == "No: there's no such wheel in the cave.\n"
    assert ann.say("news") == news


with ThreadPoolExecutor(len(NAMES)) as pool:
    with Server("--day", "8760h"):
        players = list(pool.map(lambda name: Player("join", name), NAMES))
        wheels = list(pool.map(claim_shelves, players))
        assert all(len(own) == 4 for own in wheels) and len(set(sum(wheels, []))) == len(SHELVES)
        offer = re.match(r"Offer (\d+)", players[0].say(f"swap {wheels[0][0]} {wheels[1][0]}"))
        assert players[1].say(f"accept {offer[1]}").startswith("Swapped")
        for player, own in zip(players, wheels):
            assert "is promised" in player.say(f"promise {own[0]} harlequin 56")
        tend_for_everyone(players, wheels)
        full_map = players[0].say("map")

    # Leaving that block killed the server.
    with Server("--day", "8760h"):
        assert Player("login", NAMES[0]).say("map") == full_map

    with Server("--day", "200ms") as server:
        players = [Player("login", name) for name in NAMES]
        list(pool.map(tend_to_the_end, players, wheels))
        for player, own in zip(players, wheels):
            reports = [player.say(f"look {wheel}") for wheel in own]
            assert all("What shaped it:\n  Day" in report for report in reports)
            assert "at the Carnival" in reports[0] and "aged 60 days" in reports[1]

            # The purse is the first 100 coins, the earnings and the fees, less the milk and the rent.
            earned = sum(int(re.search(r"for (\d+) coin", report)[1]) for report in reports)
            nights = sum(int(re.search(r"aged (\d+) day", report)[1]) for report in reports)
            fees = FEE * (len(SHELVES) - 4 if player is players[0] else -4)
            assert f"You have {100 + earned + fees - 40 - nights} coin" in player.say("status")

        server.terminate()
        assert server.wait(10) == 0

    with Server("--day", "8760h", "--data", "second-cave"):
        move_among_offers(list(pool.map(lambda name: Player("join", name), NAMES)))

with Server("--day", "8760h", "--data", "third-cave"):
    ann = Player("join", "ann")
    ann.say("make white c6")
    assert "is promised" in ann.say("promise 1 bloomy 7")

with Server("--day", "100ms", "--data", "third-cave"):
    ann = Player("login", "ann")
    news = await_reply(ann, "news", lambda reply: "See `look 1`." in reply)
    overfill_the_archive(ann)
    check_first_wheel_is_forgotten(ann, news)

with Server("--day", "8760h", "--data", "third-cave"):
    check_first_wheel_is_forgotten(Player("login", "ann"), news)
