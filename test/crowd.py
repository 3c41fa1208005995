#!/usr/bin/env python3
# Runs the built server with real sockets and real time: a crowd, the largest lines, a kill, the
# saved files, a full queue, and dyers who fall behind.
# The test runner sets PROGRAM and PORT.
import hashlib
import os
import pathlib
import re
import socket
import subprocess
import time
from concurrent.futures import ThreadPoolExecutor

PORT = int(os.environ["PORT"])
MAX_LINE = 1024
NEW_NAMES = 250


def start_server(folder="data", **settings):
    command = [os.environ["PROGRAM"], "--listen", f"127.0.0.1:{PORT}", "--data", folder]
    started = subprocess.Popen(command, stdout=subprocess.PIPE, env=os.environ | settings)
    assert started.stdout.readline().startswith(b"listening on")
    return started


class Player:
    def __init__(self):
        self.socket = socket.socket()
        self.socket.settimeout(60)
        self.socket.setsockopt(socket.SOL_SOCKET, socket.SO_RCVBUF, 8192)  # So it can fall behind.
        self.socket.connect(("127.0.0.1", PORT))
        self.lines = self.socket.makefile(encoding="utf-8")
        self.reply()

    def reply(self):
        text = ""
        while (line := self.lines.readline()) not in ("\n", ""):
            if not line.startswith("* "):
                text += line
        return text.rstrip()

    def send(self, line):
        self.socket.sendall(line.encode() + b"\n")
        return self.reply()

    def play(self, *lines):
        for line in lines:
            reply = self.send(line)
            assert reply and not reply.startswith("! "), (line, reply)
        return reply

    def listen_until(self, *starts):
        while not (line := self.lines.readline()).startswith(starts):
            assert line, "the server hung up"
        return line


def join_and_dip(number):
    player = Player()
    player.play(f"join dyer-{number}", "new flag", "target moon", "say " + "o" * (MAX_LINE - 4))
    taken = re.match(r"It comes up green, with (\d+) dye", player.send("dip 1"))
    return player, int(taken[1]) if taken else 0


def read_files(folder):
    return b"".join(path.read_bytes() for path in pathlib.Path(folder).rglob("*") if path.is_file())


# The store's journal writes 0xfb and 0x0a as two bytes each.
def holds(saved, value):
    escaped = value.replace(b"\xfb", b"\xfb\xbb").replace(b"\x0a", b"\xfb\x4a")
    return value in saved or escaped in saved


def hash_of(key):
    return hashlib.sha256(key.encode()).digest()


# Whoever gets a copy of the yard's files still doesn't have the key. Finding its hash shows that
# the search can see what's saved.
def check_only_hash_is_saved(saved, key):
    assert holds(saved, hash_of(key)), f"the hash of {key} wasn't found"
    assert not holds(saved, key.encode()), f"{key} is saved as text"
    assert not holds(saved, bytes.fromhex(key)), f"{key} is saved as bytes"


server = start_server()
try:
    ann = Player()
    come_back = ann.play("join ann").splitlines()[-1]
    checkers = " ".join(("0101010101010", "1010101010101")[row % 2] for row in range(9))
    ann.play("new check", f"target {checkers}", ("scrape" + " a1-m9" * 169).ljust(MAX_LINE))
    ann.play(("sketch 4" + " a1-m9" * 169).ljust(MAX_LINE), "undo".ljust(MAX_LINE))
    ann.play(*ann.play("plan").splitlines()[1:])
    blue_at = time.time() + 15

    # Ann's dip took 58 dye and left 12 air, so twelve more dips spoil the vat. She doesn't read
    # meanwhile, which mustn't hold up the others.
    with ThreadPoolExecutor(NEW_NAMES - 1) as pool:
        crowd = list(pool.map(join_and_dip, range(NEW_NAMES - 1)))
    assert sum(taken for _, taken in crowd) == 12 * 13
    assert Player().send("join one-more") == "! That's too fast. Wait a little."
    assert Player().send("x" * (MAX_LINE + 1)) == "! That line is too long."

    time.sleep(max(blue_at - time.time(), 0))
    assert "true to its target" in ann.play("finish")

    server.kill()
    server.wait()
    server = start_server()
    ann = Player()
    assert "ann's check" in ann.play(come_back, "gallery")
    assert f"] {600 - 58 - 12 * 13} of 600" in ann.play("vat")

    server.terminate()
    assert ann.reply() == "! The yard is closing. Come back later."
    assert server.wait(10) == 0

    check_only_hash_is_saved(read_files("data"), come_back.split()[-1])
finally:
    server.kill()

# Dyers join until one's key has both 0x0a and 0xfb, and so does another's hash. About 1 key in 300
# does, and each start allows more new names.
keys = []
for _ in range(40):
    server = start_server("keys")
    try:
        for _ in range(NEW_NAMES):
            keys.append(Player().play(f"join dyer-{len(keys)}").split()[-1])
    finally:
        server.kill()
        server.wait()
    if all(any({0x0A, 0xFB} <= set(form(key)) for key in keys) for form in (bytes.fromhex, hash_of)):
        break
else:
    raise AssertionError("the keys aren't random")

saved = read_files("keys")
for key in keys:
    check_only_hash_is_saved(saved, key)

# A hundred dyers with the longest names book at once under the lid, and the server is killed.
server = start_server("queue")
try:
    ann = Player()
    come_back = ann.play("join ann").splitlines()[-1]
    ann.play("new x", "dip 9", "rinse", "rest")

    def book(number):
        name = f"{number:016}"
        reply = Player().play(f"join {name}", f"new {name}", "queue 1")
        return int(re.fullmatch(r"You join the queue, in place (\d+)\.", reply)[1]), f"{name}'s {name}"

    with ThreadPoolExecutor(100) as pool:
        places = sorted(pool.map(book, range(100)))
    assert [place for place, _ in places] == list(range(1, 101))
    assert ann.send("queue 1") == "! The queue is full."

    server.kill()
    server.wait()
    server = start_server("queue")
    ann = Player()
    ann.play(come_back)
    ann.listen_until("* The lid comes off.")
    for _, title in places[:15]:
        line = ann.lines.readline()
        assert line.startswith(f"* {title} has its turn, takes 13 dye"), line
    assert line.endswith("hangs for 43s. The vat has 288 dye and 60 air.\n"), line
    assert ann.lines.readline() == "* The queue needs a rest. Try: rest\n"
    waiting = [f"{place - 15}. {title}, depth 1, 13 dye" for place, title in places[15:]]
    assert ann.play("queue").splitlines() == waiting + ["The queue needs a rest. Try: rest"]
finally:
    server.kill()
    server.wait()

# Forty dyers fall 3 MB of news behind, start to catch up, and stall again. A small server still has
# to keep them all, and go on saving.
server = start_server("small", STET_MEMORY="64MiB")
try:
    laggards = [Player() for _ in range(40)]
    for number, laggard in enumerate(laggards):
        laggard.play(f"join laggard-{number}")

    for number in range(30):
        talker = Player()
        talker.play(f"join talker-{number}")
        for _ in range(100):
            talker.socket.sendall(b"say " + b"\xff" * (MAX_LINE - 4) + b"\n")  # Each grows to three.
            assert talker.reply().startswith("You say: ")
        talker.play("quit")

    last = "* talker-29 leaves"
    lines = [laggard.listen_until("* You missed some", last) for laggard in laggards]
    Player().play("join late", "new flag")
    for laggard, line in zip(laggards, lines):
        if not line.startswith(last):
            laggard.listen_until(last)
        laggard.play("new flag")
finally:
    server.kill()
