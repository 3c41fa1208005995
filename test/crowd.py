#!/usr/bin/env python3
# Runs the built server with real sockets and real time: a crowd, the largest lines, and a kill.
# The test runner sets PROGRAM and PORT.
import hashlib
import os
import pathlib
import re
import socket
import subprocess
import time
from concurrent.futures import ThreadPoolExecutor

PORT = int(os.environ["PORT"])
MAX_LINE = 1024
NEW_NAMES = 250


def start_server():
    command = [os.environ["PROGRAM"], "--listen", f"127.0.0.1:{PORT}", "--data", "data"]
    started = subprocess.Popen(command, stdout=subprocess.PIPE)
    assert started.stdout.readline().startswith(b"listening on")
    return started


class Player:
    def __init__(self):
        self.socket = socket.create_connection(("127.0.0.1", PORT), timeout=60)
        self.lines = self.socket.makefile(encoding="utf-8")
        self.reply()

    def reply(self):
        text = ""
        while (line := self.lines.readline()) not in ("\n", ""):
            if not line.startswith("* "):
                text += line
        return text.rstrip()

    def send(self, line):
        self.socket.sendall(line.encode() + b"\n")
        return self.reply()

    def play(self, *lines):
        for line in lines:
            reply = self.send(line)
            assert reply and not reply.startswith("! "), (line, reply)
        return reply


def join_and_dip(number):
    player = Player()
    player.play(f"join dyer-{number}", "new flag", "target moon", "say " + "o" * (MAX_LINE - 4))
    taken = re.match(r"It comes up green, with (\d+) dye", player.send("dip 1"))
    return player, int(taken[1]) if taken else 0


server = start_server()
try:
    ann = Player()
    come_back = ann.play("join ann").splitlines()[-1]
    checkers = " ".join(("0101010101010", "1010101010101")[row % 2] for row in range(9))
    ann.play("new check", f"target {checkers}", ("scrape" + " a1-m9" * 169).ljust(MAX_LINE))
    ann.play(*ann.play("plan").splitlines()[1:])
    blue_at = time.time() + 15

    # Ann's dip took 58 dye and left 12 air, so twelve more dips spoil the vat. She doesn't read
    # meanwhile, which mustn't hold up the others.
    with ThreadPoolExecutor(NEW_NAMES - 1) as pool:
        crowd = list(pool.map(join_and_dip, range(NEW_NAMES - 1)))
    assert sum(taken for _, taken in crowd) == 12 * 13
    assert Player().send("join one-more") == "! That's too fast. Wait a little."
    assert Player().send("x" * (MAX_LINE + 1)) == "! That line is too long."

    time.sleep(max(blue_at - time.time(), 0))
    assert "true to its target" in ann.play("finish")

    server.kill()
    server.wait()
    server = start_server()
    ann = Player()
    assert "ann's check" in ann.play(come_back, "gallery")
    assert f"] {600 - 58 - 12 * 13} of 600" in ann.play("vat")

    server.terminate()
    assert ann.reply() == "! The yard is closing. Your work is saved."
    assert server.wait(10) == 0

    # Whoever gets a copy of the yard's files still doesn't have Ann's key.
    saved = b"".join(path.read_bytes() for path in pathlib.Path("data").rglob("*") if path.is_file())
    key = come_back.split()[-1]
    assert hashlib.sha256(key.encode()).digest() in saved
    assert key.encode() not in saved and bytes.fromhex(key) not in saved
finally:
    server.kill()
