#!/usr/bin/env python3
# A hundred dyers with the longest names book at once under the lid, and the server is killed.
import re
from concurrent.futures import ThreadPoolExecutor

from harness import Player, running_server


def book(number):
    name = f"{number:016}"
    reply = Player().play(f"join {name}", f"new {name}", "queue 1")
    return int(re.fullmatch(r"You join the queue, in place (\d+)\.", reply)[1]), f"{name}'s {name}"


with running_server():
    ann = Player()
    come_back = ann.play("join ann").splitlines()[-1]
    ann.play("new x", "dip 9", "rinse", "rest")
    with ThreadPoolExecutor(100) as pool:
        places = sorted(pool.map(book, range(100)))
    assert [place for place, _ in places] == list(range(1, 101))
    assert ann.send("queue 1") == "! The queue is full."

with running_server():
    ann = Player()
    ann.play(come_back)
    ann.listen_until("* The lid comes off.")
    for _, title in places[:15]:
        line = ann.lines.readline()
        assert line.startswith(f"* {title} has its turn, takes 13 dye"), line
    assert line.endswith("hangs for 43s. The vat has 288 dye and 60 air.\n"), line
    assert ann.lines.readline() == "* The queue needs a rest. Try: rest\n"
    waiting = [f"{place - 15}. {title}, depth 1, 13 dye" for place, title in places[15:]]
    assert ann.play("queue").splitlines() == waiting + ["The queue needs a rest. Try: rest"]
