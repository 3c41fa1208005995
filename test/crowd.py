#!/usr/bin/env python3
# One dyer finishes a banner with the longest lines while a crowd dips, and the server is killed.
import re
import time
from concurrent.futures import ThreadPoolExecutor

from harness import MAX_LINE, NEW_NAMES, Player, check_only_hash_is_saved, running_server, saved_bytes


def join_and_dip(number):
    player = Player()
    player.play(f"join dyer-{number}", "new flag", "target moon", "say " + "o" * (MAX_LINE - 4))
    taken = re.match(r"It comes up green, with (\d+) dye", player.send("dip 1"))
    return player, int(taken[1]) if taken else 0


with running_server():
    ann = Player()
    come_back = ann.play("join ann").splitlines()[-1]
    checkers = " ".join(("0101010101010", "1010101010101")[row % 2] for row in range(9))
    ann.play("new check", f"target {checkers}", ("scrape" + " a1-m9" * 169).ljust(MAX_LINE))
    ann.play(("sketch 4" + " a1-m9" * 169).ljust(MAX_LINE), "undo".ljust(MAX_LINE))
    ann.play(*ann.play("plan").splitlines()[1:])
    blue_at = time.time() + 15

    # Ann's dip took 58 dye and left 12 air, so twelve more dips spoil the vat. She doesn't read
    # meanwhile, which mustn't hold up the others.
    with ThreadPoolExecutor(NEW_NAMES - 1) as pool:
        crowd = list(pool.map(join_and_dip, range(NEW_NAMES - 1)))
    assert sum(taken for _, taken in crowd) == 12 * 13
    assert Player().send("join one-more") == "! That's too fast. Wait a little."
    assert Player().send("x" * (MAX_LINE + 1)) == "! That line is too long."

    time.sleep(max(blue_at - time.time(), 0))
    assert "true to its target" in ann.play("finish")

with running_server() as server:
    ann = Player()
    assert "ann's check" in ann.play(come_back, "gallery")
    assert f"] {600 - 58 - 12 * 13} of 600" in ann.play("vat")

    server.terminate()
    assert ann.reply() == "! The yard is closing. Come back later."
    assert server.wait(10) == 0

check_only_hash_is_saved(saved_bytes(), come_back.split()[-1])
