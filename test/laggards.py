#!/usr/bin/env python3
# Forty dyers fall 3 MB of news behind, start to catch up, and stall again. A small server still has
# to keep them all, and go on saving.
from harness import MAX_LINE, Player, running_server

with running_server(STET_MEMORY="64MiB"):
    laggards = [Player() for _ in range(40)]
    for number, laggard in enumerate(laggards):
        laggard.play(f"join laggard-{number}")

    for number in range(30):
        talker = Player()
        talker.play(f"join talker-{number}")
        for _ in range(100):
            talker.socket.sendall(b"say " + b"\xff" * (MAX_LINE - 4) + b"\n")  # Each grows to three.
            assert talker.reply().startswith("You say: ")
        talker.play("quit")

    last = "* talker-29 leaves"
    lines = [laggard.listen_until("* You missed some", last) for laggard in laggards]
    Player().play("join late", "new flag")
    for laggard, line in zip(laggards, lines):
        if not line.startswith(last):
            laggard.listen_until(last)
        laggard.play("new flag")
