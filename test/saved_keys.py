#!/usr/bin/env python3
# No key is in the saved files, even one with bytes that the store's journal writes another way.
from harness import NEW_NAMES, Player, check_only_hash_is_saved, hash_of, running_server, saved_bytes

# Dyers join until one's key has both 0x0a and 0xfb, and so does another's hash. About 1 key in 300
# does, and each start allows more new names.
keys = []
for _ in range(40):
    with running_server():
        for _ in range(NEW_NAMES):
            keys.append(Player().play(f"join dyer-{len(keys)}").split()[-1])
    if all(any({0x0A, 0xFB} <= set(form(key)) for key in keys) for form in (bytes.fromhex, hash_of)):
        break
else:
    raise AssertionError("the keys aren't random")

saved = saved_bytes()
for key in keys:
    check_only_hash_is_saved(saved, key)
