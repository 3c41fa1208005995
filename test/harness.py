# What the scripts here share. Each runs the built server with real sockets and real time, in an
# empty folder. The test runner sets PROGRAM and PORT.
import contextlib
import hashlib
import os
import pathlib
import socket
import subprocess

PORT = int(os.environ["PORT"])
MAX_LINE = 1024
NEW_NAMES = 250


# The server is killed at the end of the block, unless it has already stopped.
@contextlib.contextmanager
def running_server(**settings):
    command = [os.environ["PROGRAM"], "--listen", f"127.0.0.1:{PORT}", "--data", "data"]
    with subprocess.Popen(command, stdout=subprocess.PIPE, env=os.environ | settings) as server:
        try:
            assert server.stdout.readline().startswith(b"listening on")
            yield server
        finally:
            server.kill()


class Player:
    def __init__(self):
        self.socket = socket.socket()
        self.socket.settimeout(60)
        self.socket.setsockopt(socket.SOL_SOCKET, socket.SO_RCVBUF, 8192)  # So it can fall behind.
        self.socket.connect(("127.0.0.1", PORT))
        self.lines = self.socket.makefile(encoding="utf-8")
        self.reply()

    def reply(self):
        text = ""
        while (line := self.lines.readline()) not in ("\n", ""):
            if not line.startswith("* "):
                text += line
        return text.rstrip()

    def send(self, line):
        self.socket.sendall(line.encode() + b"\n")
        return self.reply()

    def play(self, *lines):
        for line in lines:
            reply = self.send(line)
            assert reply and not reply.startswith("! "), (line, reply)
        return reply

    def listen_until(self, *starts):
        while not (line := self.lines.readline()).startswith(starts):
            assert line, "the server hung up"
        return line


def saved_bytes():
    return b"".join(path.read_bytes() for path in pathlib.Path("data").rglob("*") if path.is_file())


# The store's journal writes 0xfb and 0x0a as two bytes each.
def holds(saved, value):
    escaped = value.replace(b"\xfb", b"\xfb\xbb").replace(b"\x0a", b"\xfb\x4a")
    return value in saved or escaped in saved


def hash_of(key):
    return hashlib.sha256(key.encode()).digest()


# Whoever gets a copy of the yard's files still doesn't have the key. Finding its hash shows that
# the search can see what's saved.
def check_only_hash_is_saved(saved, key):
    assert holds(saved, hash_of(key)), f"the hash of {key} wasn't found"
    assert not holds(saved, key.encode()), f"{key} is saved as text"
    assert not holds(saved, bytes.fromhex(key)), f"{key} is saved as bytes"
