#!/usr/bin/env -S python3 -B
"""Runs the built program on very large files. They're sparse, so they take no room."""
import os
import select

from helpers import program
from helpers.peers import start_peers

os.mkdir("held")
options = ["--id", "0" * 64, "--copies", "1"]

# A file whose size needs more than 32 bits is hashed and sent whole. The peer checks the hash.
with open("held/large", "wb") as file:
    file.seek(1 << 32)
    file.write(b"end")
[peer] = start_peers(1)
ended = program.run(*options, "--peer", peer.url, allow=None, timeout=300)
assert ended.returncode == 0, ended
assert list(peer.sizes.values()) == [(1 << 32) + 3], peer.sizes

# Progress is told while a file that would take many minutes is being hashed.
with open("held/large", "wb") as file:
    file.truncate(1 << 40)
with program.start(*options, "--peer", os.environ["URL"], allow=None) as process:
    try:
        assert select.select([process.stderr], [], [], 30)[0], "no progress in 30 s"
        assert process.stderr.readline() == "hand-over: reading the folder\n"
    finally:
        process.kill()
        os.remove("held/large")
