#!/usr/bin/env python3
"""Runs the built program on very large files. They're sparse, so they take no room."""
import os
import select
import subprocess
import sys
from pathlib import Path

sys.dont_write_bytecode = True
sys.path.insert(0, str(Path(__file__).resolve().parent.parent / "demo"))
import network

os.mkdir("held")
command = [os.environ["PROGRAM"], "held", "--id", "0" * 64, "--copies", "1", "--peer"]

# A file whose size needs more than 32 bits is hashed and sent whole. The peer checks the hash.
with open("held/large", "wb") as file:
    file.seek(1 << 32)
    file.write(b"end")
[peer] = network.start(1)
subprocess.run(command + [peer.url], check=True, timeout=300)
assert list(peer.sizes.values()) == [(1 << 32) + 3], peer.sizes

# Progress is told while a file that would take many minutes is being hashed.
with open("held/large", "wb") as file:
    file.truncate(1 << 40)
with subprocess.Popen(command + [os.environ["URL"]], stderr=subprocess.PIPE) as process:
    try:
        assert select.select([process.stderr], [], [], 30)[0], "no progress in 30 s"
        assert process.stderr.readline() == b"hand-over: reading the folder\n"
    finally:
        process.kill()
        os.remove("held/large")
