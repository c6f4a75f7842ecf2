#!/usr/bin/env python3
"""Runs the built program while one of its files is rewritten or read, on a real disk."""
import os
import subprocess
import sys
from pathlib import Path

sys.dont_write_bytecode = True
sys.path.insert(0, str(Path(__file__).resolve().parent.parent / "demo"))
import network

after_uploads = []
respond = network.Peer.respond


async def respond_watched(peer, target, headers, reader):
    # The roll call is the only question for referrals that follows the uploads.
    if after_uploads and target.path.startswith("/nearest/") and peer.sizes:
        after_uploads.pop()()
    return await respond(peer, target, headers, reader)


network.Peer.respond = respond_watched
peers = network.start(4)
file = Path("held/a")
file.parent.mkdir()


def hand_over(event):
    """Returns the exit code and the file's line."""
    file.write_bytes(b"a" * 100)
    for peer in peers:
        peer.is_full = False
        peer.sizes.clear()
    after_uploads.append(event)
    command = [os.environ["PROGRAM"], "held", "--self", peers[0].url, "--allow", "127.0.0.1"]
    ended = subprocess.run(command, capture_output=True, text=True, timeout=120)
    assert not after_uploads, ended
    return ended.returncode, ended.stdout.splitlines()[0]


def rewrite():
    before = file.stat()
    with file.open("r+b") as opened:
        opened.write(b"b" * 100)
    os.utime(file, ns=(before.st_atime_ns, before.st_mtime_ns))


code, line = hand_over(file.read_bytes)
assert code == 0, line
code, line = hand_over(rewrite)
assert (code, line) == (1, "NOT SAFE  a: appeared or changed during the run"), line
