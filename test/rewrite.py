#!/usr/bin/env -S python3 -B
"""Runs the built program while one of its files is rewritten or read, on a real disk."""
import os
from pathlib import Path

from helpers import program
from helpers.peers import start_peers

after_uploads = []


async def watch(request):
    # The roll call is the only question for referrals that follows the uploads.
    if after_uploads and request.kind == "nearest" and request.peer.sizes:
        after_uploads.pop()()


peers = start_peers(4, watch)
file = Path("held/a")
file.parent.mkdir()


def hand_over(event):
    """Returns the exit code and the file's line."""
    file.write_bytes(b"a" * 100)
    for peer in peers:
        peer.sizes.clear()
    after_uploads.append(event)
    ended = program.run("--self", peers[0].url)
    assert not after_uploads, ended
    return ended.returncode, ended.stdout.splitlines()[0]


def rewrite():
    before = file.stat()
    with file.open("r+b") as opened:
        opened.write(b"b" * 100)
    os.utime(file, ns=(before.st_atime_ns, before.st_mtime_ns))


code, line = hand_over(file.read_bytes)
assert code == 0, line
code, line = hand_over(rewrite)
assert (code, line) == (1, "NOT SAFE  a: appeared or changed during the run"), line
