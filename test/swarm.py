#!/usr/bin/env -S python3 -B
"""Runs the built program against the demo's network, over real sockets.

It takes the numbers of peers and files, and the size of the largest file in megabytes.
"""
import os
import sys
import time
from collections import Counter
from pathlib import Path

from helpers import program
from helpers.peers import key_of, ranked, start_peers

peer_count, file_count, megabytes = map(int, sys.argv[1:] or [100, 1000, 32])
peers = start_peers(peer_count, are_all_willing=False)
leaver = peers[0]
willing = [peer for peer in peers[1:] if not peer.is_full and not peer.is_silent]

# Some names are hidden, and some differ only in a byte that isn't UTF-8.
folders = [b"held/", b"held/.", b"held/.hidden/", b"held/\xfe/", b"held/\xff/"]
keys = {}
for number in range(file_count):
    data = bytes(range(256)) * 4096 * megabytes if number == 0 else b"file %d" % number
    path = Path(os.fsdecode(folders[number % len(folders)] + b"%d" % (number // len(folders))))
    path.parent.mkdir(exist_ok=True)
    path.write_bytes(data)
    keys[path] = key_of(data)


def hand_over(*limits):
    """Returns the number of calls of each kind."""
    for peer in peers:
        peer.calls.clear()
    started = time.monotonic()
    naming = ["--id", leaver.hex_id, "--peer", leaver.url]
    ended = program.run(*naming, "--timeout", "2s", *limits, timeout=900)
    assert ended.returncode == 0, ended.stdout[-2000:] + ended.stderr
    verdict = f"Safe to leave: {file_count:,} files, each confirmed by 3 other peers.\n"
    assert ended.stdout.endswith(verdict), ended.stdout[-2000:]
    calls = sum((peer.calls for peer in peers), Counter())
    print(f"{time.monotonic() - started:.1f} s, {dict(calls)}")
    return calls


# Limits that aren't reached leave the files just where they'd be with none.
for limits in [["--max-upload", "100GB", "--rate", "1GB", "--stop-after", "1h"], []]:
    for peer in peers:
        peer.sizes.clear()
    calls = hand_over(*limits)
    for key in keys.values():
        nearest = ranked(key, willing)[:3]
        assert {peer for peer in peers if key in peer.sizes} == set(nearest), key

    # A lookup of its own would take about 20 questions for each file.
    assert calls["nearest"] < 5 * file_count, calls

# The second run finds every copy in place, and its record says where.
hand_over("--record", "where.tsv")
assert not any(peer.calls["files"] for peer in willing)

lines = [line.split("\t") for line in Path("where.tsv").read_text("utf-8").splitlines()]
assert sorted((key, int(size), name) for key, size, _, name in lines) == sorted(
    (key, path.stat().st_size, os.fsencode(path.relative_to("held")).decode(errors="replace"))
    for path, key in keys.items()
)
for key, _, urls, _ in lines:
    assert sorted(urls.split(" ")) == sorted(peer.url for peer in peers if key in peer.sizes), key

# Our own files are just as they were.
held = [path for path in Path("held").rglob("*") if path.is_file()]
assert {path: key_of(path.read_bytes()) for path in held} == keys
