#!/usr/bin/env python3
"""Runs the built program under a low limit on open files."""
import hashlib
import itertools
import os
import subprocess
import sys
from pathlib import Path

sys.dont_write_bytecode = True
sys.path.insert(0, str(Path(__file__).resolve().parent.parent / "demo"))
import network

# The runtime keeps files open for each core, so the lowest limit that will do depends on those.
os.sched_setaffinity(0, sorted(os.sched_getaffinity(0))[:4])

peers = network.start(60)
for peer in peers:
    peer.is_full = peer.is_silent = False
leaver, *others = peers

os.mkdir("held")
keys = []
for number in range(300):
    data = b"file %d" % number
    Path(f"held/{number}").write_bytes(data)
    keys.append(hashlib.sha256(data).hexdigest())


def hand_over(limit, options=""):
    for peer in peers:
        peer.sizes.clear()
    limited = ["sh", "-c", f'ulimit -n {limit} && exec "$@"', "sh", os.environ["PROGRAM"]]
    arguments = ["held", "--id", leaver.hex_id, "--peer", leaver.url, "--allow", "127.0.0.1"]
    command = limited + arguments + options.split()
    return subprocess.run(command, capture_output=True, text=True, timeout=300)


def check_hand_over(limit, jobs, parallel, copies, more=""):
    """Every peer is willing, so each file has to reach just its nearest."""
    options = f"--jobs {jobs} --parallel {parallel} --copies {copies} {more}"
    ended = hand_over(limit, options)
    story = f"{limit} open files, {options}:\n{ended.stdout[-500:]}{ended.stderr}"
    assert ended.returncode == 0, story
    for key in keys:
        nearest = sorted(others, key=lambda peer: peer.id ^ int(key, 16))[:copies]
        assert {peer for peer in peers if key in peer.sizes} == set(nearest), story


# A limit that leaves no room for a call is refused before anyone is called.
refused = hand_over(20)
assert refused.returncode == 2 and "Raise ulimit -n" in refused.stderr, refused
assert not any(peer.calls for peer in peers)

# Each of these options multiplies the calls that are open at once.
for case in itertools.product([32, 256], [8, 100], [3, 20], [3, 10]):
    check_hand_over(*case)

# Uploads that wait for each other, or for the rate, don't use up the room that the others need.
check_hand_over(32, 100, 20, 3, "--rate 1MB --stop-after 1h")

# There's still room to save the record, with the idle connections that are left at the end.
check_hand_over(32, 100, 20, 3, "--record where.tsv")
assert len(Path("where.tsv").read_text().splitlines()) == len(keys)
