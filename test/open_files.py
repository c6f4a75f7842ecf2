#!/usr/bin/env -S python3 -B
"""Runs the built program under a low limit on open files."""
import itertools
import os
from pathlib import Path

from helpers import program
from helpers.peers import key_of, ranked, start_peers

# The runtime keeps files open for each core, so the lowest limit that will do depends on those.
os.sched_setaffinity(0, sorted(os.sched_getaffinity(0))[:4])

peers = start_peers(60)
leaver, *others = peers

os.mkdir("held")
keys = []
for number in range(300):
    data = b"file %d" % number
    Path(f"held/{number}").write_bytes(data)
    keys.append(key_of(data))


def hand_over(limit, options=""):
    for peer in peers:
        peer.sizes.clear()
    naming = ["--id", leaver.hex_id, "--peer", leaver.url]
    return program.run(*naming, *options.split(), open_files=limit, timeout=300)


def check_hand_over(limit, jobs, parallel, copies, more=""):
    """Every peer is willing, so each file has to reach just its nearest."""
    options = f"--jobs {jobs} --parallel {parallel} --copies {copies} {more}"
    ended = hand_over(limit, options)
    story = f"{limit} open files, {options}:\n{ended.stdout[-500:]}{ended.stderr}"
    assert ended.returncode == 0, story
    for key in keys:
        nearest = ranked(key, others)[:copies]
        assert {peer for peer in peers if key in peer.sizes} == set(nearest), story


# A limit that leaves no room for a call is refused before anyone is called.
refused = hand_over(20)
assert refused.returncode == 2 and "Raise ulimit -n" in refused.stderr, refused
assert not any(peer.calls for peer in peers)

# Each of these options multiplies the calls that are open at once.
for case in itertools.product([32, 256], [8, 100], [3, 20], [3, 10]):
    check_hand_over(*case)

# Uploads that wait for each other, or for the rate, don't use up the room that the others need.
check_hand_over(32, 100, 20, 3, "--rate 1MB --stop-after 1h")

# There's still room to save the record, with the idle connections that are left at the end.
check_hand_over(32, 100, 20, 3, "--record where.tsv")
assert len(Path("where.tsv").read_text().splitlines()) == len(keys)
