#!/usr/bin/env python3
"""Runs the built program while a machine that's named as leaving restarts, or stops."""
import hashlib
import os
import random
import subprocess
import sys
from pathlib import Path

sys.dont_write_bytecode = True
sys.path.insert(0, str(Path(__file__).resolve().parent.parent / "demo"))
import network

at_first_upload = []
stopped = set()
respond = network.Peer.respond


async def respond_watched(peer, target, headers, reader):
    if peer in stopped:
        raise ConnectionError
    if at_first_upload and target.path.startswith("/files/"):
        at_first_upload.pop()()
    return await respond(peer, target, headers, reader)


network.Peer.respond = respond_watched
peers = network.start(200)
for peer in peers:
    peer.is_full = peer.is_silent = False

os.mkdir("held")
keys = []
for name in "bd":
    Path("held", name).write_text(name)
    keys.append(hashlib.sha256(name.encode()).hexdigest())


def ranked(key, among):
    return sorted(among, key=lambda peer: peer.id ^ int(key, 16))


# These are far from both files and from each other, so no referral leads to them.
own, machine = ranked(keys[0], peers)[110], ranked(keys[0], peers)[-1]
named_url, first_id = machine.url.replace("127.0.0.1", "localhost"), machine.id


def restart_as(new_id):
    machine.id, machine.hex_id = new_id, f"{new_id:064x}"
    rng = random.Random(1)
    for peer in peers:
        peer.known = []
        peer.meet(rng.sample(peers, len(peers)))


def hand_over(event, leavers, *options):
    """Returns the report."""
    restart_as(first_id)
    for peer in peers:
        peer.sizes.clear()
    at_first_upload.append(event)
    command = [os.environ["PROGRAM"], "held", "--allow", "127.0.0.1", "--jobs", "1", *options]
    command += ["--record", "where.tsv"]
    ended = subprocess.run(command, capture_output=True, text=True, timeout=120)
    assert ended.returncode == 0 and not at_first_upload, ended
    assert machine.hex_id[:8] not in ended.stdout, ended.stdout

    others = [peer for peer in peers if peer not in leavers]
    recorded = [line.split("\t") for line in Path("where.tsv").read_text().splitlines()]
    assert [line[0] for line in recorded] == keys, recorded
    for key, _, urls, _ in recorded:
        nearest = ranked(key, others)[:3]
        assert {peer for peer in others if key in peer.sizes} == set(nearest), ended.stdout
        assert set(urls.split(" ")) == {peer.url for peer in nearest}, urls
    return ended.stdout


def restart():
    restart_as(int(keys[1], 16) ^ 1)


hand_over(restart, [machine], "--self", named_url)
hand_over(restart, [machine, own], "--self", own.url, "--also-leaving", named_url)

# One that has stopped by the end changes nothing.
assert "didn't" not in hand_over(lambda: stopped.add(machine), [machine], "--self", named_url)
