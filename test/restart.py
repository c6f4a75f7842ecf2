#!/usr/bin/env -S python3 -B
"""Runs the built program while a machine that's named as leaving restarts, or stops."""
import os
import random
from pathlib import Path

from helpers import program
from helpers.peers import key_of, ranked, start_peers

at_first_upload = []
stopped = set()


async def watch(request):
    if request.peer in stopped:
        raise ConnectionError
    if at_first_upload and request.kind == "files":
        at_first_upload.pop()()


peers = start_peers(200, watch)

os.mkdir("held")
keys = []
for name in "bd":
    Path("held", name).write_text(name)
    keys.append(key_of(name.encode()))

# These are far from both files and from each other, so no referral leads to them.
own, machine = ranked(keys[0], peers)[110], ranked(keys[0], peers)[-1]
named_url, first_id = machine.url.replace("127.0.0.1", "localhost"), machine.id


def restart_as(new_id):
    machine.id, machine.hex_id = new_id, f"{new_id:064x}"
    rng = random.Random(1)
    for peer in peers:
        peer.known = []
        peer.meet(rng.sample(peers, len(peers)))


def hand_over(event, leavers, *options):
    """Returns the report."""
    restart_as(first_id)
    for peer in peers:
        peer.sizes.clear()
    at_first_upload.append(event)
    ended = program.run(*options, "--jobs", "1", "--record", "where.tsv")
    assert ended.returncode == 0 and not at_first_upload, ended
    assert machine.hex_id[:8] not in ended.stdout, ended.stdout

    others = [peer for peer in peers if peer not in leavers]
    recorded = [line.split("\t") for line in Path("where.tsv").read_text().splitlines()]
    assert [line[0] for line in recorded] == keys, recorded
    for key, _, urls, _ in recorded:
        nearest = ranked(key, others)[:3]
        assert {peer for peer in others if key in peer.sizes} == set(nearest), ended.stdout
        assert set(urls.split(" ")) == {peer.url for peer in nearest}, urls
    return ended.stdout


def restart():
    restart_as(int(keys[1], 16) ^ 1)


hand_over(restart, [machine], "--self", named_url)
hand_over(restart, [machine, own], "--self", own.url, "--also-leaving", named_url)

# One that has stopped by the end changes nothing.
assert "didn't" not in hand_over(lambda: stopped.add(machine), [machine], "--self", named_url)
