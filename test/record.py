#!/usr/bin/env python3
"""Runs the built program with --record, over real sockets and on a real disk."""
import hashlib
import os
import shutil
import signal
import subprocess
import sys
from pathlib import Path

sys.dont_write_bytecode = True
sys.path.insert(0, str(Path(__file__).resolve().parent.parent / "demo"))
import network

process = None
at_upload = None  # what happens as an upload begins
respond = network.Peer.respond


async def respond_watched(peer, target, headers, reader):
    # An upload that comes before this run has called --self is left over from the last run.
    if at_upload and leaver.calls and target.path.startswith("/files/"):
        at_upload()
    return await respond(peer, target, headers, reader)


network.Peer.respond = respond_watched
leaver, *others = network.start(9)
for peer in others:
    peer.is_full = peer.is_silent = False

data = b"z" * 1500
key = hashlib.sha256(data).hexdigest()
ranked = sorted(others, key=lambda peer: peer.id ^ int(key, 16))
record = Path("out/where.tsv")
os.mkdir("held")
os.mkdir("out")
Path("held/z").write_bytes(data)


def hand_over(file, *options, copies_at=()):
    """Returns the exit code, the report and standard error."""
    global process
    for place, peer in enumerate(ranked, 1):
        peer.sizes = {key: len(data)} if place in copies_at else {}
        peer.calls.clear()
    command = [os.environ["PROGRAM"], "held", "--self", leaver.url, "--allow", "127.0.0.1"]
    pipes = dict(stdout=subprocess.PIPE, stderr=subprocess.PIPE, text=True)
    process = subprocess.Popen([*command, "--record", file, *options], **pipes)
    report, errors = process.communicate(timeout=120)
    leaver.calls.clear()
    return process.returncode, report, errors


def line_for(*places):
    return f"{key}\t1500\t{' '.join(ranked[place - 1].url for place in places)}\tz\n"


# A name's tab, line break or stray byte can't add a field or a line.
link = b"held/b\t\n\xff"
os.symlink("nowhere", link)
code, report, errors = hand_over(record)
assert (code, errors) == (1, "") and "NOT SAFE  b\ufffd\ufffd\ufffd: " in report, (code, report, errors)
assert record.read_text("utf-8") == line_for(1, 2, 3) + "-\t-\t-\tb\ufffd\ufffd\ufffd\n"
os.remove(link)

assert hand_over(record, "--max-upload", "1500", copies_at=[4, 5, 6])[0] == 0
assert record.read_text() == line_for(1, 4, 5) and os.listdir("out") == ["where.tsv"]

# These are refused before anyone is called.
os.symlink("held/z", "to_z")
os.symlink("held/new", "to_new")
for file in ["out", "missing/where.tsv", "missing/", "held/z", "held/new", "to_z", "to_new"]:
    code, report, errors = hand_over(file)
    assert (code, report) == (2, "") and errors.startswith("hand-over: --record"), (file, errors)
    assert not any(peer.calls for peer in others)
assert os.listdir("held") == ["z"] and Path("held/z").read_bytes() == data

# Another name for one of our files is replaced, and the file itself is left alone.
os.link("held/z", "twin")
assert hand_over("twin")[0] == 0
assert Path("twin").read_text() == line_for(1, 2, 3) and Path("held/z").read_bytes() == data

at_upload = lambda: process.send_signal(signal.SIGTERM)
assert hand_over(record)[:2] == (-signal.SIGTERM, "")
assert record.read_text() == line_for(1, 4, 5) and os.listdir("out") == ["where.tsv"]

at_upload = lambda: shutil.rmtree("out", ignore_errors=True)
code, report, errors = hand_over(record)
assert code == 3 and "--record" in errors and not os.path.exists("out"), (code, errors)
assert report.endswith("Safe to leave: 1 file, each confirmed by 3 other peers.\n"), report
