#!/usr/bin/env -S python3 -B
"""Runs the built program with --record, over real sockets and on a real disk."""
import os
import shutil
import signal
from pathlib import Path

from helpers import program
from helpers.peers import key_of, ranked, start_peers

process = None
at_upload = None  # what happens as an upload begins


async def watch(request):
    # An upload that comes before this run has called --self is left over from the last run.
    if at_upload and leaver.calls and request.kind == "files":
        at_upload()


leaver, *others = start_peers(9, watch)

data = b"z" * 1500
key = key_of(data)
ranking = ranked(key, others)
record = Path("out/where.tsv")
os.mkdir("held")
os.mkdir("out")
Path("held/z").write_bytes(data)


def hand_over(file, *options, copies_at=()):
    """Returns the exit code, the report and standard error."""
    global process
    for place, peer in enumerate(ranking, 1):
        peer.sizes = {key: len(data)} if place in copies_at else {}
        peer.calls.clear()
    process = program.start("--self", leaver.url, "--record", file, *options)
    ended = program.finish(process)
    leaver.calls.clear()
    return ended.returncode, ended.stdout, ended.stderr


def line_for(*places):
    return f"{key}\t1500\t{' '.join(ranking[place - 1].url for place in places)}\tz\n"


# A name's tab, line break or stray byte can't add a field or a line.
link = b"held/b\t\n\xff"
os.symlink("nowhere", link)
code, report, errors = hand_over(record)
assert (code, errors) == (1, "") and "NOT SAFE  b\ufffd\ufffd\ufffd: " in report, (code, report, errors)
assert record.read_text("utf-8") == line_for(1, 2, 3) + "-\t-\t-\tb\ufffd\ufffd\ufffd\n"
os.remove(link)

assert hand_over(record, "--max-upload", "1500", copies_at=[4, 5, 6])[0] == 0
assert record.read_text() == line_for(1, 4, 5) and os.listdir("out") == ["where.tsv"]

# These are refused before anyone is called.
os.symlink("held/z", "to_z")
os.symlink("held/new", "to_new")
for file in ["out", "missing/where.tsv", "missing/", "held/z", "held/new", "to_z", "to_new"]:
    code, report, errors = hand_over(file)
    assert (code, report) == (2, "") and errors.startswith("hand-over: --record"), (file, errors)
    assert not any(peer.calls for peer in others)
assert os.listdir("held") == ["z"] and Path("held/z").read_bytes() == data

# Another name for one of our files is replaced, and the file itself is left alone.
os.link("held/z", "twin")
assert hand_over("twin")[0] == 0
assert Path("twin").read_text() == line_for(1, 2, 3) and Path("held/z").read_bytes() == data

at_upload = lambda: process.send_signal(signal.SIGTERM)
assert hand_over(record)[:2] == (-signal.SIGTERM, "")
assert record.read_text() == line_for(1, 4, 5) and os.listdir("out") == ["where.tsv"]

at_upload = lambda: shutil.rmtree("out", ignore_errors=True)
code, report, errors = hand_over(record)
assert code == 3 and "--record" in errors and not os.path.exists("out"), (code, errors)
assert report.endswith("Safe to leave: 1 file, each confirmed by 3 other peers.\n"), report
