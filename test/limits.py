#!/usr/bin/env -S python3 -B
"""Runs the built program with limits, and times the bytes that arrive over real sockets."""
import asyncio
import os
import shutil
import time
from pathlib import Path

from helpers import program
from helpers.peers import start_peers

uploads = []   # the size that each upload announced
arrivals = []  # when each piece of a file arrived, and its size
answers_uploads = True


class TimedReader:
    def __init__(self, reader):
        self.reader = reader

    async def readexactly(self, size):
        data = b""
        while len(data) < size:
            piece = await self.reader.read(size - len(data))
            if not piece:
                raise ConnectionError
            arrivals.append((time.monotonic(), len(piece)))
            data += piece
        return data


async def time_uploads(request):
    if request.kind == "files":
        uploads.append(int(request.headers["content-length"]))
        request.reader = TimedReader(request.reader)
        if not answers_uploads:
            await asyncio.sleep(600)


peers = start_peers(4, watch=time_uploads)


def hand_over(sizes, options):
    """Returns how the run ended, and the seconds that it took."""
    shutil.rmtree("held", ignore_errors=True)
    os.mkdir("held")
    for number, size in enumerate(sizes):
        Path(f"held/{number}").write_bytes(os.urandom(size))
    for record in [uploads, arrivals] + [peer.sizes for peer in peers]:
        record.clear()

    started = time.monotonic()
    ended = program.run("--self", peers[0].url, *options.split())
    seconds = time.monotonic() - started
    assert f"Bytes sent: {sum(uploads):,}. " in ended.stdout, (uploads, ended)
    return ended, seconds


def check_rate(rate):
    for first, (since, _) in enumerate(arrivals):
        total = 0
        for until, size in arrivals[first:]:
            total += size
            assert total <= rate * (until - since + 1), (total, until - since)


# The rate is for all of the uploads together.
ended, seconds = hand_over([64 << 10] * 8, "--rate 256KiB")
assert ended.returncode == 0 and 5 <= seconds <= 8, (seconds, ended)
check_rate(256 << 10)

# The upload outlasts its time limit of 1.2 s, which the waits for the rate don't count against.
ended, seconds = hand_over([1000], "--copies 1 --rate 200 --timeout 100ms")
assert ended.returncode == 0 and seconds >= 4 and uploads == [1000], (seconds, uploads, ended)
check_rate(200)

# Each byte waits for two seconds, which is longer than the whole upload may take.
ended, seconds = hand_over([2, 3], "--copies 1 --rate 1 --timeout 100ms")
assert ended.returncode == 0 and uploads == [2, 3], (uploads, ended)

# A file that can't arrive in time isn't started.
ended, _ = hand_over([1000, 1 << 20], "--rate 10KiB --stop-after 5s")
assert ended.returncode == 1 and uploads == [1000] * 3, (uploads, ended)
assert "1: 0 of 3 copies; held back by --stop-after\n" in ended.stdout, ended

# An upload is broken off while it waits for an answer, or for the peer to read.
answers_uploads = False
for size in [100, 64 << 20]:
    ended, seconds = hand_over([size], "--stop-after 2s")
    assert ended.returncode == 1 and 2 <= seconds <= 4 and uploads == [size], (seconds, uploads, ended)
    assert "0: 0 of 3 copies; held back by --stop-after\n" in ended.stdout, ended
