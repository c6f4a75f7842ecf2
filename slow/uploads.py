#!/usr/bin/env -S python3 -B
"""Times uploads to slow and stopped peers, with the default --timeout. It takes 15 minutes.

    PROGRAM=tmp/main slow/uploads.py
"""
import sys
from concurrent.futures import ThreadPoolExecutor
from pathlib import Path

sys.path.insert(0, str(Path(__file__).resolve().parent.parent / "test"))
from helpers.slow_peer import hand_over


def check(size, bytes_per_second, expected_code, tries, seconds):
    code, uploads = hand_over(size, bytes_per_second)
    print(f"{size:,} bytes at {bytes_per_second:,} a second: {[round(took) for took in uploads]} s")
    assert (code, len(uploads)) == (expected_code, tries), (code, uploads)
    assert all(seconds - 2 <= took <= seconds + 10 for took in uploads), uploads


cases = [(400_000, 2000, 0, 1, 200), (10_000_000, 0, 1, 3, 300), (100, 0, 1, 3, 60)]
with ThreadPoolExecutor(len(cases)) as pool:
    list(pool.map(lambda case: check(*case), cases))
