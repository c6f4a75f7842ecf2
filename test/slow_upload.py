#!/usr/bin/env -S python3 -B
"""Runs the built program against a peer that reads steadily, but shows no progress for seconds.

slow/uploads.py does the same with the default --timeout.
"""
from helpers.slow_peer import hand_over

code, uploads = hand_over(400_000, 20_000, "--timeout", "250ms")
assert code == 0 and len(uploads) == 1, (code, uploads)
