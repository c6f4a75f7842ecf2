#!/usr/bin/env python3
"""Runs the built program on very large files. They're sparse, so they take no room."""
import os
import select
import subprocess

os.mkdir("held")
command = [os.environ["PROGRAM"], "held", "--id", "0" * 64, "--copies", "1", "--peer"]

# Progress is told while a file that would take many minutes is being hashed.
with open("held/large", "wb") as file:
    file.truncate(1 << 40)
with subprocess.Popen(command + [os.environ["URL"]], stderr=subprocess.PIPE) as process:
    try:
        assert select.select([process.stderr], [], [], 30)[0], "no progress in 30 s"
        assert process.stderr.readline() == b"hand-over: reading the folder\n"
    finally:
        process.kill()
        os.remove("held/large")
