"""Runs the built program, which $PROGRAM names."""
import os
import subprocess


def start(*options, folder="held", allow="127.0.0.1", open_files=None, variables=None):
    """Starts a run, whose output can be read as text. `open_files` is a limit on those."""
    command = [os.environ["PROGRAM"], folder, *options]
    if allow:
        command += ["--allow", allow]
    if open_files:
        command = ["sh", "-c", f'ulimit -n {open_files} && exec "$@"', "sh", *command]
    pipes = dict(stdout=subprocess.PIPE, stderr=subprocess.PIPE, text=True)
    return subprocess.Popen(command, env=os.environ | (variables or {}), **pipes)


def finish(process, timeout=120):
    """Returns how the run ended. One that takes more than `timeout` seconds is killed."""
    with process:
        try:
            stdout, stderr = process.communicate(timeout=timeout)
        finally:
            process.kill()
    return subprocess.CompletedProcess(process.args, process.returncode, stdout, stderr)


def run(*options, timeout=120, **how):
    return finish(start(*options, **how), timeout)
