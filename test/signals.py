#!/usr/bin/env python3
"""Stops $PROGRAM in the middle of a run. It has to end in time, and leave the folder as it was."""
import os
import pathlib
import signal
import subprocess
import tempfile
import time

START_LIMIT, STOP_LIMIT, TIME_LIMIT = 10, 5, 60
SIGNALS = [signal.SIGINT, signal.SIGTERM, signal.SIGHUP]

# The pipe `idle` is open at both ends, but nobody reads or writes it.
SETUP = "mkfifo idle; echo old > trace"
BUSY = ["idle -o trace -d doubts"]
CLOSED = [("../noisy -o trace -d /dev/stdout", -signal.SIGPIPE)]


def contents(folder):
    return {path.name: path.is_file() and path.read_text() for path in folder.iterdir()}


def start(words, **options):
    """Returns the run's folder, what that held before it, and the run."""
    folder = pathlib.Path(tempfile.mkdtemp(dir="."))
    subprocess.run(SETUP, shell=True, cwd=folder, check=True)
    command = ["bash", "-c", f'exec 9<> idle; exec "$PROGRAM" {words}']
    return folder, contents(folder), subprocess.Popen(command, cwd=folder, **options)


def finish(folder, before, child, limit, exit_code):
    """Returns what went wrong, if anything did."""
    try:
        child.wait(limit)
    except subprocess.TimeoutExpired:
        child.kill()
        return f"it's still running after {limit} s"
    if contents(folder) != before:
        return f"it leaves {sorted(os.listdir(folder))}"
    return None if child.returncode == exit_code else f"it exits with {child.returncode}"


def try_signal(words, kind):
    folder, before, child = start(words)
    deadline = time.monotonic() + START_LIMIT
    while len(os.listdir(folder)) == len(before) and time.monotonic() < deadline:
        time.sleep(0.01)
    child.send_signal(kind)
    return finish(folder, before, child, STOP_LIMIT, -kind)


def try_closing(words, exit_code):
    folder, before, child = start(words, stdout=subprocess.PIPE)
    child.stdout.read(1)
    child.stdout.close()
    return finish(folder, before, child, TIME_LIMIT, exit_code)


for kind in SIGNALS:
    signal.signal(kind, signal.SIG_DFL)  # A run would inherit one that's ignored.
with open("noisy", "w") as file:
    file.writelines(f"{at} alloc {16 * at} 8\n{at} free 1\n" for at in range(100_000))

problems = [(words, kind, try_signal(words, kind)) for words in BUSY for kind in SIGNALS]
problems += [(words, try_closing(words, exit_code)) for words, exit_code in CLOSED]
problems = [problem for problem in problems if problem[-1]]
assert not problems, "\n".join(map(str, problems))
