#!/usr/bin/env python3
"""Stops $PROGRAM wherever a run can be held up, by each signal, and closes each pipe that an output
can go to. It has to end in time, quietly, and leave the folder as it was."""
import concurrent.futures
import os
import pathlib
import signal
import subprocess
import tempfile
import time

START_LIMIT, STOP_LIMIT, TIME_LIMIT = 10, 5, 60
SIGNALS = [signal.SIGINT, signal.SIGTERM, signal.SIGHUP]

# The pipe `idle` is open at both ends, but nobody reads or writes it. Nobody even opens `lonely`.
SETUP = "mkfifo idle lonely; echo old > trace"

# Each of these is still running after so many seconds. The last two are in a search of 20 or so.
HELD_UP = [
    ("idle -o trace -d doubts", 0),
    ("lonely -o trace -d doubts", 0),
    ("../noisy idle -o trace -d doubts --window 8", 0.5),
    ("../noisy -o trace 2> idle", 0.5),
    ("../noisy -o trace -d idle", 0.5),
    ("../noisy -o trace -d lonely", 0.5),
    ("../noisy -o trace -d /dev/stdout > idle 2>&1", 0.5),
    ("../noisy -o trace -d /dev/stderr 2> idle", 0.5),
    ("../noisy -d doubts > idle 2>&1", 0.5),
    ("../noisy -d doubts -o idle", 0.5),
    ("../noisy -d doubts -o /dev/stdout > idle 2>&1", 0.5),
    ("../noisy --far-gaps -o trace -d idle", 0.5),
    ("../noisy --far-gaps -d doubts -o idle", 0.5),
    ("../wild* -o trace -d doubts --window 2000000", 2),
    ("../wild* -o trace -d doubts --window 2000000 --far-gaps", 2),
]

# Standard output is the pipe that's closed. Each has the exit code that it ends with.
CLOSED = [
    ("../noisy -o trace -d /dev/stdout", 141),
    ("../noisy -o trace -d /dev/fd/1", 141),
    ("../noisy -o trace -d /dev/fd/3 3>&1 2> /dev/null", 3),
    ("../noisy -o trace -d /dev/stderr 2>&1", 3),
    ("../noisy -o trace 2>&1", 3),
    ("../noisy -d doubts", 141),
    ("../noisy --far-gaps -d doubts", 141),
    ("../noisy -d doubts -o /dev/stdout", 141),
    ("../noisy -d doubts -o /dev/fd/3 3>&1 2> /dev/null", 3),
]


def contents(folder):
    return {path.name: path.is_file() and path.read_text() for path in folder.iterdir()}


def start(words, **options):
    """Returns the run's folder, what that held before it, and the run."""
    folder = pathlib.Path(tempfile.mkdtemp(dir="."))
    subprocess.run(SETUP, shell=True, cwd=folder, check=True)
    command = ["bash", "-c", f'exec 9<> idle; exec "$PROGRAM" {words}']
    return folder, contents(folder), subprocess.Popen(command, cwd=folder, **options)


def finish(folder, before, child, limit, exit_code):
    """Returns what went wrong, if anything did."""
    try:
        child.wait(limit)
    except subprocess.TimeoutExpired:
        child.kill()
        return f"it's still running after {limit} s"
    if contents(folder) != before:
        return f"it leaves {sorted(os.listdir(folder))}"
    return None if child.returncode == exit_code else f"it exits with {child.returncode}"


def try_signal(words, delay, kind):
    folder, before, child = start(words, stderr=subprocess.PIPE)
    deadline = time.monotonic() + START_LIMIT
    while len(os.listdir(folder)) == len(before) and time.monotonic() < deadline:
        time.sleep(0.01)
    time.sleep(delay)
    child.send_signal(kind)
    return finish(folder, before, child, STOP_LIMIT, -kind) or child.stderr.read()


def try_closing(words, exit_code):
    folder, before, child = start(words, stdout=subprocess.PIPE)
    child.stdout.read(1)
    child.stdout.close()
    return finish(folder, before, child, TIME_LIMIT, exit_code)


for kind in SIGNALS:
    signal.signal(kind, signal.SIG_DFL)  # A run would inherit one that's ignored.
with open("noisy", "w") as file:
    file.writelines(f"{at} alloc {16 * at} 8\n{at} free 1\n" for at in range(100_000))
for thread in range(8):
    with open(f"wild{thread}", "w") as file:
        file.writelines(f"{at} free {at * 7919 % 1_000_003}\n" for at in range(thread, 2_000_000, 8))

with concurrent.futures.ThreadPoolExecutor(6) as pool:
    runs = {(*case, kind): pool.submit(try_signal, *case, kind) for case in HELD_UP for kind in SIGNALS}
    runs |= {case: pool.submit(try_closing, *case) for case in CLOSED}
problems = [f"{case}: {run.result()}" for case, run in runs.items() if run.result()]
assert not problems, "\n".join(problems)
