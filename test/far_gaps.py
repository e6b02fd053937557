#!/usr/bin/env python3
"""Runs $PROGRAM with --far-gaps on long logs: a busy server's after a late start and after an outage,
and some with so many gaps that a search through them all for each event would never end."""
import os
import pathlib
import subprocess
import sys

from helpers import left_out, write_logs

MAKE_LOGS = pathlib.Path(__file__).parent.parent / "bench" / "make_logs.py"
SHAPE = "--threads 4 --events 1000000 --skew 0 --loss 0 --cache 5000".split()
GAPS, TIME_LIMIT = 400_000, 60


def run(logs, *options):
    command = [os.environ["PROGRAM"], "--true-clocks", "--window=8192", *options, *write_logs(logs)]
    done = subprocess.run(command, capture_output=True, text=True, timeout=TIME_LIMIT)
    assert done.returncode in (0, 1), done.stderr
    return done.stdout, done.stderr


def late_start(log):
    return ["gap\n"] + log[len(log) * 3 // 10 :]


def outage(log):
    start, end = len(log) * 3 // 10, len(log) * 4 // 10
    return log[:start] + [f"gap {end - start}\n"] + log[end:]


subprocess.run([sys.executable, MAKE_LOGS, "whole", *SHAPE], check=True)
whole = [path.read_text().splitlines(True) for path in sorted(pathlib.Path("whole").iterdir())]
for cut in (late_start, outage):
    logs = [cut(log) for log in whole]
    near, far = run(logs), run(logs, "--far-gaps")
    assert near[1].count(": contradiction: ") > 100 and left_out(logs, *far) == 0, cut.__name__
    assert far == run(logs, "--window=2000000"), cut.__name__

# Each double free tries to move the invention in the first log's gap, back past all the other gaps.
rounds = ["1 free 64\n"] + ["2 alloc 8 1\ngap 1\n2 free 8\n"] * GAPS
rounds += ["3 alloc 16 1\n3 free 16\n3 free 16\n"] * GAPS
_, doubts = run([["0 alloc 1 1\ngap 1\n"], rounds], "--far-gaps")
assert doubts.endswith(f" 1 invented, {GAPS} left out\n"), doubts[-100:]
