#!/usr/bin/env python3
"""Mends a busy server's two million events with --true-clocks, after a ring buffer has lost the first
30% of each log. Each event has to be kept, with its own stamp."""
import os
import pathlib
import subprocess
import sys

from helpers import left_out, write_logs

MAKE_LOGS = pathlib.Path(__file__).parent.parent / "bench" / "make_logs.py"
SHAPE = "--threads 32 --events 2000000 --skew 0 --loss 0".split()

subprocess.run([sys.executable, MAKE_LOGS, "whole", *SHAPE], check=True)
whole = [path.read_text().splitlines(True) for path in sorted(pathlib.Path("whole").iterdir())]
logs = [["gap\n"] + log[len(log) * 3 // 10 :] for log in whole]
command = [os.environ["PROGRAM"], "--true-clocks", *write_logs(logs)]
run = subprocess.run(command, capture_output=True, text=True)
assert run.returncode == 0 and left_out(logs, run.stdout, run.stderr) == 0
assert ": clock: " not in run.stderr

for row in run.stdout.splitlines():
    if not row.startswith("#") and not row.endswith(" invented"):
        time, source, _ = row.split(" ", 2)
        thread, line = (int(part) for part in source.split(":"))
        assert logs[thread - 1][line - 1].startswith(f"{time} "), row
