#!/usr/bin/env python3
"""Mends logs in which 44 threads pass 250 blocks around. That's outside README.md's limit, and
some events are left out. This keeps that from getting worse unnoticed."""
import os
import random
import subprocess

from helpers import left_out, passing_blocks, write_logs

# A turn's length, the skew, the chance of a swap, whether a log has a gap where nothing was lost,
# and how many events are left out today. Runs repeat exactly, so lower these as the search improves.
CASES = [
    (200, 1, 1.0, False, 0),
    (200, 50_000, 0.5, False, 2),
    (200, 5_000_000, 1.0, False, 1027),
    (200, 5_000_000, 1.0, True, 1046),
    (2000, 5_000_000, 0.5, False, 496),
]

for case in CASES:
    turn, skew, swap_chance, has_gap, most = case
    logs = passing_blocks(random.Random(1), 44, 206, 200_000, turn, skew, swap_chance)
    if has_gap:
        logs[0].insert(len(logs[0]) // 2, "gap 1\n")
    run = subprocess.run([os.environ["PROGRAM"], *write_logs(logs)], capture_output=True, text=True)
    count = left_out(logs, run.stdout, run.stderr)
    print(f"{case}: {count} left out")
    assert count <= most and run.returncode == min(count, 1), case
