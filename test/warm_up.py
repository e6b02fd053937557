#!/usr/bin/env python3
"""Runs $PROGRAM with --from on a busy server's long logs, and compares that with the whole run."""
import collections
import os
import pathlib
import subprocess
import sys

MAKE_LOGS = pathlib.Path(__file__).parent.parent / "bench" / "make_logs.py"
SHAPE = "--threads 4 --events 1000000 --skew 50000 --cache 5000".split()


def run(*options):
    """Returns the exit code, the events and the doubts."""
    done = subprocess.run([os.environ["PROGRAM"], *names, *options], capture_output=True, text=True)
    return done.returncode, done.stdout.splitlines()[len(names) :], done.stderr.splitlines()


def time_of(row):
    return int(row.split()[0])


def left_live(rows):
    """Replays the rows, and returns the allocations of the blocks that are live at the end."""
    live = {}
    for row in rows:
        _, _, verb, address, *_ = row.split()
        assert (live.pop(address, None) is None) == (verb == "alloc"), row
        if verb == "alloc":
            live[address] = row
    return list(live.values())


def skipped_doubts(rows):
    lines = collections.defaultdict(list)
    for row in rows:
        if not row.endswith(" invented"):
            thread, line = row.split()[1].split(":")
            lines[names[int(thread) - 1]].append(line)
    return [f"{name}:{own[-1]}: skipped: {len(own)} up to this line" for name, own in sorted(lines.items())]


subprocess.run([sys.executable, MAKE_LOGS, "logs", *SHAPE], check=True)
names = sorted(map(str, pathlib.Path("logs").iterdir()))

# The first has several windows after its warm-up, and the second has less than one.
for options, share, sees_end in ((["--far-gaps", "--window=65536"], 0.5, False), ([], 0.9, True)):
    exit_code, whole, doubts = run(*options)
    start = time_of(whole[int(len(whole) * share)])
    early = [row for row in whole if time_of(row) < start]
    kept, never_freed = left_live(early), set(left_live(whole))
    assert never_freed.intersection(kept) and not never_freed.issuperset(kept)
    if sees_end:
        kept = [row for row in kept if row not in never_freed]

    # An invented allocation may have the same text as another, but it isn't counted.
    is_kept = set(kept)
    added = skipped_doubts(row for row in early if row not in is_kept)
    late = run(*options, f"--from={start}")
    assert late == (exit_code, kept + whole[len(early) :], doubts[:-1] + added + doubts[-1:]), options
    left_live(late[1])
