#!/usr/bin/env python3
"""Allocates a large block where many small ones have been. Each run takes about a second."""
import os
import subprocess
import time

COUNT, TIME_LIMIT = 100_000, 60
ALLOCS = [f"alloc {32 * at} 24" for at in range(COUNT)]
FREES = [f"free {32 * at}" for at in range(COUNT)]
LARGE = f"alloc 0 {32 * COUNT}"


def summary(calls):
    with open("log", "w") as file:
        for stamp, call in enumerate(calls):
            print(call if call.startswith("gap") else f"{stamp} {call}", file=file)
    command = [os.environ["PROGRAM"], "log", "-o", "/dev/null", "-d", "/dev/null"]
    return subprocess.run(command, capture_output=True, text=True, timeout=TIME_LIMIT).stderr


# What became of the small blocks, and how many frees have to be invented for a large one to fit.
# That's None if no gap has room for them.
PASTS = {
    "all freed": (FREES, 0),
    "all lost": ([f"gap {COUNT}"], COUNT),
    "every other one lost": (FREES[::2] + ["gap"], COUNT // 2),
    "a low one left": (FREES[:1] + FREES[2:], None),
    "a high one left": (FREES[:-1], None),
    "one too many lost": (FREES[:1] + [f"gap {COUNT - 2}"], None),
}


def repeated(calls):
    """In each call, {space} is the space after the next small block, and {size} grows."""
    return [
        call.format(space=32 * at + 24, size=32 * COUNT + at) for at in range(COUNT) for call in calls]


# What follows, and how many of its events are left out if the large block fits, and if it doesn't.
USES = {
    "once": ([LARGE], 0, 1),
    "reused": (repeated([LARGE, "free 0"]), 0, 2 * COUNT),
    "growing": (repeated(["alloc 0 {size}", "free 0"]), 0, 2 * COUNT),
    "between small ones": (
        repeated([LARGE, "free 0", "alloc {space} 8", "free {space}"]), 0, 2 * COUNT),
    "never freed": (repeated([LARGE]), COUNT - 1, COUNT),
}

for past, (before, lost) in PASTS.items():
    for use, (after, if_it_fits, if_not) in USES.items():
        start = time.monotonic()
        words = summary(ALLOCS + before + after).split()
        print(f"{past}, {use}: {time.monotonic() - start:.1f} s")
        expected = (0, if_not) if lost is None else (lost, if_it_fits)
        assert (int(words[5]), int(words[7])) == expected, (past, use, words)
