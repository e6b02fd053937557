#!/usr/bin/env python3
"""Allocates a large block where many small ones have been. Each run takes about a second."""
import os
import subprocess

COUNT, TIME_LIMIT = 100_000, 60
ALLOCS = [f"alloc {32 * at} 24" for at in range(COUNT)]
FREES = [f"free {32 * at}" for at in range(COUNT)]
LARGE = f"alloc 0 {32 * COUNT}"


def summary(calls):
    with open("log", "w") as file:
        for time, call in enumerate(calls):
            print(call if call.startswith("gap") else f"{time} {call}", file=file)
    command = [os.environ["PROGRAM"], "log", "-o", "/dev/null", "-d", "/dev/null"]
    return subprocess.run(command, capture_output=True, text=True, timeout=TIME_LIMIT).stderr


# Their frees were all lost in a gap.
assert summary(ALLOCS + [f"gap {COUNT}", LARGE]).endswith(f" {COUNT} invented, 0 left out\n")

# One free is missing, with no gap, and the large block is used again and again.
calls = ALLOCS + FREES[:1] + FREES[2:] + [LARGE, "free 0"] * COUNT
assert summary(calls).endswith(f" 0 invented, {2 * COUNT} left out\n")
