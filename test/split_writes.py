#!/usr/bin/env python3
"""Gives $PROGRAM logs that come in very small parts. That has to cost little for each part, however
many are in the window, and change no output."""
import random

from drips import from_files, from_pipes
from helpers import passing_blocks


def split(text, rng):
    at, longest = 0, rng.choice([30, 60])
    while at < len(text):
        yield text[at : (at := at + rng.randint(1, longest))]


# Skewed servers, whose writes end anywhere in a line, and whose gaps are split over several lines.
for seed in range(3):
    rng = random.Random(seed)
    logs = passing_blocks(rng, 5, 50, 200_000, rng.choice([200, 50_000]), 1_000_000, 0.1)
    gap_chance = [0, 0.01, 1][seed]
    counts = [[rng.randint(1, 3) * (rng.random() < gap_chance) for _ in log] for log in logs]
    pairs = [list(zip(log, own)) for log, own in zip(logs, counts)]
    joined = [[line + (count and f"gap {count}" or "") + "\n" * count for line, count in log]
              for log in pairs]
    apart = ["".join(line + "gap 1\n" * count for line, count in log) for log in pairs]
    least, whole = from_files(joined)
    seconds, outputs = from_pipes([split(text, rng) for text in apart])
    print(f"seed {seed}: {least:.1f} s whole, and {seconds:.1f} s in parts")
    assert outputs == whole and seconds < 3 * least + 3, seed
