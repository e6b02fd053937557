#!/usr/bin/env python3
"""Mends two million events from 64 threads on 4 cores with $PROGRAM. Their clocks are up to 5 ms
apart, and nothing else is wrong, so every event must be kept."""
import os
import random
import subprocess

THREADS, CORES, TURN, EVENTS, SKEW, SLOTS = 64, 4, 20_000, 2_000_000, 5_000_000, 64

rng = random.Random(1)
slots = [None] * SLOTS


def serve(thread):
    """Yields a thread's calls. It reuses the blocks that it frees, and swaps some through slots."""
    spare, top = [], thread << 32
    while True:
        scratch = []
        for _ in range(rng.randint(1, 12)):
            top += 16
            scratch.append(spare.pop() if spare else top)
            yield f"alloc {scratch[-1]:#x} 16"
        if rng.random() < 0.5:
            slot = rng.randrange(SLOTS)
            scratch[-1], slots[slot] = slots[slot], scratch[-1]
        for address in filter(None, scratch):
            spare.append(address)
            yield f"free {address:#x}"


def make_logs():
    skews = [rng.randrange(SKEW) for _ in range(THREADS)]
    calls, logs = [serve(thread) for thread in range(THREADS)], [[] for _ in skews]
    queue, now = rng.sample(range(THREADS), THREADS), 0  # The first few are running.
    for _ in range(EVENTS):
        core, now = rng.randrange(CORES), now + rng.randint(1, 80)
        thread = queue[core]
        logs[thread].append(f"{now + skews[thread]} {next(calls[thread])}\n")
        if rng.randrange(TURN) == 0:
            queue[core] = queue.pop(CORES)
            queue.append(thread)
    return logs


logs = make_logs()
names = [str(thread) for thread in range(THREADS)]
for name, log in zip(names, logs):
    with open(name, "w") as file:
        file.writelines(log)
subprocess.run([os.environ["PROGRAM"], *names, "-o", "trace", "-d", "doubts"], check=True)

kept, live = [0] * THREADS, set()
for row in open("trace"):
    if row.startswith("#"):
        continue
    _, source, *call = row.removesuffix(" moved\n").split()
    thread, line = map(int, source.split(":"))
    kept[thread - 1] += 1
    assert line == kept[thread - 1] and call == logs[thread - 1][line - 1].split()[1:], row
    assert (call[1] in live) == (call[0] == "free"), row
    live ^= {call[1]}
assert kept == [len(log) for log in logs]
