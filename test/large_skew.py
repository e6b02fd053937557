#!/usr/bin/env python3
"""Mends two million events from 64 threads on 4 cores with $PROGRAM. Their clocks are up to 5 ms
apart. If nothing else is wrong, or one event is lost, every event must be kept. If runs of them are
lost, one may be left out for each 100."""
import os
import random
import subprocess

THREADS, CORES, TURN, EVENTS, SKEW, SLOTS = 64, 4, 20_000, 2_000_000, 5_000_000, 64

rng = random.Random(1)
slots = [None] * SLOTS


def serve(thread):
    """Yields a thread's calls. It reuses the blocks that it frees, and swaps some through slots."""
    spare, top = [], thread << 32
    while True:
        scratch = []
        for _ in range(rng.randint(1, 12)):
            top += 16
            scratch.append(spare.pop() if spare else top)
            yield f"alloc {scratch[-1]:#x} 16"
        if rng.random() < 0.5:
            slot = rng.randrange(SLOTS)
            scratch[-1], slots[slot] = slots[slot], scratch[-1]
        for address in filter(None, scratch):
            spare.append(address)
            yield f"free {address:#x}"


def make_logs():
    skews = [rng.randrange(SKEW) for _ in range(THREADS)]
    calls, logs = [serve(thread) for thread in range(THREADS)], [[] for _ in skews]
    queue, now = rng.sample(range(THREADS), THREADS), 0  # The first few are running.
    for _ in range(EVENTS):
        core, now = rng.randrange(CORES), now + rng.randint(1, 80)
        thread = queue[core]
        logs[thread].append(f"{now + skews[thread]} {next(calls[thread])}\n")
        if rng.randrange(TURN) == 0:
            queue[core] = queue.pop(CORES)
            queue.append(thread)
    return logs


def lose_runs(logs):
    """Puts gap lines in place of about 0.5% of the events."""
    lossy = []
    for log in logs:
        lines, at = [], 0
        while at < len(log):
            count = min(rng.randint(1, 200), len(log) - at) if rng.randrange(20_000) == 0 else 0
            lines.append(f"gap {count}\n" if count else log[at])
            at += max(count, 1)
        lossy.append(lines)
    return lossy


def mend(logs):
    """Returns the exit code, which is 0 if every event was kept."""
    names = [str(thread) for thread in range(THREADS)]
    for name, log in zip(names, logs):
        with open(name, "w") as file:
            file.writelines(log)
    return subprocess.run([os.environ["PROGRAM"], *names, "-o", "trace", "-d", "doubts"]).returncode


def left_out(logs):
    """Mends the logs and replays the trace. Returns how many recorded events it lacks."""
    exit_code = mend(logs)
    missing = sum(not line.startswith("gap") for log in logs for line in log)
    last_line, live = [0] * THREADS, set()
    for row in open("trace"):
        if row.startswith("#"):
            continue
        _, source, *call = row.removesuffix(" moved\n").split()
        thread, line = map(int, source.split(":"))
        logged = logs[thread - 1][line - 1].split()
        if logged[0] == "gap":
            assert call[-1] == "invented" and line >= last_line[thread - 1], row
        else:
            assert call == logged[1:] and line > last_line[thread - 1], row
            missing -= 1
        last_line[thread - 1] = line
        assert (call[1] in live) == (call[0] == "free"), row
        live ^= {call[1]}
    assert exit_code == min(missing, 1)
    return missing


logs = make_logs()
assert left_out(logs) == 0
assert mend([logs[0][:10] + ["gap 1\n"] + logs[0][11:]] + logs[1:]) == 0

lossy = lose_runs(logs)
lost = sum(int(line.split()[1]) for log in lossy for line in log if line.startswith("gap"))
assert left_out(lossy) <= lost // 100
