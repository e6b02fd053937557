#!/usr/bin/env python3
"""Mends two million events with $PROGRAM, and checks the rules on the whole trace."""
import os
import random
import subprocess

THREADS, EVENTS, CELL = 8, 2_000_000, 16


def make_logs():
    """Logs a true history with skewed clocks and gaps. Returns the logs and the skews."""
    rng = random.Random(1)
    skews = [rng.randrange(10**9) for _ in range(THREADS)]
    logs, owned = [[] for _ in skews], [[] for _ in skews]
    to_lose, lost = [0] * THREADS, [0] * THREADS
    spare, top, now = [[] for _ in range(5)], 1 << 40, 0
    for _ in range(EVENTS):
        thread, now = rng.randrange(THREADS), now + rng.randrange(1, 200)
        blocks = owned[thread]
        if rng.randrange(400) >= len(blocks):
            cells = rng.randrange(1, 5)
            address = spare[cells].pop() if spare[cells] else top
            top = max(top, address + cells * CELL)
            (rng.choice(owned) if rng.random() < 0.3 else blocks).append((address, cells))
            call = f"alloc {address:#x} {cells * CELL}"
        else:
            address, cells = blocks.pop(rng.randrange(len(blocks)))
            spare[cells].append(address)
            call = f"free {address:#x}"
        if not to_lose[thread] and rng.random() < 0.0001:
            to_lose[thread] = rng.randrange(1, 100)
        if to_lose[thread]:
            to_lose[thread] -= 1
            lost[thread] += 1
            continue
        if lost[thread]:
            logs[thread].append(f"gap {lost[thread]}")
            lost[thread] = 0
        logs[thread].append(f"{now + skews[thread]} {call}")
    for log, count in zip(logs, lost):
        log.append(f"gap {count}")
    return logs, skews


def check_trace(logs):
    """Replays the trace. Returns how many recorded events it has, and how many invented ones."""
    last_line, room, sizes, used = [0] * THREADS, {}, {}, set()
    kept = invented = 0
    for row in open("trace"):
        if row.startswith("#"):
            continue
        _, source, verb, address, *rest = row.split()
        thread, line = map(int, source.split(":"))
        logged = logs[thread - 1][line - 1].split()
        if logged[0] == "gap":
            room[source] = room.get(source, int(logged[1])) - 1
            assert rest[-1] == "invented" and room[source] >= 0 and line >= last_line[thread - 1], row
            invented += 1
        else:
            assert logged[1:] == [verb, address] + rest[: len(logged) - 3], row
            assert "invented" not in rest and line > last_line[thread - 1], row
            kept += 1
        last_line[thread - 1] = line
        cell = int(address, 16) // CELL
        if verb == "alloc":
            sizes[cell] = range(cell, cell + (int(rest[0]) + CELL - 1) // CELL)
            assert used.isdisjoint(sizes[cell]), row
            used.update(sizes[cell])
        else:
            used.difference_update(sizes.pop(cell))
    return kept, invented


logs, skews = make_logs()
names = [str(thread) for thread in range(THREADS)]
for name, log in zip(names, logs):
    with open(name, "w") as file:
        file.write("\n".join(log))
subprocess.run([os.environ["PROGRAM"], *names, "-o", "trace", "-d", "doubts"], check=True)

kept, invented = check_trace(logs)
assert kept == sum(not line.startswith("gap") for log in logs for line in log)
doubts = [line.split() for line in open("doubts")]
assert invented == sum(words[1] == "invented:" for words in doubts) > 0
offsets = {int(words[0].split(":")[0]): int(words[3]) for words in doubts if words[1] == "clock:"}
for thread, skew in enumerate(skews):
    assert abs(offsets.get(thread, 0) - offsets.get(0, 0) + skew - skews[0]) < 100, offsets
