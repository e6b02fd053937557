#!/usr/bin/env python3
"""Sends long logs to $PROGRAM through pipes, in bursts, on one core and on several, so that the
stages wait for each other in many ways. Each run has to give the output that plain files do."""
import contextlib
import os
import random
import subprocess
import threading
import time

from helpers import left_out, passing_blocks

THREADS, EVENTS, RUNS, TIME_LIMIT = 6, 300_000, 24, 120
COMMAND = [os.environ["PROGRAM"], *map(str, range(THREADS)), "--window=16384", "-d", "doubts"]
CORES = sorted(os.sched_getaffinity(0))


def pour(name, text, rng):
    """Writes in bursts that end anywhere in a line."""
    with contextlib.suppress(BrokenPipeError), open(name, "wb", buffering=0) as pipe:
        at, longest = 0, rng.choice([300, 5000, 200_000])
        while at < len(text):
            at += pipe.write(text[at : at + rng.randint(1, longest)])
            if rng.random() < 0.005:
                time.sleep(0.01)


def run(texts, seed, wanted=None, options=()):
    """Returns the exit code, the trace, the doubts and the last words. Seed 0 has no pipes, and
    seed 1 only pipes. With `wanted`, it closes the trace's pipe after so many bytes."""
    rng, writers = random.Random(seed), []
    for name in ["doubts", *map(str, range(THREADS))]:
        with contextlib.suppress(FileNotFoundError):
            os.remove(name)
    for thread, text in enumerate(texts):
        if seed == 1 or (seed and rng.random() < 0.6):
            os.mkfifo(str(thread))
            burst_rng = random.Random(rng.random())
            writers.append(threading.Thread(target=pour, args=(str(thread), text, burst_rng)))
        else:
            with open(str(thread), "wb") as file:
                file.write(text)

    os.sched_setaffinity(0, rng.sample(CORES, min(rng.choice([1, 2, 4]), len(CORES))))
    child = subprocess.Popen([*COMMAND, *options], stdout=subprocess.PIPE, stderr=subprocess.PIPE)
    os.sched_setaffinity(0, CORES)
    watchdog = threading.Timer(TIME_LIMIT, child.kill)
    for thread in [watchdog, *writers]:
        thread.daemon = True
        thread.start()

    trace, stall_chance = bytearray(), rng.choice([0, 0.05])
    while (wanted is None or len(trace) < wanted) and (more := child.stdout.read1(1 << 16)):
        trace += more
        if rng.random() < stall_chance:
            time.sleep(0.02)
    child.stdout.close()
    last_words, exit_code = child.stderr.read().decode(), child.wait()
    watchdog.cancel()
    doubts = open("doubts").read() if os.path.exists("doubts") else None
    return exit_code, trace.decode(), doubts, last_words


rng = random.Random(1)
logs = passing_blocks(rng, THREADS, 50, EVENTS, 500, 20_000, 0.1)
for log in logs:
    for at in range(len(log) - 5000, 0, -20_000):
        log[at : at + 9] = ["gap 9\n"]
now = logs[2][-1].split()[0]
logs[2] += [f"{now} alloc 0x1 1\n", f"{now} free 0x1\n", f"{now} free 0x1"]
texts = ["".join(log).encode() for log in logs]
texts[4] += f"{now} alloc 0x".encode()

whole = exit_code, trace, doubts, _ = run(texts, 0)
assert exit_code == 1 and left_out(logs, trace, doubts) == 1 and ": invented: " in doubts
assert all(f"\n{at}: unfinished: " in doubts for at in [f"2:{len(logs[2])}", f"4:{len(logs[4]) + 1}"])
for seed in range(1, RUNS):
    assert run(texts, seed) == whole, seed

# So it is with --from.
options = ["--from", trace.splitlines()[EVENTS // 2].split()[0]]
late = run(texts, 0, options=options)
assert late[0] == 1 and late[2].count(": skipped: ") == THREADS and len(late[1]) < len(trace) * 0.6
for seed in range(1, 4):
    assert run(texts, seed, options=options) == late, seed

# A bad line stops the run after what was mended before it, though other pipes have more to give.
middle = len(logs[3]) // 2
broken = texts[:3] + ["".join(logs[3][:middle] + ["oops\n"] + logs[3][middle:]).encode()] + texts[4:]
stopped = exit_code, part, doubts, last_words = run(broken, 0)
assert exit_code == 2 and doubts is None and last_words.startswith(f"heapmend: 3:{middle + 1}: ")
assert trace.startswith(part) and len(part) > len(trace) // 4
for seed in range(1, 6):
    assert run(broken, seed) == stopped, seed

# So does a reader that goes away, quietly and with no file left behind.
for seed in range(6):
    exit_code, part, _, last_words = run(texts, seed, wanted=len(trace) // 3)
    assert (exit_code, last_words) == (141, "") and trace.startswith(part), (seed, exit_code)
    assert not any("doubts" in name for name in os.listdir()), seed
