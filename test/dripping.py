#!/usr/bin/env python3
"""Gives $PROGRAM logs that come in very small parts. That has to cost little for each part, however
many are in the window, and change no output. The limits are on processor time."""
import os
import random
import subprocess
import threading
import time

from helpers import passing_blocks, write_logs


def finish(child):
    """Returns the processor time, and the exit code with both outputs."""
    _, status, usage = os.wait4(child.pid, 0)
    outputs = os.waitstatus_to_exitcode(status), open("trace").read(), open("doubts").read()
    return usage.ru_utime + usage.ru_stime, outputs


def start(names):
    return subprocess.Popen([os.environ["PROGRAM"], *names, "-o", "trace", "-d", "doubts"])


def from_files(logs):
    return finish(start(write_logs(logs)))


def drip(name, writes):
    with open(name, "wb", buffering=0) as pipe:
        for text in writes:
            pipe.write(text.encode())
            time.sleep(1e-5)


def from_pipes(writes_by_log):
    names = [str(thread) for thread in range(len(writes_by_log))]
    for name, writes in zip(names, writes_by_log):
        os.remove(name)
        os.mkfifo(name)
        threading.Thread(target=drip, args=(name, writes), daemon=True).start()
    result = finish(start(names))
    for name in names:
        os.remove(name)
    return result


log = [f"{40 * at} free {at // 2 % 50:#x}\n" if at % 2 else f"{40 * at} alloc {at // 2 % 50:#x} 1\n"
       for at in range(300_000)]

_, whole = from_files([log])
seconds, outputs = from_pipes([log])
print(f"a line at a time: {seconds:.1f} s")
assert seconds < 10 and outputs == whole and whole[0] == 0

seconds, outputs = from_files([[line + "gap 1\ngap 1\n" for line in log]])
print(f"gaps in pairs: {seconds:.1f} s")
assert seconds < 2 and outputs == from_files([[line + "gap 2\n\n" for line in log]])[1]

# A bad line still stops the run at once, though its writer keeps the pipe open.
os.remove("0")
os.mkfifo("0")
child = start(["0"])
with open("0", "wb", buffering=0) as pipe:
    for line in log[:10] + ["oops\n"]:
        pipe.write(line.encode())
        time.sleep(0.01)
    assert child.wait(60) == 2
os.remove("0")


def split(text, rng):
    at, longest = 0, rng.choice([30, 60])
    while at < len(text):
        yield text[at : (at := at + rng.randint(1, longest))]


# Skewed servers, whose writes end anywhere in a line, and whose gaps are split over several lines.
for seed in range(3):
    rng = random.Random(seed)
    logs = passing_blocks(rng, 5, 50, 200_000, rng.choice([200, 50_000]), 1_000_000, 0.1)
    gap_chance = [0, 0.01, 1][seed]
    counts = [[rng.randint(1, 3) * (rng.random() < gap_chance) for _ in log] for log in logs]
    pairs = [list(zip(log, own)) for log, own in zip(logs, counts)]
    joined = [[line + (count and f"gap {count}" or "") + "\n" * count for line, count in log]
              for log in pairs]
    apart = ["".join(line + "gap 1\n" * count for line, count in log) for log in pairs]
    least, whole = from_files(joined)
    seconds, outputs = from_pipes([split(text, rng) for text in apart])
    print(f"seed {seed}: {least:.1f} s whole, and {seconds:.1f} s in parts")
    assert outputs == whole and seconds < 3 * least + 3, seed
