#!/usr/bin/env python3
"""Asks README.md's own commands whether some logs are within its limit on skew and loss. If they
are, $PROGRAM has to meet the figure that it gives."""
import os
import pathlib
import random
import re
import subprocess
import sys

from helpers import left_out, write_logs

EVENTS = 300_000
TOP = pathlib.Path(__file__).parent.parent
COMMANDS = re.findall(r"(awk '[^']*') LOG\.\.\.", (TOP / "README.md").read_text())


def is_within(names):
    answers = {subprocess.getoutput(f"{command} {' '.join(names)}") for command in COMMANDS}
    assert answers and answers <= {"within", "outside"}, answers
    return answers == {"within"}


def cleaning_up(rng, skew, is_busy=False):
    """A worker reuses its own blocks, oldest first, and loses 0.5% of its events. Then the main
    thread frees what's left. If it `is_busy`, it has used a block of its own meanwhile."""
    worker, live, spare = [], [], []
    for at in range(EVENTS):
        if live and rng.random() < 0.5:
            spare.append(live.pop(rng.randrange(len(live))))
            call = f"free {spare[-1]:#x}"
        else:
            live.append(spare.pop(0) if spare else 16 * at)
            call = f"alloc {live[-1]:#x} 16"
        if at % 20_000 == 19_500:
            worker.append("gap 100\n")
        if not 19_500 <= at % 20_000 < 19_600:
            worker.append(f"{40 * at + skew} {call}\n")
    own = [f"{40 * at} {call}\n" for at in range(0, EVENTS, 500) for call in ("alloc 0x1 1", "free 0x1")]
    frees = [f"{40 * at} free {block:#x}\n" for at, block in enumerate(live, EVENTS)]
    return [own * is_busy + frees, worker]


def expect_figure(logs, label):
    """Returns whether the logs are within the limit."""
    names = write_logs(logs)
    run = subprocess.run([os.environ["PROGRAM"], *names], capture_output=True, text=True)
    count, within = left_out(logs, run.stdout, run.stderr), is_within(names)
    lost = sum(int(line.split()[1]) for log in logs for line in log if line.startswith("gap"))
    print(f"{label}: {count} left out, {lost} lost, {'within' if within else 'outside'}")
    assert count <= lost // 100 or not within, label
    return within


expect_figure(cleaning_up(random.Random(3), 100_000), "the second review's")

for seed in range(7, 13):
    shape = [20_000, 100_000, 600_000][seed % 3], seed % 2 == 1
    expect_figure(cleaning_up(random.Random(seed), *shape), (seed, *shape))

# The limit mustn't get out of this by excluding a busy server.
for seed in range(1, 4):
    shape = ["--events=200000", "--loss=0.003", f"--seed={seed}"]
    subprocess.run([sys.executable, TOP / "bench" / "make_logs.py", "busy", *shape], check=True)
    logs = [path.read_text().splitlines(True) for path in sorted(pathlib.Path("busy").iterdir())]
    assert expect_figure(logs, f"busy server {seed}")
