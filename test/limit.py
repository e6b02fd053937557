#!/usr/bin/env python3
"""Asks README.md's own commands whether some logs are within its limit on skew and loss. If they
are, $PROGRAM has to meet the figure that it gives."""
import os
import pathlib
import random
import re
import subprocess

from helpers import left_out, write_logs

README = (pathlib.Path(__file__).parent.parent / "README.md").read_text()
COMMANDS = re.findall(r"(awk '[^']*') LOG\.\.\.", README)


def is_within(names):
    answers = {subprocess.getoutput(f"{command} {' '.join(names)}") for command in COMMANDS}
    assert answers and answers <= {"within", "outside"}, answers
    return answers == {"within"}


def cleaning_up(rng, skew):
    """A worker reuses its own blocks, oldest first, and loses 0.5% of its events. Then the main
    thread frees what's left."""
    worker, live, spare = [], [], []
    for at in range(300_000):
        if live and rng.random() < 0.5:
            spare.append(live.pop(rng.randrange(len(live))))
            call = f"free {spare[-1]:#x}"
        else:
            live.append(spare.pop(0) if spare else 16 * at)
            call = f"alloc {live[-1]:#x} 16"
        if at % 20_000 == 19_500:
            worker.append("gap 100\n")
        if not 19_500 <= at % 20_000 < 19_600:
            worker.append(f"{40 * at + skew} {call}\n")
    return [[f"{40 * at} free {block:#x}\n" for at, block in enumerate(live, 300_000)], worker]


def expect_figure(logs, label):
    """Returns whether the logs are within the limit."""
    names = write_logs(logs)
    run = subprocess.run([os.environ["PROGRAM"], *names], capture_output=True, text=True)
    count, within = left_out(logs, run.stdout, run.stderr), is_within(names)
    lost = sum(int(line.split()[1]) for log in logs for line in log if line.startswith("gap"))
    print(f"{label}: {count} left out, {lost} lost, {'within' if within else 'outside'}")
    assert count <= lost // 100 or not within, label
    return within


expect_figure(cleaning_up(random.Random(3), 100_000), "the second review's")
