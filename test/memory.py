#!/usr/bin/env python3
"""Checks that $PROGRAM's memory stays level as logs of several shapes grow, with few blocks live.

A child's peak counts what this script had when it started it, so no log is ever held in memory."""
import itertools
import os
import subprocess
import time

SHORT, LONG, SMALL_WINDOW = 400_000, 3_000_000, 8192
SLACK_MB = 12  # The queues and the allocator take a while to reach their peak. It's 5 bytes a line.
README_MOST_MB = 400


def log(lines, step, first_round=1):
    """Repeats `step` in rounds of 10,000. In it, {now} rises all the way, and {at} starts again."""
    one_round = "".join(step.format(now=f"@{at:04}", at=at) for at in range(10_000))
    for number in range(lines // one_round.count("\n")):
        yield one_round.replace("@", str(first_round + number))


def reused(lines, thread=1, first_round=1):
    block = f"{thread}{{at:04}}00"
    return log(lines, f"{{now}}0 alloc {block} 48\n{{now}}5 free {block}\n", first_round)


# Each has its exit code, and its logs for a number of lines in all.
SHAPES = {
    "reused addresses": (0, lambda n: [reused(n // 4, thread) for thread in range(1, 5)]),
    "new addresses": (0, lambda n: [log(n, "{now} alloc {now}00 48\n{now} free {now}00\n")]),
    "a skewed handover": (
        0, lambda n: [log(n // 2, "{now}9 alloc {at} 1\n"), log(n // 2, "{now}0 free {at}\n")]),
    "a gap before each free": (0, lambda n: [log(n, "gap 1\n{now} free {now}00\n")]),
    "a gap that never closes": (0, lambda n: [["gap\n"], log(n, "{now} free {now}00\n")]),
    "double frees": (1, lambda n: [log(n, "{now} alloc {now} 1\n" + "{now} free {now}\n" * 2)]),
    "repeated bugs": (
        1, lambda n: [log(n, "{now} alloc {at} 1\n" + "{now} free {at}\n" * 2), ["gap 9\n"]]),
    "backdated stamps": (0, lambda n: [log(n, "{now}1 alloc 1 1\n{now}0 free 1\n")]),
    "a log that's far ahead": (0, lambda n: [reused(n // 2), reused(n // 2, 2, 10**9)]),
    "only gaps": (0, lambda n: [log(n, "gap 1\n")]),
    "a window of events, and then gaps": (
        0, lambda n: [itertools.chain((f"{at} alloc {at} 1\n" for at in range(SMALL_WINDOW)),
                                      log(n, "gap 1\n# nothing else\n"))]),
    "only comments": (0, lambda n: [log(n, "# nothing happened here\n")]),
}

# With --far-gaps, these have few gaps, inventions and addresses, though some have many doubts.
FAR_SHAPES = ["reused addresses", "a skewed handover", "backdated stamps", "only gaps", "repeated bugs"]


def peak_mb(shape, lines, *options, stall=0):
    """With `stall`, nothing reads the trace for so many seconds."""
    exit_code, logs_of = SHAPES[shape]
    names = []
    for text in logs_of(lines):
        names.append(f"log{len(names)}")
        with open(names[-1], "w") as file:
            file.writelines(text)
    command = [os.environ["PROGRAM"], *names, "-d", "/dev/null", *options]
    child = subprocess.Popen(command, stdout=subprocess.PIPE, stderr=subprocess.PIPE)
    time.sleep(stall)
    while child.stdout.read(1 << 16):
        pass
    summary = child.stderr.read()
    _, status, usage = os.wait4(child.pid, 0)
    assert os.waitstatus_to_exitcode(status) == exit_code, (shape, status, summary)
    return usage.ru_maxrss >> 10


def expect_level(shape, *more_options, stall=0):
    options = [f"--window={SMALL_WINDOW}", *more_options]
    if shape == "repeated bugs":
        options.append("--true-clocks")  # It's slow to search for offsets, as "double frees" does.
    short, long = (peak_mb(shape, lines, *options, stall=stall) for lines in (SHORT, LONG))
    print(f"{' '.join([shape, *more_options])}: {short} MB, then {long} MB")
    assert long <= short + SLACK_MB, shape


for name in SHAPES:
    expect_level(name)
expect_level("reused addresses", stall=2)
for name in FAR_SHAPES:
    expect_level(name, "--far-gaps")

# The warm-up is next to nothing, and then the whole run.
for start in (10_001, 10**18):
    expect_level("new addresses", f"--from={start}")

# These are the costliest shapes that are known.
for name in ("a gap before each free", "a gap that never closes"):
    most = peak_mb(name, LONG)
    print(f"{name}, at the default window: {most} MB")
    assert most <= README_MOST_MB, name
