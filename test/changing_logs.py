#!/usr/bin/env python3
"""Changes the logs under a run with --far-gaps, between its two readings or during the second.
Appending and rotating change nothing. Any other change stops it, and what it wrote keeps the rules."""
import os
import subprocess
import threading

from helpers import left_out, write_logs

COUNT, TIME_LIMIT = 200_000, 60
COMMAND = [os.environ["PROGRAM"], "0", "1", "--far-gaps", "--true-clocks", "--window", "100"]


def churn(address):
    calls = [f"alloc {address} 8", f"free {address}"]
    return [f"{1_000_000 + at} {calls[at % 2]}\n" for at in range(COUNT)]


# The gap has to free 0x100, and to allocate 0x200, for the last two lines.
FIRST = ["1 alloc 0x100 8\n", "gap 2\n", *churn("0x900")]
FIRST += ["9000000 alloc 0x100 8\n", "9000001 free 0x200\n"]
LOGS = [FIRST, churn("0x800")]


def run(change):
    """Nothing reads the trace between its header and the change, so the run can't get far."""
    write_logs(LOGS)
    child = subprocess.Popen(COMMAND, bufsize=0, stdout=subprocess.PIPE, stderr=subprocess.PIPE)
    start = child.stdout.read(1)
    change()
    trace, doubts = child.communicate(timeout=TIME_LIMIT)
    return child.returncode, (start + trace).decode(), doubts.decode()


def append(text="9000002 free 0x300\n9000003 fr"):
    with open("0", "a") as file:
        file.write(text)


def rotate():
    os.rename("0", "0.old")
    append()
    os.remove("1")


def overwrite(at, lines):
    with open("0", "r+") as file:
        file.seek(len("".join(FIRST[:at])))
        file.writelines(lines)


expected = run(lambda: None)
assert expected[0] == 0 and left_out(LOGS, *expected[1:]) == 0 and " 2 invented" in expected[2]
assert run(append) == expected and run(rotate) == expected

LATE = COUNT - 1000  # An allocation's line.
CHANGES = {
    "the invented block is overlapped": (LATE, [FIRST[LATE].replace("0x900", "0x200")]),
    "the invented free is repeated": (LATE + 1, [FIRST[LATE + 1].replace("0x900", "0x100")]),
    "another invention is needed": (-1, ["9000001 free 0x300\n"]),
    "an invention isn't needed": (-1, ["9000001 free 0x100\n"]),
    "only a stamp differs": (-1, ["9000002 free 0x200\n"]),
    "the log is cut short": None,
}

for name, edit in CHANGES.items():
    code, trace, doubts = run(lambda: overwrite(*edit) if edit else os.truncate("0", 1000))
    assert code == 2 and '"0": ' in doubts and "changed" in doubts, (name, code, doubts)
    live = set()
    for row in trace.splitlines()[2:]:
        _, _, verb, address, *_ = row.split()
        assert (address in live) == (verb == "free"), (name, row)
        live ^= {address}


# A writer that never pauses, and whose writes end in the middle of lines.
def keep_appending():
    with open("0", "ab", buffering=0) as file:
        for at in range(10_000_000, 12_000_000):
            if is_done.is_set():
                break
            file.write(f"{at} free {at}".encode())
            file.write(b"\n")


def run_freely():
    done = subprocess.run(COMMAND, capture_output=True, text=True, timeout=TIME_LIMIT)
    return done.returncode, done.stdout, done.stderr


write_logs(LOGS)
is_done, writer = threading.Event(), threading.Thread(target=keep_appending)
writer.start()
growing = run_freely()
is_done.set()
writer.join()

# The summary says how many events it saw, so the log ended within a line of the last one.
summary = growing[2].splitlines()[-1].split()
with open("0") as file:
    *above, last, after = (file.readlines() + [""])[: int(summary[1]) + int(summary[7]) - COUNT + 2]


def ends_at(size):
    write_logs([above + [(last + after)[:size]]])
    return run_freely() == growing


sizes = sorted(range(len(last + after) + 1), key=lambda size: abs(size - len(last)))
assert any(ends_at(size) for size in sizes)
