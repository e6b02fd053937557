#!/usr/bin/env python3
"""Limits the processor time for a log that's written a line at a time, and for gap lines in pairs."""
import os
import time

from drips import from_files, from_pipes, start

log = [f"{40 * at} free {at // 2 % 50:#x}\n" if at % 2 else f"{40 * at} alloc {at // 2 % 50:#x} 1\n"
       for at in range(300_000)]

_, whole = from_files([log])
seconds, outputs = from_pipes([log])
print(f"a line at a time: {seconds:.1f} s")
assert seconds < 10 and outputs == whole and whole[0] == 0

seconds, outputs = min(from_files([[line + "gap 1\ngap 1\n" for line in log]]) for _ in range(3))
print(f"gaps in pairs: {seconds:.1f} s")
assert seconds < 2 and outputs == from_files([[line + "gap 2\n\n" for line in log]])[1]

# A bad line still stops the run at once, though its writer keeps the pipe open.
os.remove("0")
os.mkfifo("0")
child = start(["0"])
with open("0", "wb", buffering=0) as pipe:
    for line in log[:10] + ["oops\n"]:
        pipe.write(line.encode())
        time.sleep(0.01)
    assert child.wait(60) == 2
os.remove("0")
