#!/usr/bin/env python3
"""Gives $PROGRAM logs that come in very small parts. It limits the processor time, which doesn't
depend on what else the machine is doing."""
import os
import subprocess
import time

from helpers import write_logs


def finish(child):
    """Returns the processor time, and the exit code with both outputs."""
    _, status, usage = os.wait4(child.pid, 0)
    outputs = os.waitstatus_to_exitcode(status), open("trace").read(), open("doubts").read()
    return usage.ru_utime + usage.ru_stime, outputs


def start(names):
    return subprocess.Popen([os.environ["PROGRAM"], *names, "-o", "trace", "-d", "doubts"])


def from_files(logs):
    return finish(start(write_logs(logs)))


def drip(name, writes):
    with open(name, "wb", buffering=0) as pipe:
        for text in writes:
            pipe.write(text.encode())
            time.sleep(1e-5)


log = [f"{40 * at} free {at // 2 % 50:#x}\n" if at % 2 else f"{40 * at} alloc {at // 2 % 50:#x} 1\n"
       for at in range(300_000)]

_, whole = from_files([log])
os.remove("0")
os.mkfifo("0")
child = start(["0"])
drip("0", log)
seconds, outputs = finish(child)
os.remove("0")
print(f"a line at a time: {seconds:.1f} s")
assert seconds < 10 and outputs == whole and whole[0] == 0

seconds, outputs = from_files([[line + "gap 1\ngap 1\n" for line in log]])
print(f"gaps in pairs: {seconds:.1f} s")
assert seconds < 2 and outputs == from_files([[line + "gap 2\n\n" for line in log]])[1]
