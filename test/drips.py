"""Runs $PROGRAM on files, or on pipes that are written slowly, and measures its processor time."""
import os
import subprocess
import threading
import time

from helpers import write_logs


def finish(child):
    """Returns the processor time, and the exit code with both outputs."""
    _, status, usage = os.wait4(child.pid, 0)
    outputs = os.waitstatus_to_exitcode(status), open("trace").read(), open("doubts").read()
    return usage.ru_utime + usage.ru_stime, outputs


def start(names):
    return subprocess.Popen([os.environ["PROGRAM"], *names, "-o", "trace", "-d", "doubts"])


def from_files(logs):
    return finish(start(write_logs(logs)))


def drip(name, writes):
    with open(name, "wb", buffering=0) as pipe:
        for text in writes:
            pipe.write(text.encode())
            time.sleep(1e-5)


def from_pipes(writes_by_log):
    names = [str(thread) for thread in range(len(writes_by_log))]
    for name, writes in zip(names, writes_by_log):
        os.remove(name)
        os.mkfifo(name)
        threading.Thread(target=drip, args=(name, writes), daemon=True).start()
    result = finish(start(names))
    for name in names:
        os.remove(name)
    return result
