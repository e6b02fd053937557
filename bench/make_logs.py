"""Writes the logs of a busy request server into a folder, as a load to time heapmend on."""
import argparse
import collections
import pathlib
import random

CORES, TURN, LONGEST_RUN = 4, 20_000, 200
SIZES = [16 << shift for shift in range(8)]

parser = argparse.ArgumentParser(description=__doc__)
parser.add_argument("folder", type=pathlib.Path)
parser.add_argument("--threads", type=int, default=32)
parser.add_argument("--events", type=int, default=20_000_000)
parser.add_argument("--skew", type=int, default=5_000_000, help="in nanoseconds")
parser.add_argument("--loss", type=float, default=0.005, help="the share of events that are lost")
parser.add_argument("--cache", type=int, default=50_000, help="how many blocks the cache keeps")
parser.add_argument("--cached", type=float, default=0.1, help="the share of requests that fill it")
parser.add_argument("--queued", type=float, default=0.3, help="the share that use the queue")
parser.add_argument("--seed", type=int, default=1)
options = parser.parse_args()

rng = random.Random(options.seed)
queue, cache, top = collections.deque(), [None] * options.cache, 0x10000


def serve():
    """Yields a thread's calls. A block is shared only once its allocation has been yielded."""
    spares = {size: [] for size in SIZES}

    def allocate():
        global top
        size = rng.choice(SIZES)
        if spares[size]:
            return spares[size].pop(), size
        top += size
        return top - size, size

    while True:
        blocks = []
        for _ in range(rng.randint(1, 12)):
            blocks.append(allocate())
            yield "alloc %#x %d" % blocks[-1]
        if rng.random() < options.queued and queue:
            blocks.append(queue.popleft())
        if rng.random() < options.queued:
            block = allocate()
            yield "alloc %#x %d" % block
            queue.append(block)
        if rng.random() < options.cached:
            block, slot = allocate(), rng.randrange(len(cache))
            yield "alloc %#x %d" % block
            blocks.append(cache[slot])
            cache[slot] = block
        rng.shuffle(blocks)
        for address, size in filter(None, blocks):
            spares[size].append(address)
            yield "free %#x" % address


options.folder.mkdir(parents=True, exist_ok=True)
threads = range(options.threads)
logs = [open(options.folder / f"t{thread:02}.log", "w") for thread in threads]
calls, skews = [serve() for _ in threads], [rng.randint(0, options.skew) for _ in threads]
to_lose, run_chance = [0 for _ in threads], options.loss / (LONGEST_RUN / 2)
line, now = rng.sample(threads, len(threads)), 0  # The first few are running.
for _ in range(options.events):
    core, now = int(rng.random() * min(CORES, len(line))), now + 1 + int(rng.random() * 79)
    thread = line[core]
    call = next(calls[thread])
    if not to_lose[thread] and rng.random() < run_chance:
        to_lose[thread] = rng.randint(1, LONGEST_RUN)
        logs[thread].write(f"gap {to_lose[thread]}\n")
    if to_lose[thread]:
        to_lose[thread] -= 1
    else:
        logs[thread].write(f"{now + skews[thread]} {call}\n")
    if len(line) > CORES and rng.random() * TURN < 1:
        line[core] = line.pop(CORES)
        line.append(thread)
for log in logs:
    log.close()
