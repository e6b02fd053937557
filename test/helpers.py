"""Makes logs for the scripts here, and checks the rules in NOTES.md on what comes out.

The logs are lists of lines, and are named 0, 1 and so on. Two blocks that overlap start at the
same address."""
import collections


def left_out(logs, trace, doubts):
    """Checks rules 1 to 5, and returns how many recorded events aren't in the trace."""
    last_line, live, uses = [0] * len(logs), set(), collections.Counter()
    for row in trace.splitlines():
        if row.startswith("#"):
            continue
        _, source, *call = row.removesuffix(" moved").split()
        thread, line = (int(part) for part in source.split(":"))
        logged = logs[thread - 1][line - 1].split()
        uses[thread - 1, line] += 1
        if logged[0] == "gap":
            assert call[-1] == "invented", row
            assert len(logged) == 1 or uses[thread - 1, line] <= int(logged[1]), row
        else:
            assert call == logged[1:], row
        assert line >= last_line[thread - 1] and (call[1] in live) == (call[0] == "free"), row
        last_line[thread - 1] = line
        live ^= {call[1]}

    listed = [row.split(":")[:2] for row in doubts.splitlines() if ": contradiction: " in row]
    uses.update((int(name), int(line)) for name, line in listed)
    for thread, log in enumerate(logs):
        for number, line in enumerate(log, 1):
            assert line.startswith("gap") or uses[thread, number] == 1, (thread, number)
    return len(listed)


def passing_blocks(rng, threads, slots, events, turn, skew, swap_chance):
    """Logs threads on 4 cores, which each allocate one block at a time, and may swap it for one in
    a slot before they free it. Each reuses what it freed, as README.md's limit on skew asks."""
    shared, top = [None] * slots, 0

    def serve():
        nonlocal top
        block = None
        while True:
            if block is None:
                block = top = top + 16
            yield f"alloc {block:#x} 16"
            if rng.random() < swap_chance:
                slot = rng.randrange(slots)
                block, shared[slot] = shared[slot], block
            if block is not None:
                yield f"free {block:#x}"

    skews = [rng.randrange(skew) for _ in range(threads)]
    calls, logs = [serve() for _ in skews], [[] for _ in skews]
    queue, now = rng.sample(range(threads), threads), 0  # The first few are running.
    for _ in range(events):
        core, now = rng.randrange(4), now + rng.randint(1, 80)
        thread = queue[core]
        logs[thread].append(f"{now + skews[thread]} {next(calls[thread])}\n")
        if rng.randrange(turn) == 0:
            queue[core] = queue.pop(4)
            queue.append(thread)
    return logs


def write_logs(logs):
    """Returns their names."""
    for thread, log in enumerate(logs):
        with open(str(thread), "w") as file:
            file.writelines(log)
    return [str(thread) for thread in range(len(logs))]
