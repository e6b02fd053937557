# Reviews
Each review describes the program as it was then. Their bugs have since been fixed, but for ties where
memory is reused, and a thread that cleans up after another. README.md's limit now excludes those two.
The known gaps stay as limits.

## 2027-01-09, at f2c957a
**Tried, and found right:**
- 4,400 drawn sets of logs with gaps, bugs, wild stamps, mixed sizes and the extremes of time and address,
  at windows from 1 up, and with `--true-clocks`, `--far-gaps` and `--from`. A separate checker looked at
  the replay, times, marks, doubts and exit code. Nothing panicked or broke a rule.
- Over 18,000 true histories within README.md's limit, with skew, a fine clock, and one event lost or
  none. None had an event left out. Nor did 157 of 700,000 events.
- Odd values of TIME, 10,000 logs, the same content twice, the trace as a log, links, pipes, a full disk,
  SIGTERM, and logs that were rotated or truncated during a run.

### Bugs
Both are false contradictions where stamps tie. README.md expects no loss on these logs, though it
doesn't promise that. A larger `--window` doesn't help, so its test for a false alarm misses them.

**1. A true clock that counts milliseconds loses good events.**

    python3 bench/make_logs.py ns --events 200000 --skew 0 --loss 0
    mkdir ms; for f in ns/*; do awk '{ $1 = int($1 / 1000000) } 1' $f > ms/${f#ns/}; done
    heapmend ms/* > /dev/null

- Right: all are kept, with exit code 0, as for `ns/*`. The order of that trace fits these stamps too,
  since they were only rounded down. Nothing was lost, there's no skew, times may be "in any one unit",
  and the logs meet all six parts of the limit.
- It gave `199668 kept (217 moved), 0 invented, 332 left out` and exit code 1, with `--true-clocks` too.
  The first is `ms/t24.log:91: contradiction: free 0x62ac0 has no live block`.
- With `--events 2000000` it left out 1,729. With a tick of 0.1 ms it left out 2. Where 8 threads ran
  mostly one after another, and no address was used twice, it left out up to 3,634 of 20,000.

**2. Among tied stamps, a gap line where nothing was lost costs a good event.**

    printf '5 free 0x20\n5 alloc 0x20 16\n' > a
    printf '5 alloc 0x10 16\n5 alloc 0x20 16\n' > b
    echo 'gap 1' > c
    heapmend a b c

- Right: b's two events and then a's, with nothing invented and exit code 0. That's what `heapmend a b`
  and `heapmend b a c` give. See NOTES.md's rule 8, and "Expect a gap line where nothing was lost to
  cost none" in README.md.
- It invented `alloc 0x20 1` in c's gap, listed `b:2: contradiction: alloc 0x20 16 overlaps the live
  block from a:2`, and exited with 1, with `--true-clocks` too. The gap may as well be at the top of a.
  This was shrunk from simulated logs with a microsecond clock.

### Known gaps, for the owner to decide
README.md or NOTES.md names each of these, and each could hurt a user.
- **A double free can end in exit code 0.** One log has `10 alloc 0x100 16`, `20 free 0x100`,
  `30 free 0x100` and 100,000 other events. A second has only `5000000000 alloc 0x100 16`. The one doubt
  is `clock: add -4999999975`, though NOTES.md says that the allocation has to follow "soon". Without the
  other events, even `--true-clocks` moves it to time 30. A log that ends in `gap` hides the bug too.
- **An event is left out though the gaps have room.** One log has `1 alloc 0x40 32`, `gap 1`,
  `3 alloc 0x20 32`, `gap 1` and `5 alloc 0x20 48`. A free in each gap would mend it, but nothing is
  invented, and line 5 is a contradiction.
- **Coarse clocks that tick out of step can cost far more than README.md's 0.3%.** Two threads with
  microsecond ticks, a fixed skew and no gap had 141 of 1,000 events left out. Eight had 1,009 of 20,000.
- **A cut last line can change an address, and not only a size.** If `free 0x100` is cut to `free 0x10`,
  it frees another block, or is a contradiction with exit code 1. It's listed as `unfinished`.
- **Losses can pass for skew, and wild stamps cost events.** README.md's ring buffer left out 3,578, as
  it says. Two wild stamps in a row cost 2,761 of two million events, with `--true-clocks` too.
- **With `--from`, whether a block that's never freed is written depends on `--window`.** So a search for
  leaks in that trace may or may not see the warm-up's. NOTES.md has this as an open question.
- **One program that writes to two pipes in turn hangs the run,** with no message.

Without `--far-gaps`, a log that's truncated during the run rightly stops it with exit code 2. But the
message is only `it's busy`.

## 2027-01-09, a second review, at 5882b53
This one looked where the first didn't: at slow pipes, real bugs in long logs, and other kinds of service.

**Tried, and found right:**
- Over 250 busy servers of up to 700,000 events, with and without skew, each given 1 to 30 double, wild or
  interior frees, or events removed with no gap. None had more events left out than it had faults, and no
  true clock was corrected.
- 1,175 true histories of pipelines, fork and join, a collector thread, calls to one server thread, and a
  thread for each connection, with skew and gaps. All but ten met README.md's figures for loss. Those ten
  led to bugs 2 and 3.
- 60 of that kind again through pipes, in drawn chunks, some with CRLF or comments. The outputs were
  the same as from files.
- Outputs that are streams, folders, missing or closed, a log's name that isn't UTF-8, and SIGTERM during bug 1.

### Bugs
**1. A pipe that's written a line at a time takes minutes, where a file takes under a second.** That's how
a live service with a line-buffered log writes.

    python3 bench/make_logs.py one --threads 1 --events 300000 --skew 0 --loss 0
    drip() { python3 -c 'import os, sys, time
    for line in sys.stdin.buffer: os.write(1, line); time.sleep(1e-5)'; }
    drip < one/t00.log | heapmend /dev/stdin > /dev/null

- Right: it keeps up with the writer, which takes 21 seconds into `cat`. The log is clean, so there's
  nothing to search for, and README.md offers pipes with no warning about speed.
- It took 220 seconds, 208 of them on the processor, and 247 MB. The file takes under 0.1 seconds and 23 MB.
  The events are the same. With `--window 8192` it does keep up.
- A longer log holds up its writer, which would be the service. On a busy machine, writing 600,000 lines
  took 310 seconds, where about 50 would do.
- A plain file can be as slow, if its logger writes a gap line for each event that it drops. This took 141
  seconds, and 0.2 with `gap 2` for each pair, though NOTES.md says that the two are the same:

      awk '{ print; print "gap 1"; print "gap 1" }' one/t00.log > pairs; heapmend pairs > /dev/null

**2. A thread that cleans up after another gets false double frees, well within README.md's limit.** A worker
reuses its own blocks, oldest first, and loses 0.5% of its events. Then the main thread frees what's left.
Save this as join.py, and run `python3 join.py 100000 3; heapmend main worker > /dev/null`.

    import random, sys
    skew, rng = int(sys.argv[1]), random.Random(int(sys.argv[2]))
    worker, main, live, spare = open("worker", "w"), open("main", "w"), [], []
    for i in range(300_000):
        if live and rng.random() < 0.5:
            spare.append(live.pop(rng.randrange(len(live))))
            call = f"free {spare[-1]}"
        else:
            live.append(spare.pop(0) if spare else 16 * i)
            call = f"alloc {live[-1]} 16"
        if i % 20_000 == 19_500: print("gap 100", file=worker)
        if not 19_500 <= i % 20_000 < 19_600: print(40 * i + skew, call, file=worker)
    for i, block in enumerate(live, 300_000): print(40 * i, "free", block, file=main)

- Right: none is left out, as with a skew of 0, since adding 100000 to main's clock gives those same logs.
  They meet all six parts of the limit, and no stamps in a log tie. 1,500 events were lost, so NOTES.md's
  rule 7 expects at most 15 to be left out, though it doesn't promise that.
- It added only 78260, left out 104 of main's 266 frees, and exited with 1. The first is
  `main:183: contradiction: free 0x13bd50 was already freed by worker:297910`.
- Of seeds 1 to 30, 15 lost events, and 13 of them lost from 34 to 137. README.md says that "a few in 1,000"
  lose "an event or two more". Neither `--far-gaps` nor `--window 2000000` helps, so its test for a false
  alarm misses this. With seed 2, that window leaves out 44, and the default none.

**3. At a tie, one lost event costs a good one, though its gap has room.** This is close to the first
review's bug 2, but here the gap did lose an event, and the order of the logs doesn't matter.

    printf '3 alloc 0x10 8\n9 free 0x10\ngap 1\n' > a
    printf '7 free 0x10\n9 alloc 0x10 8\n18 free 0x10\n' > b
    heapmend a b

- Right: b:2 comes before a:2, an allocation is invented in a's gap, and the exit code is 0. That fits
  every stamp. With `12 alloc 0x10 8` in place of the gap, it finds that order. See NOTES.md's rule 7.
- It invented nothing, listed `a:2: contradiction: free 0x10 was already freed by b:1`, and exited with 1,
  with `--true-clocks` too.
- The true times needn't tie, since the program's own clock correction can make a tie. Two threads passed
  one block back and forth for 2,000 events, 1 to 79 units apart, and lost one. With skew, 21 of 500 such
  runs left out an event. None did without skew, or with a clock 1,000 times finer.

### Known gaps, for the owner to decide
- **Inventing one need at a time can blame the good line, and not the bug.** A log has `10 alloc 0x100 64`,
  `gap 2`, `20 free 0x110` and `30 free 0x100`. Two events are invented to excuse the free into the block's
  middle. Then the block's own free is the contradiction, as "already freed by" the gap's line. With no gap,
  `free 0x110` is rightly the one that's listed.
