# Reviews

## 2027-01-09, at f2c957a
**Tried, and found right:**
- 4,400 drawn sets of logs with gaps, bugs, wild stamps, mixed sizes and the extremes of time and address,
  at windows from 1 up, and with `--true-clocks`, `--far-gaps` and `--from`. A separate checker looked at
  the replay, times, marks, doubts and exit code. Nothing panicked or broke a rule.
- Over 18,000 true histories within README.md's limit, with skew, a fine clock, and one event lost or
  none. None had an event left out. Nor did 157 of 700,000 events.
- Odd values of TIME, 10,000 logs, the same content twice, the trace as a log, links, pipes, a full disk,
  SIGTERM, and logs that were rotated or truncated during a run.

### Bugs
Both are false contradictions where stamps tie. README.md expects no loss on these logs, though it
doesn't promise that. A larger `--window` doesn't help, so its test for a false alarm misses them.

**1. A true clock that counts milliseconds loses good events.**

    python3 bench/make_logs.py ns --events 200000 --skew 0 --loss 0
    mkdir ms; for f in ns/*; do awk '{ $1 = int($1 / 1000000) } 1' $f > ms/${f#ns/}; done
    heapmend ms/* > /dev/null

- Right: all are kept, with exit code 0, as for `ns/*`. The order of that trace fits these stamps too,
  since they were only rounded down. Nothing was lost, there's no skew, times may be "in any one unit",
  and the logs meet all six parts of the limit.
- It gave `199668 kept (217 moved), 0 invented, 332 left out` and exit code 1, with `--true-clocks` too.
  The first is `ms/t24.log:91: contradiction: free 0x62ac0 has no live block`.
- With `--events 2000000` it left out 1,729. With a tick of 0.1 ms it left out 2. Where 8 threads ran
  mostly one after another, and no address was used twice, it left out up to 3,634 of 20,000.

**2. Among tied stamps, a gap line where nothing was lost costs a good event.**

    printf '5 free 0x20\n5 alloc 0x20 16\n' > a
    printf '5 alloc 0x10 16\n5 alloc 0x20 16\n' > b
    echo 'gap 1' > c
    heapmend a b c

- Right: b's two events and then a's, with nothing invented and exit code 0. That's what `heapmend a b`
  and `heapmend b a c` give. See NOTES.md's rule 8, and "Expect a gap line where nothing was lost to
  cost none" in README.md.
- It invented `alloc 0x20 1` in c's gap, listed `b:2: contradiction: alloc 0x20 16 overlaps the live
  block from a:2`, and exited with 1, with `--true-clocks` too. The gap may as well be at the top of a.
  This was shrunk from simulated logs with a microsecond clock.

### Known gaps, for the owner to decide
README.md or NOTES.md names each of these, and each could hurt a user.
- **A double free can end in exit code 0.** One log has `10 alloc 0x100 16`, `20 free 0x100`,
  `30 free 0x100` and 100,000 other events. A second has only `5000000000 alloc 0x100 16`. The one doubt
  is `clock: add -4999999975`, though NOTES.md says that the allocation has to follow "soon". Without the
  other events, even `--true-clocks` moves it to time 30. A log that ends in `gap` hides the bug too.
- **An event is left out though the gaps have room.** One log has `1 alloc 0x40 32`, `gap 1`,
  `3 alloc 0x20 32`, `gap 1` and `5 alloc 0x20 48`. A free in each gap would mend it, but nothing is
  invented, and line 5 is a contradiction.
- **Coarse clocks that tick out of step can cost far more than README.md's 0.3%.** Two threads with
  microsecond ticks, a fixed skew and no gap had 141 of 1,000 events left out. Eight had 1,009 of 20,000.
- **A cut last line can change an address, and not only a size.** If `free 0x100` is cut to `free 0x10`,
  it frees another block, or is a contradiction with exit code 1. It's listed as `unfinished`.
- **Losses can pass for skew, and wild stamps cost events.** README.md's ring buffer left out 3,578, as
  it says. Two wild stamps in a row cost 2,761 of two million events, with `--true-clocks` too.
- **With `--from`, whether a block that's never freed is written depends on `--window`.** So a search for
  leaks in that trace may or may not see the warm-up's. NOTES.md has this as an open question.
- **One program that writes to two pipes in turn hangs the run,** with no message.

Without `--far-gaps`, a log that's truncated during the run rightly stops it with exit code 2. But the
message is only `it's busy`.
