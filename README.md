# heapmend

Merges per-thread allocation logs, whose clocks disagree and which have lost events, into one
history that replays. It estimates each clock's offset, orders the events by the heap's own logic,
invents what's missing where a log admits a gap, and lists everything that it had to infer.

    stet build -o heapmend
    ./heapmend example/main.log example/worker.log -o trace.txt -d doubts.txt

Without `-o` the trace goes to standard output, and without `-d` the doubts go to standard error. It
exits with 0 if every event was kept, 1 if there were contradictions (the trace is still whole, and
replays), 2 for bad input and 3 if output was lost.

## The logs
Give it one file or pipe for each thread. Times are whole numbers below 2^62, in any one unit.
Addresses and sizes have 64 bits, in decimal or `0x` hex, and `#` starts a comment.

| Line | Meaning |
|-|-|
| `TIME alloc ADDRESS SIZE` | A block was allocated. Log a `realloc` as a free and then an allocation. |
| `TIME free ADDRESS` | A block was freed. |
| `gap COUNT` | At most COUNT events were lost between the lines above and below. |
| `gap` | The same, with no count. Start with one if logging began after the program did. |

## The trace and the doubts
Each line of the trace is `TIME THREAD:LINE EVENT`, and then `invented` or `moved` if it was. An
invented event has its gap's line. The example gives this trace:

    # thread 1 example/main.log
    # thread 2 example/worker.log
    1000 1:2 alloc 0x1000 64
    1050 2:2 free 0x1000
    1100 1:3 alloc 0x1000 64
    1150 2:3 free 0x1000
    1200 1:4 alloc 0x2000 256
    1350 2:4 free 0x2000 invented
    1350 2:5 alloc 0x3000 16
    1400 1:5 alloc 0x2080 32
    1500 1:6 free 0x2080

and these doubts:

    example/worker.log:2: clock: add 1000 to the times from here on
    example/worker.log:4: invented: free 0x2000 is needed before example/main.log:5
    example/main.log:7: contradiction: free 0x2080 was already freed by example/main.log:6

A contradiction's event is left out of the trace. The other kinds of doubt are `moved`, for an event
that the heap's logic put somewhere else than its corrected clock did, and `backdated`, for a stamp
that's earlier than the one above it.

## The window
It reads `--window` events ahead, 262,144 by default, and holds back at least as many so that it can
still invent an event among them. That takes 50 to 180 MB however long the logs are, and live blocks
add about 200 bytes each. A window that fills with over four billion events stops the run.

On four cores, 20 million events of a busy server with skew and gaps take 0.5 to 1.5 seconds.
`bench/make_logs.py` writes such logs. Where no address is used twice, expect about 2 million events a
second. A hard search for offsets can take 3 seconds for each million events, and if no fixed offsets
quite fit, as with jitter on top of skew, looking for them can add up to 20.

- Raise it if a block can outlive the window after its gap, since a gap that has left the window
  explains nothing. Raise it too for hundreds of threads, so that each has enough events in view.
- Lower it if a clock drifts by more than a few dozen events within one window.

## How much skew and loss it can settle
If each clock is off by one fixed amount, it searches for offsets under which every event fits, or
has a gap to explain it. The limit is that all of these hold:

1. **The gaps add up to at most 1% of the events,** or to 100 if that's more. Take each gap's count,
   or 100 if it's lower than that. Take 100 for a gap with no count too, if it can't have lost more.
   If there are over a million events, this goes for each million of the run. Up to a million:

       awk '$1 == "gap" { sum += $2 > 100 ? $2 : 100 } $2 ~ /^(alloc|free)$/ { events++ }
            END { print sum <= 100 || sum <= events / 100 ? "within" : "outside" }' LOG...

2. **The window spans the skew.** Either all the logs together have no more events than `--window`,
   and then any skew will do. Or take the most that two clocks differ, and count the events that all
   the threads together log in that time, at their busiest: `--window` is at least 16 times that. At
   25 events a microsecond, the default covers 650 microseconds, and 5 ms takes `--window 2000000`
   and about 320 MB.
3. **`--window` is at least 1,024 times the number of logs.** The default covers 256.
4. **Threads reuse their own memory.** Each `alloc` is of an address that's new, or that the same log
   freed earlier.

Within it, expect skew to cost no event if one was lost or none, and at most one for each 100 lost
otherwise. A gap line where nothing was lost costs none. That's on top of what true clocks would
leave out, since a gap that has left the window explains nothing.

It often does better: a simulated server and most captures of a real allocator, each with up to 64
threads and 5 ms of skew, met those figures at the default window. But the search is bounded, so a
contradiction can be a false alarm, and the limit comes from simulation and isn't proved. Where
threads take their blocks from one shared pool, a few in 100 long simulated runs lost events, and one
of 900 threads lost a quarter of them. A contradiction that goes away with a larger `--window` was a
false alarm.

It's known to fall short within the limit in two ways:
- Where 44 threads passed the same 250 blocks around, one size of block and one at a time, it left
  out about 300 of 200,000 events. That happens with no gap at all, and a gap line changes how many.
- A few in 1,000 other drawn servers that were longer than the window left out an event or two more.

Where 1% of the events were lost one at a time, which is far outside the limit, up to 4 were left out
for each 100 lost. If no fixed offsets fit, or several in 100 events were lost, the offsets are only
estimated. In simulated logs of a million events, stamps that were off by up to 100 events gave at most a few dozen false alarms, and
coarse clocks that ticked out of step gave 3,300. Where stamps were off by 5 events and events were
lost too, there were 1 or 2 for each 100 lost.

## What's proved, checked and tested
**Checked on every run.** Each event passes an audit before it's written, and the program stops
rather than write one that breaks a rule. It's proved that no event is put on the list of what to
write unless the audit has accepted it. Turning that list into text is only tested.
- It's proved that what the audit accepts keeps each thread's lines in order, has no line twice, and
  has invented events only in a gap, and no more of them than the gap's count. It's also proved that
  an invented event's line ends with its mark.
- The audit also replays the heap, to check that no two live blocks overlap and that only live blocks
  are freed. The map of blocks that it uses for that is only tested, against plain lists.

**Also proved:** parsing a log's lines can't panic, whatever is in them. That the fast parser reads
them rightly is only tested, against the plain one.

**Only tested:** that the audit never has to stop a run, that every recorded event is either in the
trace unchanged or listed as a contradiction, the clock offsets, what skew and loss cost, and the
choice of order and of gaps. The tests check the rules on the output's text, for simulated services,
for skewed servers of drawn shapes, with and without gaps and real bugs, for logs that make no sense, and for
two million events. They also compare the output, byte for byte, with that of a plain version of the
program. Memory was measured by hand, on up to 20 million.

## The code
src/pipeline.stet runs four stages, each on a core of its own.

1. **Reading.** `inputs` and `feed` read each log a chunk at a time, and `piece` parses it. Most lines
   repeat an earlier call, so a row only has a time, a line and its call's number.
2. **Ordering,** which `merger` leads. This is the slowest stage.
   - `window` and `log` hold the next pieces. `merge` sorts their rows into a `view`, and reuses the
     `leftover` of the last one.
   - If they don't replay, and gaps don't account for that, `skew` asks `solver` for offsets under
     which they do. `touches` gathers each address's events into a `spot`, and `board` tracks which
     spots clash. `search` guesses `bounds` on the offsets that cure them, and `waiting` holds back a
     thread that needs events which are still unread.
   - `lapses` says when each log was in a gap, which can excuse a spot's clash.
   - `spares` gives the solver a place to start, if threads reuse their own memory.
   - Failing that, `clocks` and `alignment` estimate offsets. They can give the solver a start too.
   - `order`, `repair` and `rehearsal` settle the order. They play rows on a `ledger` of the heap, and
     `uses` links those that have the same address.
3. **Mending.** `mend` and `gaps` invent events or leave them out. `report` puts what `audit` accepts
   on a `sheet`.
4. **Writing.** `page` turns a sheet's rows into text.

test/plain has the same rules in simpler and slower code, so a change of behavior is made in both.
