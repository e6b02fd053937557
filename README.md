# heapmend

Merges per-thread allocation logs, whose clocks disagree and which have lost events, into one
history that replays. It estimates each clock's offset, orders the events by the heap's own logic,
invents what's missing where a log admits a gap, and lists everything that it had to infer.

    stet build -o heapmend
    ./heapmend example/main.log example/worker.log -o trace.txt -d doubts.txt

Without `-o` the trace goes to standard output, and without `-d` the doubts go to standard error. It
exits with 0 if every event was kept, 1 if there were contradictions (the trace is still whole, and
replays), 2 for bad input and 3 if output was lost. If the trace's reader goes away, as with `| head`,
it stops quietly with 141. The two outputs aren't saved together, so after exit code 3 they may be from
different runs.

SIGINT, SIGTERM or SIGHUP ends a run by that signal, within five seconds and usually at once. Each file
named by `-o` or `-d` is then as it was, unless it was already finished, and no other file is left. A
closed pipe leaves no unfinished file either, but SIGKILL or a second Ctrl-C may. If the disk is busy
syncing an output, the run has to wait for that first.

## The logs
Give it one file or pipe for each thread. Times are whole numbers below 2^62, in any one unit.
Addresses and sizes have 64 bits, in decimal or `0x` hex, and `#` starts a comment. Each pipe needs a
writer of its own: one program that writes to several in turn can hang the run. How a log is split into
writes never changes the outputs. Written one at a time, a line takes about 10 microseconds of processor
time.

| Line | Meaning |
|-|-|
| `TIME alloc ADDRESS SIZE` | A block was allocated. Log a `realloc` as a free and then an allocation. |
| `TIME free ADDRESS` | A block was freed. |
| `gap COUNT` | At most COUNT events were lost between the lines above and below. |
| `gap` | The same, with no count. Start with one if logging began after the program did. |

A service that's killed may leave half a line. So a last line with no line break is an `unfinished`
doubt, unless it's blank or only a comment. It's used as it stands if it can be read, though its size
128 may have become 12, and skipped if it's only the beginning of a line that could be. Anything else
is bad input. This doubt admits no gap, and by itself changes neither the summary nor the exit code.

## The trace and the doubts
Each line of the trace is `TIME THREAD:LINE EVENT`, and then `invented` or `moved` if it was. An
invented event has its gap's line. The example gives this trace:

    # thread 1 example/main.log
    # thread 2 example/worker.log
    1000 1:2 alloc 0x1000 64
    1050 2:2 free 0x1000
    1100 1:3 alloc 0x1000 64
    1150 2:3 free 0x1000
    1200 1:4 alloc 0x2000 256
    1350 2:4 free 0x2000 invented
    1350 2:5 alloc 0x3000 16
    1400 1:5 alloc 0x2080 32
    1500 1:6 free 0x2080

and these doubts:

    example/worker.log:2: clock: add 1000 to the times from here on
    example/worker.log:4: invented: free 0x2000 is needed before example/main.log:5
    example/main.log:7: contradiction: free 0x2080 was already freed by example/main.log:6

A contradiction's event is left out of the trace. The other kinds of doubt are `moved`, for an event
that the heap's logic put somewhere else than its corrected clock did, `backdated`, for a stamp that's
earlier than any one above it, and `postdated`, for one that leaps far past the stamp below it. An
event that isn't among the doubts has its own stamp, plus its clock's last correction.

## Skipping the warm-up
`--from TIME` skips the events before TIME, and writes every later one just as it would have. TIME is a
whole number on the trace's clock, so it's compared with corrected times. It may be negative, or after
the trace's end. The logs are still read and mended from the top, and the doubts, the summary and the
exit code cover the whole run. It works with pipes and with every other option.

**The trace still replays, so it may begin with allocations from before TIME.** They're those of the
blocks that are live at TIME, each with its own time, line and mark. With `--from 1300`, the example's
trace goes on from its header with:

    1200 1:4 alloc 0x2000 256
    1350 2:4 free 0x2000 invented
    1350 2:5 alloc 0x3000 16

A block that's never freed isn't needed, and is skipped if the logs end within the window: that is, if
all together they have at most `--window` events and gaps from TIME on. If they go on for longer, it
may be kept, since its line has to be written before the rest has been read.

Each log that had recorded events skipped gets one more doubt, which names the last of them and says how
many there were. Invented events, contradictions and the allocations that were kept aren't counted.
These doubts come in the order of the logs, after all others but `unfinished`:

    example/main.log:3: skipped: 2 up to this line
    example/worker.log:3: skipped: 2 up to this line

Skipping nine tenths of 14 million events adds about 0.6 seconds to the run, and each live block takes
about 150 bytes more.

## The window
It reads `--window` events ahead, 262,144 by default, and holds back at least as many so that it can
still invent an event among them. Without `--far-gaps`, memory levels off however long the logs are: at
about 90 MB for a busy server, 190 MB where no address is used twice, and 300 to 360 MB where nearly
every event is a doubt. Two gap lines after every event can take 570 MB. Live blocks add about 200 bytes
each, and a line is held whole, however long it is. A window that fills with over four billion events
stops the run.

On four cores, 20 million events of a busy server with skew and gaps take 0.6 to 3 seconds.
`bench/make_logs.py` writes such logs. Where no address is used twice, expect about 2 million events a
second. A hard search for offsets takes far longer, and a larger window can make it worse. It has no
time limit, since the same logs must always give the same trace. These are the slowest that have been
seen, and not a limit:

| Logs | Seconds for each million events |
|-|-|
| A real allocator with 5 ms of skew and 0.5% lost in runs, from 200 threads | 7 to 14 |
| The same from 4 threads, with `--window 2000000` | 16 to 56 |
| A busy server's 32 logs, cut off at different times, with `--window 2000000` | 63 |
| Nothing but frees of blocks that were never allocated | 10 to 13 |
| 44 threads passing 250 blocks around, for 200,000 events | 15 to 60 |

If no fixed offsets quite fit, as with jitter on top of skew, looking for them can add 20 seconds.

- If a block can outlive the window after its gap, raise it or use `--far-gaps`. Otherwise a gap that
  has left the window explains nothing.
- Raise it for hundreds of threads, so that each has enough events in view.
- Lower it if a clock drifts by more than a few dozen events within one window.

## How much skew and loss it can settle
If each clock is off by one fixed amount, it searches for offsets under which every event fits, or
has a gap to explain it. The figures here are expected, and not promised. The limit is that all of
these hold:

1. **The gaps add up to at most 1% of the events,** or to 100 if that's more. Take each gap's count,
   or 100 if it's lower than that, so many short gaps are outside the limit. Take 100 for a gap with no
   count too, if it can't have lost more. A ring buffer's may have, and the command below can't tell.
   If there are over a million events, this goes for each million of the run. Up to a million:

       awk '$1 == "gap" { sum += $2 > 100 ? $2 : 100 } $2 ~ /^(alloc|free)$/ { events++ }
            END { print sum <= 100 || sum <= events / 100 ? "within" : "outside" }' LOG...

2. **The window spans the skew.** Either all the logs together have no more events than `--window`,
   and then any skew will do. Or take the most that two clocks differ, and count the events that all
   the threads together log in that time, at their busiest: `--window` is at least 16 times that. At
   25 events a microsecond, the default covers 650 microseconds, and 5 ms takes `--window 2000000`
   and about 410 MB.
3. **`--window` is at least 1,024 times the number of logs.** The default covers 256.
4. **Threads reuse their own memory.** Each `alloc` is of an address that's new, or that the same log
   freed earlier. So a shared pool is outside the limit.
5. **The threads don't crowd around a few blocks.** Dozens of threads that pass a few hundred blocks
   around are outside the limit.
6. **No clock jumps, and no stamp is wild.**
7. **If a log has a gap, no thread cleans up after another,** as a main thread does when it frees the
   blocks that a worker left. Take it that one does if it has 16 frees running of blocks that it didn't
   allocate, whatever it allocates in between. The consumer of a queue counts too.

       awk 'FNR == 1 { run = 0 } $1 == "gap" { gaps = 1 } $2 == "alloc" { own[FILENAME, $3] = 1 }
            $2 == "free" { run = own[FILENAME, $3] ? 0 : run + 1; own[FILENAME, $3] = 0 }
            run >= 16 { cleans = 1 } END { print gaps && cleans ? "outside" : "within" }' LOG...

8. **The clock is fine enough.** Count the events that all the threads together log in one tick, at
   their busiest. That's at most 10 if the clocks are true, and on average at most 1 if they're skewed.
   At 25 events a microsecond, a tick may be 400 or 40 nanoseconds. A true clock may be as coarse as
   you like if the logs fit in the window, nothing was lost and no memory is used twice.

Within it, expect skew to cost no event if one was lost or none, and at most one for each 100 lost
otherwise. Expect a gap line where nothing was lost to cost none. That's on top of what true clocks
would leave out, which is given at the end of this section. Even within the limit, a few in 1,000 drawn
servers that were longer than the window left out an event or two more.

It often does better: a simulated server and most captures of a real allocator, each with up to 64
threads and 5 ms of skew, met those figures at the default window. But the search is bounded, so a
contradiction can be a false alarm, and the limit comes from simulation and isn't proved. Where
threads take their blocks from one shared pool, a few in 100 long simulated runs lost events, and one
of 900 threads lost a quarter of them. So did a capture of a real allocator with 200 threads.

A contradiction that goes away with a larger `--window` was a false alarm. **But a false alarm can
outlast any `--window`,** and a larger one can even bring it on. That's so of a coarse clock's, and of
those where a thread cleans up after another. A worker lost 0.5% of its events, the last of them just
before it ended, and in half of 30 skewed runs its main thread had up to 137 false double frees.

Where 44 threads passed the same 250 blocks around, one size of block and one at a time, it left out
up to about 1,050 of 200,000 events. That happens with no gap at all, and a gap line changes how many.
test/crowd.py fails if any of five such runs gets worse.

Where 1% of the events were lost one at a time, which is far outside the limit, up to 4 were left out
for each 100 lost. If no fixed offsets fit, or several in 100 events were lost, the offsets are only
estimated. In simulated logs of a million events, stamps that were off by up to 100 events gave at most a few dozen false alarms, and
coarse clocks that ticked out of step gave 3,300. Where stamps were off by 5 events and events were
lost too, there were 1 or 2 for each 100 lost. A clock that jumped by 2,500 events or more in the
middle of a run of 600,000 cost up to 3,000, and a wild first stamp up to 21,000.

With true clocks, a gap that has left the window explains nothing, unless you use `--far-gaps`. Lost
events can cost good ones in two more ways:
- Events are invented one need at a time. That can use up a gap's room, or miss that a block was freed
  and allocated again within a gap. It cost an event or two in 1 of 40 simulated runs of 20,000. It can
  also excuse a free into the middle of a block, and then blame that block's own free.
- If the logs are longer than the window, the losses can pass for skew. At `--window 8192`, 15 of 2,500
  simulated runs did worse than their stamps alone would have, by up to 245 of 40,000 events. All were
  outside the limit. Heavy losses do so at the default window too, as the next section shows.

## Stamps that tie
Events of different threads that have the same time may go in any order, and none is called `moved` for
that. If the logs fit in the window, which is to say that they have no more events than `--window`:
- Ties cost no event if the clocks are true, nothing was lost and no memory is used twice.
- If the logs would be kept whole without their gap lines, with nothing moved and no clock corrected,
  then with those lines nothing is invented or left out.

**Where memory is reused, the order of many ties is a guess,** and good events can be left out, with
`--true-clocks` too. With a clock that counts milliseconds, 332 of a busy server's 200,000 events were.
So were 57,634 of a real capture's 480,119, and none when it counted microseconds. A lost event among
many ties at its address can cost a good one too. Skewed clocks that tick out of step do worse: two
threads with microsecond ticks lost 141 of 1,000 events. So log the finest clock that you have.

## Clocks that are true
The logs can't always show whether their clocks are true. Use `--true-clocks` if you know that they
are, as when every thread reads one monotonic clock, and above all if the logs are longer than the
window and have lost much. Then no offsets are searched for, no clock is corrected and no thread is
held back, so an event that isn't among the doubts has exactly its own stamp. Single events may still
be moved, since stamps can tie or race. If the clocks do differ, expect false contradictions. A gap
that has left the window still explains nothing, so blocks that outlive it need `--far-gaps` too.

Without the option, heavy losses can pass for skew, which is a known limit of the guess. These logs
had true clocks and the default window, and the first 30% of each was replaced by one `gap`, as a ring
buffer would:

| Logs | Left out without the option | By their stamps |
|-|-|-|
| `bench/make_logs.py DIR --threads 32 --events 2000000 --skew 0 --loss 0` | 3,578, and 123,933 moved, in 9 seconds | 0, as with `--true-clocks` |
| A real capture of 16 threads | 175,336 | 1,727 |

## Gaps that are far back
Use `--far-gaps` if logging began while the service was running, or was out for a while, and blocks from
that time are freed more than a window later. A gap can then explain an event however long ago it ended.
It works as a near one does, and what's invented has the place and time that it would have if the gap
were still in the window. If memory was used after the last gap, a free with no live block there is
still a contradiction, and a double free names the first free however far back that is. The option
changes only what's invented and what's left out. The window still settles the order and the clocks.

**It can hide a real bug.** A gap with no count then explains any later free of memory that the logs
never used, even a wild one. That's listed as `invented`, and not as a contradiction.

It reads each log twice, so it takes about twice as long, and writes nothing during the first reading.
- Each log has to be a regular file. A pipe or a device is refused, with exit code 2. The outputs may
  still be pipes.
- The service may go on appending. Each log is read as far as it went when the run began.
- If lines change between the readings, the run stops with exit code 2. Files named by `-o` and `-d` are
  then as they were.

Memory also grows by about 100 bytes for each distinct address and each gap, and up to 400 for each
invented event. A busy server reuses its addresses, so that's little. **Where no address is used twice,
it grows with the logs:** 20 million such events take 960 MB and 10 seconds, and not 190 MB and 5.

**A late start can still pass for skew,** so add `--true-clocks` if you can. These logs are from
`bench/make_logs.py DIR --threads N --skew 0 --loss 0`, which makes 20 million events. In a late start,
`gap` replaces the first 30% of each log. In an outage, a gap with its count replaces 30% to 40%.

| Logs | Left out with `--true-clocks` | With both options | With only `--far-gaps` | With neither |
|-|-|-|-|-|
| Late start, 4 threads | 23,688 | 0 | 0, in 8 seconds | 23,688 |
| Late start, 16 threads | 16,646 | 0 | 33,168, and 1.6 million moved, in 34 seconds | 52,955 |
| Outage, 4 threads | 4,288 | 0 | 0, in 7 seconds | 4,288 |
| Outage, 16 threads | 1,452 | 0 | 0, and 3,110 moved, in 7 seconds | 1,463 |

With both options, each takes 1.2 to 1.5 seconds and about 100 MB.

## What's proved, checked and tested
**Checked on every run.** Each event passes an audit before it's written, and the program stops rather
than write one that breaks a rule. The audit keeps its own map of blocks and its own copy of the logs.
With any options, it's proved of all that it accepts that:
- No two live blocks overlap, only a live block is freed, and times never go back.
- Each log's events come in order, unchanged but for their times, and none is missed or repeated. A run
  checks at its end that no log has lines left, so each event was either kept or left out.
- Events are only invented in a gap, and no more of them than its count.

The audit sees the whole trace, warm-up and all. With `--from`, what's written is replayed a second time,
and the run stops rather than write an overlap, or a free of a block whose allocation was skipped.

**Proved of the output's text:**
- It has no event that the audit didn't accept, and none that was left out.
- It has one exact line for each event that was kept or invented, in order. With `--from`, that goes
  for the events from TIME on.
- An invented event's line is marked.
- Each event that was left out is counted, and listed as a contradiction with its file and line.

The text is made in parts, and every run checks that each part reaches the writer in its turn.

**Proved of the input:**
- The parser can't panic. It reads each line as src/grammar.stet defines, up to the first bad one.
- Reading a log a part at a time loses no byte and splits no line.
- The audit's copy of each part has all of its allocations and frees, with the right line numbers.
  For gaps and their counts, the copying is only proved a step at a time, and the whole is tested.
- Before any bad line, the only text that's skipped is a last line with no line break, which can't be
  read but begins a line that could.

**None of this proves that the history is the true one, or that a contradiction is a real bug.** The
audit would accept a run that left out every event, or that got every time wrong. Good events are
sometimes left out, even with true clocks, as the sections above say.

**Only tested:**
- Which events are moved, invented or left out, the clock offsets and the trace's times. That includes
  the rules on ties.
- The reason that a contradiction gives, every other kind of doubt, and the trace's header.
- Reading files and pipes, passing the logs' copy to the audit, writing the outputs, and the exit code.
- That a bad line stops the run, that a cut last line doesn't, and that the checks above never have to.
- Refusing a file that's named twice, stopping at a signal, and memory.
- That `--far-gaps` finds what a far gap can explain, changes nothing else and refuses a pipe. It notices
  a changed log by a 64-bit hash.
- With `--from`, reading TIME, which earlier allocations are kept, and that they come first and in order.

**The tests:**
- The tests check the rules on the output's text, for simulated services, for skewed servers of drawn
  shapes, with and without gaps and real bugs, for logs that make no sense, and for two million events.
  They also compare the output, byte for byte, with that of a plain version of the program.
- The four stages run in over 100 simulated orders with their queues small, and under faults.
  test/pipes.py sends the built program long logs in bursts, on one core and on several.
- test/dripping.py and test/split_writes.py limit the time that logs may take in very small writes, or with
  gap lines in a row.
- Drawn histories with coarse clocks check the rules on ties, with double frees, with idle gaps and
  with a lost event.
- test/limit.py runs the limit's two commands, and checks its figure where both say `within`.
- test/true_clocks.py checks every stamp of the ring buffer's logs above. Other tests check them for
  drawn logs whose clocks are said to be true, and cut drawn logs at any byte.
- test/signals.py sends each signal during a long search and while the run waits for each kind of pipe,
  and closes the outputs' pipes. A simulation sends signals at other moments.
- With `--far-gaps`, drawn logs are compared with a run without it, and with the plain version, which
  holds the whole history. test/far_gaps.py tries long late starts and outages, and very many gaps.
  test/changing_logs.py appends to, rotates and rewrites the logs during a run.
- With `--from`, drawn logs are compared with a run without it, and with the plain version.
  test/warm_up.py compares the two runs for a million events.
- test/large_blocks.py limits the time that a large block over 100,000 small ones may take.
- test/memory.py checks that memory stays level up to 3 million lines, for twelve shapes of log at a
  small window, five with `--far-gaps` and one with `--from`, and that the two costliest stay under 400 MB
  at the default one. Longer runs, and all of the times above, were measured by hand.

## The code
src/pipeline.stet runs four stages, each on a core of its own.

1. **Reading.** `inputs` and `feed` read each log a chunk at a time, and `piece` parses it. Most lines
   repeat an earlier call, so a row only has a time, a line and its call's number. `unfinished`
   judges a last line with no line break, and `transcript` makes the audit's copy.
2. **Ordering,** which `merger` leads. This is the slowest stage.
   - `window` and `log` hold the next pieces. `merge` sorts their rows into a `view`, and reuses the
     `leftover` of the last one.
   - If they don't replay, and gaps don't account for that, `skew` asks `solver` for offsets under
     which they do. `touches` gathers each address's events into a `spot`, and `board` tracks which
     spots clash. `search` guesses `bounds` on the offsets that cure them, and `waiting` holds back a
     thread that needs events which are still unread.
   - `lapses` says when each log was in a gap, which can excuse a spot's clash.
   - `spares` gives the solver a place to start, if threads reuse their own memory.
   - Failing that, `clocks` and `alignment` estimate offsets. They can give the solver a start too.
   - `order`, `repair` and `rehearsal` settle the order. They play rows on a `ledger` of the heap, and
     `uses` links those that have the same address.
   - A `pass` lets a free wait for an allocation that ties with it, and `ties` tells `repair` what to try
     among equal stamps near a gap. `gapless` tries the logs without their gap lines.
3. **Mending.** `mend` and `gaps` invent events or leave them out. `report` offers each to a `sheet`,
   which asks the `audit`. That replays the heap on `plots`, which a `registry` finds. `warm_up`
   then keeps the events that `--from` skips off the sheet.
4. **Writing.** `page` and `digits` turn a sheet's rows into text. The doubts are written from a
   thread of their own, so that a blocked output can't keep the other from cleaning up for `signals`.

With `--far-gaps`, the first three stages run twice, on a `snapshot` of each log, and the mender forgets
nothing. The first pass only keeps what was invented, as a `plan`, which the second writes in time.

`grammar`, `replay` and `wording` define the terms that the claims use, and aren't compiled.

test/plain has the same rules in simpler and slower code, so a change of behavior is made in both.
