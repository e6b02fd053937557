# Notes

## Open questions about the spec
- Is README.md's limit on skew wide enough? It asks for more than a large window: threads must reuse
  their own memory. With one shared pool, the search for offsets can run out of work at any window.
- Should that limit be narrowed, or the search made stronger? Rules 7 and 8 are known to fail where
  dozens of threads pass the same few hundred blocks around, gaps or no gaps. README.md has the figures.
- Should the limit on loss cover many short gaps? It counts each as 100 events. When every gap's room
  is needed, one wrong invention costs an event, and the search doesn't share that room out.
- Should the search for offsets have a limit on its time? One capture of 2 million events took 1 second
  at the default window and 112 at `--window 2000000`, and left out the same number of events.
- Should a clock that jumps in the middle of a log be followed? Only fixed offsets are searched for, so
  a jump gives false contradictions. So do two wild stamps in a row, or one at the top of a log.
- Should true clocks be guaranteed to cost nothing? README.md gives the two ways in which they do.
  Logs that are longer than the window could be spared one by an option that corrects no clock.
- Should a last line with no line break be a doubt? A killed service may leave half a line, and
  `alloc 0x10 128` that's cut to `alloc 0x10 12` is read as it stands.
- Should the two outputs be saved together? If the trace's very last write fails, the exit code is 3,
  but new doubts stand beside the old trace. And Ctrl-C, or a closed pipe that `-d` names, leaves a
  hidden unfinished file beside an output.

## Rules that must always hold
1. Each thread's recorded events appear in the trace in the order that it logged them.
2. The trace replays: no two live blocks overlap, and only a live block is freed.
3. An event is invented only where a log admits a gap, and never more of them than the gap lost.
4. Every invented event is marked.
5. No recorded event vanishes. It's in the trace, or it's listed as a contradiction with its source
   line.
6. Memory depends on the window and on the live blocks, and not on how long the logs are.
7. Within the limit that README.md gives, fixed skew costs no event if at most one was lost, and
   otherwise at most one for each 100 lost.
8. Within that limit, a gap line where nothing was lost never costs an event.
9. A double free that no order and no gap explains is listed as a contradiction.

## Other rules
- A real bug is mended if some history would explain it. A double free after a gap gets an invented
  allocation, and one that's soon followed by another thread's lasting allocation of that address
  moves the allocation or its clock. These are listed as doubts, but not as contradictions.
- A block of size 0 takes up one byte. Address 0 is like any other, so don't log `free(NULL)` or a
  failed allocation.
- An invented allocation has size 1, the least that its free implies.
- Only what the trace needs is invented. A block that's never freed or overlapped stays live.
- If allocations are left out again and again for want of room in the gaps, with over a million frees
  tried in vain, then for a while any that needs more than 16 invented frees is left out too.
- If several gaps would do, the last gap of the thread that has the block's other event is tried
  first, and then the gap that ended last.
- Gaps with no event between them are one gap, which has the first one's line and the sum of the counts.
- A gap at the top of a log has been open from the start, and one at the bottom never closes.
- If an allocation is left out, so is its free, unless that fits a block that's live there. Until
  its address is used again, it takes memory as a live block does.
- The trace's times start on the first log's clock, may be negative, and never go back. If offsets
  change later, they stay with the majority of the logs.
- If the evidence only bounds an offset on one side, the clock is corrected just past that bound.
  So a correction makes the events fit, but needn't be the true skew, and later evidence may change it.
- If either a clock correction or an invented event would explain a clash, the clock is corrected.
  But once the logs have shown several losses, the clocks are left alone while gaps account for
  nearly everything that doesn't fit.
- A clock may be corrected to put a gap where a lost event is needed, but not to put one between a
  thread's free and its own second free.
- A clock correction is listed only once an event is written with it.
- If the logs fit in the window, and moving single events would do, the clocks aren't moved more than
  16 times as far as those events would be.
- If the logs fit in the window, and their stamps as they are would leave out fewer events, no clock
  is corrected and no event is moved. That may cost up to 16 more inventions for each event it saves.
- A thread that frees four or more blocks which aren't live, and few that are, is held back in case
  their allocations are still unread. That happens at most 16 times to a thread, and shifts its clock
  even if the frees turn out to be real bugs. It takes more such frees if gaps could explain some, and
  no thread is held back while a gap with no count is in the window.
- A backdated event gets the latest time so far in its log. But if the stamp above it was a lone leap
  into the future, that one gets this one's time, and is postdated. A leap is over five times the step
  from the stamp before it to this one. At the top of a log, the stamp before it counts as 0.
- A line that can't be read stops the run. Files named by `-o` and `-d` are then left as they were.
  So is the one named by `-d` if the trace's reader goes away.
- No file may be named twice, as a log or as an output, and no pipe that's a log. That counts links,
  and where standard output or error leads if it gets the trace or the doubts. But `2>&1` is fine.
