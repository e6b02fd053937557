# Notes

## Open questions about the spec
- Is README.md's limit on skew wide enough? It asks for more than a large window: threads must reuse
  their own memory. With one shared pool, the search for offsets can run out of work at any window.
- Should logs that have both skew and gaps get the same promise? They don't: while a gap is in view,
  the offsets are only estimated, since a clash may be a lost event.

## Rules that must always hold
1. Each thread's recorded events appear in the trace in the order that it logged them.
2. The trace replays: no two live blocks overlap, and only a live block is freed.
3. An event is invented only where a log admits a gap, and never more of them than the gap lost.
4. Every invented event is marked.
5. No recorded event vanishes. It's in the trace, or it's listed as a contradiction with its source
   line.
6. Memory depends on the window and on the live blocks, and not on how long the logs are.
7. Within the limit that README.md gives, fixed skew alone costs no event.
8. A double free that no order explains is listed as a contradiction.

## Other rules
- A real bug is mended if some history would explain it. A double free after a gap gets an invented
  allocation, and one that's soon followed by another thread's lasting allocation of that address
  moves the allocation or its clock. These are listed as doubts, but not as contradictions.
- A block of size 0 takes up one byte. Address 0 is like any other, so don't log `free(NULL)` or a
  failed allocation.
- An invented allocation has size 1, the least that its free implies.
- Only what the trace needs is invented. A block that's never freed or overlapped stays live.
- If several gaps would do, the last gap of the thread that has the block's other event is tried
  first, and then the gap that ended last.
- Gaps with no event between them are one gap, which has the first one's line and the sum of the counts.
- A gap at the top of a log has been open from the start, and one at the bottom never closes.
- If an allocation is left out, so is its free, unless that fits a block that's live there.
- The trace's times start on the first log's clock, may be negative, and never go back. If offsets
  change later, they stay with the majority of the logs.
- If the evidence only bounds an offset on one side, the clock is corrected just past that bound.
  So a correction makes the events fit, but needn't be the true skew, and later evidence may change it.
- A clock correction is listed only once an event is written with it.
- If the logs fit in the window, and moving single events would do, the clocks aren't moved more than
  16 times as far as those events would be.
- A thread that frees four or more blocks which aren't live, and few that are, is held back in case
  their allocations are still unread. That happens at most 16 times to a thread, and shifts its clock
  even if the frees turn out to be real bugs.
- A backdated event gets the latest time so far in its log. But if the stamp above it was a lone leap
  into the future, that one gets this one's time.
- A line that can't be read stops the run. Files named by `-o` and `-d` are then left as they were.
- No file may be named twice, as a log or as an output.
