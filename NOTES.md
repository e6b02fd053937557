# Notes

## Open questions about the spec
- SPEC.md gives no format for the logs or the trace, so README.md defines both.
- What should the trace do with a contradiction? It can't both keep the event and replay, so the
  event that meets the contradiction is left out, and the doubts list it.
- Should a real bug be mended if some history would explain it? It is. A double free after a gap gets
  an invented allocation, and one that's soon followed by another thread's lasting allocation of that
  address moves the allocation forward. Both are listed as doubts, but not as contradictions.

## Rules that must always hold
1. Each thread's recorded events appear in the trace in the order that it logged them.
2. The trace replays: no two live blocks overlap, and only a live block is freed.
3. An event is invented only where a log admits a gap, and never more of them than the gap lost.
4. Every invented event is marked.
5. No recorded event vanishes. It's in the trace, or it's listed as a contradiction with its source
   line.
6. Memory depends on the window and on the live blocks, and not on how long the logs are.

## Other rules
- A block of size 0 takes up one byte. Address 0 is like any other, so don't log `free(NULL)` or a
  failed allocation.
- An invented allocation has size 1, the least that its free implies.
- Only what the trace needs is invented. A block that's never freed or overlapped stays live.
- If several gaps would do, the last gap of the thread that has the block's other event is tried
  first, and then the gap that ended last.
- Gaps with no event between them are one gap, which has the first one's line and the sum of the counts.
- A gap at the top of a log has been open from the start, and one at the bottom never closes.
- If an allocation is left out, so is its free, unless that fits a block that's live there.
- The trace's times start on the first log's clock, may be negative, and never go back. If offsets
  change later, they stay with the majority of the logs.
- If the evidence only bounds an offset on one side, the clock is corrected just past that bound.
- A backdated event gets the latest time so far in its log. But if the stamp above it was a lone leap
  into the future, that one gets this one's time.
- A line that can't be read stops the run. Files named by `-o` and `-d` are then left as they were.
- No file may be named twice, as a log or as an output.
