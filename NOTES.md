# Notes

## Open questions about the spec
None.

## Rules that must always hold
1. Each thread's recorded events appear in the trace in the order that it logged them.
2. The trace replays: no two live blocks overlap, and only a live block is freed. That goes for what's
   written with `--from` too.
3. An event is invented only where a log admits a gap, and never more of them than the gap lost.
4. Every invented event is marked.
5. No line but a blank one, a comment or a gap is missing from the trace without a doubt that names
   it. For a recorded event that's a contradiction, and for a line that was cut short it's `unfinished`.
   The events that `--from` skips share one `skipped` doubt for each log, which names the last of them.
6. Memory depends on the window and on the live blocks, and not on how long the logs are. With
   `--far-gaps` it also depends on the number of gaps, invented events and distinct addresses. The place
   where a block ends counts as a distinct address.
7. Within the limit that README.md gives, fixed skew is expected to cost no event if at most one was
   lost, and otherwise at most one for each 100 lost. Those figures aren't promised. Dozens of threads
   that pass a few hundred blocks around are outside the limit, as are shared pools, many short gaps,
   clocks that jump, wild stamps, coarse clocks, and a thread that cleans up after another if a log has
   a gap.
8. Within that limit, a gap line where nothing was lost is expected to cost no event. That isn't
   promised either.
9. A double free that no order and no gap explains is listed as a contradiction.
10. With `--true-clocks`, every recorded event that isn't among the doubts has exactly its own stamp in
    the trace.
11. The same logs and options always give the same trace, so the search has no time limit.
12. After SIGINT, SIGTERM or SIGHUP, the run ends by that signal within five seconds. The files named by
    `-o` and `-d` are as they were, unless already finished, and no other file is left. A closed pipe
    leaves no unfinished file either.
13. `--far-gaps` changes only what's invented and what's left out. Recorded events that are kept both
    with and without it have the same order and times, and the clock corrections are the same.
14. With `--far-gaps`, the outputs are those of one beginning of each log, even if it's still growing. If
    lines change between the two readings, the run stops with exit code 2, and breaks no rule before that.
15. With `--from`, every line that the trace would have from TIME on is still there, unchanged and in the
    same order. The other doubts, the summary and the exit code are those of the whole run.
16. How a log is split into writes never changes the outputs.
17. If the logs fit in the window, the clocks are true, nothing is lost and no memory is used twice, ties
    cost no event. Logs fit if they have no more events than `--window`, however many gap lines they have.
18. If the logs fit in the window, and without their gap lines would be kept whole with nothing moved and
    no clock corrected, then with them nothing is invented or left out.

## Other rules
- A real bug is mended if some history would explain it. A double free after a gap gets an invented
  allocation, and one that's soon followed by another thread's lasting allocation of that address
  moves the allocation or its clock. These are listed as doubts, but not as contradictions.
- If both frees of a double free could take an allocation that ties with the first, the second is listed.
  But a free that follows its own thread's free of that address doesn't take another free's allocation,
  unless a gap opens in time to make up for it.
- Other orders of equal stamps are tried before an event is invented or left out, whether the stamps tie
  as they are or once they're corrected. Where memory is reused, that search is bounded and can fail.
- A block of size 0 takes up one byte. Address 0 is like any other, so don't log `free(NULL)` or a
  failed allocation.
- An invented allocation has size 1, the least that its free implies.
- Only what the trace needs is invented. A block that's never freed or overlapped stays live.
- If allocations are left out again and again for want of room in the gaps, with over a million frees
  tried in vain, then for a while any that needs more than 16 invented frees is left out too.
- If several gaps would do, the last gap of the thread that has the block's other event is tried
  first, and then the gap that ended last.
- Gaps with no event between them are one gap, which has the first one's line and the sum of the counts.
- A gap at the top of a log has been open from the start, and one at the bottom never closes.
- If an allocation is left out, so is its free, unless that fits a block that's live there. Until
  its address is used again, it takes memory as a live block does.
- The trace's times start on the first log's clock, may be negative, and never go back. If offsets
  change later, they stay with the majority of the logs.
- If the evidence only bounds an offset on one side, the clock is corrected just past that bound.
  So a correction makes the events fit, but needn't be the true skew, and later evidence may change it.
- If either a clock correction or an invented event would explain a clash, the clock is corrected.
  But once the logs have shown several losses, the clocks are left alone while gaps account for
  nearly everything that doesn't fit.
- A clock may be corrected to put a gap where a lost event is needed, but not to put one between a
  thread's free and its own second free.
- A clock correction is listed only once an event is written with it.
- If the logs fit in the window, and moving single events would do, the clocks aren't moved more than
  16 times as far as those events would be.
- If the logs fit in the window, and their stamps as they are would leave out fewer events once their
  ties are settled, no clock is corrected and no event is moved. That may cost up to 16 more inventions
  for each event it saves.
- A thread that frees four or more blocks which aren't live, and few that are, is held back in case
  their allocations are still unread. That happens at most 16 times to a thread, and shifts its clock
  even if the frees turn out to be real bugs. It takes more such frees if gaps could explain some, and
  no thread is held back while a gap with no count is in the window.
- A backdated event gets the latest time so far in its log. But if the stamp above it was a lone leap
  into the future, that one gets this one's time, and is postdated. A leap is over five times the step
  from the stamp before it to this one. At the top of a log, the stamp before it counts as 0.
- A last line with no line break is a doubt, unless it's blank or only a comment. It's used as it
  stands if it can be read, and skipped if it's only the beginning of a line that could be. It admits
  no gap, and by itself changes neither the summary nor the exit code. These doubts are listed last,
  in the order of the logs.
- Any other line that can't be read stops the run. Files named by `-o` and `-d` are then left as they
  were. So is the one named by `-d` if the trace's reader goes away.
- The two outputs needn't be saved together.
- With `--true-clocks`, no offsets are searched for, no clock is corrected and no thread is held back.
  Single events may still be moved, backdated or postdated.
- With `--far-gaps`, events are invented and left out just as if no gap ever left the window, and no use
  of memory were ever forgotten. So a double free names the first free's line, even with no gap at all.
- With `--far-gaps`, a log that's a pipe, a device or a socket is refused without being opened. Standard
  input will do if it's a regular file.
- With `--far-gaps`, each log ends where it did when it was opened, and may be renamed or removed after
  that. The outputs are only opened after the first reading, so one that can't be written is found then.
- With `--from`, the allocations that are kept from the warm-up come first, each just as it is in the
  whole trace, and in that order. They aren't counted as skipped. If no event comes at TIME or later,
  none is kept.
- A block from the warm-up that's never freed is skipped if the logs have at most `--window` events and
  gaps from TIME on. With more, it's only skipped if the logs' end is read before TIME leaves the window.
- TIME is in decimal, may have a sign, and may have any number of digits.
- A run that stops at a bad line lists no `skipped` doubt.
- No file may be named twice, as a log or as an output, and no pipe that's a log. That counts links,
  and where standard output or error leads if it gets the trace or the doubts. But `2>&1` is fine.
