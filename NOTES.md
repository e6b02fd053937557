# Notes

## Open questions about the spec
- SPEC.md gives no format for the logs or the trace, so README.md defines both.
- What should the trace do with a contradiction? It can't both keep the event and replay, so the
  event that meets the contradiction is left out, and the doubts list it.

## Rules that must always hold
1. Each thread's recorded events appear in the trace in the order that it logged them.
2. The trace replays: no two live blocks overlap, and only a live block is freed.
3. An event is invented only where a log admits a gap, and never more of them than the gap lost.
4. Every invented event is marked.
5. No recorded event vanishes. It's in the trace, or it's listed as a contradiction with its source
   line.
6. Memory depends on the window and on the live blocks, and not on how long the logs are.
