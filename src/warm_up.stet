// Skips the start of the trace, for `--from`.
//
// What's left still has to replay, so a block that outlives the warm-up keeps its allocation. That
// has to be written first, so it's only skipped if the whole rest is in view and never frees it.
import ./batch { Batch, Call, Row, entries_of }
import ./event { Action }
import ./history { Entry }
import ./registry { Registry }
import ./replay { replays }

// An allocation from the warm-up. Its turn is its place among the others.
data Held { turn: Int, entry: Entry }

// How many of a log's recorded events aren't written, and the line of the last.
pub data Skipped { count: Int = 0, last_line: Size = 0 }

pub type WarmUp {
  pub readonly end: Int,         // It has the events before this time.
  live: Map<u64, Held> = Map(),  // By address.
  turns: Int = 0,
  is_over: Bool,
  freed_later: Set<u64>? = none,  // This is none unless the end of the trace is in view.
  dropped: List<Skipped>,  // By thread. A live block's allocation isn't counted yet.
  registry: Registry,  // The audit replays the whole trace, and this replays what's written of it.
  pub readonly whole: ProofOnly<List<Entry>> = proof_only([]),  // All that it was given.
  pub readonly written: ProofOnly<List<Entry>> = proof_only([]),  // All that it let through.
}
  // Every event from its end on is written, once and in order.
  claim from_time(@written, @end) == from_time(@whole, @end)

  // Nothing is made up or changed.
  claim every entry in @written { @whole.has(entry) }
  claim every _, held in @live { @whole.has(held.entry) and held.entry.time < @end }

  // If no event comes before its end, it changes nothing.
  claim @written == @whole or any entry in @whole { entry.time < @end }

  // What's written replays. With nothing to skip, the audit has seen to that.
  claim @end == Int.min_value()
    or (@registry.plots.played == actions_of(@written) and replays(actions_of(@written)))

  claim every method { @end == old @end }

spec fn actions_of(entries: [Entry]) -> List<Action> { entries.map(entry => entry.action) }

spec fn from_time(entries: [Entry], time: Int) -> List<Entry> {
  entries.filter(entry => entry.time >= time)
}

// With none, nothing is skipped.
pub fn WarmUp.new(thread_count: Size, end: Int? = none) -> WarmUp {
  claim result.whole.is_empty() and result.written.is_empty()
  claim result.end == (end else Int.min_value())

  WarmUp {
    end: end else Int.min_value(),
    is_over: end is none,
    registry: Registry.new(),
    dropped: List.filled(thread_count, Skipped {}),
  }
}

// Shows it all the batches that are still to come.
pub fn WarmUp.foresee(edit self, rest: [Batch]) {
  claim @whole == old @whole and @written == old @written

  if not @is_over { @freed_later = freed_from(@end, rest) }
}

// The addresses that the trace frees at `time` or later.
fn freed_from(time: Int, batches: [Batch]) -> Set<u64> {
  var freed = Set<u64>()
  for batch in batches {
    for at, row in batch.rows {
      call = batch.calls[row.call]
      is_left_out = batch.statuses.get(at) is some(:left_out(_))
      if row.time >= time and call.kind == :free and not is_left_out { _ = freed.add(call.address) }
    }

    for (_, entry) in batch.inventions {
      if entry.time >= time and entry.action is :free(address) { _ = freed.add(address) }
    }
  }

  freed
}

// Returns false, and does nothing, if the event comes after the warm-up.
pub inline fn WarmUp.skips(edit self, entry: Entry) -> Bool {
  claim @whole == if result { old @whole + [entry] } else { old @whole }
  claim @written == old @written

  if entry.time >= @end { return false }
  @whole = proof_only(@whole + [entry])
  match entry.action {
    :alloc(block) => {
      @live[block.address] = Held { turn: @turns, entry }
      @turns += 1
    }
    :free(address) => {
      held = @live.swap_remove(address) else panic("the audit saw a live block")
      tally(edit @dropped, held.entry)
      tally(edit @dropped, entry)
    }
    :gap(_) => panic("a gap isn't in the trace")
  }

  true
}

inline fn tally(edit by_thread: [Skipped], entry: Entry) {
  if entry.is_invented() { return }
  edit skipped = by_thread[entry.source.thread]
  skipped.count += 1
  skipped.last_line = max(skipped.last_line, entry.source.line)
}

// Returns how many of the first rows it skipped.
pub fn WarmUp.skip_rows(edit self, rows: [Row], calls: [Call]) -> Int {
  claim 0 <= result <= rows.size and @whole == old @whole + entries_of(rows[..result], calls)
  claim @written == old @written

  for at, row in rows {
    if not @skips(row.entry(calls[row.call])) { return at }
  }

  rows.size
}

// Returns the allocations that have to be written before any later event. It does so only once.
pub fn WarmUp.carry_over(edit self) -> List<Entry> {
  claim @whole == old @whole and @written == old @written + result

  if replace(edit @is_over, true) { return [] }
  var needed = List<Held>()
  for address, held in replace(edit @live, Map()) {
    is_needed = @freed_later is not some(freed) or freed.has(address)
    if is_needed { needed.push(held) } else { tally(edit @dropped, held.entry) }
  }

  needed.sort_by_int(held => held.turn)
  carried = needed.map(held => held.entry)
  prove every entry in carried { @whole.has(entry) and entry.time < @end }
  prove from_time(carried, @end).is_empty()
  if @end > Int.min_value() {
    for entry in carried { play(edit @registry, Call.of(entry.action)) }
  }

  @written = proof_only(@written + carried)
  carried
}

// Lets through an event that it didn't skip.
pub fn WarmUp.pass(edit self, entry: Entry) {
  claim @whole == old @whole + [entry] and @written == old @written + [entry]

  if @end > Int.min_value() { play(edit @registry, Call.of(entry.action)) }
  @whole = proof_only(@whole + [entry])
  @written = proof_only(@written + [entry])
}

pub fn WarmUp.pass_rows(edit self, rows: [Row], calls: [Call]) {
  claim @whole == old @whole + entries_of(rows, calls)
  claim @written == old @written + entries_of(rows, calls)

  if @end > Int.min_value() {
    for row in rows { play(edit @registry, calls[row.call]) }
  }

  @whole = proof_only(@whole + entries_of(rows, calls))
  @written = proof_only(@written + entries_of(rows, calls))
}

inline fn play(edit registry: Registry, call: Call) {
  claim registry.plots.played == old registry.plots.played + [call.action()]

  if not registry.play(call) { panic("the trace doesn't replay without its warm-up") }
}

// By thread, once the trace has ended.
pub fn WarmUp.skipped(self) -> List<Skipped> {
  var by_thread = copy @dropped
  for _, held in @live { tally(edit by_thread, held.entry) }
  by_thread
}
