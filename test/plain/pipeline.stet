// The plain version of the program, which the tests compare with the fast one in src/. It has to
// write the very same bytes, so a change of behavior is made in both.
//
// This orders the logs a batch at a time, and then mends them.
import ./board { judged_part }
import ./clocks { Clocks }
import /src/history { Entry, Source }
import ./log { Unreadable }
import ./mend { Mender }
import ./order { Orderer }
import ./report { Report, Totals }
import ./skew { Skew, is_all_loss }
import ./window { Offset, Window }

// New offsets bring other events into view, which can give better ones.
const max_estimates_per_batch = 4

// A change of clocks that's this many times larger than the moves that it saves isn't believed.
const max_spread_per_move = 16

// The stamps as they are may cost this many more inventions for each event that they save.
const max_inventions_per_save = 16

// The stages that decide the order.
type Merger {
  window: Window,
  has_true_clocks: Bool,
  skew: Skew,
  clocks: Clocks,
  orderer: Orderer,
  reported_offsets: List<Offset>,
  estimates: Int = 0,  // How many estimates have changed the offsets since the last batch.
}

data Batch {
  entries: List<Entry> = [],
  new_offsets: List<(Source, Offset)> = [],  // Each has the first line that it applies to.
  is_last: Bool = false,
}

// The window has to be full. The batch is empty if the offsets changed, and it needs filling again.
fn Merger.next_batch(edit self) -> Batch {
  @orderer.load(@window.merged())
  if not @has_true_clocks and @correct_clocks() { return Batch {} }
  is_first = not @clocks.has_started
  @orderer.doubts_gaps = @skew.blames_clocks()
  @estimates = 0
  @skew.tick()
  @clocks.tick()

  // Until the logs end, half of what's in view stays behind, so that each decision can look ahead.
  is_last = @window.has_read_everything()
  in_view = @orderer.stage.entries.size
  var entries = @orderer.order(if is_last { in_view } else { in_view.ceil_div(2) })
  if is_first and is_last { @fall_back_on_stamps(edit entries) }
  new_offsets = @unreported_offsets(entries)
  @window.drop(entries)
  Batch { entries, new_offsets, is_last }
}

// Returns whether the offsets changed. It looks for ones under which every event fits, or has a gap
// to explain it. Failing that, an estimate may at least give fewer clashes.
fn Merger.correct_clocks(edit self) -> Bool {
  if not @skew.is_resting() {
    in_view = @orderer.stage.entries.size
    count = if @window.has_read_everything() { in_view } else { judged_part(in_view) }
    var misfits = @orderer.dry_run(count, @skew.trust)
    if misfits.count > 0 and @skew.comes_to_trust(@window) {
      misfits = @orderer.dry_run(count, @skew.trust)
    }

    if is_all_loss(misfits, @window) { return false }
    if @skew.offsets(@window, @orderer.stage, misfits) is some(found) and not @hides_jitter(found) {
      return @clocks.adopt(edit @window, found)
    }
  }

  if @estimates == max_estimates_per_batch { return false }
  has_changed = @clocks.correct(edit @window, @orderer.stage.live, @orderer.stage.clash_rate())
  @estimates += Int(has_changed)
  has_changed
}

// Logs that fit in the window can be slid right past each other, and then their races vanish.
// That's the wrong cure if far smaller moves would do.
fn Merger.hides_jitter(self, offsets: [Offset]) -> Bool {
  if @clocks.has_started or not @window.has_read_everything() { return false }
  changes =
    List.filled_by(offsets.size, thread => i128(offsets[thread]) - @window.offsets[thread]).sorted()
  spread = changes[changes.size - 1] - changes[0]
  spread > 0 and @orderer.longest_move() is some(time) and spread > max_spread_per_move * time
}

// A search that leaves clashes may have moved clocks that were true. So a whole history gives way
// to the stamps' own order if that keeps more events, and not just by leaning on a gap with no end.
fn Merger.fall_back_on_stamps(edit self, edit history: List<Entry>) {
  offsets = replace(edit @window.offsets, List.filled(@window.logs.size, 0))
  var orderer = Orderer.new(@window.logs.size, history.size)
  orderer.may_move = false
  orderer.load(@window.merged())
  as_stamped = orderer.order(history.size)
  (cost, other) = (cost_of(history, @window.logs.size), cost_of(as_stamped, @window.logs.size))
  saved = cost.left_out - other.left_out
  if cost != Cost { left_out: 0, invented: 0 } and @whole_history() is some(whole) {
    history = whole
  } else if saved > 0 and other.invented - cost.invented <= max_inventions_per_save * saved {
    history = as_stamped
  } else {
    @window.offsets = offsets
  }
}

// The history that the logs would have without their gap lines, if they have any, and no event is
// then moved or left out.
fn Merger.whole_history(self) -> List<Entry>? {
  gaps = @window.merged().filter(entry => entry.action is :gap(_))
  if gaps.is_empty() { return none }
  var orderer = Orderer.new(@window.logs.size, 1)
  orderer.load(@window.without_gaps().merged())
  var history = orderer.order(orderer.stage.entries.size)
  if history.any(entry => entry.status is :moved) { return none }
  if cost_of(history, @window.logs.size).left_out > 0 { return none }
  for gap in gaps {
    Source { thread, line } = gap.source
    below = history.find_where(entry => entry.source.thread == thread and entry.source.line > line)
    history.insert(below else history.size, gap)
  }

  history
}

data Cost { left_out: Int, invented: Int }

fn cost_of(history: List<Entry>, thread_count: Size) -> Cost {
  var mender = Mender.new(thread_count, history.size)
  mender.add(history)
  mended = mender.release(true)
  Cost {
    left_out: mended.count(entry => entry.status is :left_out(_)),
    invented: mended.count(entry => entry.is_invented()),
  }
}

// A thread that's waiting may have many offsets before one is used.
fn Merger.unreported_offsets(edit self, entries: [Entry]) -> List<(Source, Offset)> {
  var changes = List<(Source, Offset)>(), is_used = List.filled(@window.logs.size, false)
  for entry in entries { is_used[entry.source.thread] = true }
  for thread, offset in @window.offsets {
    if not is_used[thread] { continue }
    next = @window.logs[thread].events[0]
    if replace(edit @reported_offsets[thread], offset) != offset {
      changes.push((Source { thread, line: next.line }, offset))
    }
  }

  changes
}

fn write_batches(batches: [Batch], thread_count: Size, window_size: Size, edit report: Report) {
  var mender = Mender.new(thread_count, window_size)
  for Batch { entries, new_offsets, is_last } in batches {
    for (from, offset) in new_offsets { report.add_offset(from, offset) }
    mender.add(entries)
    if is_last { report.see_end() }
    for entry in mender.release(is_last) { report.add(entry) }
  }
}

// With far gaps, the whole history is mended at once, as if no gap had left the window. It's still
// written a window behind, which decides where the offsets are listed and what a bad line cuts off.
fn write_with_far_gaps(
  batches: [Batch],
  thread_count: Size,
  window_size: Size,
  edit report: Report,
) {
  var mender = Mender.new(thread_count, 1 << 56)
  for batch in batches { mender.add(batch.entries) }

  // An invention at the very end of a batch goes with the next one.
  var mended = mender.release(true).reversed(), held = Deque<Int>(), held_size = 0
  for batch in batches {
    for (from, offset) in batch.new_offsets { report.add_offset(from, offset) }
    held.push_back(batch.entries.size)
    held_size += batch.entries.size
    if batch.is_last { report.see_end() }
    while held.first() is some(oldest) and (batch.is_last or held_size - oldest >= window_size) {
      _ = held.pop_front()
      held_size -= oldest
      var left = oldest
      while left > 0 {
        entry = mended.pop() else panic("every entry was mended")
        report.add(entry)
        left -= Int(not entry.is_invented())
      }
    }
  }
}

// `next_chunk` returns the next bytes of a thread's log. `emit` is given the trace and the doubts,
// even if a bad line cuts them short.
pub fn run<E>(
  names: [Text],
  window_size: Size,
  next_chunk: fn(Size) -> List<u8>? fails E,
  emit: fn([u8], [u8]) fails E,
  has_true_clocks: Bool = false,
  has_far_gaps: Bool = false,
  from: Int? = none,
) -> Totals {
  var merger = Merger {
    window: Window.new(names.size, window_size),
    has_true_clocks,
    skew: Skew.new(names.size),
    clocks: Clocks.new(),
    orderer: Orderer.new(names.size, window_size),
    reported_offsets: List.filled(names.size, 0),
  }

  var report = Report.new(names), batch = Batch {}
  var batches = List<Batch>(), bad_line: Unreadable? = none
  while not batch.is_last {
    merger.window.fill(next_chunk) catch Unreadable(problem) {
      bad_line = problem
      break
    }

    batches.push(replace(edit batch, merger.next_batch()))
  }

  if bad_line is none { batches.push(batch) }
  if has_far_gaps {
    write_with_far_gaps(batches, names.size, window_size, edit report)
  } else {
    write_batches(batches, names.size, window_size, edit report)
  }

  skipped = report.write_trace(from)
  if bad_line is some(problem) {
    emit(report.trace, report.doubts)
    fail problem
  }

  report.add_skipped(skipped)
  for log in merger.window.logs {
    if log.unfinished is some(last) { report.add_unfinished(last) }
  }

  emit(report.trace, report.doubts)
  report.totals
}
