// Passes the logs through each stage, a batch at a time.
import ./clocks { Clocks }
import ./history { Entry, Source }
import ./mend { Mender }
import ./order { Orderer }
import ./report { Report, Totals }
import ./window { Window }

// New offsets bring other events into view, which can give better ones.
const max_estimates_per_batch = 4

// The stages that decide the order.
type Merger { window: Window, clocks: Clocks, orderer: Orderer }

// `new_offsets` has the clocks that were corrected for this batch, each with its log's next line.
data Batch { entries: List<Entry>, new_offsets: List<(Source, Int)>, is_last: Bool }

fn Merger.next_batch<E>(edit self, next_chunk: fn(Size) -> List<u8>? fails E) -> Batch {
  old_offsets = copy @window.offsets
  for estimates in 0..=max_estimates_per_batch {
    @window.fill(next_chunk)
    @orderer.load(@window.merged())
    if estimates == max_estimates_per_batch { break }
    if not @clocks.correct(edit @window, @orderer.stage.live, @orderer.stage.clash_rate()) { break }
  }

  var new_offsets = List<(Source, Int)>()
  for thread, offset in @window.offsets {
    if offset != old_offsets[thread] and @window.logs[thread].events.first() is some(next) {
      new_offsets.push((Source { thread, line: next.line }, offset))
    }
  }

  // Until the logs end, half of what's in view stays behind, so that each decision can look ahead.
  is_last = @window.has_read_everything()
  in_view = @orderer.stage.entries.size
  entries = @orderer.order(if is_last { in_view } else { in_view.ceil_div(2) })
  @window.drop(entries)
  @clocks.tick()
  Batch { entries, new_offsets, is_last }
}

// `next_chunk` returns the next bytes of a thread's log. `emit` is given the next bytes of the
// trace and of the doubts.
pub fn run<E>(
  names: [Text],
  window_size: Size,
  next_chunk: fn(Size) -> List<u8>? fails E,
  emit: fn([u8], [u8]) fails E,
) -> Totals {
  var merger = Merger {
    window: Window.new(names.size, window_size),
    clocks: Clocks.new(),
    orderer: Orderer.new(names.size, window_size),
  }

  var mender = Mender.new(names.size, window_size), report = Report.new(names)
  loop {
    Batch { entries, new_offsets, is_last } = merger.next_batch(next_chunk)
    for (from, offset) in new_offsets { report.add_offset(from, offset) }
    mender.add(entries)
    for entry in mender.release(is_last) { report.add(entry) }
    emit(report.trace, report.doubts)
    report.clear()
    if is_last { return report.totals }
  }
}
