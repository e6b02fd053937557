// Passes the logs through each stage, a batch at a time.
import ./history { Entry }
import ./mend { Mender }
import ./order { Orderer }
import ./report { Report, Totals }
import ./window { Window }

// `next_chunk` returns the next bytes of a thread's log. `emit` is given the next bytes of the
// trace and of the doubts.
pub fn run<E>(
  names: [Text],
  window_size: Size,
  next_chunk: fn(Size) -> List<u8>? fails E,
  emit: fn([u8], [u8]) fails E,
) -> Totals {
  var window = Window.new(names.size, window_size), orderer = Orderer.new(names.size, window_size)
  var mender = Mender.new(names.size, window_size), report = Report.new(names)
  loop {
    window.fill(next_chunk)
    is_last = window.has_read_everything()
    mender.add(next_batch(edit window, edit orderer))
    for entry in mender.release(is_last) { report.add(entry) }
    emit(report.trace, report.doubts)
    report.clear()
    if is_last { return report.totals }
  }
}

// Until the logs end, half of what's in view stays behind, so that each decision can look ahead.
fn next_batch(edit window: Window, edit orderer: Orderer) -> List<Entry> {
  in_view = window.merged()
  count = if window.has_read_everything() { in_view.size } else { in_view.size.ceil_div(2) }
  batch = orderer.order(in_view, count)
  window.drop(batch)
  batch
}
