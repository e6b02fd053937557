// Passes the logs through each stage, a batch at a time. In each round, every stage works on what
// the one before it made in the last round, so that they can all run at once.
import parallel
import ./feed { Feeds }
import ./mend { Mender }
import ./merger { Merger, Step }
import ./report { Report, Sheet, Totals }

// With a smaller window, a round is too short to share among cores.
const least_parallel_window = 8192

// Returns the steps that are ready to be written. A step's offsets are listed before any batch that
// it lets out.
fn mend(take step: Step, edit mender: Mender) -> List<Step> {
  Step { batch, new_offsets, is_last } = take step
  mender.add(batch)
  var steps: List<Step> = [Step { new_offsets }]
  for mended in take mender.release(is_last) { steps.push(Step { batch: mended }) }
  steps
}

// Writes one batch, if there is one.
fn write_next(edit steps: Deque<Step>, edit report: Report) {
  while steps.pop_front() is some(step) {
    for (from, offset) in step.new_offsets { report.add_offset(from, offset) }
    if not step.batch.rows.is_empty() { return report.add_batch(step.batch) }
  }
}

// `peek` and `next_chunk` return bytes from an offset in a thread's log, and may pass over the size
// that's asked for. `peek` can't wait, and may always return none. `next_chunk` is then asked, once
// the bytes are needed, and returns none only at the end.
//
// `emit` is given the next bytes of the trace and of the doubts. `store` is given the trace's as
// well, while the other cores work, so a caller should keep them in one of the two.
pub fn run<E>(
  names: [Text],
  window_size: Size,
  peek: nonblocking fn(Size, Size, Size) -> List<u8>?,
  next_chunk: fn(Size, Size) -> List<u8>? fails E,
  store: nonblocking fn([u8]) fails E,
  emit: fn([u8], [u8]) fails E,
) -> Totals {
  var merger = Merger.new(names.size, window_size), mender = Mender.new(names.size, window_size)
  var feeds = Feeds.new(names.size, merger.window.share()), report = Report.new(names)
  var step = Step {}, mended = Deque<Step>(), sheet = Sheet {}
  while not step.is_last {
    report.hand_over(edit sheet)
    emit(sheet.trace(), sheet.doubts)
    merger.window.fill(thread => {
      feeds.next(thread, (at, size) => peek(thread, at, size) else next_chunk(thread, at))
    }) catch problem {
      // What was mended before the failure is still written.
      store(sheet.trace())
      finish(edit mended, edit report, edit sheet, store, emit)
      fail problem
    }

    var last_step = replace(edit step, Step {})
    var steps = List<Step>()
    if window_size < least_parallel_window {
      store(sheet.trace())
      step = merger.next_batch()
      steps = mend(last_step, edit mender)
      write_next(edit mended, edit report)
    } else {
      offsets = copy merger.window.offsets
      (_, (next_step, (next_steps, _))) = parallel.both_complete(
        () => {
          passages = feeds.read_ahead(offsets, peek)
          _ = parallel.both_complete(() => store(sheet.trace()), () => feeds.parse(passages))
        },
        () => parallel.both_complete(
          () => merger.next_batch(),
          () => parallel.both_complete(
            () => mend(replace(edit last_step, Step {}), edit mender),
            () => write_next(edit mended, edit report),
          ),
        ),
      )

      (step, steps) = (next_step, next_steps)
    }

    for next in take steps { mended.push_back(next) }
  }

  for next in take mend(step, edit mender) { mended.push_back(next) }
  finish(edit mended, edit report, edit sheet, store, emit)
  report.totals
}

// Writes all that has been mended.
fn finish<E>(
  edit mended: Deque<Step>,
  edit report: Report,
  edit sheet: Sheet,
  store: nonblocking fn([u8]) fails E,
  emit: fn([u8], [u8]) fails E,
) {
  loop {
    report.hand_over(edit sheet)
    emit(sheet.trace(), sheet.doubts)
    if mended.is_empty() { return store(sheet.trace()) }
    _ = parallel.both_complete(
      () => store(sheet.trace()),
      () => write_next(edit mended, edit report),
    )
  }
}
