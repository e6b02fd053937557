// Merges the logs' rows by their corrected times.
//
// The time in view is cut into slices, which are sorted on all cores. Within one, the times are
// spread evenly enough that a count for each short stretch puts nearly every row in its place.
import hint
import parallel
import ./batch { Call, Row }
import ./log { Log }

// A gap opens as soon as it can: right after the event before it, or at the very start.
pub const gap_time = Int.min_value()

// A slice ends at every so many of the times that are sampled, and then fits in the nearest cache.
const rows_per_sample = 128
const samples_per_slice = 8

const buckets_per_row = 3

// If the rows have to be moved further than this on average, they come in bursts.
const max_steps_per_row = 8

pub data View {
  rows: List<Row> = [],
  calls: List<Call> = [],  // Those that are first needed come first, roughly.

  // Each address has a number, which is its position here, and each call has its address's number.
  addresses: Map<u64, ()> = Map(),
  places: List<u32> = [],
}

// Some of one log's rows, and what to add to them for the view.
data Run { rows: [Row], offset: Int, lines_before: Size, calls_before: u32 }

inline fn Run.moved(self, row: Row) -> Row {
  Row {
    time: row.time + @offset,
    line: row.line + @lines_before,
    thread: row.thread,
    call: row.call + @calls_before,
  }
}

// `runs` are in order of their threads, and then of their lines.
data Slice { runs: List<Run> = [] }

// A gap that's the first of its log's rows, and the corrected time that it shares with any after
// it.
data Opener { row: Row, time: Int, fraction: F32 }

// Fills the view with the rows up to a corrected time.
pub fn View.merge(edit self, logs: [Log], offsets: [Int], horizon: Int) {
  (runs, openers) = @gather(logs, offsets, horizon)
  slices = sliced(runs)
  var bounds: List<Int> = [openers.size]
  for slice in slices {
    bounds.push(bounds[bounds.size - 1] + slice.runs.sum(run => run.rows.size))
  }

  size = bounds[slices.size]
  @rows.truncate(size)
  @rows.grow_to(size, Row { time: 0, line: 0, thread: 0, call: 0 })
  in_order = openers.sorted_by(opener => opener.fraction)
  for at, opener in in_order { @rows[at] = opener.row }
  calls = @calls[..]
  edit rows = @rows[..]
  edit addresses = @addresses
  edit places = @places
  if slices.size <= 1 {
    for slice in slices { sort_slice(slice, calls, openers, edit rows[openers.size..]) }
    return number_addresses(calls, edit addresses, edit places)
  }

  _ = parallel.both_complete(
    () => number_addresses(calls, edit addresses, edit places),
    () => parallel.parts(edit rows, bounds, (k, edit out) => {
      sort_slice(slices[k], calls, openers, edit out)
    }),
  )
}

// A gap's place is one past the last address's.
pub fn number_addresses(calls: [Call], edit addresses: Map<u64, ()>, edit places: List<u32>) {
  var gaps = List<Int>()
  addresses.clear()
  places.clear()
  for number, call in calls {
    if call.is_gap() { gaps.push(number) }
    places.push(if call.is_gap() { 0 } else { u32(addresses.position_or_insert(call.address, ())) })
  }

  for number in gaps { places[number] = u32(addresses.size) }
}

// Collects the calls, and returns a run for each part that's in view, and the gaps that come first.
fn View.gather(edit self, logs: [Log], offsets: [Int], horizon: Int) -> (List<Run>, List<Opener>) {
  var runs = List<Run>(), calls_of = List<[Call]>(), openers = List<Opener>()
  @calls.clear()
  for thread, log in logs {
    offset = offsets[thread]
    for index, part in log.parts {
      var rows = part.rows()
      if index == 0 and rows.first() is some(first) and part.calls()[first.call].is_gap() {
        line = part.lines_before + first.line
        openers.push(Opener {
          row: Row { ..first, time: gap_time, line, call: u32(@calls.size) },
          time: first.time + offset,
          fraction: 0.5 / F32(log.count_until(first.time)),
        })

        @calls.push(part.calls()[first.call])
        rows = rows[1..]
      }

      if rows.last() is some(last) and last.time + offset > horizon {
        rows = rows[..rows.partition_point(row => row.time + offset <= horizon)]
        if rows.is_empty() { break }
      }

      if rows.is_empty() { continue }
      runs.push(Run { rows, offset, lines_before: part.lines_before, calls_before: 0 })
      calls_of.push(part.calls())
    }
  }

  for at in List.filled_by(runs.size, at => at).sorted_by(at => runs[at].first_time()) {
    runs[at].calls_before = u32(@calls.size)
    @calls.extend(calls_of[at])
  }

  (runs, openers)
}

fn Run.first_time(self) -> Int { @rows[0].time + @offset }

fn Run.last_time(self) -> Int { @rows[@rows.size - 1].time + @offset }

// Rows that have the same time end up in the same slice.
fn sliced(runs: [Run]) -> List<Slice> {
  var samples = List<Int>(), at = rows_per_sample / 2
  for run in runs {
    while at < run.rows.size {
      samples.push(run.rows[at].time + run.offset)
      at += rows_per_sample
    }

    at -= run.rows.size
  }

  samples.sort_by_int(time => time)
  var ends =
    List.filled_by(samples.size / samples_per_slice, k => samples[(k + 1) * samples_per_slice - 1])
  ends.push(Int.max_value())
  var slices = List.filled(ends.size, Slice {})
  for run in runs {
    var rest = run
    while not rest.rows.is_empty() {
      k = ends.partition_point(end => end < rest.first_time())
      count = rest.rows.partition_point(row => row.time + run.offset <= ends[k])
      slices[k].runs.push(Run { ..rest, rows: rest.rows[..count] })
      rest.rows = rest.rows[count..]
    }
  }

  slices.into_filtered(slice => not slice.runs.is_empty())
}

// Maps the times from `low` up to a number that never falls as they rise.
data Scale { low: Int, shift: Shift }

type Shift = Int where 0 <= it < 64

// Two times can be further apart than an Int holds.
inline fn distance(low: Int, high: Int) -> u64 { u64.wrap(high) -% u64.wrap(low) }

inline fn Scale.bucket(self, time: Int) -> u32 { u32(distance(@low, time) >> @shift) }

fn sort_slice(slice: Slice, calls: [Call], openers: [Opener], edit out: [Row]) {
  runs = slice.runs[..]
  var low = Int.max_value(), high = Int.min_value(), may_repeat = true
  for run in runs {
    (low, high) = (min(low, run.first_time()), max(high, run.last_time()))
  }

  is_one_log = runs[0].rows[0].thread == runs[runs.size - 1].rows[0].thread
  if is_one_log or out.size > u16.max_value() {
    concatenate(runs, edit out)
    if not is_one_log { out.sort_by_int(row => row.time) }
  } else {
    most_bits = (out.size * buckets_per_row).bit_width()
    scale = Scale { low, shift: max(distance(low, high).bit_width() - most_bits, 0) }
    may_repeat = deal(runs, scale, Int(scale.bucket(high)) + 1, edit out)
    if not straighten(edit out) { out.sort_by_int(row => row.time) }
  }

  if may_repeat or openers.any(opener => low <= opener.time <= high) {
    settle_ties(edit out, calls, openers)
  }
}

fn concatenate(runs: [Run], edit out: [Row]) {
  var at = 0
  for run in runs {
    edit part = out[at..at + run.rows.size]
    for index, row in run.rows { part[index] = run.moved(row) }
    at += run.rows.size
  }
}

// Sorts the rows by bucket. Returns whether a log may have two with the same time.
fn deal(runs: [Run], scale: Scale, bucket_count: Int, edit out: [Row]) -> Bool {
  var starts = List.filled(2 * bucket_count.round_up(4), u8(0))  // Two bytes for each bucket.
  var repeats = 0
  for at, run in runs {
    repeats += count_rows(run, scale, edit starts)
    repeats += Int(at > 0 and runs[at - 1].last_time() == run.first_time())
  }

  // One product adds up four counts at once.
  var total: u64 = 0
  for at in 0..starts.size by 8 {
    counts = starts.load_le64(at)
    sums = (counts +% total) *% 0x0001_0001_0001_0001
    starts.store_le64(at, sums -% counts)
    total = total +% ((counts *% 0x0001_0001_0001_0001) >> 48)
  }

  for run in runs { place_rows(run, scale, edit starts, edit out) }
  repeats > 0
}

// Returns how many rows have the time of the one before.
fn count_rows(run: Run, scale: Scale, edit counts: [u8]) -> Int {
  hint.no_inline()
  var repeats: u16 = 0, previous = -1
  for row in run.rows {
    at = 2 * Int(scale.bucket(row.time + run.offset))
    counts.store_le16(at, counts.load_le16(at) + 1)
    repeats += u16(replace(edit previous, row.time) == row.time)
  }

  repeats
}

fn place_rows(run: Run, scale: Scale, edit starts: [u8], edit out: [Row]) {
  hint.no_inline()
  for row in run.rows {
    moved = run.moved(row)
    at = 2 * Int(scale.bucket(moved.time))
    position = starts.load_le16(at)
    starts.store_le16(at, position + 1)
    out[position] = moved
  }
}

// Sorts rows that are nearly in order, and keeps ties as they are. Returns false if it gave up.
fn straighten(edit rows: [Row]) -> Bool {
  hint.no_inline()
  var steps_left = max_steps_per_row * rows.size, latest = Int.min_value()
  for index in 0..rows.size {
    if rows[index].time >= latest {
      latest = rows[index].time
      continue
    }

    row = rows[index]
    var at = index
    while at > 0 and rows[at - 1].time > row.time {
      rows[at] = rows[at - 1]
      at -= 1
    }

    rows[at] = row
    steps_left -= index - at
    if steps_left < 0 { return false }
  }

  true
}

// The rows are sorted by time, and then by thread and line.
fn settle_ties(edit rows: [Row], calls: [Call], openers: [Opener]) {
  var from = 1
  while from < rows.size {
    if rows[from].time != rows[from - 1].time {
      from += 1
      continue
    }

    var to = from + 1
    while rows.get(to)?.time == rows[from].time { to += 1 }
    interleave(edit rows[from - 1..to], calls, openers)
    from = to + 1
  }
}

// Orders rows that have the same time. A coarse clock gives a run of a log's events the same time,
// and they're taken to be spread evenly over its tick.
fn interleave(edit rows: [Row], calls: [Call], openers: [Opener]) {
  if openers.is_empty() and rows.size == 2 and rows[0].thread != rows[1].thread { return }
  var spread = List<(F32, Row)>()
  spread.reserve(rows.size)
  for run in rows.chunks_by(row => row.thread) {
    Row { time, thread, .. } = run[0]
    opener = openers.get(openers.partition_point(other => other.row.thread < thread))
    skipped = Int(opener is some(own) and own.row.thread == thread and own.time == time)
    var fraction = F32(0)
    for index, row in run {
      if calls[row.call].is_gap() {
        spread.push((fraction, Row { ..row, time: gap_time }))
      } else {
        fraction = (F32(index + skipped) + 0.5) / F32(run.size + skipped)
        spread.push((fraction, row))
      }
    }
  }

  spread.sort_with((a, b) => a.0 < b.0)
  for index, (_, row) in spread { rows[index] = row }
}
