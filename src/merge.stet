// Merges the logs' rows by their corrected times.
//
// It takes a slice of time that fits in the nearest cache. Within one, the times are spread evenly
// enough that a count for each short stretch puts nearly every row in its place.
import ./leftover { Leftover }
import ./log { Log, Part }
import ./piece { Tag }
import ./view { Clock, Origin, Pick, View }

const rows_per_slice = 1200
const buckets_per_row = 3

// If the rows have to be moved further than this on average, they come in bursts.
const max_steps_per_row = 8

// Some of a piece's rows, which start at `index` in it.
data Run { times: [Int], tags: [Tag], index: Int, offset: Int, calls_before: u32, thread: Size }

fn Run.first_time(self) -> Int { @times[0] + @offset }

fn Run.last_time(self) -> Int { @times[@times.size - 1] + @offset }

fn Run.until(self, count: Int) -> Run {
  Run { ..self, times: @times[..count], tags: @tags[..count] }
}

fn Run.after(self, count: Int) -> Run {
  Run { ..self, times: @times[count..], tags: @tags[count..], index: @index + count }
}

// A log's runs from `at` to `end` are still to be merged, and `time` is that of the first row.
data Cursor { at: Int, end: Int, time: Int }

// A gap opens as soon as it can: right after the event before it, or at the very start. This is one
// that's the first of its log's rows, and the corrected time that it shares with any after it.
data Opener { pick: Pick, thread: Size, time: Int, fraction: F32 }

data Item { time: Int, pick: Pick }

// Fills the view with the rows up to a corrected time. It has to be empty, or these logs' last one.
pub fn merge(logs: [Log], offsets: [Int], horizon: Int, edit view: View) {
  clocks = List.filled_by(logs.size, thread => {
    Clock { offset: offsets[thread], spikes_undone: logs[thread].spikes_undone }
  })

  leftover = if clocks == view.clocks { Leftover.take_from(edit view, logs) } else { none }
  (view.clocks, view.horizon) = (clocks, horizon)

  var runs = List<Run>(), openers = List<Opener>()
  parts = parts_in_view(logs, offsets, horizon)
  calls_before = list_origins(parts, offsets, edit view)
  for serial, (thread, part) in parts {
    var run = Run {
      times: part.times(),
      tags: part.tags(),
      index: part.from,
      offset: offsets[thread],
      calls_before: calls_before[serial],
      thread,
    }

    if (serial == 0 or parts[serial - 1].0 != thread) and starts_with_gap(part) {
      fraction = 0.5 / F32(logs[thread].count_until(part.first_time))
      openers.push(Opener { pick: run.pick(0), thread, time: run.first_time(), fraction })
      run = run.after(1)
    }

    if part.last_time + run.offset > horizon { run = run.until(search_until(run, horizon)) }
    runs.push(run)
  }

  size = openers.size + runs.sum(run => run.times.size)
  var picks = view.picks.take()
  picks.grow_to(size, Pick { call: 0, index: 0 })
  ties = Ties { view, openers }
  if leftover is some(middle) {
    early = runs.map(run => run.until(search_until(run, middle.after)))
    late = runs.map(run => run.after(search_until(run, middle.before - 1)))
    from = openers.size + early.sum(run => run.times.size)
    to = size - late.sum(run => run.times.size)
    middle.move(edit picks, from, to, view.origins)
    merge_runs(early, ties, edit picks[openers.size..from])
    merge_runs(late, ties, edit picks[to..size])
  } else {
    merge_runs(runs, ties, edit picks[openers.size..size])
  }

  for at, opener in openers.sorted_by(opener => opener.fraction) { picks[at] = opener.pick }
  picks.truncate(size)
  view.picks = picks
}

// The view that the same logs would have without their gap lines, which count in a tick's spread.
pub fn without_gaps(view: View) -> View {
  var items = List<Item>()
  for id, pick in view.picks {
    if not view.call(id).is_gap() { items.push(Item { time: view.time(id), pick }) }
  }

  ties = Ties { view, openers: [] }
  items.sort_by(item => (item.time, ties.thread(item)))
  ties.settle(edit items)
  View { ..view, picks: items.map(item => item.pick) }
}

inline fn Run.pick(self, at: Int) -> Pick {
  Pick { call: @calls_before + @tags[at].call, index: u16(@index + at) }
}

fn starts_with_gap(part: Part) -> Bool {
  part.piece.breaks.has(part.from) and part.piece.call_at(part.from).is_gap()
}

// By thread and line.
fn parts_in_view(logs: [Log], offsets: [Int], horizon: Int) -> List<(Size, read Part)> {
  var parts = List<(Size, read Part)>()
  for thread, log in logs {
    for index, part in log.parts {
      if part.is_empty() { break }
      is_opener = index == 0 and starts_with_gap(part)
      if part.first_time + offsets[thread] > horizon and not is_opener { break }
      parts.push((thread, part))
    }
  }

  parts
}

// Returns the number of each part's first call.
fn list_origins(parts: [(Size, read Part)], offsets: [Int], edit view: View) -> List<u32> {
  var calls_before = List.filled(parts.size, u32(0))
  view.origins.clear()
  view.calls.clear()
  view.owners.clear()
  starts = parts.map(((thread, part)) => part.first_time + offsets[thread])
  for serial in starts.sorted_indexes((a, b) => a < b) {
    (thread, part) = parts[serial]
    calls_before[serial] = u32(view.calls.size)
    view.calls.extend(part.piece.calls)
    view.owners.grow_to(view.calls.size, u32(view.origins.size))
    view.origins.push(Origin {
      rows: part.piece.rows,
      thread: u32(thread),
      serial,
      offset: offsets[thread],
      lines_before: part.lines_before,
      calls_before: calls_before[serial],
    })
  }

  calls_before
}

fn search_until(run: Run, time: Int) -> Int {
  if run.times.is_empty() or run.first_time() > time { return 0 }
  if run.last_time() <= time { return run.times.size }
  run.times.partition_point(own => own + run.offset <= time)
}

// A binary search would wait for one line after another. This reads them in order, and they're
// needed next anyway.
fn count_until(run: Run, time: Int) -> Int {
  var count = 0
  while count + 8 <= run.times.size and run.times[count + 7] + run.offset <= time { count += 8 }
  while count < run.times.size and run.times[count] + run.offset <= time { count += 1 }
  count
}

// `runs` are in order of their threads, and then of their lines.
fn merge_runs(take runs: List<Run>, ties: Ties, edit out: [Pick]) {
  runs.retain(run => not run.times.is_empty())
  var cursors = List<Cursor>(), at = 0
  for own in runs.chunks_by(run => run.thread) {
    cursors.push(Cursor { at, end: at + own.size, time: own[0].first_time() })
    at += own.size
  }

  var slice = List<Run>(), sorter = Sorter {}, done = 0, stride = rows_per_slice / 4
  while not cursors.is_empty() {
    end = end_of_slice(runs, cursors, stride)
    slice.clear()
    for edit cursor in cursors {
      while cursor.time <= end and cursor.at < cursor.end {
        run = runs[cursor.at]
        count = count_until(run, end)
        slice.push(run.until(count))
        runs[cursor.at] = run.after(count)
        cursor.at += Int(count == run.times.size)
        if cursor.at < cursor.end { cursor.time = runs[cursor.at].first_time() }
      }
    }

    cursors.retain(cursor => cursor.at < cursor.end)
    count = slice.sum(run => run.times.size)
    sorter.sort(slice, ties, edit out[done..done + count])
    done += count
    stride = (stride * rows_per_slice / count).clamp(1, min(2 * stride, rows_per_slice))
  }
}

// The latest time up to which no log has much more than `stride` rows, but for ties.
fn end_of_slice(runs: [Run], cursors: [Cursor], stride: Int) -> Int {
  var end = Int.max_value()
  for cursor in cursors {
    if cursor.time >= end { continue }
    var left = stride
    for run in runs[cursor.at..cursor.end] {
      if left < run.times.size {
        end = min(end, run.times[left] + run.offset)
        run.times.prefetch(2 * left)
        break
      }

      left -= run.times.size
    }
  }

  end
}

// Maps the times from `low` up to a number that never falls as they rise.
data Scale { low: Int, shift: Shift }

type Shift = Int where 0 <= it < 64

// Two times can be further apart than an Int holds.
inline fn distance(low: Int, high: Int) -> u64 { u64.wrap(high) -% u64.wrap(low) }

inline fn Scale.bucket(self, time: Int) -> u64 { distance(@low, time) >> @shift }

// Scratch space for a slice. Each bucket has two bytes of `starts`.
type Sorter { items: List<Item> = [], starts: List<u8> = [] }

fn Sorter.sort(edit self, runs: [Run], ties: Ties, edit out: [Pick]) {
  if runs[0].thread == runs[runs.size - 1].thread {
    var at = 0
    for run in runs {
      edit part = out[at..at + run.times.size]
      for index in 0..part.size { part[index] = run.pick(index) }
      at += part.size
    }

    return
  }

  @items.grow_to(out.size, Item { time: 0, pick: Pick { call: 0, index: 0 } })
  edit items = @items[..out.size]
  var low = Int.max_value(), high = Int.min_value()
  for run in runs {
    (low, high) = (min(low, run.first_time()), max(high, run.last_time()))
  }

  var may_repeat = true, is_sorted = false
  if out.size <= u16.max_value() {
    most_bits = (out.size * buckets_per_row).bit_width()
    scale = Scale { low, shift: max(distance(low, high).bit_width() - most_bits, 0) }
    @starts.clear()
    @starts.grow_to(2 * (Int(scale.bucket(high)) + 1).round_up(4), 0)
    may_repeat = deal(runs, scale, edit @starts, edit items)
    is_sorted = straighten(edit items)
  } else {
    var at = 0
    for run in runs {
      for index, time in run.times {
        items[at + index] = Item { time: time + run.offset, pick: run.pick(index) }
      }

      at += run.times.size
    }
  }

  if not is_sorted { items.sort_by_int(item => item.time) }
  if may_repeat or ties.openers.any(opener => low <= opener.time <= high) {
    ties.settle(edit items)
  }

  for index, edit pick in out { pick = items[index].pick }
}

// Sorts the rows by bucket. Returns whether a log may have two with the same time.
fn deal(runs: [Run], scale: Scale, edit starts: [u8], edit items: [Item]) -> Bool {
  var may_repeat = false
  for at, run in runs {
    may_repeat = count_rows(run, scale, edit starts) or may_repeat
    if at > 0 and runs[at - 1].last_time() == run.first_time() { may_repeat = true }
  }

  // One product adds up four counts at once.
  var total: u64 = 0
  for at in 0..starts.size by 8 {
    counts = starts.load_le64(at)
    starts.store_le64(at, (counts +% total) *% 0x0001_0001_0001_0001 -% counts)
    total = total +% ((counts *% 0x0001_0001_0001_0001) >> 48)
  }

  for run in runs { place_rows(run, scale, edit starts, edit items) }
  may_repeat
}

// Returns whether any row has the time of the one before.
fn count_rows(run: Run, scale: Scale, edit counts: [u8]) -> Bool {
  var repeats = false, previous = -1
  for time in run.times {
    at = 2 * Int(u32(scale.bucket(time + run.offset)))
    counts.store_le16(at, counts.load_le16(at) + 1)
    repeats = repeats | (replace(edit previous, time) == time)
  }

  repeats
}

fn place_rows(run: Run, scale: Scale, edit starts: [u8], edit items: [Item]) {
  require run.tags.size == run.times.size,
    0 <= run.index,
    run.index + run.times.size <= u16.max_value()

  for index, own_time in run.times {
    time = own_time + run.offset
    at = 2 * Int(u32(scale.bucket(time)))
    position = starts.load_le16(at)
    starts.store_le16(at, position + 1)
    items[position] = Item { time, pick: run.pick(index) }
  }
}

// Sorts items that are nearly in order, and keeps ties as they are. Returns false if it gave up.
fn straighten(edit items: [Item]) -> Bool {
  var steps_left = max_steps_per_row * items.size, latest = Int.min_value()
  for index in 0..items.size {
    if items[index].time >= latest {
      latest = items[index].time
      continue
    }

    item = items[index]
    var at = index
    while at > 0 and items[at - 1].time > item.time {
      items[at] = items[at - 1]
      at -= 1
    }

    items[at] = item
    steps_left -= index - at
    if steps_left < 0 { return false }
  }

  true
}

// What it takes to order rows that have the same time. The openers are in order of their threads.
data Ties { view: read View, openers: [Opener] }

fn Ties.thread(self, item: Item) -> Size { @view.origin(item.pick).thread }

// The items are sorted by time, and then by thread and line.
fn Ties.settle(self, edit items: [Item]) {
  var from = 1
  while from < items.size {
    if items[from].time != items[from - 1].time {
      from += 1
      continue
    }

    var to = from + 1
    while items.get(to)?.time == items[from].time { to += 1 }
    @interleave(edit items[from - 1..to])
    from = to + 1
  }
}

// A coarse clock gives a run of a log's events the same time, and they're taken to be spread evenly
// over its tick.
fn Ties.interleave(self, edit items: [Item]) {
  if @thread(items[0]) == @thread(items[items.size - 1]) { return }
  if items.size == 2 and @openers.is_empty() { return }
  var spread = List<(F32, Pick)>()
  spread.reserve(items.size)
  for run in items.chunks_by(item => @thread(item)) {
    thread = @thread(run[0])
    opener = @openers.get(@openers.partition_point(other => other.thread < thread))
    skipped = Int(opener is some(own) and own.thread == thread and own.time == run[0].time)
    var fraction = F32(0)
    for index, Item { pick, .. } in run {
      if not @view.calls[pick.call].is_gap() {
        fraction = (F32(index + skipped) + 0.5) / F32(run.size + skipped)
      }

      spread.push((fraction, pick))
    }
  }

  spread.sort_with((a, b) => a.0 < b.0)
  for index, (_, pick) in spread { items[index].pick = pick }
}
