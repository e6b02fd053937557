// The part of the logs that's in memory, and its order by the corrected clocks.
import /src/event { max_time }
import /src/history { Entry, Source }
import ./log { Event, Log, Unreadable }

// What to add to a log's times to get the first log's.
pub type Offset = Int where -max_time <= it <= max_time

// A gap that has been dropped. `end` is how many entries had been dropped when it closed.
pub data PastGap { thread: Size, lost: Size?, end: Int? = none }

pub type Window {
  size: Size,
  pub readonly logs: List<Log>,
  pub offsets: List<Offset>,
  dropped: Int = 0,
  pub readonly past_gaps: List<PastGap> = [],  // Those in which an event can still be invented.
}

pub fn Window.new(thread_count: Size, size: Size) -> Window {
  Window {
    size,
    logs: List.filled_by(thread_count, Log.new),
    offsets: List.filled(thread_count, 0),
  }
}

// Half of the window is shared out equally, so that every log is in view however wrong its clock
// is. The rest goes to whichever log is furthest behind.
pub fn Window.fill<E>(edit self, next_chunk: fn(Size) -> List<u8>? fails E) {
  if @dropped == 0 and @logs.all(log => log.events.is_empty()) { @take_in_whole(next_chunk) }
  share = max(@size / (2 * @logs.size), 1)
  for thread, edit log in @logs {
    // Two, since the first may be a gap.
    log.read(max(share, 2) - log.events.size, () => next_chunk(thread))
  }

  while @logs.sum(log => log.events.size) < @size and @furthest_behind() is some(thread) {
    @logs[thread].read(share.ceil_div(8), () => next_chunk(thread))
  }
}

// Logs that have no more events than the window are read to their ends, if two threads' stamps tie,
// and each address has one block or none after every tick.
fn Window.take_in_whole<E>(edit self, next_chunk: fn(Size) -> List<u8>? fails E) {
  var whole = Window.new(@logs.size, @size)
  for thread, edit log in whole.logs {
    log.read(@size + 1, () => {
      chunk = try next_chunk(thread)
      @logs[thread].put_back.extend(chunk)
      chunk
    }) catch Unreadable(_) {
      return
    }
  }

  events = whole.merged().filter(entry => entry.action is not :gap(_))
  if events.size > @size or not whole.has_read_everything() { return }
  var blocks = Map<u64, Int>(), has_tie = false
  for tick in events.chunks_by(entry => entry.time) {
    has_tie = has_tie or tick.any(entry => entry.source.thread != tick[0].source.thread)
    changes = tick.filter_map(entry => match entry.action {
      :alloc(block) => some((block.address, 1))
      :free(address) => some((address, -1))
      :gap(_) => none
    })

    for (address, change) in changes { blocks.get_or_insert(address, 0) += change }
    if changes.any(((address, _)) => blocks[address] is not 0..=1) { return }
  }

  if has_tie { self = whole }
}

fn Window.furthest_behind(self) -> Size? {
  var found: Size? = none
  for thread, log in @logs {
    if log.is_ended { continue }
    if found is not some(other)
        or (@reach(thread), log.events.size) < (@reach(other), @logs[other].events.size) {
      found = thread
    }
  }

  found
}

// The corrected time up to which a log has been read.
pub fn Window.reach(self, thread: Size) -> Int {
  if @logs[thread].is_ended { Int.max_value() } else { @logs[thread].latest + @offsets[thread] }
}

// The corrected time up to which every log has been read.
pub fn Window.horizon(self) -> Int {
  if @furthest_behind() is some(thread) { @reach(thread) } else { Int.max_value() }
}

pub fn Window.has_read_everything(self) -> Bool { @logs.all(log => log.is_ended) }

// A log's next event, as it waits its turn. A coarse clock gives a run of events the same time, and
// they're taken to be spread evenly over its tick, so `fraction` is how far into its run this one
// is.
data Head { time: Int, fraction: F32, thread: Size, index: Size, run_start: Size, run_end: Size }

fn is_before(a: Head, b: Head) -> Bool {
  if a.time != b.time { return a.time < b.time }
  a.fraction < b.fraction or (a.fraction == b.fraction and a.thread < b.thread)
}

// Returns the head that comes after `previous` in a log, or its first.
fn Window.head(self, thread: Size, previous: Head?) -> Head? {
  events = @logs[thread].events[..]
  index = if previous is some(head) { head.index + 1 } else { 0 }
  event = try events.get(index)
  var run_start = previous?.run_start else 0, run_end = previous?.run_end else 0
  if index == run_end {
    run_start = index
    while events.get(run_end)?.time == event.time { run_end += 1 }
  }

  // A gap opens as soon as it can: right after the event before it, or at the very start.
  time = if event.action is :gap(_) { Int.min_value() } else { event.time + @offsets[thread] }
  fraction = (F32(index - run_start) + 0.5) / F32(run_end - run_start)
  Head { time, fraction, thread, index, run_start, run_end }
}

// Returns the events up to the horizon, in order of their corrected times.
pub fn Window.merged(self) -> List<Entry> {
  horizon = @horizon()
  var heads = Heap<Head>(), entries = List<Entry>()
  entries.reserve(@logs.sum(log => log.events.size))
  for thread in 0..@logs.size {
    if @head(thread, none) is some(head) { heads.push(head, is_before) }
  }

  while heads.peek() is some(first) and first.time <= horizon {
    Head { time, thread, index, .. } = first
    Event { line, action, dating, .. } = @logs[thread].events[index]
    source = Source { thread, line }
    entries.push(Entry { time, source, action, status: :recorded, dating })
    if @head(thread, first) is some(next) {
      heads.replace_first(next, is_before)
    } else {
      heads.pop(is_before)
    }
  }

  entries
}

pub fn Window.without_gaps(self) -> Window {
  Window { size: @size, logs: @logs.map(log => log.without_gaps()), offsets: @offsets }
}

// Drops entries that came from `merged`. They have to be the first of each of their logs.
pub fn Window.drop(edit self, entries: [Entry]) {
  var counts = List.filled(@logs.size, 0)
  for entry in entries { counts[entry.source.thread] += 1 }
  for thread, edit log in @logs { log.drop_first(counts[thread]) }
  @remember_gaps(entries)
}

fn Window.remember_gaps(edit self, entries: [Entry]) {
  var open = List<Int?>.filled(@logs.size, none)
  for index, gap in @past_gaps {
    if gap.end is none { open[gap.thread] = index }
  }

  for Entry { source: Source { thread, .. }, action, .. } in entries {
    @dropped += 1
    if open[thread].take() is some(index) { @past_gaps[index].end = @dropped }
    if action is :gap(lost) and lost != 0 {
      open[thread] = @past_gaps.size
      @past_gaps.push(PastGap { thread, lost })
    }
  }

  oldest = @dropped - @size
  @past_gaps.retain(gap => gap.end is not some(end) or end > oldest)
}
