// The part of the logs that's in memory, and its order by the corrected clocks.
import hint
import ./batch { Call, Row }
import ./event { max_time }
import ./log { Log }
import ./merge { View, gap_time }
import ./piece { Piece }

// What to add to a log's times to get the first log's.
pub type Offset = Int where -max_time <= it <= max_time

// A gap that has been dropped. `end` is how many entries had been dropped when it closed.
pub data PastGap { thread: Size, lost: Size?, end: Int? = none }

pub type Window {
  size: Size,
  pub readonly logs: List<Log>,
  pub offsets: List<Offset>,
  dropped: Int = 0,
  pub readonly past_gaps: List<PastGap> = [],  // Those in which an event can still be invented.
}

pub fn Window.new(thread_count: Size, size: Size) -> Window {
  Window {
    size,
    logs: List.filled_by(thread_count, Log.new),
    offsets: List.filled(thread_count, 0),
  }
}

// Half of the window is shared out equally, so that every log is in view however wrong its clock
// is. The rest goes to whichever log is furthest behind.
pub fn share_of(size: Size, thread_count: Size) -> Size { max(size / (2 * thread_count), 1) }

pub fn Window.row_count(self) -> Size { @logs.sum(log => log.size) }

pub fn Window.fill<E>(edit self, next_piece: fn(Size) -> Piece? fails E) {
  share = share_of(@size, @logs.size)
  for thread, edit log in @logs {
    // Two, since the first may be a gap.
    log.read(max(share, 2) - log.size, () => next_piece(thread))
  }

  var count = @row_count()
  while count < @size and @furthest_behind() is some(thread) {
    edit log = @logs[thread]
    count -= log.size
    log.read(share.ceil_div(8), () => next_piece(thread))
    count += log.size
  }
}

fn Window.furthest_behind(self) -> Size? {
  var found: Size? = none, least = (0, 0)
  for thread, log in @logs {
    if log.is_ended { continue }
    key = (log.latest + @offsets[thread], log.size)
    if found is none or key < least { (found, least) = (thread, key) }
  }

  found
}

// The corrected time up to which a log has been read.
pub fn Window.reach(self, thread: Size) -> Int {
  if @logs[thread].is_ended { Int.max_value() } else { @logs[thread].latest + @offsets[thread] }
}

// The corrected time up to which every log has been read.
pub fn Window.horizon(self) -> Int {
  if @furthest_behind() is some(thread) { @reach(thread) } else { Int.max_value() }
}

pub fn Window.has_read_everything(self) -> Bool { @logs.all(log => log.is_ended) }

// Fills a view with the events up to the horizon, in order of their corrected times.
pub fn Window.show(self, edit view: View) {
  view.merge(@logs, @offsets.map(offset => Int(offset)), @horizon())
}

// Drops rows that came from a view. They have to be the first of each of their logs.
pub fn Window.drop(edit self, rows: [Row], calls: [Call]) {
  var open = List<Int?>.filled(@logs.size, none), is_open = List.filled(@logs.size, false)
  for index, gap in @past_gaps {
    if gap.end is none { (open[gap.thread], is_open[gap.thread]) = (index, true) }
  }

  var last_lines = List<Size>.filled(@logs.size, 0), at = 0
  loop {
    at += note_lines(rows[at..], is_open, edit last_lines)
    Row { thread, call, .. } = rows.get(at) else break
    at += 1
    if open[thread].take() is some(index) { @past_gaps[index].end = @dropped + at }
    is_open[thread] = calls[call].opens_gap()
    if is_open[thread] {
      open[thread] = @past_gaps.size
      @past_gaps.push(PastGap { thread, lost: calls[call].lost() })
    }
  }

  for thread, line in last_lines {
    if line > 0 { @logs[thread].drop_through(line) }
  }

  @dropped += rows.size
  oldest = @dropped - @size
  @past_gaps.retain(gap => gap.end is not some(end) or end > oldest)
}

// Notes each thread's last line, up to the first row that is a gap or ends one. Returns its index.
fn note_lines(rows: [Row], is_in_gap: [Bool], edit last_lines: [Size]) -> Int {
  require is_in_gap.size == last_lines.size

  hint.no_inline()
  for index, row in rows {
    last_lines[row.thread] = row.line
    if row.time == gap_time or is_in_gap[row.thread] { return index }
  }

  rows.size
}
