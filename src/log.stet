// One thread's log, of which only the next few events are in memory.
//
// They stay in the pieces that they were parsed into, so to read or drop them only moves a bound.
import ./batch { Call, Row }
import ./event { BadLine, Time }
import ./history { Source }
import ./piece { Piece, unstamped }

pub data Unreadable { source: Source, problem: BadLine }

// A piece, whose rows from `from` to `to` have been read and not dropped. Their times are the
// latest so far in the log, so that these never go back.
pub type Part {
  piece: Piece,
  pub readonly lines_before: Size,
  from: Int = 0,
  to: Int = 0,
  breaks_read: Int = 0,
}

pub fn Part.rows(self) -> [Row] { @piece.rows[@from..@to] }

pub fn Part.calls(self) -> [Call] { @piece.calls[..] }

// The indexes in `rows` of the gaps.
pub fn Part.gaps(self) -> List<Int> {
  @piece.breaks.filter_map(at => {
    is_in_view = @from <= at < @to and @piece.calls[@piece.rows[at].call].is_gap()
    if is_in_view { some(at - @from) } else { none }
  })
}

pub type Log {
  thread: Size,
  last_stamp: Time = 0,
  previous_latest: Time = 0,
  pub readonly latest: Time = 0,

  // Only the last part may have no rows, or more that are still to be read.
  pub readonly parts: List<Part> = [],
  pub readonly size: Size = 0,  // How many rows they have.
  pub readonly is_ended: Bool = false,
}

pub fn Log.new(thread: Size) -> Log { Log { thread } }

pub fn Log.first_time(self) -> Int? { (try @parts.first()).rows().first()?.time }

pub fn Log.first_line(self) -> Size? {
  part = try @parts.first()
  part.lines_before + (try part.rows().first()).line
}

// How many rows are no later than a time.
pub fn Log.count_until(self, time: i128) -> Size {
  var count = 0
  for part in @parts {
    rows = part.rows()
    if rows.last() is not some(last) or last.time > time {
      return count + rows.partition_point(row => row.time <= time)
    }

    count += rows.size
  }

  count
}

// Reads `count` more allocations and frees, with the gaps before them, or as many as are left.
// `next_piece` returns none at the end of the log.
pub fn Log.read<E>(edit self, count: Int, next_piece: fn() -> Piece? fails E) {
  var left = count
  while left > 0 and not @is_ended {
    if @parts.last() is some(part) and part.to < part.piece.rows.size {
      left -= @read_rows(left)
      continue
    }

    lines_before = if @parts.last() is some(part) {
      part.lines_before + part.piece.line_count
    } else {
      0
    }

    if @parts.last()?.piece.problem is some(problem) { fail @unreadable(lines_before, problem) }
    if next_piece() is some(piece) {
      @start(Part { piece, lines_before })
    } else {
      @is_ended = true
    }
  }
}

fn Log.start(edit self, take part: Part) {
  if @parts.last()?.rows().is_empty() == true { _ = @parts.pop() }
  if edit @parts.last() is some(last) { join_gaps(edit last, edit part) }
  @parts.push(part)
}

// Gaps with no event between them cover the same time, so they become one.
fn join_gaps(edit above: Part, edit below: Part) {
  row = below.piece.rows.first() else return
  edit gap = above.piece.calls[above.piece.rows[above.to - 1].call]
  if row.time != unstamped or not gap.is_gap() { return }
  var total: Size? = none
  if gap.lost() is some(first) and below.piece.calls[row.call].lost() is some(second) {
    source = Source { thread: row.thread, line: below.lines_before + row.line }
    total = Size.of(first + second) else fail Unreadable { source, problem: :bad_count }
  }

  gap = Call.of(:gap(total))
  (below.from, below.to, below.breaks_read) = (1, 1, 1)
}

// Reads at least one row of the last part. Returns how many allocations and frees it read.
fn Log.read_rows(edit self, most: Int) -> Int {
  edit part = @parts[@parts.size - 1]
  if part.piece.breaks.get(part.breaks_read) == part.to { part.breaks_read += 1 }
  stamp = part.piece.rows[part.to].time
  if stamp < @latest { return @read_late_row(stamp) }

  // Up to the next break, the stamps only rise.
  count = min((part.piece.breaks.get(part.breaks_read) else part.piece.rows.size) - part.to, most)
  part.to += count
  @size += count
  @previous_latest = if count > 1 { part.piece.rows[part.to - 2].time } else { @latest }
  @latest = part.piece.rows[part.to - 1].time
  @last_stamp = @latest
  count
}

// Reads a gap, or an event that's stamped before the latest.
fn Log.read_late_row(edit self, stamp: Int) -> Int {
  is_backdated = stamp != unstamped and stamp < @last_stamp
  if is_backdated { @undo_spike(stamp) }
  edit part = @parts[@parts.size - 1]
  edit row = part.piece.rows[part.to]
  row.time = @latest
  part.to += 1
  @size += 1
  if stamp == unstamped { return 0 }
  (@previous_latest, @last_stamp) = (@latest, stamp)
  if is_backdated {
    part.piece.calls.push(Call { ..part.piece.calls[row.call], is_backdated })
    row.call = u32(part.piece.calls.size - 1)
  }

  1
}

// One stamp far in the future would otherwise hold back the whole rest of its log. If the next
// stamp carries on from the one before it, the odd one gets the next one's time.
fn Log.undo_spike(edit self, next_stamp: Time) {
  step = next_stamp - @previous_latest
  if step < 0 or (@latest - next_stamp) / 4 <= step { return }
  @latest = next_stamp
  for edit part in reverse @parts {
    for edit earlier in reverse part.piece.rows[part.from..part.to] {
      if earlier.time <= next_stamp { return }
      earlier.time = next_stamp
    }
  }
}

fn Log.unreadable(self, line: Size, problem: BadLine) -> Unreadable {
  Unreadable { source: Source { thread: @thread, line }, problem }
}

// Drops the rows up to and including a line.
pub fn Log.drop_through(edit self, line: Size) {
  var emptied = 0
  for edit part in @parts {
    count = part.rows().partition_point(row => part.lines_before + row.line <= line)
    part.from += count
    @size -= count
    if part.from < part.to { break }
    emptied += 1
  }

  @parts.remove_range(0, min(emptied, @parts.size - 1))
}
