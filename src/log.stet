// One thread's log, of which only the next few events are in memory.
//
// They stay in the pieces that they were parsed into, so to read or drop them only moves a bound.
import ./batch { Call }
import ./event { BadLine, Time }
import ./history { Dating, Source }
import ./piece { Piece, Tag }

pub data Unreadable { source: Source, problem: BadLine }

// A piece, whose rows from `from` to `to` have been read and not dropped. Their times are the
// latest so far in the log, so that these never go back.
pub type Part {
  pub readonly piece: Piece,
  pub readonly lines_before: Size,
  pub readonly from: Int = 0,
  pub readonly to: Int = 0,
  breaks_read: Int = 0,

  // These repeat the ends of `times`, which are often asked for and seldom in the cache.
  pub readonly first_time: Int = 0,
  pub readonly last_time: Int = 0,
}

pub fn Part.is_empty(self) -> Bool { @from == @to }

pub fn Part.times(self) -> [Int] { @piece.rows.times[@from..@to] }

pub fn Part.tags(self) -> [Tag] { @piece.rows.tags[@from..@to] }

// The rows that are gaps, by their indexes in the piece.
pub fn Part.gaps(self) -> List<Int> {
  @piece.breaks.filter(at => @from <= at < @to and @piece.call_at(at).is_gap())
}

fn Part.note_ends(edit self) {
  if not @is_empty() {
    (@first_time, @last_time) = (@times()[0], @piece.rows.times[@to - 1])
  }
}

// This is the only way to change a time, so no event's changes without a mark. Changing a row
// that's shared copies them all.
fn Part.restamp(edit self, at: Int, time: Int, dating: Dating) {
  if @piece.rows.times[at] != time {
    @piece.rows.edit_value(rows => { rows.times[at] = time })
  }

  if @piece.call_at(at).is_gap() { return }
  twin = u16(@piece.calls.size)
  @piece.calls.push(Call { ..@piece.call_at(at), dating })
  @piece.rows.edit_value(rows => { rows.tags[at].call = twin })
}

pub type Log {
  thread: Size,
  previous_latest: Time = 0,
  pub readonly latest: Time = 0,
  unread: Deque<Piece> = Deque(),  // These were put back.

  // Only the last part may have no rows, or more that are still to be read.
  pub readonly parts: List<Part> = [],
  pub readonly size: Size = 0,  // How many rows they have.
  pub readonly is_ended: Bool = false,
  pub readonly last_dropped: Int? = none,  // That row's time.
  pub readonly spikes_undone: Int = 0,     // Nothing else changes a row that has been read.
}

pub fn Log.new(thread: Size) -> Log { Log { thread } }

pub fn Log.first_time(self) -> Int? {
  if @size == 0 { none } else { @parts[0].first_time }
}

pub fn Log.first_line(self) -> Size? {
  if @size == 0 { none } else { @parts[0].lines_before + @parts[0].tags()[0].line }
}

// How many rows are no later than a time.
pub fn Log.count_until(self, time: i128) -> Size {
  var count = 0
  for part in @parts {
    if part.is_empty() or part.first_time > time { break }
    if part.last_time > time {
      return count + part.times().partition_point(own => own <= time)
    }

    count += part.to - part.from
  }

  count
}

// Reads `count` more allocations and frees, with the gaps before them, or as many as are left,
// and returns how many that was. `next_piece` is told how many are still wanted, and returns none
// at the end of the log.
pub fn Log.read<E>(edit self, count: Int, next_piece: fn(Int) -> Piece? fails E) -> Int {
  var left = count
  while left > 0 and not @is_ended {
    var lines_before = 0
    if @parts.last() is some(part) {
      if part.to < part.piece.size() {
        left -= @read_rows(left)
        continue
      }

      lines_before = part.lines_before + part.piece.line_count
      if part.piece.problem is some(problem) { fail @unreadable(lines_before, problem) }
    }

    if (@unread.pop_front() else next_piece(left)) is some(piece) {
      @start(Part { piece, lines_before })
    } else {
      @is_ended = true
    }
  }

  count - left
}

// Gaps with no event between them cover the same time, so they become one.
fn Log.start(edit self, take part: Part) {
  if @parts.last()?.is_empty() == true { _ = @parts.pop() }
  if part.piece.size() > 0
      and part.piece.call_at(0).is_gap()
      and @parts.last() is some(last)
      and last.piece.call_at(last.to - 1).is_gap() {
    both = joined(last.piece.call_at(last.to - 1), part.piece.call_at(0))
      else fail @unreadable(part.lines_before + part.piece.rows.tags[0].line, :bad_count)
    edit above = @parts[@parts.size - 1]
    above.piece.call_at(above.to - 1) = both
    (part.from, part.to, part.breaks_read) = (1, 1, 1)
  }

  @parts.push(part)
}

// This is none if the sum of the gaps' counts is too large.
fn joined(above: Call, below: Call) -> Call? {
  (some(first), some(second)) = (above.lost(), below.lost()) else return Call.of(:gap(none))
  Call.of(:gap(try Size.of(first + second)))
}

// Keeps a piece that was fetched early, for `read`. One with no event joins the one before, so that
// a long run of comments or gaps takes no memory. The last stays apart, as it may have a bad line.
pub fn Log.put_back(edit self, take piece: Piece) {
  if @unread.pop_back() is some(below) {
    is_absorbed = edit @unread.last() is some(above) and absorb(edit above, below)
    if not is_absorbed { @unread.push_back(below) }
  }

  @unread.push_back(piece)
}

fn absorb(edit above: Piece, below: Piece) -> Bool {
  if below.size() > 0 {
    if above.size() == 0 or below.size() > 1 { return false }
    edit last = above.call_at(above.size() - 1)
    if not last.is_gap() or not below.call_at(0).is_gap() { return false }
    last = joined(last, below.call_at(0)) else return false
  }

  above.line_count += below.line_count
  true
}

// Reads at least one row of the last part. Returns how many allocations and frees it read.
fn Log.read_rows(edit self, most: Int) -> Int {
  edit part = @parts[@parts.size - 1]
  is_break = part.piece.breaks.get(part.breaks_read) == part.to
  part.breaks_read += Int(is_break)
  times = part.piece.rows.times[..]
  if is_break and part.piece.call_at(part.to).is_gap() { return @read_late_row(none) }
  if times[part.to] < @latest { return @read_late_row(times[part.to]) }

  // Up to the next break, the stamps only rise.
  count = min((part.piece.breaks.get(part.breaks_read) else times.size) - part.to, most)
  if part.is_empty() { part.first_time = times[part.to] }
  part.to += count
  @size += count
  @previous_latest = if count > 1 { times[part.to - 2] } else { @latest }
  @latest = times[part.to - 1]
  part.last_time = @latest
  count
}

// Reads a gap, which has no stamp, or an event that's stamped before the latest.
fn Log.read_late_row(edit self, stamp: Time?) -> Int {
  if stamp is some(time) { @undo_spike(time) }
  edit part = @parts[@parts.size - 1]
  at = part.to
  part.restamp(at, @latest, :backdated)
  part.to += 1
  part.note_ends()
  @size += 1
  if stamp is none { return 0 }
  @previous_latest = @latest
  1
}

// One stamp far in the future would otherwise hold back the whole rest of its log. If the next
// stamp carries on from the one before it, the odd one gets the next one's time.
fn Log.undo_spike(edit self, next_stamp: Time) {
  step = next_stamp - @previous_latest
  if step < 0 or (@latest - next_stamp) / 4 <= step { return }
  @latest = next_stamp
  @spikes_undone += 1
  for edit part in reverse @parts {
    var at = part.to
    while at > part.from and part.piece.rows.times[at - 1] > next_stamp {
      at -= 1
      part.restamp(at, next_stamp, :postdated)
    }

    part.note_ends()
    if at > part.from { return }
  }
}

fn Log.unreadable(self, line: Size, problem: BadLine) -> Unreadable {
  Unreadable { source: Source { thread: @thread, line }, problem }
}

// Drops the first few parts' rows, each up to an index in its piece. There may be a part for each
// line, so they're removed all at once.
pub fn Log.drop_until(edit self, ends: [u16]) {
  for number, end in ends {
    edit part = @parts[number]
    @last_dropped = part.piece.rows.times[end - 1]
    @size -= end - replace(edit part.from, end)
    part.note_ends()
  }

  @parts.remove_range(0, @parts[..@parts.size - 1].partition_point(part => part.is_empty()))
}
