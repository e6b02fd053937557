// The part of the logs that's in memory, and its order by the corrected clocks.
import ./event { max_time }
import ./gapless { may_hang_on_ties }
import ./log { Log, Unreadable }
import ./merge { merge }
import ./piece { Piece }
import ./view { Excerpt, View }

// What to add to a log's times to get the first log's.
pub type Offset = Int where -max_time <= it <= max_time

// A gap that has been dropped. `end` is how many entries had been dropped when it closed.
pub data PastGap { thread: Size, lost: Size?, end: Int? = none }

pub type Window {
  size: Size,
  pub readonly logs: List<Log>,
  pub offsets: List<Offset>,
  dropped: Int = 0,
  pub readonly past_gaps: List<PastGap> = [],  // Those in which an event can still be invented.
}

pub fn Window.new(thread_count: Size, size: Size) -> Window {
  Window {
    size,
    logs: List.filled_by(thread_count, Log.new),
    offsets: List.filled(thread_count, 0),
  }
}

// Half of the window is shared out equally, so that every log is in view however wrong its clock
// is. The rest goes to whichever log is furthest behind.
pub fn share_of(size: Size, thread_count: Size) -> Size { max(size / (2 * thread_count), 1) }

pub fn Window.row_count(self) -> Size { @logs.sum(log => log.size) }

// `next_piece` is given a thread, and how many more of its events the window is sure to read.
pub fn Window.fill<E>(edit self, next_piece: fn(Size, Int) -> Piece? fails E) {
  share = share_of(@size, @logs.size)
  is_first = @dropped == 0 and @row_count() == 0
  var events = 0
  for thread, edit log in @logs {
    // Two, since the first may be a gap.
    events += log.read(max(share, 2) - log.size, wanted => next_piece(thread, wanted))
  }

  var count = @row_count()
  while count < @size and @furthest_behind() is some(thread) {
    edit log = @logs[thread]
    count -= log.size
    events += log.read(share.ceil_div(8), wanted => next_piece(thread, wanted))
    count += log.size
  }

  if is_first and not @has_read_everything() { @take_in_the_rest(@size - events, next_piece) }
}

// Logs that have no more events than the window can still overflow it, by their gaps or by a read
// that would only find their ends. Ties are best settled with all of the logs in view, so this
// looks ahead for up to `room` more events. Any other logs are left as they were.
fn Window.take_in_the_rest<E>(edit self, room: Int, next_piece: fn(Size, Int) -> Piece? fails E) {
  var whole = copy self, left = room
  while left >= 0 and whole.furthest_behind() is some(thread) {
    count = min(left + 1, share_of(@size, @logs.size).ceil_div(8))
    left -= whole.logs[thread].read(count, wanted => {
      piece = try next_piece(thread, wanted)
      @logs[thread].put_back(piece)
      piece
    }) catch Unreadable(_) {
      return
    }
  }

  if left < 0 { return }
  var view = View {}
  whole.show(edit view)
  if may_hang_on_ties(view) { self = whole }
}

fn Window.furthest_behind(self) -> Size? {
  var found: Size? = none, least = (0, 0)
  for thread, log in @logs {
    if log.is_ended { continue }
    key = (log.latest + @offsets[thread], log.size)
    if found is none or key < least { (found, least) = (thread, key) }
  }

  found
}

// The corrected time up to which a log has been read.
pub fn Window.reach(self, thread: Size) -> Int {
  if @logs[thread].is_ended { Int.max_value() } else { @logs[thread].latest + @offsets[thread] }
}

// The corrected time up to which every log has been read.
pub fn Window.horizon(self) -> Int {
  if @furthest_behind() is some(thread) { @reach(thread) } else { Int.max_value() }
}

pub fn Window.has_read_everything(self) -> Bool { @logs.all(log => log.is_ended) }

// Fills a view with the events up to the horizon, in order of their corrected times.
pub fn Window.show(self, edit view: View) {
  merge(@logs, @offsets.map(offset => Int(offset)), @horizon(), edit view)
}

// Drops rows that came from a view. They have to be the first of each of their logs.
pub fn Window.drop(edit self, excerpt: Excerpt) {
  origins = excerpt.view.origins[..]
  numbers =
    origins.sorted_indexes((a, b) => a.serial < b.serial).filter(number => excerpt.ends[number] > 0)
  for own in numbers.chunks_by(number => origins[number].thread) {
    @logs[origins[own[0]].thread].drop_until(own.map(number => excerpt.ends[number]))
  }

  @remember_gaps(excerpt)
}

fn Window.remember_gaps(edit self, excerpt: Excerpt) {
  var open = List<Int?>.filled(@logs.size, none)
  for index, gap in @past_gaps {
    if gap.end is none { open[gap.thread] = index }
  }

  for id in excerpt.gap_ids {
    (thread, call) = (excerpt.view.thread(id), excerpt.view.call(id))
    if open[thread].take() is some(index) { @past_gaps[index].end = @dropped + id + 1 }
    if call.opens_gap() {
      open[thread] = @past_gaps.size
      @past_gaps.push(PastGap { thread, lost: call.lost() })
    }
  }

  @dropped += excerpt.view.size()
  oldest = @dropped - @size
  @past_gaps.retain(gap => gap.end is not some(end) or end > oldest)
}
