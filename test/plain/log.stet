// One thread's log, of which only the next few events are in memory.
import streams
import system
import /src/event { Action, BadLine, Time }
import /src/history { Dating, Source }

pub data Event {
  time: Time,  // The latest time so far in its log, so that these never go back.
  line: Size,
  action: Action,
  dating: Dating = :in_order,
}

pub data Unreadable { source: Source, problem: BadLine }

pub type Log {
  thread: Size,
  lines: streams.LineReader,
  previous_latest: Time = 0,
  pub readonly latest: Time = 0,
  pub readonly events: List<Event> = [],
  pub readonly is_ended: Bool = false,
}

pub fn Log.new(thread: Size) -> Log {
  Log { thread, lines: streams.LineReader.new(system.no_limit) }
}

// Reads `count` more allocations and frees, with the gaps before them, or as many as are left.
// `next_chunk` returns the log's next bytes, or none at its end.
pub fn Log.read<E>(edit self, count: Int, next_chunk: fn() -> List<u8>? fails E) {
  var left = count
  while left > 0 and not @is_ended {
    has_line = @lines.next(next_chunk) catch streams.LineTooLong(_) { panic("lines have no limit") }
    if has_line { left -= @add_line() } else { @is_ended = true }
  }
}

// Returns how many allocations and frees the line had.
fn Log.add_line(edit self) -> Int {
  line = event.parse(@lines.line()) catch problem { fail @unreadable(problem) }
  match line {
    :blank => return 0
    :gap(lost) => {
      @add_gap(lost)
      return 0
    }
    :event(stamp, action) => {
      dating = if stamp < @latest { Dating.backdated } else { Dating.in_order }
      if dating is :backdated { @undo_spike(stamp) }
      @previous_latest = replace(edit @latest, max(@latest, stamp))
      @events.push(Event { time: @latest, line: @lines.number, action, dating })
    }
  }

  1
}

// One stamp far in the future would otherwise hold back the whole rest of its log. If the next
// stamp carries on from the one before it, the odd one gets the next one's time.
fn Log.undo_spike(edit self, next_stamp: Time) {
  step = next_stamp - @previous_latest
  if step < 0 or (@latest - next_stamp) / 4 <= step { return }
  for edit earlier in reverse @events {
    if earlier.time <= next_stamp { break }
    earlier.time = next_stamp
    if earlier.action is not :gap(_) { earlier.dating = :postdated }
  }

  @latest = next_stamp
}

// Gaps with no event between them cover the same time, so they become one.
fn Log.add_gap(edit self, lost: Size?) {
  if @events.last()?.action is not some(:gap(lost_before)) {
    @events.push(Event { time: @latest, line: @lines.number, action: :gap(lost) })
    return
  }

  var total: Size? = none
  if lost_before is some(first) and lost is some(second) {
    total = Size.of(first + second) else fail @unreadable(:bad_count)
  }

  @events[@events.size - 1].action = :gap(total)
}

fn Log.unreadable(self, problem: BadLine) -> Unreadable {
  Unreadable { source: Source { thread: @thread, line: @lines.number }, problem }
}

pub fn Log.drop_first(edit self, count: Size) { @events.remove_range(0, count) }
