// One thread's log, of which only the next few events are in memory.
import streams
import system
import /src/event { Action, BadLine, Time }
import /src/history { Dating, Source }

pub data Event {
  time: Time,  // The latest time so far in its log, so that these never go back.
  line: Size,
  action: Action,
  dating: Dating = :in_order,
}

pub data Unreadable { source: Source, problem: BadLine }

// A last line that has no line break.
pub data Unfinished { source: Source, is_used: Bool }

pub type Log {
  thread: Size,
  lines: streams.LineReader,
  pub put_back: List<u8> = [],  // These bytes come before any that are still to be fetched.
  previous_latest: Time = 0,
  pub readonly latest: Time = 0,
  pub readonly events: List<Event> = [],
  pub readonly is_ended: Bool = false,
  pub readonly unfinished: Unfinished? = none,
}

pub fn Log.new(thread: Size) -> Log {
  Log { thread, lines: streams.LineReader.new(system.no_limit) }
}

// Reads `count` more allocations and frees, with the gaps before them, or as many as are left.
// `next_chunk` returns the log's next bytes, or none at its end.
pub fn Log.read<E>(edit self, count: Int, next_chunk: fn() -> List<u8>? fails E) {
  var left = count
  while left > 0 and not @is_ended {
    has_line = @lines.next(() => if @put_back.is_empty() {
      next_chunk()
    } else {
      @put_back.take()
    }) catch streams.LineTooLong(_) {
      panic("lines have no limit")
    }

    if has_line { left -= @add_line() } else { @is_ended = true }
  }
}

// Returns how many allocations and frees the line had.
fn Log.add_line(edit self) -> Int {
  has_break = @lines.line_with_ending().last() == '\n'
  source = Source { thread: @thread, line: @lines.number }
  line = event.parse(@lines.line()) catch problem {
    if has_break or not is_beginning(@lines.line_with_ending()) { fail @unreadable(problem) }
    @unfinished = Unfinished { source, is_used: false }
    return 0
  }

  if not has_break and line is not :blank { @unfinished = Unfinished { source, is_used: true } }
  match line {
    :blank => return 0
    :gap(lost) => {
      @add_gap(lost)
      return 0
    }
    :event(stamp, action) => {
      dating = if stamp < @latest { Dating.backdated } else { Dating.in_order }
      if dating is :backdated { @undo_spike(stamp) }
      @previous_latest = replace(edit @latest, max(@latest, stamp))
      @events.push(Event { time: @latest, line: @lines.number, action, dating })
    }
  }

  1
}

// Whether a line that can't be read is the beginning of one that could. Its last word may still
// grow, unless a blank follows it.
fn is_beginning(line: [u8]) -> Bool {
  text = line.utf8_lossy()
  words = text.split_in(blanks).filter(word => not word.is_empty())
  can_grow = line.last() is some(last) and not blanks.has(last)
  if words.size == 1 and can_grow and "gap".starts_with(words[0]) { return true }
  for verb in ["alloc", "free"] {
    places = if verb == "alloc" { 4 } else { 3 }
    var fits = words.size < places or (words.size == places and words[places - 1] == "0x")
    for at, word in words {
      is_growing = can_grow and at == words.size - 1
      fits = fits and match at {
        0 => word.bytes.parse_digits(10) is some(time) and time <= event.max_time
        1 => word == verb or (is_growing and verb.starts_with(word))
        else => is_number(word) or (is_growing and word == "0x")
      }
    }

    if fits { return true }
  }

  false
}

const blanks = ascii_set(" \t\r")

fn is_number(word: Str) -> Bool {
  hex = word.strip_prefix("0x") else return word.to_u64() is not none
  hex.bytes.parse_digits_u64(16) is not none
}

// One stamp far in the future would otherwise hold back the whole rest of its log. If the next
// stamp carries on from the one before it, the odd one gets the next one's time.
fn Log.undo_spike(edit self, next_stamp: Time) {
  step = next_stamp - @previous_latest
  if step < 0 or (@latest - next_stamp) / 4 <= step { return }
  for edit earlier in reverse @events {
    if earlier.time <= next_stamp { break }
    earlier.time = next_stamp
    if earlier.action is not :gap(_) { earlier.dating = :postdated }
  }

  @latest = next_stamp
}

// Gaps with no event between them cover the same time, so they become one.
fn Log.add_gap(edit self, lost: Size?) {
  if @events.last()?.action is not some(:gap(lost_before)) {
    @events.push(Event { time: @latest, line: @lines.number, action: :gap(lost) })
    return
  }

  var total: Size? = none
  if lost_before is some(first) and lost is some(second) {
    total = Size.of(first + second) else fail @unreadable(:bad_count)
  }

  @events[@events.size - 1].action = :gap(total)
}

fn Log.unreadable(self, problem: BadLine) -> Unreadable {
  Unreadable { source: Source { thread: @thread, line: @lines.number }, problem }
}

// It has to have ended.
pub fn Log.without_gaps(self) -> Log {
  events = @events.filter(event => event.action is not :gap(_))
  Log { ..Log.new(@thread), events, is_ended: true }
}

pub fn Log.drop_first(edit self, count: Size) { @events.remove_range(0, count) }
