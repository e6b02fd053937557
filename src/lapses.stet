// The gaps that could explain a clash in the window, as stretches of their logs' own time.
import ./alignment { Use }
import ./board { endless }
import ./bounds { Bound }
import ./window { Window }

// A gap with no count has room for more events than any window holds.
const unlimited = i128(1) << 64

// `room` is how many events may have been lost in it.
pub data Lapse { from: i128, to: i128, room: i128 }

// Each thread's are in order, and start with those that opened before the window's events.
pub data Lapses { by_thread: List<List<Lapse>> }

pub fn Lapses.of(window: Window) -> Lapses {
  var by_thread = List.filled(window.logs.size, List<Lapse>())
  for gap in window.past_gaps {
    to = if gap.end is none { end_at(window.logs[gap.thread].first_time()) } else { -endless }
    by_thread[gap.thread].push(Lapse { from: -endless, to, room: room_for(gap.lost) })
  }

  for thread, log in window.logs {
    for number, part in log.parts {
      for index in part.gaps() {
        call = part.piece.call_at(index)
        if not call.opens_gap() { continue }
        times = part.piece.rows.times[..part.to]
        next = times.get(index + 1) else log.parts.get(number + 1)?.times().first()
        from = if number == 0 and index == part.from { -endless } else { i128(times[index]) }
        by_thread[thread].push(Lapse { from, to: end_at(next), room: room_for(call.lost()) })
      }
    }
  }

  Lapses { by_thread }
}

fn room_for(lost: Size?) -> i128 {
  if lost is some(count) { count } else { unlimited }
}

// A gap is read with the event below it, so one that has none is at the bottom of its log.
fn end_at(next_time: Int?) -> i128 {
  if next_time is some(time) { time } else { endless }
}

pub fn Lapses.room(self) -> i128 {
  var room = i128(0)
  for own in @by_thread {
    for lapse in own { room += lapse.room }
  }

  room
}

pub fn Lapses.with_room(self) -> Lapses {
  Lapses { by_thread: @by_thread.map(own => own.filter(lapse => lapse.room > 0)) }
}

// How many of a thread's lapses opened before a use.
fn Lapses.opened_by(self, use: Use, thread: Size, offsets: [i128]) -> Size {
  time = offsets[use.thread] + use.time - offsets[thread]
  @by_thread[thread].partition_point(lapse => lapse.from < time)
}

// How many events each lapse has been blamed for, by its thread and its index.
pub type Blame = Map<(Size, Int), Int>

// Blames a lapse that has room for a missing event between two uses, or before a first use. Returns
// whether there was one.
pub fn Lapses.blame(self, previous: Use?, use: Use, offsets: [i128], edit blame: Blame) -> Bool {
  for thread, own in @by_thread {
    for index, lapse in reverse own[..@opened_by(use, thread, offsets)] {
      if previous is some(first)
          and offsets[thread] + lapse.to <= offsets[first.thread] + first.time {
        break
      }

      edit count = blame.get_or_insert((thread, index), 0)
      if count < lapse.room {
        count += 1
        return true
      }
    }
  }

  false
}

// The bounds that would put another lapse between two uses.
pub fn Lapses.cures(self, previous: Use?, use: Use, offsets: [i128]) -> List<Bound> {
  var bounds = List<Bound>()
  for thread, own in @by_thread {
    opened = @opened_by(use, thread, offsets)
    if thread != use.thread and own.get(opened) is some(next) {
      bounds.push(Bound { later: use.thread, earlier: thread, lead: next.from - use.time + 1 })
    }

    if previous is some(first)
        and thread != first.thread
        and own.get(opened - 1) is some(last)
        and last.to > -endless {
      bounds.push(Bound { later: thread, earlier: first.thread, lead: first.time - last.to + 1 })
    }
  }

  bounds.filter(bound => bound.shortfall(offsets) > 0)
}
