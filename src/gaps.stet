// The gaps that can still explain an event, and the events that have been invented in them.
//
// A position is a place in the history: position `n` is just before its entry number `n`.
import sorted { SortedSet }
import ./event { Action }
import ./history { Source }

// These limit the work of making room: how many inventions may move for one need, and how many full
// gaps are searched for each of them.
const max_moves = 16
const max_gaps_searched = 64

// The first position in a gap, which no other gap has.
type GapId = Int

// The positions at which a missing event would do, from `earliest` to `latest`.
pub data Need { earliest: Int, latest: Int, likely_thread: Size }

// Room for one event. Pass it to `fill` or `cancel`.
pub data Seat { gap: GapId, position: Int }

pub data Invention {
  action: Action,
  needed_by: Source,
  gap_line: Source,
  position: Int,
  earliest: Int,
  serial: Int,  // Inventions at one position are written in the order that they were made.
}

fn can_go_earlier(a: Invention, b: Invention) -> Bool { a.earliest < b.earliest }

const still_open = Int.max_value()

type Gap { line: Source, end: Int = still_open, room: Size?, inventions: Heap<Invention> = Heap() }

pub type Gaps {
  by_id: Map<GapId, Gap> = Map(),
  of_thread: List<List<GapId>>,  // In order.
  pub readonly is_in_gap: List<Bool>,

  // Each gap's end and id is in one of these, by whether it has room.
  spare: SortedSet<(Int, GapId)> = SortedSet<(Int, GapId)>.new(),
  full: SortedSet<(Int, GapId)> = SortedSet<(Int, GapId)>.new(),
  next_serial: Int = 0,
}

pub fn Gaps.new(thread_count: Size) -> Gaps {
  Gaps {
    of_thread: List.filled(thread_count, List<GapId>()),
    is_in_gap: List.filled(thread_count, false),
  }
}

pub fn Gaps.open(edit self, line: Source, lost: Size?, position: Int) {
  if lost == 0 { return }
  @by_id[position] = Gap { line, room: lost }
  _ = @spare.add((still_open, position))
  @of_thread[line.thread].push(position)
  @is_in_gap[line.thread] = true
}

// Ends the thread's gap, if it's in one, because its next entry is at `position`.
pub fn Gaps.close(edit self, thread: Size, position: Int) {
  if not @is_in_gap[thread] { return }
  @is_in_gap[thread] = false
  id = @of_thread[thread].last() else panic("a thread that's in a gap has a last gap")
  @update(id, (edit gap) => { gap.end = position })
}

// Changes a gap, and keeps it in the right set.
fn Gaps.update(edit self, id: GapId, change: fn(edit Gap)) {
  edit gap = @by_id[id]
  before = (gap.end, gap.room == 0)
  change(edit gap)
  if before == (gap.end, gap.room == 0) { return }
  _ = if before.1 { @full.remove((before.0, id)) } else { @spare.remove((before.0, id)) }
  _ = if gap.room == 0 { @full.add((gap.end, id)) } else { @spare.add((gap.end, id)) }
}

fn Gaps.change_room(edit self, id: GapId, by: Int) {
  @update(id, (edit gap) => {
    if gap.room is some(room) { gap.room = room + by }
  })
}

// Finds room in a gap that meets the need. It prefers the likely thread's last gap, and then the
// gap that ended last, since most blocks are short-lived and most memory is soon reused.
pub fn Gaps.reserve(edit self, need: Need) -> Seat? {
  id = try @take_seat(need, max_moves)
  Seat { gap: id, position: min(@by_id[id].end, need.latest) }
}

fn Gaps.take_seat(edit self, need: Need, moves_left: Int) -> GapId? {
  if @gap_with_room(need) is some(id) {
    @change_room(id, -1)
    return id
  }

  // An earlier invention may have the last seat that meets this need, though it could have gone in
  // an older gap.
  if moves_left == 0 or @spare.is_empty() { return none }
  id = try @gap_with_most_movable(need)
  moving = @by_id[id].inventions.pop(can_go_earlier) else panic("it was chosen for an invention")
  home =
    @take_seat(Need { ..need, earliest: moving.earliest, latest: moving.position }, moves_left - 1)
  edit gap = @by_id[home else id]
  position = min(gap.end, moving.position)
  gap.inventions.push(Invention { ..moving, gap_line: gap.line, position }, can_go_earlier)
  if home is none { none } else { id }
}

fn Gaps.gap_with_room(self, need: Need) -> GapId? {
  if @of_thread[need.likely_thread].last() is some(id)
      and @by_id[id].room != 0
      and @by_id[id].end >= need.earliest
      and id <= need.latest {
    return id
  }

  // With far gaps, any number may have opened too late. So only a few are passed over one by one.
  var passed = 0
  for (end, id) in @spare.iter().descending() {
    if end < need.earliest { break }
    if id <= need.latest { return id }
    passed += 1
    if passed > @of_thread.size {
      (last_end, last) = try @last_spare_opened_by(need.latest)
      return if last_end >= need.earliest { last } else { none }
    }
  }

  none
}

// Of the gaps with room that had opened by a position, returns the end and id of the last to end.
// Either it had ended too, or it's the last that its thread had opened.
fn Gaps.last_spare_opened_by(self, position: Int) -> (Int, GapId)? {
  var found = @spare.iter().at_most((position, still_open)).descending().first()
  for ids in @of_thread {
    id = ids[..ids.partition_point(opened => opened <= position)].last() else continue
    gap = @by_id[id]
    if gap.room != 0 and (found is not some(best) or best < (gap.end, id)) { found = (gap.end, id) }
  }

  found
}

// Of the full gaps that meet the need, returns the one with the invention that can go furthest
// back.
fn Gaps.gap_with_most_movable(self, need: Need) -> GapId? {
  var best: GapId? = none, earliest = need.earliest, searched = 0
  for (end, id) in @full.iter().descending() {
    if end < need.earliest or searched == max_gaps_searched { break }
    searched += 1
    if id <= need.latest
        and @by_id[id].inventions.peek() is some(first)
        and first.earliest < earliest {
      (best, earliest) = (id, first.earliest)
    }
  }

  best
}

pub fn Gaps.cancel(edit self, seat: Seat) { @change_room(seat.gap, 1) }

// Invents an event in a seat, and returns its gap's line. It may later move back as far as
// `earliest`, but never forward.
pub fn Gaps.fill(
  edit self,
  seat: Seat,
  action: Action,
  needed_by: Source,
  earliest: Int,
) -> Source {
  edit gap = @by_id[seat.gap]
  gap.inventions.push(
    Invention {
      action,
      needed_by,
      gap_line: gap.line,
      position: seat.position,
      earliest,
      serial: @next_serial,
    },
    can_go_earlier,
  )

  @next_serial += 1
  gap.line
}

// Removes the inventions before `position` and returns them in order. The gaps that ended before it
// go too, so nothing more can be invented there.
pub fn Gaps.release(edit self, position: Int) -> List<Invention> {
  var released = List<Invention>()
  for _, edit gap in @by_id {
    released.append(gap.inventions.unordered().filter(invention => invention.position < position))
    gap.inventions.retain(invention => invention.position >= position, can_go_earlier)
  }

  for edit ids in @of_thread {
    ids.remove_range(0, ids.partition_point(id => @by_id[id].end < position))
  }

  @by_id.retain((_, gap) => gap.end >= position)
  @spare.retain(((end, _)) => end >= position)
  @full.retain(((end, _)) => end >= position)
  released.sort_by(invention => (invention.position, invention.serial))
  released
}
