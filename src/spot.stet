// One byte of memory, at which allocations and frees have to take turns. This finds where they
// don't under some clock offsets, and what would have to be true of offsets under which they do.
import ./alignment { Use }
import ./bounds { Bound }

// How far along one thread's uses to look for one of the other kind. The use after those stands in
// for it, and gives a weaker bound.
const max_uses_seen = 8

pub fn corrected(use: Use, offsets: [i128]) -> i128 { offsets[use.thread] + use.time }

// The bound that puts one thread's use before another's.
fn before(first: Use, then: Use) -> Bound {
  Bound { later: then.thread, earlier: first.thread, lead: i128(first.time) - then.time + 1 }
}

// One thread's uses are those from `from` to `to`.
data Run { thread: Size, from: Int, to: Int }

pub type Spot {
  starts_live: Bool,
  pub readonly uses: List<Use>,
  runs: List<Run>,
  turns_end: List<Int>,  // For each use, where its thread's own uses stop taking turns.
}

// `uses` are sorted by thread, and have their logs' own times.
pub fn Spot.new(take uses: List<Use>, starts_live: Bool) -> Spot {
  var runs = List<Run>(), turns_end = List.filled(uses.size, 0)
  for run in uses.chunks_by(use => use.thread) {
    from = runs.last()?.to else 0
    runs.push(Run { thread: run[0].thread, from, to: from + run.size })
  }

  for index, use in reverse uses {
    goes_on = uses.get(index + 1) is some(next)
      and next.thread == use.thread
      and next.is_alloc != use.is_alloc
    turns_end[index] = if goes_on { turns_end[index + 1] } else { index + 1 }
  }

  Spot { starts_live, uses, runs, turns_end }
}

pub fn Spot.thread_count(self) -> Size { @runs.size }

pub fn Spot.threads(self) -> List<Size> { @runs.map(run => run.thread) }

// Most spots have just one thread, whose uses take turns whatever its offset is.
pub fn Spot.can_clash(self) -> Bool {
  @uses.first() is some(first) and (first.is_alloc == @starts_live or @turns_end[0] < @uses.size)
}

// A use that follows another of its kind, or is the first and doesn't fit the heap.
pub type Clash {
  pub readonly use: Use,
  pub readonly previous: Use?,
  next: List<Int>,  // How far each run had got.
}

// The threads that might be to blame, by being too early.
pub fn Clash.suspects(self) -> List<Size> {
  var threads: List<Size> = [@use.thread]
  if @previous is some(previous) { threads.push_unique(previous.thread) }
  threads
}

// Plays the uses up to the corrected time `until`, and returns the first that clashes. It calls
// `on_handover` with any two in a row that are from different threads.
pub fn Spot.play(
  self,
  offsets: [i128],
  until: i128,
  edit work_left: Int,
  on_handover: fn(Use, Use),
) -> Clash? {
  var next = @runs.map(run => run.from), previous: Use? = none
  loop {
    work_left -= @runs.size + 4
    is_live = previous?.is_alloc else @starts_live

    // Of uses that have the same time, one that fits goes first.
    var first: Int? = none, first_time = until + 1, second_time = until + 1
    for index, run in @runs {
      if next[index] == run.to { continue }
      time = corrected(@uses[next[index]], offsets)
      if time < first_time
          or (time == first_time and first is not none and @uses[next[index]].is_alloc != is_live) {
        (first, first_time, second_time) = (index, time, first_time)
      } else {
        second_time = min(second_time, time)
      }
    }

    run = try first
    use = @uses[next[run]]
    if use.is_alloc == is_live { return Clash { use, previous, next } }
    if previous is some(last) and last.thread != use.thread { on_handover(last, use) }

    // A thread may reuse a block thousands of times before another gets it.
    own = @uses[next[run] + 1..@turns_end[next[run]]]
    next[run] += 1 + own.partition_point(later => corrected(later, offsets) < second_time)
    previous = @uses[next[run] - 1]
  }
}

pub fn Spot.first_clash(self, offsets: [i128], until: i128, edit work_left: Int) -> Clash? {
  @play(offsets, until, edit work_left, (_, _) => {})
}

// The bounds that would put a later use of the other kind in front of the one that clashes.
pub fn Spot.waits(self, clash: Clash) -> List<Bound> {
  var bounds = List<Bound>()
  for index, run in @runs {
    if run.thread == clash.use.thread { continue }
    ahead = @uses[clash.next[index]..run.to]
    partner = ahead.first_items(max_uses_seen)
        .first_where(use => use.is_alloc != clash.use.is_alloc)
      else ahead.get(max_uses_seen)
      else continue
    bounds.push(before(partner, clash.use))
  }

  bounds
}

// Those, and the bound that would swap the two uses that clash.
pub fn Spot.likely_cures(self, clash: Clash) -> List<Bound> {
  var bounds = @waits(clash)
  if clash.previous is some(previous) and previous.thread != clash.use.thread {
    bounds.push(before(clash.use, previous))
  }

  bounds
}

// The bounds that would put an earlier use of the other kind between the two that clash. Any
// offsets under which all of the uses take turns keep one of these, or one of the likely cures.
pub fn Spot.unlikely_cures(self, clash: Clash) -> List<Bound> {
  var bounds = List<Bound>()
  previous = clash.previous else return bounds
  for index, run in @runs {
    if run.thread == previous.thread { continue }
    behind = @uses[run.from..clash.next[index]]
    partner = behind.last_items(max_uses_seen).last_where(use => use.is_alloc != previous.is_alloc)
      else behind.get(behind.size - 1 - max_uses_seen)
      else continue
    bounds.push(before(previous, partner))
  }

  bounds
}

// Slides one thread later until no use clashes, and returns the bound that takes it there. Returns
// none if its offset would have to pass `ceiling`, or if a clash is left that it can't cure.
pub fn Spot.slide(
  self,
  thread: Size,
  take offsets: List<i128>,
  until: i128,
  ceiling: i128,
  edit work_left: Int,
) -> Bound? {
  var last: Bound? = none
  while @first_clash(offsets, until, edit work_left) is some(clash) {
    work_left -= 20 + 5 * @runs.size
    cures = @likely_cures(clash).filter(bound => bound.later == thread)
    nearest = try cures.min_by(bound => bound.least(offsets))
    offsets[thread] = nearest.least(offsets)
    if offsets[thread] > ceiling or work_left < 0 { return none }
    last = nearest
  }

  last
}
