// One byte of memory, at which allocations and frees have to take turns. This finds where they
// don't under some clock offsets, and what would have to be true of offsets under which they do.
//
// A thread that frees a block usually keeps it as a spare until it allocates it again. So a lost
// allocation is looked for in the next gap of the thread that freed the block, and a lost free in
// the last gap of the thread that allocates it.
import ./alignment { Use }
import ./board { endless }
import /src/bounds { Bound }
import ./lapses { Blame, Lapses }

// How far along one thread's uses to look for one of the other kind. The use after those stands in
// for it, and gives a weaker bound.
const max_uses_seen = 8

// After this many cures against one thread's uses, a slide takes it that more won't help.
const cures_before_leap = 24

pub fn corrected(use: Use, offsets: [i128]) -> i128 { offsets[use.thread] + use.time }

// The bound that puts one thread's use before another's.
fn before(first: Use, then: Use) -> Bound {
  Bound { later: then.thread, earlier: first.thread, lead: i128(first.time) - then.time + 1 }
}

// One thread's uses are those from `from` to `to`.
data Run { thread: Size, from: Int, to: Int }

pub type Spot {
  starts_live: Bool,
  pub readonly uses: List<Use>,
  runs: List<Run>,
  turns_end: List<Int>,  // For each use, where its thread's own uses stop taking turns.

  // By the index of a use: for a free, when such a gap opens, and for an allocation, when it
  // closed.
  pub readonly edges: Map<Int, i128>,
  pub excuses: Frozen<Lapses>? = none,  // Any of these gaps will do too, in whichever log.
}

// `uses` are sorted by thread, and have their logs' own times.
pub fn Spot.new(
  take uses: List<Use>,
  starts_live: Bool,
  take edges: Map<Int, i128> = Map(),
) -> Spot {
  var runs = List<Run>(), turns_end = List.filled(uses.size, 0)
  for run in uses.chunks_by(use => use.thread) {
    from = runs.last()?.to else 0
    runs.push(Run { thread: run[0].thread, from, to: from + run.size })
  }

  for index, use in reverse uses {
    goes_on = uses.get(index + 1) is some(next)
      and next.thread == use.thread
      and next.is_alloc != use.is_alloc
    turns_end[index] = if goes_on { turns_end[index + 1] } else { index + 1 }
  }

  Spot { starts_live, uses, runs, turns_end, edges }
}

pub fn Spot.thread_count(self) -> Size { @runs.size }

pub fn Spot.threads(self) -> List<Size> { @runs.map(run => run.thread) }

// Most spots have just one thread, whose uses take turns whatever its offset is.
pub fn Spot.can_clash(self) -> Bool {
  @uses.first() is some(first) and (first.is_alloc == @starts_live or @turns_end[0] < @uses.size)
}

// Whether the use that has to come first is lost, unread or was never made.
pub fn Spot.is_orphan(self) -> Bool { @runs.all(run => @uses[run.from].is_alloc == @starts_live) }

// A use that follows another of its kind, or is the first and doesn't fit the heap.
pub type Clash {
  pub readonly use: Use,
  pub readonly previous: Use?,
  next: List<Int>,  // How far each run had got.
  bridge: Bound?,   // This would put an edge between the two uses.
}

// A thread that frees a block twice in a row is more likely wrong than early.
pub fn Clash.is_own_doing(self) -> Bool { @previous?.thread == @use.thread }

// The threads that might be to blame, by being too early.
pub fn Clash.suspects(self) -> List<Size> {
  var threads: List<Size> = [@use.thread]
  if @previous is some(previous) { threads.push_unique(previous.thread) }
  threads
}

// Plays the uses up to the corrected time `until`, and returns the first that clashes. It calls
// `on_handover` with any two in a row that are from different threads.
pub fn Spot.play(
  self,
  offsets: [i128],
  until: i128,
  edit work_left: Int,
  on_handover: fn(Use, Use),
) -> Clash? {
  var next = @runs.map(run => run.from), previous_at: Int? = none, blame = Blame()
  loop {
    work_left -= @runs.size + 4
    previous = previous_at.map(at => @uses[at])
    is_live = previous?.is_alloc else @starts_live

    // Of uses that have the same time, one that fits goes first.
    var first: Int? = none, first_time = until + 1, second_time = until + 1
    for index, run in @runs {
      if next[index] == run.to { continue }
      time = corrected(@uses[next[index]], offsets)
      if time < first_time
          or (time == first_time and first is not none and @uses[next[index]].is_alloc != is_live) {
        (first, first_time, second_time) = (index, time, first_time)
      } else {
        second_time = min(second_time, time)
      }
    }

    run = try first
    use = @uses[next[run]]
    if use.is_alloc != is_live {
      if previous is some(last) and last.thread != use.thread { on_handover(last, use) }
    } else if not @is_excused(previous_at, next[run], offsets, edit blame, edit work_left) {
      return Clash { use, previous, bridge: @bridge(previous_at, next[run]), next }
    }

    // A thread may reuse a block thousands of times before another gets it.
    own = @uses[next[run] + 1..@turns_end[next[run]]]
    next[run] += 1 + own.partition_point(later => corrected(later, offsets) < second_time)
    previous_at = next[run] - 1
  }
}

// The bound that puts an edge between two uses of one kind, if they have one.
fn Spot.bridge(self, previous_at: Int?, at: Int) -> Bound? {
  (previous, use) = (@uses[try previous_at], @uses[at])
  edge = try @edges.get(if use.is_alloc { at } else { try previous_at })
  lead = if use.is_alloc { previous.time - edge } else { edge - use.time }
  Bound {
    later: use.thread,
    earlier: previous.thread,
    lead: lead + Int(previous.thread != use.thread),
  }
}

// Whether a gap explains why a use doesn't fit.
fn Spot.is_excused(
  self,
  previous_at: Int?,
  at: Int,
  offsets: [i128],
  edit blame: Blame,
  edit work_left: Int,
) -> Bool {
  if previous_at is none and @uses[at].is_alloc and @edges.has(at) { return true }
  if @bridge(previous_at, at) is some(bound) and bound.shortfall(offsets) <= 0 { return true }
  lapses = @excuses else return false
  work_left -= offsets.size
  lapses.blame(previous_at.map(index => @uses[index]), @uses[at], offsets, edit blame)
}

pub fn Spot.first_clash(self, offsets: [i128], until: i128, edit work_left: Int) -> Clash? {
  @play(offsets, until, edit work_left, (_, _) => {})
}

// The bounds that would put a later use of the other kind in front of the one that clashes.
pub fn Spot.waits(self, clash: Clash) -> List<Bound> {
  var bounds = List<Bound>()
  for index, run in @runs {
    if run.thread == clash.use.thread { continue }
    ahead = @uses[clash.next[index]..run.to]
    partner = ahead.first_items(max_uses_seen)
        .first_where(use => use.is_alloc != clash.use.is_alloc)
      else ahead.get(max_uses_seen)
      else continue
    bounds.push(before(partner, clash.use))
  }

  bounds
}

// Those, and the bounds that would swap the two uses that clash, or put an edge between them.
pub fn Spot.likely_cures(self, clash: Clash) -> List<Bound> {
  var bounds = @waits(clash)
  if clash.previous is some(previous) and previous.thread != clash.use.thread {
    bounds.push(before(clash.use, previous))
    if clash.bridge is some(bridge) and bridge.lead < endless / 2 { bounds.push(bridge) }
  }

  bounds
}

// The bounds that would put an earlier use of the other kind between the two that clash. Any
// offsets under which all of the uses take turns keep one of these, or one of the likely cures.
pub fn Spot.unlikely_cures(self, clash: Clash) -> List<Bound> {
  var bounds = List<Bound>()
  previous = clash.previous else return bounds
  for index, run in @runs {
    if run.thread == previous.thread { continue }
    behind = @uses[run.from..clash.next[index]]
    partner = behind.last_items(max_uses_seen).last_where(use => use.is_alloc != previous.is_alloc)
      else behind.get(behind.size - 1 - max_uses_seen)
      else continue
    bounds.push(before(previous, partner))
  }

  bounds
}

// Where a thread ended up after it slid later, a cure at a time.
pub data Slide {
  bound: Bound,  // This takes it there.
  ending: Ending,
  has_leapt: Bool,  // It met a long burst of another thread's uses, and went past all of it.
}

pub type Ending =
  | clear    // No use clashes.
  | onward   // A later clash is left, which it can't cure.
  | stuck    // The first clash is no later than it was, and it can't cure that.
  | too_far  // It passed its ceiling, or the work ran out.

// Returns none if the thread can't cure the first clash. A leap saves thousands of steps, but can
// miss a short pause in which the thread would have fitted.
pub fn Spot.slide(
  self,
  thread: Size,
  take offsets: List<i128>,
  until: i128,
  ceiling: i128,
  may_leap: Bool,
  edit work_left: Int,
) -> Slide? {
  var slide: Slide? = none, first_time: i128? = none
  var streak = 0, streak_start = offsets[thread]  // Cures in a row that were against one thread.
  while @first_clash(offsets, until, edit work_left) is some(clash) {
    work_left -= 20 + 5 * @runs.size
    time = corrected(clash.use, offsets)
    first_time = first_time else time
    cures = @likely_cures(clash).filter(bound => bound.later == thread)
    var bound = cures.min_by(cure => cure.least(offsets)) else return Slide {
      ..try slide,
      ending: if first_time is some(first) and time > first { :onward } else { :stuck },
    }

    if bound.earlier != slide?.bound.earlier { (streak, streak_start) = (0, offsets[thread]) }
    streak += 1
    leaps = may_leap and streak == cures_before_leap and bound != clash.bridge
    if leaps {
      bound = @leap(clash, bound, offsets[thread] - streak_start, edit work_left)
    }

    offsets[thread] = bound.least(offsets)
    if leaps { (streak, streak_start) = (0, offsets[thread]) }
    moved = Slide { bound, ending: :clear, has_leapt: leaps or slide?.has_leapt == true }
    if offsets[thread] > ceiling or work_left < 0 { return Slide { ..moved, ending: :too_far } }
    slide = moved
  }

  slide
}

// Tightens a cure, so that the later thread's whole burst of uses comes after the other's. A burst
// ends at a longer pause than `pause`, or where its uses stop taking turns.
fn Spot.leap(self, clash: Clash, cure: Bound, pause: i128, edit work_left: Int) -> Bound {
  var last = clash.next[@run_of(cure.earlier)]
  var first = clash.next[@run_of(cure.later)] - Int(clash.use.thread != cure.later)
  work_left += last - first
  while @is_in_burst(last, pause) { last += 1 }
  while first > 0 and @is_in_burst(first - 1, pause) { first -= 1 }
  work_left -= last - first
  Bound { ..cure, lead: max(cure.lead, before(@uses[last], @uses[first]).lead) }
}

fn Spot.run_of(self, thread: Size) -> Int {
  @runs.find_where(run => run.thread == thread) else panic("a cure's threads use its spot")
}

// Whether the next use is in the same burst as this one.
fn Spot.is_in_burst(self, index: Int, pause: i128) -> Bool {
  index + 1 < @turns_end[index] and @uses[index + 1].time - @uses[index].time <= pause
}
