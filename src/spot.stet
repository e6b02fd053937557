// One byte of memory, at which allocations and frees have to take turns. This finds where they
// don't under some clock offsets, and what would have to be true of offsets under which they do.
//
// A thread that frees a block usually keeps it as a spare until it allocates it again. So a lost
// allocation is looked for in the next gap of the thread that freed the block, and a lost free in
// the last gap of the thread that allocates it.
import ./alignment { Use }
import ./board { endless }
import ./bounds { Bound }
import ./lapses { Blame, Lapses }

// How far along one thread's uses to look for one of the other kind. The use after those stands in
// for it, and gives a weaker bound.
const max_uses_seen = 8

// After this many cures against one thread's uses, a slide takes it that more won't help.
const cures_before_leap = 24

pub fn corrected(use: Use, offsets: [i128]) -> i128 { offsets[use.thread] + use.time }

// The bound that puts one thread's use before another's.
fn before(first: Use, then: Use) -> Bound {
  Bound { later: then.thread, earlier: first.thread, lead: i128(first.time) - then.time + 1 }
}

// Some of one thread's uses in a row, which take turns. Most spots are played by these alone,
// without a look at the times in between.
pub data Series {
  thread: Size,
  from: Int,
  to: Int,
  starts_with_alloc: Bool,
  first_time: Int,
  last_time: Int,
}

pub fn Series.is_alloc(self, at: Int) -> Bool { @starts_with_alloc == ((at - @from) & 1 == 0) }

// One thread's uses are those from `from` to `to`, and `series` is the first that it has.
data Run { thread: Size, from: Int, to: Int, series: Int }

// When such a gap opens, if use number `at` is a free, or when it closed, if it's an allocation.
pub data Edge { at: Int, time: i128 }

// Its uses are a stretch of `times`, sorted by thread, and have their logs' own times.
pub type Spot {
  starts_live: Bool,
  pub readonly times: Frozen<List<Int>>,
  pub readonly series: List<Series>,  // Each is as long as it can be.
  runs: List<Run>,
  edges: List<Edge>,                    // In order.
  pub excuses: Frozen<Lapses>? = none,  // Any of these gaps will do too, in whichever log.
}

pub fn Spot.new(
  take times: Frozen<List<Int>>,
  take series: List<Series>,
  starts_live: Bool,
  take edges: List<Edge> = [],
) -> Spot {
  var runs = List<Run>()
  for number, Series { thread, from, to, .. } in series {
    if edit runs.last() is some(run) and run.thread == thread {
      run.to = to
    } else {
      runs.push(Run { thread, from, to, series: number })
    }
  }

  Spot { starts_live, times, series, runs, edges }
}

pub fn Spot.use_count(self) -> Int {
  if @series.first() is some(first) { @series[@series.size - 1].to - first.from } else { 0 }
}

fn Spot.series_at(self, at: Int) -> Series { @series[@series.partition_point(own => own.to <= at)] }

inline fn Spot.use_in(self, own: Series, at: Int) -> Use {
  time = if at == own.from {
    own.first_time
  } else if at == own.to - 1 {
    own.last_time
  } else {
    @times[at]
  }

  Use { time, thread: own.thread, is_alloc: own.is_alloc(at) }
}

fn Spot.use(self, at: Int) -> Use { @use_in(@series_at(at), at) }

pub inline fn Spot.edge(self, at: Int) -> i128? {
  edge = try @edges.get(@edges.partition_point(other => other.at < at))
  if edge.at == at { edge.time } else { none }
}

pub fn Spot.thread_count(self) -> Size { @runs.size }

pub fn Spot.threads(self) -> List<Size> { @runs.map(run => run.thread) }

// Most spots have just one thread, whose uses take turns whatever its offset is.
pub fn can_clash(series: [Series], starts_live: Bool) -> Bool {
  series.size > 1 or series.first()?.starts_with_alloc == starts_live
}

// Whether the use that has to come first is lost, unread or was never made.
pub fn Spot.is_orphan(self) -> Bool {
  @runs.all(run => @series[run.series].starts_with_alloc == @starts_live)
}

// A use that follows another of its kind, or is the first and doesn't fit the heap.
pub type Clash {
  pub readonly use: Use,
  pub readonly previous: Use?,
  heads: List<Head>,
  bridge: Bound?,  // This would put an edge between the two uses.
}

// A thread that frees a block twice in a row is more likely wrong than early.
pub fn Clash.is_own_doing(self) -> Bool { @previous?.thread == @use.thread }

// The threads that might be to blame, by being too early.
pub fn Clash.suspects(self) -> List<Size> {
  var threads: List<Size> = [@use.thread]
  if @previous is some(previous) { threads.push_unique(previous.thread) }
  threads
}

// How far a run has got, and the corrected time and kind of its next use.
data Head { time: i128, at: Int, series: Int, is_alloc: Bool }

// This is later than any time that's played.
const finished = 4 * endless

inline fn Spot.head(self, series: Int, at: Int, offsets: [i128]) -> Head {
  use = @use_in(@series[series], at)
  Head { time: corrected(use, offsets), at, series, is_alloc: use.is_alloc }
}

// Plays the uses up to the corrected time `until`, and returns the first that clashes. It calls
// `on_handover` with any two in a row that are from different threads.
pub fn Spot.play(
  self,
  offsets: [i128],
  until: i128,
  edit work_left: Int,
  on_handover: fn(Use, Use),
) -> Clash? {
  var heads = @runs.map(run => @head(run.series, run.from, offsets)), blame = Blame()
  var previous_at: Int? = none, previous_series = 0, is_live = @starts_live
  loop {
    work_left -= @runs.size + 4

    var run = -1, first_time = until + 1, second_time = until + 1
    for index, Head { time, .. } in heads {
      if time >= second_time { continue }
      if time < first_time {
        (run, first_time, second_time) = (index, time, first_time)
      } else {
        second_time = time
      }
    }

    if run < 0 { return none }

    // Of uses that have the same time, one that fits goes first.
    if second_time == first_time {
      run = heads.find_last_where(head => head.time == first_time and head.is_alloc != is_live)
        else run
    }

    Head { at, series: number, is_alloc, .. } = heads[run]
    own = @series[number]
    if is_alloc != is_live {
      if previous_at is some(last) and @series[previous_series].thread != own.thread {
        on_handover(@use_in(@series[previous_series], last), @use_in(own, at))
      }
    } else if not @is_excused(previous_at, at, offsets, edit blame, edit work_left) {
      return Clash {
        use: @use_in(own, at),
        previous: previous_at.map(last => @use_in(@series[previous_series], last)),
        bridge: @bridge(previous_at, at),
        heads,
      }
    }

    // A thread may reuse a block thousands of times before another gets it.
    limit = second_time - offsets[own.thread]
    next = if own.last_time < limit { own.to } else { @first_not_before(own, at + 1, limit) }
    (previous_at, previous_series, is_live) = (next - 1, number, own.is_alloc(next - 1))
    heads[run] = if next == @runs[run].to {
      Head { time: finished, at: next, series: number, is_alloc }
    } else {
      @head(number + Int(next == own.to), next, offsets)
    }
  }
}

// The answer is often near `from`, where threads take turns quickly.
fn Spot.first_not_before(self, own: Series, from: Int, limit: i128) -> Int {
  times = @times[from..own.to]
  near = times.first_items(4).count(time => time < limit)
  from + if near < 4 { near } else { times.partition_point(time => time < limit) }
}

// The bound that puts an edge between two uses of one kind, if they have one.
fn Spot.bridge(self, previous_at: Int?, at: Int) -> Bound? {
  if @edges.is_empty() { return none }
  (previous, use) = (@use(try previous_at), @use(at))
  edge = try @edge(if use.is_alloc { at } else { try previous_at })
  lead = if use.is_alloc { previous.time - edge } else { edge - use.time }
  Bound {
    later: use.thread,
    earlier: previous.thread,
    lead: lead + Int(previous.thread != use.thread),
  }
}

// Whether a gap explains why a use doesn't fit.
fn Spot.is_excused(
  self,
  previous_at: Int?,
  at: Int,
  offsets: [i128],
  edit blame: Blame,
  edit work_left: Int,
) -> Bool {
  if previous_at is none and @edge(at) is not none and @use(at).is_alloc { return true }
  if @bridge(previous_at, at) is some(bound) and bound.shortfall(offsets) <= 0 { return true }
  lapses = @excuses else return false
  work_left -= offsets.size
  lapses.blame(previous_at.map(index => @use(index)), @use(at), offsets, edit blame)
}

pub fn Spot.first_clash(self, offsets: [i128], until: i128, edit work_left: Int) -> Clash? {
  @play(offsets, until, edit work_left, (_, _) => {})
}

// Steps from `start` towards `end`, to the first use that isn't of a kind. `near` is a series
// that's at or next to the start.
inline fn Spot.partner(self, start: Int, near: Int, end: Int, step: Int, is_alloc: Bool) -> Use? {
  var number = near
  for distance in 0..min((end - start) * step, max_uses_seen + 1) {
    at = start + step * distance
    if not (@series[number].from <= at < @series[number].to) { number += step }
    own = @series[number]
    if own.is_alloc(at) != is_alloc or distance == max_uses_seen { return @use_in(own, at) }
  }

  none
}

// The bounds that would put a later use of the other kind in front of the one that clashes.
pub fn Spot.waits(self, clash: Clash) -> List<Bound> {
  var bounds = List<Bound>()
  bounds.reserve(@runs.size + 1)
  for index, run in @runs {
    if run.thread == clash.use.thread { continue }
    Head { at, series, .. } = clash.heads[index]
    partner = @partner(at, series, run.to, 1, clash.use.is_alloc) else continue
    bounds.push(before(partner, clash.use))
  }

  bounds
}

// Those, and the bounds that would swap the two uses that clash, or put an edge between them.
pub fn Spot.likely_cures(self, clash: Clash) -> List<Bound> {
  var bounds = @waits(clash)
  if clash.previous is some(previous) and previous.thread != clash.use.thread {
    bounds.push(before(clash.use, previous))
    if clash.bridge is some(bridge) and bridge.lead < endless / 2 { bounds.push(bridge) }
  }

  bounds
}

// The bounds that would put an earlier use of the other kind between the two that clash. Any
// offsets under which all of the uses take turns keep one of these, or one of the likely cures.
pub fn Spot.unlikely_cures(self, clash: Clash) -> List<Bound> {
  var bounds = List<Bound>()
  previous = clash.previous else return bounds
  for index, run in @runs {
    if run.thread == previous.thread { continue }
    Head { at, series, .. } = clash.heads[index]
    partner = @partner(at - 1, series, run.from - 1, -1, previous.is_alloc) else continue
    bounds.push(before(previous, partner))
  }

  bounds
}

// Where a thread ended up after it slid later, a cure at a time.
pub data Slide {
  bound: Bound,  // This takes it there.
  ending: Ending,
  has_leapt: Bool,  // It met a long burst of another thread's uses, and went past all of it.
}

pub type Ending =
  | clear    // No use clashes.
  | onward   // A later clash is left, which it can't cure.
  | stuck    // The first clash is no later than it was, and it can't cure that.
  | too_far  // It passed its ceiling, or the work ran out.

// Returns none if the thread can't cure the first clash. A leap saves thousands of steps, but can
// miss a short pause in which the thread would have fitted.
pub fn Spot.slide(
  self,
  thread: Size,
  take offsets: List<i128>,
  until: i128,
  ceiling: i128,
  may_leap: Bool,
  edit work_left: Int,
) -> Slide? {
  var slide: Slide? = none, first_time: i128? = none
  var streak = 0, streak_start = offsets[thread]  // Cures in a row that were against one thread.
  while @first_clash(offsets, until, edit work_left) is some(clash) {
    work_left -= 20 + 5 * @runs.size
    time = corrected(clash.use, offsets)
    first_time = first_time else time
    cures = @likely_cures(clash).filter(bound => bound.later == thread)
    var bound = cures.min_by(cure => cure.least(offsets)) else return Slide {
      ..try slide,
      ending: if first_time is some(first) and time > first { :onward } else { :stuck },
    }

    if bound.earlier != slide?.bound.earlier { (streak, streak_start) = (0, offsets[thread]) }
    streak += 1
    leaps = may_leap and streak == cures_before_leap and bound != clash.bridge
    if leaps {
      bound = @leap(clash, bound, offsets[thread] - streak_start, edit work_left)
    }

    offsets[thread] = bound.least(offsets)
    if leaps { (streak, streak_start) = (0, offsets[thread]) }
    moved = Slide { bound, ending: :clear, has_leapt: leaps or slide?.has_leapt == true }
    if offsets[thread] > ceiling or work_left < 0 { return Slide { ..moved, ending: :too_far } }
    slide = moved
  }

  slide
}

// Tightens a cure, so that the later thread's whole burst of uses comes after the other's. A burst
// ends at a longer pause than `pause`, or where its uses stop taking turns.
fn Spot.leap(self, clash: Clash, cure: Bound, pause: i128, edit work_left: Int) -> Bound {
  var last = clash.heads[@run_of(cure.earlier)].at
  var first = clash.heads[@run_of(cure.later)].at - Int(clash.use.thread != cure.later)
  work_left += last - first
  last_end = @series_at(last).to - 1
  while last < last_end and @times[last + 1] - @times[last] <= pause { last += 1 }
  first_start = @series_at(first).from
  while first > first_start and @times[first] - @times[first - 1] <= pause { first -= 1 }
  work_left -= last - first
  Bound { ..cure, lead: max(cure.lead, before(@use(last), @use(first)).lead) }
}

fn Spot.run_of(self, thread: Size) -> Int {
  @runs.find_where(run => run.thread == thread) else panic("a cure's threads use its spot")
}
