// Finds the offset at which one thread's events fit best among the other threads'.
//
// At one address, allocations and frees have to take turns, so two of a kind in a row are a clash.
// As a thread's clock slides, the number of clashes changes only where one of its events crosses
// another's at the same address. So sorting the crossings gives the count at every offset at once,
// with no need to guess which allocation goes with which free.
import ./window { Offset }

pub data Use { time: Int, thread: Size, is_alloc: Bool }

// `uses` are those of one address, in order of time.
pub fn count_clashes(uses: [Use], starts_live: Bool) -> Int {
  var is_live = starts_live, clashes = 0
  for use in uses {
    clashes += Int(replace(edit is_live, use.is_alloc) == use.is_alloc)
  }

  clashes
}

// The number of clashes changes by `change` as the offset rises past `offset`.
data Crossing { offset: Int, change: Int }

// The crossings between the offsets `low` and `high`.
pub type Slide {
  low: Offset,
  high: Offset,
  crossings: List<Crossing> = [],
  witnesses: Int = 0,  // How many of the thread's uses cross any.
}

// So few witnesses can't make a valley that's sure not to be chance, so they're taken at their
// word.
const few_witnesses = 256

pub fn Slide.new(low: Offset, high: Offset) -> Slide { Slide { low, high } }

// Adds an address. `own` has the sliding thread's uses by its own clock, and `others` has the rest
// by their corrected clocks. This takes the first of `own` that cross about `max_pairs` others, and
// returns how many they did.
pub fn Slide.add(edit self, own: [Use], others: [Use], starts_live: Bool, max_pairs: Int) -> Int {
  var spans = List<(Int, Int)>(), pairs = 0
  for use in own {
    if pairs >= max_pairs { break }
    from = others.partition_point(other => other.time - use.time < @low)
    to = others.partition_point(other => other.time - use.time <= @high)
    spans.push((from, to))
    pairs += to - from
  }

  for i, (from, to) in spans {
    count = @crossings.size
    for k in from..to {
      change = change_at_crossing(own[..spans.size], i, others, k, starts_live)
      if change != 0 {
        @crossings.push(Crossing { offset: others[k].time - own[i].time, change })
      }
    }

    @witnesses += Int(@crossings.size > count)
  }

  pairs
}

// What changes when `own[i]` goes from just before `others[k]` to just after it. That depends only
// on the uses on either side of the two.
fn change_at_crossing(own: [Use], i: Int, others: [Use], k: Int, starts_live: Bool) -> Int {
  kind = own[i].is_alloc
  if kind == others[k].is_alloc { return 0 }
  before = neighbor(own, i, others, k, -1) else starts_live
  change_before = if before == kind { -1 } else { 1 }
  after = neighbor(own, i, others, k, 1) else return change_before
  change_before + if after == kind { 1 } else { -1 }
}

// Whether the nearest use in a direction is an allocation.
fn neighbor(own: [Use], i: Int, others: [Use], k: Int, direction: Int) -> Bool? {
  mine = own.get(i + direction) else return others.get(k + direction)?.is_alloc
  theirs = others.get(k + direction) else return mine.is_alloc
  my_distance = (i128(mine.time) - own[i].time) * direction
  their_distance = (i128(theirs.time) - others[k].time) * direction
  if my_distance < their_distance { mine.is_alloc } else { theirs.is_alloc }
}

// The offsets between two crossings, which all have the same clashes, give or take a constant.
data Stretch {
  from: Int,
  to: Int,
  clashes: Int,
  crossings_below: Int,
  depth: Int = 0,  // How many more clashes there are somewhere on each side of it.
}

fn Slide.stretches(edit self) -> List<Stretch> {
  @crossings.sort_by_int(crossing => crossing.offset)
  var stretches = List<Stretch>(), from: Int = @low, clashes = 0
  for index, crossing in @crossings {
    if crossing.offset > from or index == 0 {
      stretches.push(Stretch { from, to: crossing.offset, clashes, crossings_below: index })
    }

    from = crossing.offset
    clashes += crossing.change
  }

  stretches.push(Stretch { from, to: @high, clashes, crossings_below: @crossings.size })
  measure_depths(edit stretches)
  stretches
}

fn measure_depths(edit stretches: [Stretch]) {
  var below = Int.min_value(), above = Int.min_value()
  for edit stretch in stretches {
    below = max(below, stretch.clashes)
    stretch.depth = below - stretch.clashes
  }

  for edit stretch in reverse stretches {
    above = max(above, stretch.clashes)
    stretch.depth = min(stretch.depth, above - stretch.clashes)
  }
}

fn Stretch.distance(self, offset: Int) -> Int { max(@from - offset, max(offset - @to, 0)) }

// Returns a better offset than `current`, if there's one that's more than chance.
pub fn Slide.best_offset(take self, current: Offset) -> Offset? {
  stretches = @stretches()
  now = stretches.min_by(stretch => (stretch.distance(current), stretch.clashes))
    else panic("there's always a stretch")

  // A thread that slides clear of the others has few clashes too, but a true offset has many more
  // on both sides of it. Chance makes valleys about as deep as the square root of the witnesses.
  deepest = stretches.min_by(stretch => (-stretch.depth, stretch.distance(current))) else now
  if deepest.depth > 3 * @witnesses.isqrt() and @witnesses > few_witnesses {
    return if deepest.clashes < now.clashes { @offset_in(deepest, current) } else { none }
  }

  // With no valley, as when blocks only pass one way, the way there has to be mostly downhill.
  lowest = stretches.min_by(
    stretch => (2 * stretch.clashes - stretch.depth, stretch.distance(current))
  ) else now
  gain = now.clashes - lowest.clashes
  crossed = (lowest.crossings_below - now.crossings_below).abs()
  is_convincing = if @witnesses <= few_witnesses {
    4 * gain * gain >= min(crossed, @witnesses)
  } else {
    2 * gain >= crossed
  }

  if gain > 0 and is_convincing { @offset_in(lowest, current) } else { none }
}

// Returns an offset in the deepest valley, even if that may be chance, unless `current` is in it.
pub fn Slide.deepest_offset(take self, current: Offset) -> Offset? {
  deepest = try @stretches().min_by(stretch => (-stretch.depth, stretch.distance(current)))

  // To cross one block's lifetime makes a valley of 2.
  if deepest.depth <= 2 { return @best_offset(current) }
  if deepest.distance(current) == 0 { none } else { @offset_in(deepest, current) }
}

// The middle of a narrow stretch is the best guess. A wide one only says how far to go at least.
fn Slide.offset_in(self, stretch: Stretch, current: Offset) -> Offset {
  Stretch { from, to, .. } = stretch
  if to - from <= stretch.distance(current) + 1 and from > @low and to < @high {
    return from + (to - from) / 2
  }

  if from >= current { min(from + 1, to) } else { max(to - 1, from) }
}
