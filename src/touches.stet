// Gathers the window's events by the spots of memory that they use.
//
// A thread's uses of an address nearly always take turns. So one pass finds where they stop doing
// so, a second copies their times, and the rest of the work is on the few streaks in between.
import ./batch { Call }
import ./event { Extent }
import ./groups { Groups }
import ./lapses { Lapses }
import ./live { Live }
import ./piece { Tag }
import ./places { Places }
import ./spot { Edge, Series, Spot, can_clash }
import ./window { Window }

// A huge block that's often reused would otherwise put all of its uses at every spot.
const max_overlaps_per_event = 16

// Threads share a pool if one in this many of a thread's own uses follows another of its kind.
const uses_per_repeat = 32

// The part of a log between two of its lapses.
data Era { thread: Size, lapses_before: Int }

// An address's uses that take turns, and are all in one era.
data Streak { era: Era, from: Int, to: Int, starts_with_alloc: Bool }

fn Streak.ends_with_alloc(self) -> Bool { @starts_with_alloc == ((@to - @from) & 1 == 1) }

// Some of a piece's rows, none of which is a gap, and the number of the piece's first call.
data Stint { era: Era, times: [Int], tags: [Tag], calls: [Call], calls_before: Int }

// Returns them in order of their threads, and then of their lines.
fn stints_in(window: Window) -> List<Stint> {
  var stints = List<Stint>(), calls_before = 0
  for thread, log in window.logs {
    var lapses_before = window.past_gaps.count(gap => gap.thread == thread)
    for part in log.parts {
      var from = part.from
      for to in part.gaps() + [part.to] {
        stints.push(Stint {
          era: Era { thread, lapses_before },
          times: part.piece.rows.times[from..to],
          tags: part.piece.rows.tags[from..to],
          calls: part.piece.calls[..],
          calls_before,
        })

        if to < part.to { lapses_before += Int(part.piece.call_at(to).opens_gap()) }
        from = to + 1
      }

      calls_before += part.piece.calls.size
    }
  }

  stints
}

// The addresses are in the order of their first uses, by thread and line. Address number `n` has
// the streaks from `starts[n]` to `starts[n + 1]`.
pub type Touches {
  times: Frozen<List<Int>>,
  streaks: List<Streak>,
  starts: List<Int>,
  starts_live: List<Bool>,
  pub readonly lapses: Lapses,  // Their room is what's left after the losses that they show.
  pub readonly losses_shown: Int = 0,
  pub readonly shares_pool: Bool = false,  // A thread's own uses often don't take turns anyway.
}

// A call's address, by its number among the window's.
data Target { place: u32, is_alloc: Bool }

// How many uses an address has had, and what the next is if it carries on their streak: twice the
// number of its era, and one more for an allocation.
data Tally { count: u32 = 0, expected: u32 = 0 }

// A streak's first use, and how many of its address's uses came before it.
data Opening { place: u32, count: u32, mark: u32 }

// `live` is the heap before the window's events.
pub fn Touches.of(window: Window, live: Live) -> Touches {
  var places = Places.new(), targets = List<Target>()
  places.reset(window.logs.sum(log => log.parts.sum(part => part.piece.calls.size)))
  for log in window.logs {
    for part in log.parts {
      for call in part.piece.calls {
        targets.push(Target { place: places.find_or_add(call.address), is_alloc: call.is_alloc() })
      }
    }
  }

  (addresses, stints) = (places.addresses[..], stints_in(window))
  var tallies = List.filled(addresses.size, Tally {}), openings = List<Opening>()
  var eras: List<Era?> = [none], found = List<Opening>()
  for stint in stints {
    if eras[eras.size - 1] != stint.era { eras.push(stint.era) }
    found.grow_to(stint.tags.size + 1, Opening { place: 0, count: 0, mark: 0 })
    era = u32(2 * (eras.size - 1))
    count = tally(stint.tags, targets[stint.calls_before..], era, edit tallies, edit found)
    openings.extend(found[..count])
  }

  // Each place gets its stretch of the times, and of the streaks.
  var streak_counts = List.filled(addresses.size, 0)
  for opening in openings { streak_counts[opening.place] += 1 }
  var next_use = List.filled(addresses.size, u32(0)), next_streak = List.filled(addresses.size, 0)
  var starts: List<Int> = [0], in_order = List<u64>(), use_count: u32 = 0
  for Opening { place, count, .. } in openings {
    if count > 0 { continue }
    (next_use[place], next_streak[place]) = (use_count, starts[starts.size - 1])
    use_count += tallies[place].count
    starts.push(next_streak[place] + streak_counts[place])
    in_order.push(addresses[place])
  }

  blank = Streak {
    era: Era { thread: 0, lapses_before: 0 },
    from: 0,
    to: 0,
    starts_with_alloc: false,
  }

  var streaks = List.filled(openings.size, blank)
  for Opening { place, count, mark } in openings {
    (at, from) = (next_streak[place], next_use[place] + count)
    if count > 0 { streaks[at - 1].to = from }
    streaks[at] = Streak {
      era: eras[mark / 2] else panic("marks count the eras from 1"),
      from,
      to: next_use[place] + tallies[place].count,
      starts_with_alloc: mark & 1 == 1,
    }

    next_streak[place] += 1
  }

  var times = List.filled(use_count, 0)
  for stint in stints {
    scatter(stint, targets[stint.calls_before..], edit next_use, edit times)
  }

  starts_live = List.filled_by(in_order.size, number => {
    live.warm(in_order, number)
    live.has(in_order[number])
  })

  var touches = Touches {
    times: Frozen.of(times),
    streaks,
    starts,
    starts_live,
    lapses: Lapses.of(window),
  }

  if touches.lapses.room() > 0 { touches.count_losses() }
  touches
}

// Counts the uses, and returns how many of them open a streak. Every one is written down, and only
// those are kept, which takes no branch.
fn tally(
  tags: [Tag],
  targets: [Target],
  era: u32,
  edit tallies: [Tally],
  edit openings: [Opening],
) -> Int {
  var kept = 0
  for tag in tags {
    Target { place, is_alloc } = targets[tag.call]
    edit own = tallies[place]
    mark = era | u32(is_alloc)
    openings[kept] = Opening { place, count: own.count, mark }
    kept += Int(own.expected != mark)
    own = Tally { count: own.count + 1, expected: mark ^ 1 }
  }

  kept
}

fn scatter(stint: Stint, targets: [Target], edit next_use: [u32], edit times: [Int]) {
  require stint.tags.size == stint.times.size

  for index, tag in stint.tags {
    edit at = next_use[targets[tag.call].place]
    times[at] = stint.times[index]
    at += 1
  }
}

fn Touches.streaks_at(self, number: Int) -> [Streak] {
  @streaks[@starts[number]..@starts[number + 1]]
}

// If a thread's own uses of an address stop taking turns across a gap, the one between was lost,
// whatever the clocks say.
fn shows_loss(first: Streak, then: Streak) -> Bool {
  first.era.thread == then.era.thread
    and first.ends_with_alloc() == then.starts_with_alloc
    and first.era.lapses_before < then.era.lapses_before
}

fn Touches.count_losses(edit self) {
  var repeats = 0
  for number in 0..@starts_live.size {
    for at in @starts[number] + 1..@starts[number + 1] {
      (first, then) = (@streaks[at - 1], @streaks[at])
      repeats += Int(first.era == then.era)
      if not shows_loss(first, then) { continue }
      @losses_shown += 1
      if then.era.lapses_before == first.era.lapses_before + 1 {
        edit lapse = @lapses.by_thread[first.era.thread][first.era.lapses_before]
        lapse.room = max(lapse.room - 1, 0)
      }
    }
  }

  pairs = @times.size - @streaks.size + repeats
  @shares_pool = repeats > pairs / uses_per_repeat
}

// The edge of the gap that may have hidden the other end of a spell, if there is one. That spell
// ends with a streak's first use, or starts with its last. Unless it `trusts_gaps`, a gap has lost
// only the events that it shows.
fn Touches.edge(self, streaks: [Streak], at: Int, is_first: Bool, trusts_gaps: Bool) -> i128? {
  streak = streaks[at]
  own = @lapses.by_thread[streak.era.thread][..]
  var end = if is_first { 0 } else { own.size }, is_shown = false
  if streaks.get(if is_first { at - 1 } else { at + 1 }) is some(other)
      and other.era.thread == streak.era.thread {
    end = other.era.lapses_before
    is_shown = if is_first { shows_loss(other, streak) } else { shows_loss(streak, other) }
  }

  if not is_shown and not trusts_gaps { return none }
  if is_first {
    own[end..streak.era.lapses_before].last_where(lapse => is_shown or lapse.room > 0)?.to
  } else {
    own[streak.era.lapses_before..end].first_where(lapse => is_shown or lapse.room > 0)?.from
  }
}

fn series_of(streaks: [Streak], times: [Int]) -> List<Series> {
  var series = List<Series>()
  for Streak { era, from, to, starts_with_alloc } in streaks {
    if edit series.last() is some(last)
        and last.thread == era.thread
        and last.is_alloc(from) == starts_with_alloc {
      (last.to, last.last_time) = (to, times[to - 1])
    } else {
      (first_time, last_time) = (times[from], times[to - 1])
      series.push(Series { thread: era.thread, from, to, starts_with_alloc, first_time, last_time })
    }
  }

  series
}

fn Touches.edges(self, streaks: [Streak], trusts_gaps: Bool) -> List<Edge> {
  var edges = List<Edge>()
  for at, streak in streaks {
    if streak.starts_with_alloc and @edge(streaks, at, true, trusts_gaps) is some(time) {
      edges.push(Edge { at: streak.from, time })
    }

    if not streak.ends_with_alloc() and @edge(streaks, at, false, trusts_gaps) is some(time) {
      edges.push(Edge { at: streak.to - 1, time })
    }
  }

  edges
}

// A spot for each address that's named, if it can clash.
pub fn Touches.at_addresses(self, trusts_gaps: Bool = false) -> List<Spot> {
  var spots = List<Spot>()
  for number, starts_live in @starts_live {
    streaks = @streaks_at(number)
    if streaks.size == 1 and streaks[0].starts_with_alloc != starts_live { continue }
    series = series_of(streaks, @times)
    if can_clash(series, starts_live) {
      spots.push(Spot.new(@times, series, starts_live, @edges(streaks, trusts_gaps)))
    }
  }

  spots
}

// A free's extent is only its first byte.
data Touch { time: Int, era: Era, is_alloc: Bool, extent: Extent }

// A spot for each of some sorted bytes, with every block that covers it. How much a free covers
// depends on which allocation it follows, so the offsets have to be nearly right.
pub fn Touches.covering(
  self,
  window: Window,
  bytes: [u64],
  live: Live,
  offsets: [i128],
  trusts_gaps: Bool,
) -> List<Spot> {
  var all = List<Touch>()
  for stint in stints_in(window) {
    for index, time in stint.times {
      call = stint.calls[stint.tags[index].call]
      all.push(Touch { time, era: stint.era, is_alloc: call.is_alloc(), extent: call.extent() })
    }
  }

  by_address = Groups.of(all.size, id => all[id].extent.first)
  var covering = List.filled(bytes.size, List<Int>()), room = max_overlaps_per_event * all.size
  for group in 0..by_address.count() {
    (address, ids) = (by_address.address(group), by_address.group(group))
    from = bytes.partition_point(byte => byte < address)
    nearest = bytes.get(from) else continue
    var last = live.overlapping(Extent.of_byte(address))?.extent.last else address
    if last < nearest and ids.all(id => all[id].extent.last < nearest) { continue }
    for id in ids.sorted_by(id => offsets[all[id].era.thread] + all[id].time) {
      if all[id].is_alloc { last = all[id].extent.last }
      count = bytes[from..].partition_point(byte => byte <= last)
      room -= count
      if room < 0 { return [] }
      for edit covered in covering[from..from + count] { covered.push(id) }
    }
  }

  List.filled_by(bytes.size, at => {
    touches = covering[at].sorted().map(id => all[id])
    @spot_of(touches, live.overlapping(Extent.of_byte(bytes[at])) is not none, trusts_gaps)
  })
}

fn Touches.spot_of(self, touches: [Touch], starts_live: Bool, trusts_gaps: Bool) -> Spot {
  var streaks = List<Streak>()
  for at, Touch { era, is_alloc, .. } in touches {
    if edit streaks.last() is some(last)
        and last.era == era
        and last.ends_with_alloc() != is_alloc {
      last.to += 1
    } else {
      streaks.push(Streak { era, from: at, to: at + 1, starts_with_alloc: is_alloc })
    }
  }

  times = touches.map(touch => touch.time)
  series = series_of(streaks, times)
  Spot.new(Frozen.of(times), series, starts_live, @edges(streaks, trusts_gaps))
}
