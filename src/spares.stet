// Finds offsets under which no two threads have the same spare block at once.
//
// Many allocators let a thread keep a block that it freed until it allocates it again. If all do,
// any two threads' offsets can be judged on their own, however many others use the same addresses.
import ./board { endless }
import ./bounds { Bound, Bounds, Id }
import ./spot { Series, Spot }
import ./touches { Touches }
import ./window { Offset, Window }

// Each pair of a spot's spells takes work, so a busy spot starts with only the longest.
// The rest count once they're seen to overlap.
const max_pairs_per_spell = 64
const max_refinements = 16

// Where spells are short, few zones overlap, and there could be millions.
const max_starting_zones = 250_000

// How long a thread had a spare block, by its own clock.
data Spell { thread: Size, from: i128, to: i128 }

// The offset of `second` less that of `first` can't be strictly between `low` and `high`.
data Zone { first: Size, second: Size, low: i128, high: i128 }

// Where two spells would overlap.
fn Zone.of(a: Spell, b: Spell) -> Zone {
  if b.thread < a.thread { return Zone.of(b, a) }
  Zone { first: a.thread, second: b.thread, low: a.from - b.to, high: a.to - b.from }
}

fn Zone.contains(self, offsets: [i128]) -> Bool {
  @low < offsets[@second] - offsets[@first] < @high
}

// A spell with no start or no end leaves one way out at most.
fn Zone.exits(self) -> List<Bound> {
  above = Bound { later: @second, earlier: @first, lead: @high }
  below = Bound { later: @first, earlier: @second, lead: -@low }
  [above, below].filter(bound => bound.lead < endless / 2)
}

// Returns none if there seem to be no such offsets, as when the threads share one pool.
pub fn keep_spares_apart(
  window: Window,
  touches: Touches,
  work: Int,
  trusts_gaps: Bool = false,
) -> List<Offset>? {
  spots = touches.at_addresses(trusts_gaps)
  if spots.any(spot => is_pooled(spot)) { return none }
  spells =
    spots.filter_map(spot => if spot.thread_count() > 1 { spells_of(spot, window) } else { none })
  longest = spells.map(longest_of)
  var zones = List<Zone>(), work_left = work
  share = max_starting_zones / window.logs.size
  for thread in 0..window.logs.size {
    zones.append(zones_of(thread, window.logs.size, longest, share))
  }

  start = window.offsets.map(offset => i128(offset))
  var found = try avoid(zones, start, edit work_left)
  for _ in 0..max_refinements {
    count = zones.size
    for at_spot in spells { zones.append(missed_zones(at_spot, found)) }
    if zones.size == count { break }
    zones = joined(take zones)
    found = avoid(zones, start, edit work_left) else break
  }

  var offsets = List<Offset>()
  for offset in found { offsets.push(try Offset.of(try Int.of(offset))) }
  offsets
}

// Only one thread can have had the block from the start.
fn is_pooled(spot: Spot) -> Bool {
  var owners = 0
  for at, own in spot.series {
    is_first = spot.series.get(at - 1)?.thread != own.thread
    owners += Int(is_first and own.starts_with_alloc and spot.edge(own.from) is none)
  }

  owners > 1
}

// A spell is only certain as far as a gap's edge. The result is sorted by thread.
fn spells_of(spot: Spot, window: Window) -> List<Spell> {
  var spells = List<Spell>()
  for number, Series { thread, from, to, .. } in spot.series {
    log = window.logs[thread]
    for at in from..to {
      (time, is_alloc) = (spot.times[at], spot.series[number].is_alloc(at))
      is_outermost = at == if is_alloc { from } else { to - 1 }
      end = if spot.edge(at) is some(edge) {
        edge
      } else if not is_outermost {
        if is_alloc { continue }
        i128(spot.times[at + 1])
      } else if spot.series.get(if is_alloc { number - 1 } else { number + 1 })?.thread == thread {
        continue
      } else if is_alloc {
        -endless
      } else if log.is_ended {
        endless
      } else {
        i128(log.latest)
      }

      spells.push(Spell { thread, from: min(end, time), to: max(end, time) })
    }
  }

  spells
}

// The result is sorted by thread.
fn longest_of(spells: [Spell]) -> List<Spell> {
  count = (2 * max_pairs_per_spell * spells.size).isqrt()
  by_length = spells.sorted_by(spell => spell.from - spell.to)
  by_length.first_items(count).sorted_by(spell => spell.thread)
}

// The zones of the spells that overlap the next one at their spot.
fn missed_zones(spells: [Spell], offsets: [i128]) -> List<Zone> {
  in_order = spells.sorted_by(spell => spell.from + offsets[spell.thread])
  var zones = List<Zone>()
  for at in 1..in_order.size {
    zone = Zone.of(in_order[at - 1], in_order[at])
    if zone.contains(offsets) { zones.push(zone) }
  }

  zones
}

// The widest `count` zones that a thread has with later ones.
fn zones_of(first: Size, thread_count: Size, spells: [List<Spell>], count: Size) -> List<Zone> {
  var covers = List.filled(thread_count, Cover {}), added = 0
  for at_spot in spells {
    from = at_spot.partition_point(spell => spell.thread < first)
    to = at_spot.partition_point(spell => spell.thread <= first)
    for own in at_spot[from..to] {
      for other in at_spot[to..] {
        (low, high) = (own.from - other.to, own.to - other.from)
        edit cover = covers[other.thread]
        if not cover.has(low, high) { cover.add(Zone { first, second: other.thread, low, high }) }
      }

      added += at_spot.size - to
      if added <= 4 * count + 10_000 { continue }
      kept = take_widest(edit covers, count)
      for zone in kept { covers[zone.second].add(zone) }
      added = kept.size
    }
  }

  take_widest(edit covers, count)
}

// Two threads' zones. They soon join into a few, which nearly all of the rest are inside.
data Cover { joined: List<Zone> = [], loose: List<Zone> = [] }

inline fn Cover.has(self, low: i128, high: i128) -> Bool {
  @joined.get(@joined.partition_point(zone => zone.low <= low) - 1) is some(zone)
    and low < zone.high
    and high <= zone.high
}

fn Cover.add(edit self, zone: Zone) {
  @loose.push(zone)
  if @loose.size > @joined.size { @joined = @take_all() }
}

fn Cover.take_all(edit self) -> List<Zone> {
  @joined.extend(@loose)
  @loose.clear()
  joined(replace(edit @joined, []))
}

fn take_widest(edit covers: [Cover], count: Size) -> List<Zone> {
  var zones = List<Zone>()
  for edit cover in covers { zones.append(cover.take_all()) }
  widest(zones, count)
}

fn widest(zones: [Zone], count: Size) -> List<Zone> {
  zones.sorted_by(zone => zone.low - zone.high).first_items(count).list()
}

fn joined(take all: List<Zone>) -> List<Zone> {
  all.sort_by(zone => (zone.first, zone.second, zone.low))
  var zones = List<Zone>()
  for zone in all {
    if zones.last() is some(last)
        and (last.first, last.second) == (zone.first, zone.second)
        and zone.low < last.high {
      zones[zones.size - 1].high = max(last.high, zone.high)
    } else {
      zones.push(zone)
    }
  }

  zones
}

// Raises the offsets until they're in no zone. The widest zones come first, and mislead the least.
fn avoid(unsorted: [Zone], start: [i128], edit work_left: Int) -> List<i128>? {
  zones = widest(unsorted, unsorted.size)
  var bounds = Bounds.new(start, endless), at = 0, is_clear = true
  while at < zones.size and work_left > 0 {
    zone = zones[at]
    work_left -= 1
    if not zone.contains(bounds.offsets) {
      at += 1
      if at == zones.size and not replace(edit is_clear, true) { at = 0 }
      continue
    }

    is_clear = false
    work_left -= 50 + start.size
    exits = zone.exits().sorted_by(bound => bound.shortfall(bounds.offsets))
    var blamed = Set<Id>()
    is_out = exits.any(bound => bounds.guess(bound, edit blamed))
    if not is_out and not bounds.retract(blamed) { return none }

    // If that was a real guess, the wider zones have the first say on it.
    if not is_out or exits.size > 1 { at = 0 }
  }

  if at == zones.size { bounds.offsets } else { none }
}
