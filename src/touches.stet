// Gathers the window's events by the spots of memory that they use.
import ./alignment { Use }
import ./event { Extent }
import ./groups { Groups }
import ./lapses { Lapses }
import ./live { Live }
import ./spot { Spot, corrected }
import ./window { Window }

// A huge block that's often reused would otherwise put all of its uses at every spot.
const max_overlaps_per_event = 16

// Threads share a pool if one in this many of a thread's own uses follows another of its kind.
const uses_per_repeat = 32

// A free's extent is only its first byte.
data Touch { use: Use, extent: Extent, lapses_before: Int }

pub type Touches {
  all: List<Touch>,  // In order of their threads, and then of their lines.
  by_address: Groups,
  pub readonly lapses: Lapses,  // Their room is what's left after the losses that they show.
  pub readonly losses_shown: Int = 0,
  pub readonly shares_pool: Bool = false,  // A thread's own uses often don't take turns anyway.
  trusts_gaps: Bool,
}

// Unless it `trusts_gaps`, a gap has lost only the events that it shows.
pub fn Touches.of(window: Window, trusts_gaps: Bool = false) -> Touches {
  var all = List<Touch>()
  for thread, log in window.logs {
    var lapses_before = window.past_gaps.count(gap => gap.thread == thread)
    for part in log.parts {
      for at, time in part.times() {
        call = part.piece.call_at(part.from + at)
        lapses_before += Int(call.opens_gap())
        if call.is_gap() { continue }
        use = Use { time, thread, is_alloc: call.is_alloc() }
        all.push(Touch { use, extent: call.extent(), lapses_before })
      }
    }
  }

  by_address = Groups.of(all.size, id => all[id].extent.first)
  var touches = Touches { all, by_address, lapses: Lapses.of(window), trusts_gaps }
  if touches.lapses.room() > 0 { touches.count_losses() }
  touches
}

// If a thread's own uses of an address stop taking turns across a gap, the one between was lost,
// whatever the clocks say.
fn shows_loss(first: Touch, then: Touch) -> Bool {
  first.use.thread == then.use.thread
    and first.use.is_alloc == then.use.is_alloc
    and first.lapses_before < then.lapses_before
}

fn Touches.count_losses(edit self) {
  var pairs = 0, repeats = 0
  for group in 0..@by_address.count() {
    ids = @by_address.group(group)
    for at in 1..ids.size {
      (first, then) = (@all[ids[at - 1]], @all[ids[at]])
      if first.use.thread == then.use.thread and first.lapses_before == then.lapses_before {
        pairs += 1
        repeats += Int(first.use.is_alloc == then.use.is_alloc)
      }

      if not shows_loss(first, then) { continue }
      @losses_shown += 1
      if then.lapses_before == first.lapses_before + 1 {
        edit lapse = @lapses.by_thread[first.use.thread][first.lapses_before]
        lapse.room = max(lapse.room - 1, 0)
      }
    }
  }

  @shares_pool = repeats > pairs / uses_per_repeat
}

// The edge of the gap that may have hidden the other end of a use's spell, if there is one.
fn Touches.edge(self, ids: [Int], at: Int) -> i128? {
  touch = @all[ids[at]]
  own = @lapses.by_thread[touch.use.thread][..]
  if own.is_empty() { return none }
  neighbor = ids.get(if touch.use.is_alloc { at - 1 } else { at + 1 }).map(id => @all[id])
  var end = if touch.use.is_alloc { 0 } else { own.size }, is_shown = false
  if neighbor is some(other) and other.use.thread == touch.use.thread {
    end = other.lapses_before
    is_shown = shows_loss(touch, other) or shows_loss(other, touch)
  }

  if not is_shown and not @trusts_gaps { return none }
  if touch.use.is_alloc {
    own[end..touch.lapses_before].last_where(lapse => is_shown or lapse.room > 0)?.to
  } else {
    own[touch.lapses_before..end].first_where(lapse => is_shown or lapse.room > 0)?.from
  }
}

fn Touches.spot(self, ids: [Int], starts_live: Bool) -> Spot {
  var edges = Map<Int, i128>()
  for at in 0..ids.size {
    if @edge(ids, at) is some(time) { edges[at] = time }
  }

  Spot.new(ids.map(id => @all[id].use), starts_live, edges)
}

// A spot for each address that's named, if it can clash.
pub fn Touches.at_addresses(self, live: Live) -> List<Spot> {
  var spots = List<Spot>()
  for group in 0..@by_address.count() {
    starts_live = live.has(@by_address.address(group))
    spot = @spot(@by_address.group(group), starts_live)
    if spot.can_clash() { spots.push(spot) }
  }

  spots
}

// A spot for each of some sorted bytes, with every block that covers it. How much a free covers
// depends on which allocation it follows, so the offsets have to be nearly right.
pub fn Touches.covering(self, bytes: [u64], live: Live, offsets: [i128]) -> List<Spot> {
  var covering = List.filled(bytes.size, List<Int>()), room = max_overlaps_per_event * @all.size
  for group in 0..@by_address.count() {
    address = @by_address.address(group)
    from = bytes.partition_point(byte => byte < address)
    var last = live.overlapping(Extent.of_byte(address))?.extent.last else address
    for id in @by_address.group(group).sorted_by(id => corrected(@all[id].use, offsets)) {
      if @all[id].use.is_alloc { last = @all[id].extent.last }
      count = bytes[from..].partition_point(byte => byte <= last)
      room -= count
      if room < 0 { return [] }
      for edit ids in covering[from..from + count] { ids.push(id) }
    }
  }

  List.filled_by(bytes.size, at => {
    @spot(covering[at].sorted(), live.overlapping(Extent.of_byte(bytes[at])) is not none)
  })
}
