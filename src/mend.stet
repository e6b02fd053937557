// Takes events in their final order, and settles each one that still doesn't fit the heap. It
// invents what's missing if a gap has room for it, and otherwise leaves the event out.
import ./batch { Batch, Call, Row }
import ./event { Block, Extent }
import ./gaps { Gaps, Invention, Need, Seat }
import ./history { Contradiction, Entry, Source }
import ./plan { Plan }
import ./spans { Span, Spans }

// An allocation that's left out may first have reserved room for many frees, all in vain. Once that
// has happened to more than the logs have earned, one may only take a few.
const spare_seats_at_first = 1 << 20
const spare_seats_per_entry = 16

// The last thing that happened to some memory. Positions count the entries that were added.
data Use {
  is_live: Bool,
  source: Source,
  since: Int,  // The position just after it.
}

pub type Mender {
  window: Size,
  memory: Spans<Use>,
  size_after_sweep: Int = 0,
  gaps: Gaps,
  seats_wasted: Int = 0,

  // With a plan, it forgets no gap and no free, and releases the plan's inventions for its own.
  plan: Plan?,

  // Freed memory that's kept out of `memory`, so that an allocation which is left out again and
  // again passes over it only once.
  set_aside: Spans<Use>,

  // The allocations that were left out, by address, so that their frees can go with them.
  left_out: Map<u64, Source> = Map(),

  // The batches that can still be changed, which have the positions from `released` to `position`.
  held: Deque<Batch> = Deque(),
  released: Int = 0,
  position: Int = 0,
}

// It holds back at least the last `window` entries.
pub fn Mender.new(thread_count: Size, window: Size, take plan: Plan? = none) -> Mender {
  Mender {
    window,
    plan,
    memory: Spans<Use>.new(),
    set_aside: Spans<Use>.new(),
    gaps: Gaps.new(thread_count),
  }
}

pub fn Mender.add(edit self, take batch: Batch) {
  // An allocation that fits has to be struck off `left_out`, which `add_fitting` doesn't do.
  var is_wary = not @left_out.is_empty() and batch.calls.any(call => @left_out.has(call.address))
  var at = 0
  loop {
    if not is_wary or @left_out.is_empty() { at += @add_fitting(batch.rows[at..], batch.calls) }
    row = batch.rows.get(at) else break
    call = batch.calls[row.call]
    if @settle(row, call) is some(reason) {
      batch.statuses[at] = :left_out(reason)
      is_wary = is_wary or call.is_alloc()
    } else if call.is_gap() or call.dating != :in_order {
      _ = batch.statuses.get_or_insert(at, :recorded)
    }

    at += 1
  }

  @held.push_back(batch)
}

// Takes rows for as long as each frees a block or allocates a freed one again, and ends no gap.
// Returns how many it took. Neither kind of row has a branch of its own.
fn Mender.add_fitting(edit self, rows: [Row], calls: [Call]) -> Int {
  var count = 0
  for row in rows {
    call = calls[row.call]
    if call.is_gap() or call.dating != :in_order or @gaps.is_in_gap[row.thread] { break }
    edit block = @memory.hinted(call.address) else break
    is_resized = call.is_alloc() & (call.extent().last != block.extent.last)
    if is_resized | (block.value.is_live == call.is_alloc()) { break }
    count += 1
    block.value = Use { is_live: call.is_alloc(), source: row.source(), since: @position + count }
  }

  @position += count
  count
}

fn Mender.settle(edit self, row: Row, call: Call) -> Contradiction? {
  @gaps.close(row.thread, @position)
  contradiction = match call.action() {
    :alloc(block) => @allocate(block, row.source())
    :free(address) => @free(address, row.source())
    :gap(lost) => {
      @gaps.open(row.source(), lost, @position + 1)
      none
    }
  }

  @position += 1
  contradiction
}

fn Mender.allocate(edit self, block: Block, source: Source) -> Contradiction? {
  allocated = Use { is_live: true, source, since: @position + 1 }
  if edit @memory.find(block.address) is some(freed)
      and freed.extent == block.extent()
      and not freed.value.is_live {
    freed.value = allocated
  } else if @memory.overwrite(block.extent(), allocated, use => not use.is_live) {
    @set_aside.cut(block.extent())
  } else {
    if @free_obstacles(block.extent(), source) is some(obstacle) {
      @left_out[block.address] = source
      return :overlaps(obstacle)
    }

    @record(block.extent(), allocated)
  }

  if not @left_out.is_empty() { @left_out.swap_remove(block.address) }
  none
}

fn Mender.record(edit self, extent: Extent, use: Use) {
  _ = @memory.overwrite(extent, use, _ => true)
  @set_aside.cut(extent)
}

// Invents a free for every live block in `extent`. If one of them has no gap, this invents nothing,
// and returns that block's source.
fn Mender.free_obstacles(edit self, extent: Extent, needed_by: Source) -> Source? {
  var seats = List<(Span<Use>, Seat)>(), freed = List<Span<Use>>(), stuck: Source? = none
  is_frugal = @seats_wasted > spare_seats_at_first + spare_seats_per_entry * @position
  @memory.each_overlapping(extent, span => {
    if not span.value.is_live {
      freed.push(span)
    } else if not (is_frugal and seats.size == spare_seats_per_entry)
        and @gaps.reserve(need_to_free(span.value, @position)) is some(seat) {
      seats.push((span, seat))
    } else {
      stuck = span.value.source
    }

    stuck is none
  })

  for (span, seat) in seats {
    if stuck is none { @invent_free(span, seat, needed_by) } else { @gaps.cancel(seat) }
  }

  if stuck is not none {
    @seats_wasted += seats.size
    for span in freed {
      _ = @memory.remove(span.extent.first)
      _ = @set_aside.add(span.extent, span.value)
    }
  }

  stuck
}

fn need_to_free(block: Use, latest: Int) -> Need {
  Need { earliest: block.since, latest, likely_thread: block.source.thread }
}

fn Mender.invent_free(edit self, block: Span<Use>, seat: Seat, needed_by: Source) {
  source = @gaps.fill(seat, :free(block.extent.first), needed_by, block.value.since)
  @record(block.extent, Use { is_live: false, source, since: seat.position })
}

fn Mender.free(edit self, address: u64, source: Source) -> Contradiction? {
  freed = Use { is_live: false, source, since: @position + 1 }
  if edit @memory.find(address) is some(block) and block.value.is_live {
    block.value = freed
    return none
  }

  if @left_out.swap_remove(address) is some(other) { return :left_out_with(other) }
  byte = Extent.of_byte(address)
  last_use = @memory.overlapping(byte) else @set_aside.overlapping(byte)
  if not @invent_block(address, last_use, source) { return why_not_freeable(last_use) }
  @record(byte, freed)
  none
}

// Invents the allocation that a free needs, in a gap after that memory's last use. Nothing says how
// large it was, so it gets one byte, which assumes the least.
fn Mender.invent_block(edit self, address: u64, last_use: Span<Use>?, needed_by: Source) -> Bool {
  var earliest = last_use?.value.since else 0
  need = Need { earliest, latest: @position, likely_thread: needed_by.thread }
  seat = @gaps.reserve(need) else return false
  if last_use is some(around) and around.value.is_live {
    seat_for_free = @gaps.reserve(need_to_free(around.value, seat.position)) else {
      @gaps.cancel(seat)
      return false
    }

    @invent_free(around, seat_for_free, needed_by)
    earliest = seat_for_free.position
  }

  _ = @gaps.fill(seat, :alloc(Block { address, size: 1 }), needed_by, earliest)
  true
}

fn why_not_freeable(last_use: Span<Use>?) -> Contradiction {
  Use { is_live, source, .. } = last_use?.value else return :never_allocated
  if is_live { :inside(source) } else { :already_freed(source) }
}

// Returns the batches that have left the window, or all of them if no more are coming.
pub fn Mender.release(edit self, is_finished: Bool) -> List<Batch> {
  var batches = List<Batch>(), start = @released
  while @held.first() is some(oldest)
      and (is_finished or @position - @released - oldest.rows.size >= @window) {
    batch = @held.pop_front() else panic("there's an oldest batch")
    @released += batch.rows.size
    batches.push(batch)
  }

  var number = 0
  for Invention { action, needed_by, gap_line, position, .. } in @release_inventions() {
    while position - start >= batches[number].rows.size {
      start += batches[number].rows.size
      number += 1
    }

    time = batches[number].rows[position - start].time
    entry = Entry { time, source: gap_line, action, status: :invented(needed_by) }
    batches[number].inventions.push((position - start, entry))
  }

  batches
}

fn Mender.release_inventions(edit self) -> List<Invention> {
  if edit @plan is some(plan) { return plan.release(@released) }
  @forget_old_frees()
  @gaps.release(@released)
}

// A program that never reuses an address would otherwise make the map grow with its log.
fn Mender.forget_old_frees(edit self) {
  if @memory.size + @set_aside.size < 2 * @size_after_sweep + @window { return }
  released = @released
  @memory.retain(use => use.is_live or use.since > released)
  @set_aside.retain(use => use.since > released)
  @size_after_sweep = @memory.size + @set_aside.size
}

// The first pass for far gaps, which mends the whole history only to learn what it invents.
pub type Planner { mender: Mender }

pub fn Planner.new(thread_count: Size) -> Planner {
  Planner { mender: Mender.new(thread_count, 0, Plan.new([])) }
}

pub fn Planner.add(edit self, take batch: Batch) {
  @mender.add(batch)
  _ = @mender.release(false)
}

pub fn Planner.finish(edit self) -> Plan { Plan.new(@mender.gaps.release(@mender.position)) }
