// Takes events in their final order, and settles each one that still doesn't fit the heap. It
// invents what's missing if a gap has room for it, and otherwise leaves the event out.
import /src/event { Block, Extent }
import /src/gaps { Gaps, Invention, Need, Seat }
import /src/history { Contradiction, Entry, Source }
import ./spans { Span, Spans }

// An allocation that's left out may first have reserved room for many frees, all in vain. Once that
// has happened to more than the logs have earned, one may only take a few.
const spare_seats_at_first = 1 << 20
const spare_seats_per_entry = 16

// The last thing that happened to some memory. Positions count the entries that were added.
data Use {
  is_live: Bool,
  source: Source,
  since: Int,  // The position just after it.
}

pub type Mender {
  window: Size,
  memory: Spans<Use>,
  size_after_sweep: Int = 0,
  gaps: Gaps,
  seats_wasted: Int = 0,

  // The allocations that were left out, by address, so that their frees can go with them.
  left_out: Map<u64, Source> = Map(),

  // The batches that can still be changed, which have the positions from `released` to `position`.
  held: Deque<List<Entry>> = Deque(),
  released: Int = 0,
  position: Int = 0,
}

// It holds back at least the last `window` entries.
pub fn Mender.new(thread_count: Size, window: Size) -> Mender {
  Mender { window, memory: Spans<Use>.new(), gaps: Gaps.new(thread_count) }
}

pub fn Mender.add(edit self, take batch: List<Entry>) {
  for edit entry in batch {
    @gaps.close(entry.source.thread, @position)
    contradiction = match entry.action {
      :alloc(block) => @allocate(block, entry.source)
      :free(address) => @free(address, entry.source)
      :gap(lost) => {
        @gaps.open(entry.source, lost, @position + 1)
        none
      }
    }

    if contradiction is some(reason) { entry.status = :left_out(reason) }
    @position += 1
  }

  @held.push_back(batch)
}

fn Mender.allocate(edit self, block: Block, source: Source) -> Contradiction? {
  allocated = Use { is_live: true, source, since: @position + 1 }
  if not @memory.overwrite(block.extent(), allocated, use => not use.is_live) {
    if @free_obstacles(block.extent(), source) is some(obstacle) {
      @left_out[block.address] = source
      return :overlaps(obstacle)
    }

    @record(block.extent(), allocated)
  }

  if not @left_out.is_empty() { @left_out.swap_remove(block.address) }
  none
}

fn Mender.record(edit self, extent: Extent, use: Use) {
  _ = @memory.overwrite(extent, use, _ => true)
}

// Invents a free for every live block in `extent`. If one of them has no gap, this invents nothing,
// and returns that block's source.
fn Mender.free_obstacles(edit self, extent: Extent, needed_by: Source) -> Source? {
  var seats = List<(Span<Use>, Seat)>(), stuck: Source? = none
  is_frugal = @seats_wasted > spare_seats_at_first + spare_seats_per_entry * @position
  @memory.each_overlapping(extent, span => {
    if not span.value.is_live { return true }
    if not (is_frugal and seats.size == spare_seats_per_entry)
        and @gaps.reserve(need_to_free(span.value, @position)) is some(seat) {
      seats.push((span, seat))
    } else {
      stuck = span.value.source
    }

    stuck is none
  })

  for (span, seat) in seats {
    if stuck is none { @invent_free(span, seat, needed_by) } else { @gaps.cancel(seat) }
  }

  if stuck is not none { @seats_wasted += seats.size }
  stuck
}

fn need_to_free(block: Use, latest: Int) -> Need {
  Need { earliest: block.since, latest, likely_thread: block.source.thread }
}

fn Mender.invent_free(edit self, block: Span<Use>, seat: Seat, needed_by: Source) {
  source = @gaps.fill(seat, :free(block.extent.first), needed_by, block.value.since)
  @record(block.extent, Use { is_live: false, source, since: seat.position })
}

fn Mender.free(edit self, address: u64, source: Source) -> Contradiction? {
  freed = Use { is_live: false, source, since: @position + 1 }
  if edit @memory.value_at(address) is some(block) and block.is_live {
    block = freed
    return none
  }

  if @left_out.swap_remove(address) is some(other) { return :left_out_with(other) }
  last_use = @memory.overlapping(Extent.of_byte(address))
  if not @invent_block(address, last_use, source) { return why_not_freeable(last_use) }
  @record(Extent.of_byte(address), freed)
  none
}

// Invents the allocation that a free needs, in a gap after that memory's last use. Nothing says how
// large it was, so it gets one byte, which assumes the least.
fn Mender.invent_block(edit self, address: u64, last_use: Span<Use>?, needed_by: Source) -> Bool {
  var earliest = last_use?.value.since else 0
  need = Need { earliest, latest: @position, likely_thread: needed_by.thread }
  seat = @gaps.reserve(need) else return false
  if last_use is some(around) and around.value.is_live {
    seat_for_free = @gaps.reserve(need_to_free(around.value, seat.position)) else {
      @gaps.cancel(seat)
      return false
    }

    @invent_free(around, seat_for_free, needed_by)
    earliest = seat_for_free.position
  }

  _ = @gaps.fill(seat, :alloc(Block { address, size: 1 }), needed_by, earliest)
  true
}

fn why_not_freeable(last_use: Span<Use>?) -> Contradiction {
  Use { is_live, source, .. } = last_use?.value else return :never_allocated
  if is_live { :inside(source) } else { :already_freed(source) }
}

// Returns the entries that have left the window, or all of them if no more are coming.
pub fn Mender.release(edit self, is_finished: Bool) -> List<Entry> {
  start = @released
  var entries = List<Entry>()
  while @held.first() is some(oldest)
      and (is_finished or @position - @released - oldest.size >= @window) {
    batch = @held.pop_front() else panic("there's an oldest batch")
    @released += batch.size
    if entries.is_empty() { entries = batch } else { entries.append(batch) }
  }

  @forget_old_frees()
  with_inventions(entries, start, @gaps.release(@released))
}

// `start` is the position of the first entry.
fn with_inventions(take entries: List<Entry>, start: Int, inventions: [Invention]) -> List<Entry> {
  if inventions.is_empty() { return entries }
  var merged = List<Entry>(), done = 0
  merged.reserve(entries.size + inventions.size)
  for Invention { action, needed_by, gap_line, position, .. } in inventions {
    merged.extend(entries[done..position - start])
    done = position - start
    time = entries[done].time
    merged.push(Entry { time, source: gap_line, action, status: :invented(needed_by) })
  }

  merged.extend(entries[done..])
  merged
}

// A program that never reuses an address would otherwise make the map grow with its log.
fn Mender.forget_old_frees(edit self) {
  if @memory.size < 2 * @size_after_sweep + @window { return }
  @memory = @memory.filter(use => use.is_live or use.since > @released)
  @size_after_sweep = @memory.size
}
