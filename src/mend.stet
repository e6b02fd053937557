// Takes events in their final order, and settles each one that still doesn't fit the heap.
import ./event { Block, Extent }
import ./history { Contradiction, Entry, Source }
import ./spans { Span, Spans }

// The last thing that happened to some memory. Positions count the entries that were added.
data Use {
  is_live: Bool,
  source: Source,
  since: Int,  // The position just after it.
}

pub type Mender {
  window: Size,
  memory: Spans<Use>,
  size_after_sweep: Int = 0,

  // The allocations that were left out, by address, so that their frees can go with them.
  left_out: Map<u64, Source> = Map(),

  // The batches that can still be changed, which have the positions from `released` to `position`.
  held: Deque<List<Entry>> = Deque(),
  released: Int = 0,
  position: Int = 0,
}

// It holds back at least the last `window` entries.
pub fn Mender.new(window: Size) -> Mender { Mender { window, memory: Spans<Use>.new() } }

pub fn Mender.add(edit self, take batch: List<Entry>) {
  for edit entry in batch {
    contradiction = match entry.action {
      :alloc(block) => @allocate(block, entry.source)
      :free(address) => @free(address, entry.source)
      :gap(_) => none
    }

    if contradiction is some(reason) { entry.status = :left_out(reason) }
    @position += 1
  }

  @held.push_back(batch)
}

fn Mender.allocate(edit self, block: Block, source: Source) -> Contradiction? {
  var obstacle: Source? = none
  @memory.each_overlapping(block.extent(), span => {
    if span.value.is_live { obstacle = span.value.source }
    obstacle is none
  })

  if obstacle is some(other) {
    @left_out[block.address] = source
    return :overlaps(other)
  }

  if not @left_out.is_empty() { @left_out.swap_remove(block.address) }
  @memory.overwrite(block.extent(), Use { is_live: true, source, since: @position + 1 })
  none
}

fn Mender.free(edit self, address: u64, source: Source) -> Contradiction? {
  if edit @memory.value_at(address) is some(block) and block.is_live {
    block = Use { is_live: false, source, since: @position + 1 }
    return none
  }

  if @left_out.swap_remove(address) is some(other) { return :left_out_with(other) }
  why_not_freeable(@memory.overlapping(Extent.of_byte(address)))
}

fn why_not_freeable(last_use: Span<Use>?) -> Contradiction {
  Use { is_live, source, .. } = last_use?.value else return :never_allocated
  if is_live { :inside(source) } else { :already_freed(source) }
}

// Returns the entries that have left the window, or all of them if no more are coming.
pub fn Mender.release(edit self, is_finished: Bool) -> List<Entry> {
  var entries = List<Entry>()
  while @held.first() is some(oldest)
      and (is_finished or @position - @released - oldest.size >= @window) {
    batch = @held.pop_front() else panic("there's an oldest batch")
    @released += batch.size
    if entries.is_empty() { entries = batch } else { entries.append(batch) }
  }

  @forget_old_frees()
  entries
}

// A program that never reuses an address would otherwise make the map grow with its log.
fn Mender.forget_old_frees(edit self) {
  if @memory.size < 2 * @size_after_sweep + @window { return }
  @memory = @memory.filter(use => use.is_live or use.since > @released)
  @size_after_sweep = @memory.size
}
