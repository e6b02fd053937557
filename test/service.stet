// A made-up service for the tests. It runs a true history, and then logs it badly.
import random

pub type Allocator =
  | pooled  // Each size class reuses the block that was freed last.
  | packed  // Blocks split and join, so they overlap earlier ones that started elsewhere.
  | fresh   // No address is used twice.

pub data Service {
  threads: Int = 4,
  events: Int = 2000,
  allocator: Allocator = :pooled,
  blocks_per_thread: Int = 30,
  handoff: F64 = 0.3,           // The chance that a block is given to a thread picked at random.
  has_producers: Bool = false,  // Even threads only allocate, and odd ones only free.
  has_latecomer: Bool = false,  // The last thread starts halfway through.
  skew: Int = 0,                // The most that a clock is off. Events are 100 apart on average.
  drift: Int = 0,               // The most that a clock gains, in parts per million.
  jitter: Int = 0,              // The most that one stamp is off.
  tick: Int = 1,                // Stamps are rounded down to a multiple of this.
  gap_chance: F64 = 0.0,
  longest_gap: Int = 20,
  double_free_chance: F64 = 0.0,
  frees_everything: Bool = false,  // It ends with more events, which free the blocks that are left.
}

pub data Run { logs: List<Text>, skews: List<Int>, lost: Int = 0, double_frees: Int = 0 }

pub data Block { cell: Int, cells: Int }

pub const cell_bytes = 16
pub const max_cells = 4

pub type Memory { allocator: Allocator, is_used: List<Bool> = [], freed: List<List<Int>> }

pub fn Memory.new(allocator: Allocator) -> Memory {
  Memory { allocator, freed: List.filled(max_cells + 1, List<Int>()) }
}

pub fn Memory.allocate(edit self, cells: Int) -> Block {
  cell = match @allocator {
    :pooled => @freed[cells].pop() else @is_used.size
    :packed => @first_fit(cells)
    :fresh => @is_used.size
  }

  @is_used.grow_to(max(cell + cells, @is_used.size), false)
  @is_used[cell..cell + cells].fill(true)
  Block { cell, cells }
}

fn Memory.first_fit(edit self, cells: Int) -> Int {
  var cell = max((@freed[0].pop() else @is_used.size) - max_cells, 0)
  for _ in 0..64 {
    if @is_used[min(cell, @is_used.size)..].first_items(cells).all(is_used => not is_used) {
      return cell
    }

    cell += 1
  }

  @is_used.size
}

pub fn Memory.free(edit self, block: Block) {
  @is_used[block.cell..block.cell + block.cells].fill(false)
  @freed[if @allocator is :packed { 0 } else { block.cells }].push(block.cell)
}

type Thread {
  skew: Int,
  drift: Int,
  blocks: List<Block> = [],
  log: Text = "",
  last_stamp: Int = 0,
  left_to_lose: Int = 0,
  lost_in_gap: Int = 0,
  lost: Int = 0,
}

fn Thread.record(edit self, service: Service, edit rng: random.Rng, now: Int, call: Str) {
  if @left_to_lose == 0 and rng.chance(service.gap_chance) {
    @left_to_lose = rng.between(1, service.longest_gap)
  }

  if @left_to_lose > 0 {
    @left_to_lose -= 1
    @lost_in_gap += 1
    return
  }

  @end_gap()
  stamp = now + @skew + now * @drift / 1_000_000 + rng.between(0, service.jitter)
  @last_stamp = max(@last_stamp, stamp - stamp % service.tick)
  @log.add("{@last_stamp} {call}\n")
}

fn Thread.end_gap(edit self) {
  if @lost_in_gap > 0 { @log.add("gap {@lost_in_gap}\n") }
  @lost += replace(edit @lost_in_gap, 0)
}

// Most blocks die young.
fn Thread.pick_block(edit self, edit rng: random.Rng) -> Block {
  choices = if rng.chance(0.7) { min(@blocks.size, 3) } else { @blocks.size }
  @blocks.swap_remove(@blocks.size - 1 - rng.below(choices))
}

pub fn Service.run(self, seed: u64) -> Run {
  var rng = random.new(seed), now = 0, made = 0, double_frees = 0
  var memory = Memory.new(@allocator)
  var threads = List.filled_by(@threads, _ => {
    Thread { skew: rng.between(0, @skew), drift: rng.between(0, @drift) }
  })

  while made < @events {
    running = @threads - Int(@has_latecomer and made < @events / 2)
    turn = rng.below(running)
    fullness = F64(threads[turn].blocks.size) / F64(2 * @blocks_per_thread)
    allocates = if @has_producers { turn % 2 == 0 } else { not rng.chance(fullness) }
    var owner = if @has_producers { 2 * rng.below(running / 2) + 1 } else { turn }
    if not @has_producers and rng.chance(@handoff) { owner = rng.below(running) }
    if allocates and threads[owner].blocks.size >= 2 * @blocks_per_thread { continue }
    if not allocates and threads[turn].blocks.is_empty() { continue }
    now += rng.between(1, 199)
    made += 1
    if allocates {
      block = memory.allocate(rng.between(1, max_cells))
      threads[owner].blocks.push(block)
      size = block.cells * cell_bytes - rng.below(cell_bytes)
      threads[turn].record(self, edit rng, now, "alloc {address_of(block)} {size}")
    } else {
      block = threads[turn].pick_block(edit rng)
      memory.free(block)
      is_double = rng.chance(@double_free_chance)
      double_frees += Int(is_double)
      for _ in 0..=Int(is_double) {
        threads[turn].record(self, edit rng, now, "free {address_of(block)}")
      }
    }
  }

  for edit thread in threads {
    while @frees_everything and thread.blocks.pop() is some(block) {
      now += rng.between(1, 199)
      thread.record(self, edit rng, now, "free {address_of(block)}")
    }

    thread.end_gap()
  }

  Run {
    logs: threads.map(thread => thread.log),
    skews: threads.map(thread => thread.skew),
    lost: threads.sum(thread => thread.lost),
    double_frees,
  }
}

pub fn address_of(block: Block) -> Text {
  "0x{(0x7f00_0000_0000 + block.cell * cell_bytes).hex(1)}"
}
