// A made-up server with more threads than cores, whose logs are perfect but for a fixed skew. Each
// request uses scratch blocks, and may swap a new block for one that another thread left in a slot.
import random
import ./service { Allocator, Block, Memory, Run, address_of, cell_bytes, max_cells }

pub data Server {
  threads: Int = 8,
  cores: Int = 4,
  turn: Int = 200,  // About how many events a thread has before it makes way for the next.
  events: Int = 4000,
  skew: Int = 0,  // The most that a clock is ahead. Events are 40 apart on average.
  allocator: Allocator = :pooled,
  spares: Int = 1 << 56,  // How many freed blocks of each size a thread keeps for itself.
  slots: Int = 16,
  swap_chance: F64 = 0.5,
}

type Thread {
  spares: List<List<Block>>,
  scratch: List<Block> = [],
  to_allocate: Int = 0,
  will_swap: Bool = false,
  events: List<(Int, Text)> = [],
}

type Machine { server: Server, rng: random.Rng, memory: Memory, slots: List<Block?>, now: Int = 0 }

fn Machine.allocate(edit self, edit thread: Thread) -> Block {
  cells = @rng.between(1, max_cells)
  block = thread.spares[cells].pop() else @memory.allocate(cells)
  thread.events.push((@now, "alloc {address_of(block)} {cells * cell_bytes}"))
  block
}

fn Machine.free(edit self, edit thread: Thread, block: Block) {
  thread.events.push((@now, "free {address_of(block)}"))
  edit spares = thread.spares[block.cells]
  if spares.size < @server.spares { spares.push(block) } else { @memory.free(block) }
}

// Logs one event.
fn Machine.step(edit self, edit thread: Thread) {
  @now += @rng.between(1, 79)
  if thread.scratch.is_empty() and thread.to_allocate == 0 {
    thread.to_allocate = @rng.between(1, 6)
    thread.will_swap = @rng.chance(@server.swap_chance)
  }

  if thread.to_allocate > 0 {
    thread.to_allocate -= 1
    block = @allocate(edit thread)
    thread.scratch.push(block)
  } else if replace(edit thread.will_swap, false) {
    slot = @rng.below(@slots.size)
    block = @allocate(edit thread)
    if replace(edit @slots[slot], block) is some(taken) { thread.scratch.push(taken) }
  } else {
    block = thread.scratch.pop() else panic("a request has scratch blocks")
    @free(edit thread, block)
  }
}

pub fn Server.run(self, seed: u64) -> Run {
  var machine = Machine {
    server: self,
    rng: random.new(seed),
    memory: Memory.new(@allocator),
    slots: List<Block?>.filled(@slots, none),
  }

  var threads = List.filled(@threads, Thread { spares: List.filled(max_cells + 1, List<Block>()) })

  // The first few are running, and the rest are waiting in line.
  var queue = List.filled_by(@threads, thread => thread)
  machine.rng.shuffle(edit queue)
  for _ in 0..@events {
    core = machine.rng.below(min(@cores, @threads))
    machine.step(edit threads[queue[core]])
    if @threads > @cores and machine.rng.below(@turn) == 0 {
      next = queue.remove(@cores)
      waiting = replace(edit queue[core], next)
      queue.push(waiting)
    }
  }

  skews = threads.map(_ => machine.rng.between(0, @skew))
  logs = List.filled_by(@threads, thread => {
    threads[thread].events.map(((time, call)) => "{time + skews[thread]} {call}\n").join("")
  })

  Run { logs, skews }
}
