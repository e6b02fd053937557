// True histories for the tests of ties, which give the events whatever times they like.
import random

pub data Act { thread: Int, address: Int, is_alloc: Bool, time: Int = 0, is_lost: Bool = false }

pub data History { threads: Int, acts: List<Act> }

// The threads take turns of about `turn` events, and free the oldest block or allocate new memory.
pub fn History.fresh(edit rng: random.Rng, threads: Int, events: Int, turn: Int) -> History {
  var thread = 0, allocated = 0, freed = 0
  acts = List.filled_by(events, _ => {
    if rng.below(turn) == 0 { thread = rng.below(threads) }
    is_alloc = freed == allocated or rng.chance(0.55)
    if is_alloc { allocated += 1 } else { freed += 1 }
    Act { thread, address: if is_alloc { allocated } else { freed }, is_alloc }
  })

  History { threads, acts }
}

// The threads take turns of about `turn` events, and all share a few addresses.
pub fn History.pooled(edit rng: random.Rng, threads: Int, events: Int, turn: Int) -> History {
  var thread = 0, is_live = List.filled([1, 3, 10][rng.below(3)], false)
  acts = List.filled_by(events, _ => {
    if rng.below(turn) == 0 { thread = rng.below(threads) }
    address = rng.below(is_live.size)
    is_live[address] = not is_live[address]
    Act { thread, address, is_alloc: is_live[address] }
  })

  History { threads, acts }
}

// Two threads pass one block back and forth, 1 to 79 units apart, and the second's clock is ahead.
pub fn History.passing(edit rng: random.Rng, events: Int, skew: Int) -> History {
  var now = 0
  acts = List.filled_by(events, at => {
    now += rng.between(1, 79)
    thread = (at + 1) / 2 % 2
    Act { thread, address: 16, is_alloc: at % 2 == 0, time: now + thread * skew }
  })

  History { threads: 2, acts }
}

// Gives each `size` events in a row one time.
pub fn History.tick_every(edit self, size: Int) {
  for at, edit act in @acts { act.time = at / size }
}

// Each event ties with the one before by this chance, but no three at one address do.
pub fn History.tie_in_pairs(edit self, edit rng: random.Rng, chance: F64) {
  var now = 0, uses = Map<Int, Int>()
  for edit act in @acts {
    if uses.get(act.address) == 2 or not rng.chance(chance) {
      now += rng.between(1, 9)
      uses.clear()
    }

    uses.increment(act.address)
    act.time = now
  }
}

pub fn History.lose_one(edit self, edit rng: random.Rng) {
  @acts[rng.below(@acts.size)].is_lost = true
}

pub fn History.logs(self) -> List<Text> {
  var logs = List.filled(@threads, Text())
  for Act { thread, address, is_alloc, time, is_lost } in @acts {
    call = if is_alloc { "alloc {address} 1" } else { "free {address}" }
    logs[thread].add(if is_lost { "gap 1\n" } else { "{time} {call}\n" })
  }

  logs
}
