// Plays a batch's entries in turn, but lets a free wait for an allocation that ties with it, if no
// address is allocated twice at that time, or if it's the first free of a double free.
import ./rehearsal { Misfit, Rehearsal, address_in, max_uses_seen }

// `goals` has the entries that are on their way to being played. Each is needed for the one before.
pub type Pass { floor: Int = 0, goals: List<Int> = [], is_simple: Map<Int, Bool> = Map() }

pub fn Pass.new() -> Pass { Pass {} }

// Plays the entries before `end`, and returns the next that doesn't fit. The caller has to play it.
pub fn Pass.next_misfit(edit self, edit stage: Rehearsal, end: Int) -> Misfit? {
  while @floor < end {
    goal = @goals.last() else @floor
    if stage.is_played(goal) {
      if @goals.pop() is none { @floor += 1 }
      continue
    }

    id = stage.heads[stage.thread(goal)]
    if stage.play(id) { continue }
    misfit = stage.misfit(id, @floor)
    @goals.push(@awaited(stage, misfit) else return misfit)
  }

  none
}

fn Pass.awaited(edit self, stage: Rehearsal, misfit: Misfit) -> Int? {
  (allocation, time) = (try stage.tied_allocation(misfit), stage.time(misfit.id))
  is_waiting = (@goals + [@floor]).any(goal => stage.thread(goal) == stage.thread(allocation))
  is_sure = stage.is_first_of_double_free(misfit)
    or @is_simple.get_or_insert_by(time, () => is_simple(stage, time))
  if is_sure and not is_waiting { allocation } else { none }
}

fn is_simple(stage: Rehearsal, time: Int) -> Bool {
  var uses = Map<u64, Int>(), allocations = Map<u64, Int>()
  for entry in stage.entries {
    address = address_in(entry.action) else continue
    if entry.time != time { continue }
    uses.increment(address)
    if entry.action is :alloc(_) { allocations.increment(address) }
  }

  uses.all((_, count) => count <= max_uses_seen) and allocations.all((_, count) => count == 1)
}
