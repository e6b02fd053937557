// One pass through a batch, which finds the entries that don't fit.
//
// A coarse clock gives thousands of events one time, and their order in the batch is only a guess.
// If no address is allocated twice in such a tick, there's no need to guess: a free has to wait for
// the one allocation of its block. So a pass plays that first, however far off it is. In any tick,
// it does so for the first free of a double free, so that the second is the one that's left out.
import ./rehearsal { Misfit, Rehearsal, max_uses_seen }

// The entries that have one time, which end at this id.
data Tick { end: Int, is_simple: Bool }

pub type Pass {
  // Every entry before the floor is played. It got there after this many moves.
  pub readonly floor: Int,
  pub readonly moves_before: Int = 0,

  // By thread, the entry that it's on its way to. Each is needed for the one that was added before.
  goals: Map<Size, Int> = Map(),
  tick: Tick = Tick { end: 0, is_simple: false },  // The last that was looked at.
}

pub fn Pass.new(floor: Int = 0) -> Pass { Pass { floor } }

// Plays the entries before `end`, and returns the next that doesn't fit. The caller has to play it.
pub fn Pass.next_misfit(edit self, edit stage: Rehearsal, end: Int) -> Misfit? {
  loop {
    if @goals.is_empty() {
      @floor = try stage.play_until_misfit(@floor, end)
      @moves_before = stage.played
      @goals[stage.thread(@floor)] = @floor
    }

    thread = @goals.key_at(@goals.size - 1)
    goal = @goals[thread]
    if stage.is_played(goal) {
      _ = @goals.swap_remove(thread)
      continue
    }

    // Finding a thread's head takes a look at the whole batch, the first time.
    id = if goal == @floor { goal } else { stage.head(goal) }
    if stage.play(id) { continue }
    misfit = stage.misfit(id, @floor)
    allocation = @awaited(stage, misfit) else return misfit
    @goals[stage.thread(allocation)] = allocation
  }
}

// The allocation that a free only has to wait for.
fn Pass.awaited(edit self, stage: Rehearsal, misfit: Misfit) -> Int? {
  allocation = try stage.tied_allocation(misfit)
  if @goals.has(stage.thread(allocation)) { return none }
  if misfit.id >= @tick.end { @tick = tick_of(stage, misfit.id) }
  if @tick.is_simple or stage.is_first_of_double_free(misfit) { allocation } else { none }
}

// A tick is simple if no address is allocated twice in it, or has too many uses to look through.
fn tick_of(stage: Rehearsal, id: Int) -> Tick {
  time = stage.time(id)
  var at = id, allocated = Set<u64>(), counts = Map<u64, Int>(), is_simple = true
  while at > 0 and stage.time(at - 1) == time { at -= 1 }
  while at < stage.size() and stage.time(at) == time {
    call = stage.call(at)
    at += 1
    if call.is_gap() or not is_simple { continue }
    counts.increment(call.address)
    is_simple =
      counts[call.address] <= max_uses_seen and (not call.is_alloc() or allocated.add(call.address))
  }

  Tick { end: at, is_simple }
}
