// Decides when to solve for fixed offsets, and whether to believe the answer. Where clocks jitter
// or drift there are none, and looking for them mustn't take long.
import ./clocks { Hunch, hunch }
import ./lapses { Lapses }
import ./live { Live }
import ./order { Misfits, Trust }
import ./rehearsal { Rehearsal }
import ./solver { Problem, Solution, solve }
import ./spares { keep_spares_apart }
import ./touches { Touches }
import ./window { Offset, Window }

const least_work = 25_000_000
const work_per_entry = 200

// New offsets bring other events and overlaps into view, so a batch may take several rounds.
const rounds_per_batch = 32

// How a round ended, and how many rounds that counts for.
table Outcome | rounds: Int {
  solved      | 1
  flawed      | 8  // A few clashes are left, which may be real bugs.
  failed      | 16
  rough       | 32  // Only the spares fit, and moving single events has to do the rest.
}

// So many clashes suggest that the threads take turns at the same addresses all the time.
const dense_misfits = 32
const dense_clash_rate = 0.01

// A hunch is followed if it's convincing. If it's only promising, it may be worth a longer look.
const convincing_gain = 0.75
const promising_gain = 0.25

// Each of these starts from a different thread.
const max_last_hunches = 5

// So few clashes could all be real bugs, however short the logs are.
const few_bugs = 7

// Fewer than this in view can be left to the search, which copes with a few real bugs too.
const losses_to_trust = 4

// Where no address is reused, this many frees that only a gap explains show as much.
const orphans_to_trust = 16

// About one lost event in this many looks like one that's out of order.
const losses_per_stray = 16

// It gives up if more losses than this are in view, and more than one in so many events.
const many_losses = 500
const events_per_loss = 64

const longest_rest = 64

// What a thread waits for may never come, and while it waits, the blocks that it would free pile
// up.
const max_waits = 16

pub type Skew {
  // These are about the current batch.
  rounds: Int = 0,
  outcome: Outcome = :solved,
  overlaps: Set<u64> = Set(),

  // A gap line may have lost nothing. So gaps aren't trusted until they show several losses.
  pub readonly trust: Trust = :nil,

  is_frugal: Bool = false,  // The last batch that needed a search was left with clashes.
  rest: Int = 0,            // How many batches to skip. This doubles while searches keep failing.
  next_rest: Int = 0,
  waits: List<Int>,  // How many rounds have held each thread back.
}

pub fn Skew.new(thread_count: Size) -> Skew { Skew { waits: List.filled(thread_count, 0) } }

pub fn Skew.is_resting(self) -> Bool { @rest > 0 }

// Looks for losses in a batch that doesn't replay. Returns whether that made it trust the gaps.
pub fn Skew.comes_to_trust(edit self, window: Window, live: Live) -> Bool {
  if @trust is not :nil or @rounds > 0 or Lapses.of(window).room() == 0 { return false }
  touches = Touches.of(window, live)
  if touches.losses_shown < losses_to_trust { return false }
  @trust = if touches.shares_pool { :blind } else { :wary }
  true
}

// Whether this batch's misfits are more likely left over from the search than lost in a gap.
pub fn Skew.blames_clocks(self) -> Bool { @trust is :nil and @outcome is :flawed | :rough }

// Whether the gaps account for a batch's misfits, so that the clocks are best left alone.
pub fn is_all_loss(misfits: Misfits, window: Window) -> Bool {
  misfits.count <= misfits.losses / losses_per_stray and misfits.losses <= Lapses.of(window).room()
}

// Returns the offsets for a batch that doesn't replay, or none if fixed offsets don't explain it.
pub fn Skew.offsets(
  edit self,
  window: Window,
  stage: Rehearsal,
  misfits: Misfits,
) -> List<Offset>? {
  if @rounds >= rounds_per_batch {
    return if @outcome is :failed { none } else { window.offsets }
  }

  touches = Touches.of(window, stage.ledger.live)
  if @rounds == 0 and @trust is not :nil and is_riddled(window, touches) {
    (@rounds, @outcome) = (rounds_per_batch, :failed)
    return none
  }

  work = (least_work + work_per_entry * stage.size()) / (if @is_frugal { 8 } else { 1 })
  @overlaps.add_all(misfits.overlaps)
  has_gaps = Lapses.of(window).room() > 0
  can_wait = @waits.map(count => count < max_waits)
  problem = Problem {
    window,
    live: stage.ledger.live,
    touches,
    work,
    can_wait,
    overlaps: @overlaps.keys().sorted(),
    trusts_gaps: @trust is not :nil,
  }

  is_dense =
    @rounds == 0 and misfits.count >= dense_misfits and stage.clash_rate() > dense_clash_rate
  var found = best_solution(problem, is_dense)
  if found?.clashing != 0 and has_gaps and (@trust is :nil or window.has_read_everything()) {
    contrary = Problem { ..problem, trusts_gaps: not problem.trusts_gaps }
    found = better(found, best_solution(contrary, is_dense))
  }

  rough = if found is none { spares_start(problem) } else { none }
  @outcome = match found?.clashing {
    none => if rough is none { :failed } else { :rough }
    some(0) => :solved
    some(_) => :flawed
  }

  @rounds += @outcome.rounds
  solution = found else return rough
  if @trust is :nil and solution.orphans_excused >= orphans_to_trust { @trust = :wary }
  for thread in solution.held { @waits[thread] += 1 }
  solution.offsets
}

// With so much lost, a gap explains almost any clash, and a search would only wander.
fn is_riddled(window: Window, touches: Touches) -> Bool {
  touches.losses_shown > max(many_losses, window.row_count() / events_per_loss)
}

// Where clashes are dense, the true offsets are hard to reach a step at a time, but they stand out.
fn best_solution(problem: Problem, is_dense: Bool) -> Solution? {
  Problem { window, live, .. } = problem
  var best = if is_dense { solve_by_spares(problem) } else { none }
  if is_exact(best) { return best }

  quick = if is_dense { some(hunch(window, live)) } else { none }
  if quick is some(start) { best = better(best, solve_if_convincing(problem, start)) }
  if is_exact(best) { return best }

  nearest = try solve(problem, window.offsets)
  best = better(best, nearest)
  if nearest.is_out_of_work and not is_dense { best = better(best, solve_by_spares(problem)) }

  if nearest.is_out_of_work and quick is some(start) and start.gain > promising_gain {
    best = better(best, solve_if_convincing(problem, hunch(window, live, effort: 8)))
  }

  // A search that was getting somewhere gets more work, since failure would cost many events.
  if best is some(partial)
      and partial.is_out_of_work
      and few_bugs < partial.clashing < nearest.clashing_before / 2 {
    best = better(best, solve(Problem { ..problem, work: 8 * problem.work }, partial.offsets))
  }

  // No later batch can make up for the last, so it's worth more tries.
  if nearest.is_out_of_work and window.has_read_everything() {
    for first in 0..min(max_last_hunches, window.logs.size) {
      if is_exact(best) { break }
      best = better(best, solve(problem, hunch(window, live, first).offsets))
    }
  }

  if (try best).clashing <= most_bugs(nearest) { best } else { none }
}

fn spares_start(problem: Problem) -> List<Offset>? {
  keep_spares_apart(problem.window, problem.touches, problem.work, problem.trusts_gaps)
}

fn solve_by_spares(problem: Problem) -> Solution? { solve(problem, try spares_start(problem)) }

fn solve_if_convincing(problem: Problem, start: Hunch) -> Solution? {
  if start.gain > convincing_gain { solve(problem, start.offsets) } else { none }
}

fn better(take first: Solution?, take second: Solution?) -> Solution? {
  flaws = first?.flaws() else return second
  if second is some(other) and other.flaws() < flaws { second } else { first }
}

fn is_exact(solution: Solution?) -> Bool { solution?.flaws() == (0, 0) }

// If more spots than this still clash, the clocks are more likely to blame than the program.
fn most_bugs(solution: Solution) -> Int {
  max(few_bugs, max(solution.clashing_before / 10, solution.spots / 100))
}

// Call this after each batch.
pub fn Skew.tick(edit self) {
  if @rest > 0 {
    @rest -= 1
  } else if @outcome is :failed {
    @rest = replace(edit @next_rest, min(2 * @next_rest + 1, longest_rest))
  } else {
    @next_rest = 0
  }

  // Losses often leave a clash or two, which says nothing against fixed offsets.
  is_settled = @outcome is :solved or (@outcome is :flawed and @trust is not :nil)
  if @rounds > 0 { @is_frugal = not is_settled }
  (@rounds, @outcome) = (0, :solved)
  @overlaps.clear()
}
