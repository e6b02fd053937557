// Finds fixed offsets under which the window's events replay, or comes as close as it can.
import ./board { Board, endless }
import ./live { Live }
import ./search { cure_likely_spots, cure_spots, take_plain_cures }
import ./spot { corrected }
import ./touches { Touches }
import ./waiting { early_threads, hold_past_horizon, hold_suspects }
import ./window { Offset, Window }

// Each pass may bring more into view. If this many don't end it, the threads that are being held
// back are only waiting for each other.
const max_passes = 16

pub data Problem {
  window: read Window,
  live: read Live,  // The heap before the window's events.
  touches: read Touches,
  work: Int,
  can_wait: List<Bool>,       // Which threads may be held back.
  overlaps: List<u64> = [],   // Bytes at which blocks that start apart have collided, in order.
  trusts_gaps: Bool = false,  // Whether to suppose that the gaps lost more than they show.
}

pub data Solution {
  offsets: List<Offset>,
  spots: Size,  // How many spots could clash, how many did at the start, and how many still do.
  clashing_before: Size,
  clashing: Size,
  // How many spots were put down to gaps that aren't trusted, though they had a cure to try.
  guesses: Size,
  orphans_excused: Int,
  is_out_of_work: Bool,
  held: Set<Size>,  // The threads that were held back.
}

pub fn Solution.flaws(self) -> (Size, Size) { (@clashing, @guesses) }

// The offsets only rise from `start`. Returns none if one would be out of range.
pub fn solve(problem: Problem, start: [Offset]) -> Solution? {
  Problem { window, live, touches, trusts_gaps, .. } = problem
  lowest = start.map(offset => i128(offset))
  var board = Board.new(window, lowest, problem.work, touches.lapses.with_room())
  board.expects_losses = problem.trusts_gaps and board.gap_room > 0
  board.hides_losses = touches.losses_shown == 0
  board.add(touches.at_addresses(trusts_gaps))
  clashing_before = board.clashing_spots().size
  var held = cure(edit board, problem.can_wait)
  if not problem.overlaps.is_empty() {
    board.add(touches.covering(window, problem.overlaps, live, board.offsets, trusts_gaps))
    held.add_all(cure(edit board, problem.can_wait))
  }

  is_out_of_work = board.work_left <= 0
  unfitting = board.clashing_spots()
  orphans = unfitting.count(spot => board.spots[spot].is_orphan())
  guesses = if problem.trusts_gaps { 0 } else { unfitting.size - orphans }

  clashing = unexplained(edit board, unfitting, problem.work / 8)
  var offsets = List<Offset>()
  for offset in centered(edit board, lowest) { offsets.push(try Offset.of(try Int.of(offset))) }
  Solution {
    offsets,
    spots: board.spots.size,
    clashing_before,
    clashing,
    guesses,
    orphans_excused: orphans - clashing,
    is_out_of_work,
    held,
  }
}

// The spots that no offsets cured may have lost an event, so this looks for offsets under which
// each has a gap in the right place. Returns how many still clash, or are too many for the gaps.
fn unexplained(edit board: Board, spots: [Int], least_work: Int) -> Size {
  room = board.gap_room
  if spots.is_empty() or room == 0 { return spots.size }
  board.tie_to_gaps(spots)
  board.work_left = max(board.work_left, least_work)
  if spots.size <= room { cure_spots(edit board, may_move_gaps: true) }
  Size(max(board.clashing_spots().size, spots.size - room))
}

// Returns the threads that were held back.
fn cure(edit board: Board, can_wait: [Bool]) -> Set<Size> {
  start = copy board.offsets
  if cure_in_passes(edit board, can_wait) is some(held) { return held }
  board.reset_to(start)
  cure_in_passes(edit board, can_wait.map(_ => false)) else Set()
}

fn cure_in_passes(edit board: Board, can_wait: [Bool]) -> Set<Size>? {
  var held = Set<Size>()
  for pass in 0..max_passes {
    board.update_view()
    is_early = early_threads(edit board, can_wait)
    waiting = hold_past_horizon(edit board, is_early)
    held.add_all(waiting)

    // A partner that's past the horizon may only be a later use, with the true one still unread. So
    // it's believed only once waiting has got nowhere.
    furthest = if pass < max_passes / 2 { board.horizon } else { endless }
    limits = is_early.map(early => if early { furthest } else { board.cutoff })
    if take_safest_cures(edit board, limits) or not waiting.is_empty() { continue }

    cure_likely_spots(edit board)
    is_still_early = early_threads(edit board, can_wait)
    suspects = hold_suspects(edit board, is_still_early)
    if suspects.is_empty() { return held }
    held.add_all(suspects)
  }

  none
}

// The more threads a spot has, the more a plain cure can mislead. That's worth risking only if the
// search would otherwise have too much to do.
fn take_safest_cures(edit board: Board, limits: [i128]) -> Bool {
  take_plain_cures(edit board, limits, max_threads: 2)
    or (board.clashing_spots().size > 32 and take_plain_cures(edit board, limits, max_threads: 5))
}

// An offset has risen to just past a bound. If the next bound is nearer than it has come, the
// middle of the two is a better guess.
fn centered(edit board: Board, start: [i128]) -> List<i128> {
  var slack = List.filled(start.size, endless)
  for spot in board.spots {
    _ = spot.play(board.offsets, board.horizon, edit board.work_left, (first, then) => {
      apart = corrected(then, board.offsets) - corrected(first, board.offsets)
      slack[first.thread] = min(slack[first.thread], apart)
    })
  }

  List.filled_by(start.size, thread => {
    offset = board.offsets[thread]
    if slack[thread] <= offset - start[thread] { offset + slack[thread] / 2 } else { offset }
  })
}
