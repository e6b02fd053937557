// Finds fixed offsets under which the window's events replay, or comes as close as it can.
import ./board { Board, endless }
import ./rehearsal { Live }
import ./search { cure_spots, take_plain_cures }
import ./spot { corrected }
import ./touches { Touches }
import ./window { Offset, Window }

// Each pass may bring more into view.
const max_passes = 16

pub data Problem {
  window: read Window,
  live: read Live,  // The heap before the window's events.
  work: Int,
  overlaps: List<u64> = [],  // Bytes at which blocks that start apart have collided, in order.
}

pub data Solution {
  offsets: List<Offset>,
  spots: Size,  // How many spots could clash, how many did at the start, and how many still do.
  clashing_before: Size,
  clashing: Size,
  is_out_of_work: Bool,
}

// The offsets only rise from `start`. Returns none if one would be out of range.
pub fn solve(problem: Problem, start: [Offset]) -> Solution? {
  touches = Touches.of(problem.window)
  lowest = start.map(offset => i128(offset))
  var board = Board.new(problem.window, lowest, problem.work)
  board.add(touches.at_addresses(problem.live))
  clashing_before = board.clashing_spots().size
  cure(edit board)
  if not problem.overlaps.is_empty() {
    board.add(touches.covering(problem.overlaps, problem.live, board.offsets))
    cure(edit board)
  }

  is_out_of_work = board.work_left <= 0
  clashing = board.clashing_spots().size
  var offsets = List<Offset>()
  for offset in centered(edit board, lowest) { offsets.push(try Offset.of(try Int.of(offset))) }
  Solution { offsets, spots: board.spots.size, clashing_before, clashing, is_out_of_work }
}

fn cure(edit board: Board) {
  for _ in 0..max_passes {
    if not take_safest_cures(edit board) { break }
    board.update_view()
  }

  cure_spots(edit board)
}

// The more threads a spot has, the more a plain cure can mislead. That's worth risking only if the
// search would otherwise have too much to do.
fn take_safest_cures(edit board: Board) -> Bool {
  take_plain_cures(edit board, max_threads: 2)
    or (board.clashing_spots().size > 32 and take_plain_cures(edit board, max_threads: 5))
}

// An offset has risen to just past a bound. If the next bound is nearer than it has come, the
// middle of the two is a better guess.
fn centered(edit board: Board, start: [i128]) -> List<i128> {
  var slack = List.filled(start.size, endless)
  for spot in board.spots {
    _ = spot.play(board.offsets, board.horizon, edit board.work_left, (first, then) => {
      apart = corrected(then, board.offsets) - corrected(first, board.offsets)
      slack[first.thread] = min(slack[first.thread], apart)
    })
  }

  List.filled_by(start.size, thread => {
    offset = board.offsets[thread]
    if slack[thread] <= offset - start[thread] { offset + slack[thread] / 2 } else { offset }
  })
}
