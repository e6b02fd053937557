// Holds back a thread whose clock is so far behind that the events it needs are still unread.
//
// One such event could as well be a real bug. But a thread that's far too early has many clashes,
// and takes over few blocks cleanly.
import ./board { Board, endless }
import ./spot { Clash, corrected }

const min_clashes = 4
const max_handovers_per_clash = 16

// A thread's first turn may be too short to show enough clashes, so up to this line, those that are
// past the cutoff count too.
const newcomer_lines = 1024

// Lost events leave a thread about this many clashes that no wait would cure.
const usual_losses = 4

// If no address is reused, a gap in its own log leaves about this many more, from the blocks that
// it was using at the time. Otherwise those show as losses, and aren't clashes.
const blocks_in_use = 16

// How many of a thread's clashes to put down to the gaps.
fn allowance(board: Board, thread: Size) -> Int {
  var likely = usual_losses + board.likely_damage(thread)
  if board.hides_losses and not board.lapses.by_thread[thread].is_empty() {
    likely += blocks_in_use
  }

  Int(min(board.gap_room, min(likely, board.spots.size)))
}

// The clashes and the handovers are those up to the cutoff.
data Signs { clashes: Int = 0, later_clashes: Int = 0, handovers: Int = 0 }

// Which of the threads that `can_wait` look far too early.
pub fn early_threads(edit board: Board, can_wait: [Bool]) -> List<Bool> {
  var signs = List.filled(can_wait.size, Signs {})
  for spot in board.spots {
    clash = spot.play(board.offsets, endless, edit board.work_left, (_, use) => {
      signs[use.thread].handovers += Int(corrected(use, board.offsets) <= board.cutoff)
    }) else continue

    if clash.is_own_doing() { continue }
    edit sign = signs[clash.use.thread]
    if corrected(clash.use, board.offsets) <= board.cutoff {
      sign.clashes += 1
    } else {
      sign.later_clashes += 1
    }
  }

  List.filled_by(signs.size, thread => {
    Signs { later_clashes, handovers, .. } = signs[thread]
    clashes = signs[thread].clashes - allowance(board, thread)
    is_newcomer = board.next_line(thread) is some(line) and line <= newcomer_lines
    can_wait[thread]
      and clashes + (if is_newcomer { later_clashes } else { 0 }) >= min_clashes
      and handovers <= max_handovers_per_clash * clashes
  })
}

// If a spot's first use clashes, it has to wait for another thread's. Where none is in view, this
// moves it past the horizon. Returns the threads that moved.
pub fn hold_past_horizon(edit board: Board, is_early: [Bool]) -> Set<Size> {
  var offsets = copy board.offsets, held = Set<Size>()
  if board.horizon == endless { return held }
  var wanted = List.filled(offsets.size, List<i128>())
  for spot in 0..board.spots.size {
    clash = board.clash(spot) else continue
    thread = clash.use.thread
    past_horizon = board.horizon + 1 - clash.use.time
    if is_early[thread]
        and clash.previous is none
        and board.spots[spot].waits(clash)
          .all(bound => bound.least(board.offsets) >= past_horizon) {
      wanted[thread].push(past_horizon)
    }
  }

  for thread, own in wanted {
    offsets[thread] = own.sorted().get(own.size - 1 - allowance(board, thread)) else continue
    _ = held.add(thread)
  }

  board.reset_to(offsets)
  held
}

// If the search had too little room to cure a clash, a suspect has to move at least that far.
// Returns the threads that moved.
pub fn hold_suspects(edit board: Board, is_early: [Bool]) -> Set<Size> {
  var offsets = copy board.offsets, held = Set<Size>()
  if board.horizon == endless or board.work_left <= 0 { return held }
  for spot in 0..board.spots.size {
    clash = board.clash(spot) else continue
    if not clash.is_own_doing() {
      held.extend(clash.suspects().filter(thread => is_early[thread]))
    }
  }

  for thread in held { offsets[thread] += board.max_room() }
  board.reset_to(offsets)
  held
}
