// Searches for offsets under which no spot clashes.
//
// Each clash has a few cures, one of which has to hold. The search guesses one, and takes guesses
// back when a later clash has none left. A wrong guess can cost a lot, so it cures one spot at a
// time, and lets the offsets rise only a little before it lets them rise further.
import ./board { Board, endless }
import ./bounds { Bounds, Id }
import ./spot { corrected }

// How many guesses an attempt may take back at first.
const first_retractions = 64

// An attempt to cure a spot, and keep all those that don't clash as they are.
data Attempt {
  setbacks: Int = 0,  // How often the attempts that led to this one gave up.
  room: i128 = 1,     // How far any offset may rise.
  retractions: Int = first_retractions,
  spot: Int,
}

fn is_sooner(a: Attempt, b: Attempt) -> Bool {
  (a.setbacks, a.room, a.retractions, a.spot) < (b.setbacks, b.room, b.retractions, b.spot)
}

type Ending = cured | impossible | gave_up

// Cures as many spots as it can. One that has a real bug can't be cured, and holds up no other.
pub fn cure_spots(edit board: Board) {
  var attempts = Heap<Attempt>()
  board.is_set_aside.fill(false)
  for spot in board.clashing_spots() {
    board.is_set_aside[spot] = true
    attempts.push(Attempt { spot }, is_sooner)
  }

  max_room = board.max_room()
  while board.work_left > 0 and attempts.pop(is_sooner) is some(attempt) {
    if not replace(edit board.is_set_aside[attempt.spot], false) { continue }
    offsets = copy board.offsets
    ending = try_to_cure(edit board, attempt)
    if ending is :cured { continue }
    board.is_set_aside[attempt.spot] = true
    board.reset_to(offsets)

    // Trying harder comes before going further, since a far solution is seldom the true one.
    Attempt { setbacks, room, retractions, .. } = attempt
    if ending is :gave_up {
      harder = Attempt { ..attempt, setbacks: setbacks + 1, retractions: 2 * retractions }
      attempts.push(harder, is_sooner)
    }

    if room < max_room and retractions == first_retractions {
      further = Attempt {
        ..attempt,
        setbacks: setbacks + 2 * Int(ending is :gave_up),
        room: min(4 * room, max_room),
      }

      attempts.push(further, is_sooner)
    }
  }
}

fn try_to_cure(edit board: Board, attempt: Attempt) -> Ending {
  var bounds = Bounds.new(board.offsets, attempt.room), retractions = 0
  board.work_left -= 10 * board.offsets.size
  board.make_due(attempt.spot)
  while board.next_clash() is some((spot, clash)) {
    // A slide is the best guess, since it's known to cure the whole spot.
    slides = board.slides(spot, clash, board.cutoff, bounds.ceilings)
    likely = board.spots[spot].likely_cures(clash)
    unlikely = board.spots[spot].unlikely_cures(clash)
    cures = [slides, likely, unlikely].flat_map(
      group => group.sorted_by(bound => bound.shortfall(board.offsets))
    )
    board.work_left -= 50 + 10 * cures.size
    var blamed = Set<Id>()
    if not cures.any(bound => bounds.guess(bound, edit blamed)) {
      if not bounds.retract(blamed) { return :impossible }
      retractions += 1
    }

    if retractions > attempt.retractions or board.work_left <= 0 { return :gave_up }
    board.make_due(spot)
    board.move_to(bounds.offsets)
  }

  :cured
}

// Where few threads use a spot, and only one of them can slide clear of its clash, that's nearly
// always right, however far it goes. This makes all such moves, and says if there were any. Only a
// thread that `is_early` is moved past the cutoff.
pub fn take_plain_cures(edit board: Board, is_early: [Bool], max_threads: Int) -> Bool {
  start = copy board.offsets
  var bounds = Bounds.new(start, endless), spot_of_guess = List<Int>()
  board.is_set_aside = board.spots.map(spot => not (2 <= spot.thread_count() <= max_threads))
  for spot in 0..board.spots.size { board.make_due(spot) }
  while board.work_left > 0 and board.next_clash() is some((spot, clash)) {
    [bound] = board.slides(spot, clash, endless, bounds.ceilings) else continue
    new_time = corrected(clash.use, board.offsets) + bound.shortfall(board.offsets)
    if new_time > board.cutoff and not is_early[bound.later] { continue }
    var blamed = Set<Id>()
    if bounds.guess(bound, edit blamed) {
      spot_of_guess.push(spot)
    } else {
      // One of these spots misleads, and there are usually plenty of others.
      board.is_set_aside[spot] = true
      for guess in blamed { board.is_set_aside[spot_of_guess[guess]] = true }
      (bounds, spot_of_guess) = (Bounds.new(start, endless), [])
    }

    board.move_to(bounds.offsets)
  }

  board.offsets != start
}
