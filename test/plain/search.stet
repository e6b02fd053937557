// Searches for offsets under which no spot clashes.
//
// Each clash has a few cures, one of which has to hold. The search guesses one, and takes guesses
// back when a later clash has none left. A wrong guess can cost a lot, so it lets the offsets rise
// only a little before it lets them rise further.
import ./board { Board, endless }
import /src/bounds { Bound, Bounds, Id }
import ./spot { Clash, Slide, corrected }

// How many guesses an attempt may take back at first.
const first_retractions = 64

// A clash that may only be a lost event gets this many, and this part of the usual room.
const doubtful_retractions = 8
const doubtful_room_divisor = 16

data Effort {
  room: i128 = 1,  // How far any offset may rise.
  retractions: Int = first_retractions,
  may_leap: Bool = true,
  may_move_gaps: Bool = false,  // It may cure an excused spot by putting a gap in the right place.
}

// An attempt to cure one spot, and keep all those that don't clash as they are.
data Attempt {
  setbacks: Int = 0,  // How often the attempts that led to this one were let down.
  effort: Effort = Effort {},
  spot: Int,
}

fn is_sooner(a: Attempt, b: Attempt) -> Bool {
  (a.setbacks, a.effort.room, a.effort.retractions, a.spot)
    < (b.setbacks, b.effort.room, b.effort.retractions, b.spot)
}

type Outcome = cured | impossible | gave_up

// Where events were lost, it cures the clashes that no gap explains first. To cure one that was
// really a loss would put a clock wrong, so the rest get only a modest try.
pub fn cure_likely_spots(edit board: Board) {
  if not board.expects_losses { return cure_spots(edit board) }
  excused = board.clashing_spots()
  for spot in excused { board.set_excused(spot, true) }
  cure_spots(edit board)

  var doubtful =
    excused.filter(spot => not board.is_set_aside[spot] and not board.spots[spot].is_orphan())
  max_room = board.max_room() / (if board.horizon < endless { doubtful_room_divisor } else { 1 })
  var effort = Effort { retractions: doubtful_retractions }
  while board.work_left > 0 {
    doubtful.retain(spot => try_without_excuse(edit board, spot, effort) is :impossible)
    if effort.room >= max_room { break }
    effort.room = min(4 * effort.room, max_room)
  }

  for spot in excused { board.set_excused(spot, false) }
}

fn try_without_excuse(edit board: Board, spot: Int, effort: Effort) -> Outcome {
  board.set_excused(spot, false)
  outcome = try_to_cure(edit board, [spot], effort)
  board.set_excused(spot, outcome is not :cured)
  outcome
}

// Cures as many spots as it can. One that has a real bug can't be cured, and holds up no other.
pub fn cure_spots(edit board: Board, may_move_gaps: Bool = false) {
  board.is_set_aside.fill(false)
  var clashing = board.clashing_spots()
  for spot in clashing {
    board.is_set_aside[spot] = board.spots[spot].is_orphan() and board.spots[spot].excuses is none
  }

  clashing.retain(spot => not board.is_set_aside[spot])
  if clashing.size > 1 and cure_together(edit board, clashing, may_move_gaps) { return }

  var attempts = Heap<Attempt>()
  for spot in clashing {
    board.is_set_aside[spot] = true
    attempts.push(Attempt { spot, effort: Effort { may_move_gaps } }, is_sooner)
  }

  max_room = board.max_room()
  while board.work_left > 0 and attempts.pop(is_sooner) is some(attempt) {
    if not replace(edit board.is_set_aside[attempt.spot], false) { continue }
    outcome = try_to_cure(edit board, [attempt.spot], attempt.effort)
    if outcome is :cured { continue }
    board.is_set_aside[attempt.spot] = true
    for next in attempt.sequels(outcome is :gave_up, max_room) { attempts.push(next, is_sooner) }
  }
}

// Trying harder comes before going further, since a far solution is seldom the true one.
fn Attempt.sequels(self, gave_up: Bool, max_room: i128) -> List<Attempt> {
  var sequels = List<Attempt>()
  if gave_up {
    sequels.push(@then(1, Effort { ..@effort, retractions: 2 * @effort.retractions }))
  }

  if @effort.retractions > first_retractions { return sequels }
  if @effort.room < max_room {
    sequels.push(@then(2 * Int(gave_up), Effort {
      ..@effort,
      room: min(4 * @effort.room, max_room),
    }))
  } else if @effort.may_leap {
    sequels.push(@then(1, Effort { may_leap: false, may_move_gaps: @effort.may_move_gaps }))
  }

  sequels
}

fn Attempt.then(self, setbacks: Int, effort: Effort) -> Attempt {
  Attempt { setbacks: @setbacks + setbacks, effort, spot: @spot }
}

// Many clashes usually have one cause, which it would be slow to look for once for each of them.
fn cure_together(edit board: Board, spots: [Int], may_move_gaps: Bool) -> Bool {
  max_room = board.max_room()
  var effort = Effort { retractions: 4 * first_retractions, may_move_gaps }, setbacks = 0
  loop {
    outcome = try_to_cure(edit board, spots, effort)
    setbacks += Int(outcome is :gave_up)
    if outcome is :cured or effort.room >= max_room or setbacks == 3 { return outcome is :cured }
    effort.room = min(4 * effort.room, max_room)
  }
}

// Unless it cures all of the spots, the offsets stay as they were.
fn try_to_cure(edit board: Board, spots: [Int], effort: Effort) -> Outcome {
  start = copy board.offsets
  for spot in spots { board.make_due(spot) }
  outcome = cure_due_spots(edit board, effort)
  if outcome is not :cured { board.reset_to(start) }
  outcome
}

fn cure_due_spots(edit board: Board, effort: Effort) -> Outcome {
  var bounds = Bounds.new(board.offsets, effort.room), retractions = 0
  board.work_left -= 10 * board.offsets.size
  while board.next_clash() is some((spot, clash)) {
    cures = cures_of(edit board, spot, clash, bounds.ceilings, effort)
    board.work_left -= 50 + 10 * cures.size
    var blamed = Set<Id>()
    if not cures.any(bound => bounds.guess(bound, edit blamed)) {
      if not bounds.retract(blamed) { return :impossible }
      retractions += 1
    }

    if retractions > effort.retractions or board.work_left <= 0 { return :gave_up }
    board.make_due(spot)
    board.move_to(bounds.offsets)
  }

  :cured
}

// The best guesses come first. Those are the slides, which are known to get past the clash.
fn cures_of(
  edit board: Board,
  spot: Int,
  clash: Clash,
  ceilings: [i128],
  effort: Effort,
) -> List<Bound> {
  slides = board.slides(spot, clash, board.cutoff, ceilings, effort.may_leap)
  var cures = slides
    .filter(slide => slide.ending is :clear or (slide.has_leapt and slide.ending is not :stuck))
    .map(slide => slide.bound)
    .sorted_by(bound => bound.shortfall(board.offsets))
  for steps in [board.spots[spot].likely_cures(clash), board.spots[spot].unlikely_cures(clash)] {
    // To go through a long burst a guess at a time would take all the work that there is.
    useful = steps.filter(
      step => not slides.any(slide => slide.has_leapt and slide.bound.later == step.later)
    )
    cures.append(useful.sorted_by(bound => bound.shortfall(board.offsets)))
  }

  // A clock isn't moved to hide a thread's own double free behind another's gap.
  if effort.may_move_gaps
      and board.spots[spot].excuses is some(lapses)
      and not clash.is_own_doing() {
    excuses = lapses.cures(clash.previous, clash.use, board.offsets)
    cures.append(excuses.sorted_by(bound => bound.shortfall(board.offsets)))
  }

  cures
}

// Where few threads use a spot, and only one of them can slide clear of its clash, that's nearly
// always right, however far it goes. This makes all such moves that take a thread's use no later
// than its time in `limits`, and says if there were any.
pub fn take_plain_cures(edit board: Board, limits: [i128], max_threads: Int) -> Bool {
  start = copy board.offsets
  var bounds = Bounds.new(start, endless), spot_of_guess = List<Int>()
  board.is_set_aside =
    board.spots.map(spot => spot.is_orphan() or not (2 <= spot.thread_count() <= max_threads))
  for spot in 0..board.spots.size { board.make_due(spot) }
  var proposals = List<Cure?>.filled(start.size, none)
  while board.work_left > 0 and board.next_clash() is some((at, clash)) {
    slides = board.slides(at, clash, endless, bounds.ceilings, may_leap: true)
    [slide] = slides.filter(slide => slide.ending is :clear) else continue
    new_time = corrected(clash.use, board.offsets) + slide.bound.shortfall(board.offsets)
    if new_time > limits[slide.bound.later] { continue }
    var cure = Cure { spot: at, bound: slide.bound }
    if board.expects_losses {
      cure = seconded(cure, edit proposals[slide.bound.later], board.offsets) else continue
    }

    Cure { spot, bound } = cure
    var blamed = Set<Id>()
    if bounds.guess(bound, edit blamed) {
      spot_of_guess.push(spot)
    } else {
      // One of these spots misleads, and there are usually plenty of others.
      board.is_set_aside[spot] = true
      for guess in blamed { board.is_set_aside[spot_of_guess[guess]] = true }
      (bounds, spot_of_guess) = (Bounds.new(start, endless), [])
    }

    board.move_to(bounds.offsets)
  }

  board.offsets != start
}

data Cure { spot: Int, bound: Bound }

// A spot that lost an event can ask for a wild move, so a thread only goes as far as two spots
// agree. `proposal` holds the furthest move so far, until another spot asks for as much.
fn seconded(cure: Cure, edit proposal: Cure?, offsets: [i128]) -> Cure? {
  other = try replace(edit proposal, cure)
  if other.spot == cure.spot or other.bound.shortfall(offsets) <= 0 { return none }
  if other.bound.least(offsets) <= cure.bound.least(offsets) { return other }
  proposal = other
  cure
}
