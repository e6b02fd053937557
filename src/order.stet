// Puts the events in an order that the heap allows, as close to the clocks' order as it can.
//
// It plays them by the clocks until one doesn't fit, and then looks for a repair. Whatever still
// doesn't fit is passed on for the mender to settle, so a poor choice here can add doubts, but
// can't break a rule.
import ./pass { Pass }
import ./rehearsal { Evidence, Manner, Misfit, Rehearsal }
import ./repair { Limits, Rule, Trial, max_rewind, near }
import ./ties { is_at_tie }
import ./view { Excerpt, View }

// How many entries are played past the end of a batch, so that a race across the cut is seen while
// it can still be undone.
const overshoot = 1024

// The most that stamps are taken to be off, in entries, however bad they've been.
const max_blur_reach = 4096

// The least that they're taken to be off, where the alternative is to report a contradiction.
const least_blur = 16

// How many of an address's last uses are checked for a race that hid a loss.
const max_suspects = 12

// How many misfits a dry run looks at.
const max_misfits_seen = 256

// Each entry of the logs earns some work, so that searching can't take more than linear time.
const work_per_entry = 32
const max_saved_work = 4_000_000
const max_work_per_repair = 50_000
const work_while_succeeding = 5000

pub type Orderer {
  window: Size,
  pub readonly stage: Rehearsal,

  // A running mean of how many entries out of place a stamp is, where no gap is likely to be to
  // blame.
  blur: F64 = 0.0,
  saved_work: Int = max_saved_work,
  saved_for_ties: Int = max_saved_work,
  success_rate: F64 = 1.0,  // A running mean over the searches.
  time: Int = Int.min_value(),
  pub doubts_gaps: Bool = false,  // A misfit is then put down to a gap only if no order helps.
  pub may_move: Bool = true,      // If not, it only changes the order of ties.

  // The dry run's first misfits, for as long as it played them as `order` would, each as its floor
  // and the blur after it. Its first `agreed_moves` stand, and take a pass to `agreed_until`.
  agreed: List<(Int, F64)> = [],
  agreed_until: Int = 0,
  agreed_moves: Int = 0,
}

pub fn Orderer.new(thread_count: Size, window: Size) -> Orderer {
  Orderer { window, stage: Rehearsal.new(thread_count) }
}

pub fn Orderer.load(edit self, show: fn(edit View)) {
  @stage.load(show)
  @take_back()
}

// Takes back a dry run, so that the heap is as it was before the batch.
pub fn Orderer.take_back(edit self) {
  @stage.rewind(0)
  @agreed.clear()
  (@agreed_until, @agreed_moves) = (0, 0)
}

// Which of the misfits that a gap could explain look like lost events.
pub type Trust =
  | nil    // None do, since the gaps may have lost nothing.
  | wary   // Those with no clear sign of being only out of order.
  | blind  // All do. In a shared pool, any two losses at an address would give that sign.

// `overlaps` has a byte of each collision between two blocks that start at different addresses.
// Those that look like lost events are counted in `losses` alone.
pub data Misfits { count: Int = 0, overlaps: Set<u64> = Set(), losses: Int = 0 }

// Finds some of the first `count` entries that don't fit as they are. They stay played, which saves
// `order` most of its work.
pub fn Orderer.dry_run(edit self, count: Size, trust: Trust) -> Misfits {
  require @stage.played == 0

  var misfits = Misfits {}, pass = Pass.new(), agrees = true
  while pass.next_misfit(edit @stage, count) is some(misfit) {
    if agrees {
      (@agreed_until, @agreed_moves) = (pass.floor, pass.moves_before)
    }

    id = misfit.id
    cause = @cause(misfit)
    if @looks_lost(misfit, cause, trust) {
      misfits.losses += 1
      agrees = agrees and @agrees_with_settling(misfit, cause)
      _ = @stage.play(id, :forced)
      continue
    }

    agrees = false
    address = @stage.call(id).address
    if address != misfit.address { _ = misfits.overlaps.add(max(address, misfit.address)) }
    misfits.count += 1
    if misfits.count == max_misfits_seen { break }
    _ = @stage.play(id, :skipped)
  }

  if agrees { (@agreed_until, @agreed_moves) = (count, @stage.played) }
  misfits
}

// Whether `settle` would just force a misfit too. Gaps that are trusted are never doubted.
fn Orderer.agrees_with_settling(edit self, misfit: Misfit, cause: Int) -> Bool {
  blur = @agreed.last()?.1 else @blur
  diagnosis = @diagnose(misfit, cause, blur, doubts_gaps: false)
  if diagnosis.limits is not none or is_at_tie(@stage, misfit, cause) { return false }
  @agreed.push((misfit.floor, diagnosis.next_blur(blur, is_repaired: false)))
  true
}

fn Orderer.looks_lost(self, misfit: Misfit, cause: Int, trust: Trust) -> Bool {
  if trust is :nil or not @stage.has_gap_since(cause) { return false }
  if trust is :blind { return true }
  partner = @stage.spare_partner(misfit, 0) else return true
  partner.evidence is :last_use or @stage.thread(partner.id) == @stage.thread(misfit.id)
}

fn Orderer.cause(self, misfit: Misfit) -> Int { max(@stage.cause(misfit) else -@window, -@window) }

// The most time by which an entry has to move for the whole batch to fit, if it can.
pub fn Orderer.longest_move(self) -> i128? {
  var trial = copy self, longest = i128(0)
  excerpt = trial.order(@stage.size())
  if not trial.stage.all_fit() { return none }
  for (turn, time) in excerpt.moves { longest = max(longest, i128(excerpt.view.time(turn)) - time) }
  longest
}

// Returns the next `count` entries of the history. The rest of the batch is there to look ahead in.
pub fn Orderer.order(edit self, count: Size) -> Excerpt {
  require count <= @stage.size()

  @saved_work = min(@saved_work, max_saved_work) + count * work_per_entry
  @saved_for_ties = min(@saved_for_ties, max_saved_work) + count * work_per_entry
  end = min(count + overshoot, (count + @stage.size()) / 2)
  var pass = Pass.new(min(@agreed_until, end))
  @stage.rewind(@agreed_moves)
  @blur = @agreed.last_where(((floor, _)) => floor < pass.floor)?.1 else @blur
  while pass.next_misfit(edit @stage, end) is some(misfit) { @settle(misfit) }
  @stage.rewind(count)
  @stamped()
}

// What a misfit's neighbors say about it.
data Diagnosis {
  has_gap: Bool,
  may_be_lost: Bool,
  distance: Int = 0,           // How far off its spare partner is.
  evidence: Evidence? = none,  // This is none if it has no such partner.
  limits: Limits? = none,      // This is none unless a repair is worth a try.
}

fn Orderer.diagnose(self, misfit: Misfit, cause: Int, blur: F64, doubts_gaps: Bool) -> Diagnosis {
  has_gap = @stage.has_gap_since(cause)
  may_be_lost = has_gap and not doubts_gaps
  is_tie = may_be_lost and @stage.ties_with_next_use(misfit)
  spread = max(blur_reach(blur), if may_be_lost and not is_tie { 0 } else { least_blur })
  partner = @stage.spare_partner(misfit, spread) else return Diagnosis { has_gap, may_be_lost }

  // Moving an entry wrongly upsets its neighbors. So where a gap could explain the misfit, it's
  // only moved past its neighbor, or as far as other stamps have been off, or among equal stamps.
  least_reach = if not may_be_lost { reach_on(partner.evidence) } else if is_tie { near } else { 0 }

  reach = max(likely_reach(blur), least_reach)
  distance = partner.id - misfit.id
  limits = Limits { reach, blur: spread, otherwise: last_resort(has_gap) }
  Diagnosis {
    has_gap,
    may_be_lost,
    distance,
    evidence: partner.evidence,
    limits: if distance <= reach { limits } else { none },
  }
}

fn last_resort(has_gap: Bool) -> Manner {
  if has_gap { :forced } else { :skipped }
}

fn Diagnosis.next_blur(self, blur: F64, is_repaired: Bool) -> F64 {
  is_stamp_off = if @may_be_lost {
    @evidence is some(:only_use) and @distance <= near
  } else {
    is_repaired
  }

  var next = blur
  if is_stamp_off {
    next += (min(F64(@distance), 4.0 * blur + 8.0) - blur) / 16.0
  }

  if is_repaired { next } else { next * 0.995 }
}

// Plays an entry that doesn't fit, in another order if there is one.
fn Orderer.settle(edit self, misfit: Misfit) {
  cause = @cause(misfit)
  if @reorder_ties(misfit, cause) { return }
  if not @may_move {
    _ = @stage.play(misfit.id, last_resort(@stage.has_gap_since(cause)))
    return
  }

  diagnosis = @diagnose(misfit, cause, @blur, @doubts_gaps)
  is_repaired = diagnosis.limits is some(limits) and @repair(misfit, Trial {}, limits)
  @blur = diagnosis.next_blur(@blur, is_repaired)
  if is_repaired { return }
  is_played = not diagnosis.has_gap
    and (@stretch_gap(misfit, cause) or @blame_older_gap(misfit, cause) or @blame_later_gap(misfit))
  if not is_played { _ = @stage.play(misfit.id, last_resort(diagnosis.has_gap)) }
}

// To change the order of equal stamps moves no event. So where a gap might be blamed for a misfit,
// or just miss it, that comes first. Returns whether it played the misfit.
fn Orderer.reorder_ties(edit self, misfit: Misfit, cause: Int) -> Bool {
  is_worth_trying = if @stage.has_gap_since(cause) {
    is_at_tie(@stage, misfit, cause)
  } else {
    @stage.has_gap_since(-@window) or not @stage.next_gaps(misfit.floor, 1).is_empty()
  }

  if not is_worth_trying or @saved_for_ties <= 0 { return false }
  limits = Limits { reach: max_rewind, blur: 0, otherwise: :forced, ties_only: true }
  work = min(@saved_for_ties / 16, max_work_per_repair)
  outcome = repair.repair(edit @stage, misfit, Trial {}, limits, work)
  @saved_for_ties -= outcome.work
  outcome.is_repaired
}

// How far a stamp can be off, to judge by the others.
fn blur_reach(blur: F64) -> Int { (8.0 * blur).to_int_clamped(0, max_blur_reach) }

// Neighbors may be the wrong way round however good the stamps have been.
fn likely_reach(blur: F64) -> Int { max(blur_reach(blur), 1) }

// The stamps around a gap are no better than the others. This forces a misfit if a gap that just
// missed it can end a little later, or start a little sooner.
fn Orderer.stretch_gap(edit self, misfit: Misfit, cause: Int) -> Bool {
  id = misfit.id
  reach = likely_reach(@blur)
  if @stage.last_gap_end() is some(end)
      and end >= max(id - max_rewind, 0)
      and cause >= 0
      and cause - end <= reach {
    if @repair_by(misfit, Rule { first: cause, then: end }, id) { return true }
  }

  // A gap's entry comes just after the event that's in reach.
  for next in id + 1..min(id + reach + 2, @stage.size()) {
    if not @stage.opens_gap(next) or @stage.thread(next) == @stage.thread(id) { continue }
    if @repair_by(misfit, Rule { first: next, then: id }, id) { return true }
  }

  false
}

// A race can hide a loss: a free whose allocation was lost seems to fit, if the next allocation
// there is stamped just before it. The misfit then shows up later, when the gap is past. This looks
// back through the address's last uses for such a race, and reverses it.
fn Orderer.blame_older_gap(edit self, misfit: Misfit, cause: Int) -> Bool {
  var suspect = cause
  for _ in 0..max_suspects {
    if suspect < max(misfit.id - max_rewind, 0) { break }
    for winner in @stage.races_lost(suspect, blur_reach(@blur)) {
      if @stage.is_alloc(winner) != @stage.is_alloc(suspect)
          and @stage.has_gap_since(@stage.previous_use(winner) else -@window)
          and @repair_by(misfit, Rule { first: suspect, then: winner }, suspect) {
        return true
      }
    }

    suspect = @stage.previous_use(suspect) else break
  }

  false
}

// A loss can also hide a race: the uses after a misfit seem to pair up without it, because one of
// them was lost. So it may take the partner beside it, if a gap opens in time for the use that it
// robs.
fn Orderer.blame_later_gap(edit self, misfit: Misfit) -> Bool {
  [partner, robbed, ..] = @stage.uses_to_come(misfit) else return false
  if partner - misfit.id > likely_reach(@blur)
      or @stage.is_alloc(partner) == @stage.is_alloc(misfit.id) {
    return false
  }

  for next in partner..min(robbed, partner + max_rewind) {
    if @stage.opens_gap(next) {
      return @repair_by(misfit, Rule { first: partner, then: misfit.id }, none)
    }
  }

  false
}

// Plays `goal` in an order that keeps the rule, and in which `excused` may be forced.
fn Orderer.repair_by(edit self, goal: Misfit, rule: Rule, excused: Int?) -> Bool {
  if @saved_work < max_rewind { return false }
  limits = Limits { reach: likely_reach(@blur), blur: blur_reach(@blur), otherwise: :forced }

  @repair(goal, Trial { rules: [rule], excused }, limits)
}

fn Orderer.repair(edit self, goal: Misfit, first: Trial, limits: Limits) -> Bool {
  // Running out of work where repairs are hard but mostly succeed would turn them all into
  // contradictions.
  least_work = if @success_rate > 0.5 { work_while_succeeding } else { 0 }
  work = min(least_work + @saved_work / 16, max_work_per_repair)
  outcome = repair.repair(edit @stage, goal, first, limits, work)
  @saved_work = max(@saved_work - outcome.work, 0)
  @success_rate += (F64(Int(outcome.is_repaired)) - @success_rate) / 256.0
  outcome.is_repaired
}

table reach_on(evidence: Evidence) -> Int {
  :only_use or :unpaired => 1 << 56
  :last_use              => near
}

// Returns the entries that were played, with times that never go back. One that was pulled forward
// takes the time of the earliest that it passed.
fn Orderer.stamped(edit self) -> Excerpt {
  // Outside the tangle, the entries are in order of their times.
  (from, to) = (min(@stage.tangle.from, @stage.played), min(@stage.tangle.to, @stage.played))
  var picks = copy @stage.view.picks[..@stage.played]
  for turn in from..to { picks[turn] = @stage.view.picks[@stage.id_at(turn)] }
  var excerpt = @stage.view.excerpt(picks), new_times = Map<Int, Int>()
  view = excerpt.view
  var next_time = @stage.first_time_after(to)
  for turn in reverse from..to {
    if view.call(turn).is_gap() { continue }
    if view.time(turn) > next_time {
      new_times[turn] = next_time
    } else {
      next_time = view.time(turn)
    }
  }

  for turn in 0..view.size() {
    if view.call(turn).is_gap() { continue }
    if (new_times.get(turn) else view.time(turn)) >= @time { break }
    new_times[turn] = @time
  }

  if view.picks.find_last_where(pick => not view.calls[pick.call].is_gap()) is some(turn) {
    @time = new_times.get(turn) else view.time(turn)
  }

  excerpt.moves = new_times.map((turn, time) => (turn, time))
  excerpt.gap_ids = @stage.gap_turns()
  excerpt
}
