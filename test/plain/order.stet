// Puts the events in an order that the heap allows, as close to the clocks' order as it can.
//
// It plays them by the clocks until one doesn't fit, and then looks for a repair. Whatever still
// doesn't fit is passed on for the mender to settle, so a poor choice here can add doubts, but
// can't break a rule.
import /src/history { Entry }
import ./pass { Pass }
import ./rehearsal { Evidence, Manner, Misfit, Rehearsal, address_in }
import ./repair { Limits, Rule, Trial, max_rewind, near }
import ./ties { is_at_tie }

// How many entries are played past the end of a batch, so that a race across the cut is seen while
// it can still be undone.
const overshoot = 1024

// The most that stamps are taken to be off, in entries, however bad they've been.
const max_blur_reach = 4096

// The least that they're taken to be off, where the alternative is to report a contradiction.
const least_blur = 16

// How many of an address's last uses are checked for a race that hid a loss.
const max_suspects = 12

// How many misfits a dry run looks at.
const max_misfits_seen = 256

// Each entry of the logs earns some work, so that searching can't take more than linear time.
const work_per_entry = 32
const max_saved_work = 4_000_000
const max_work_per_repair = 50_000
const work_while_succeeding = 5000

pub type Orderer {
  window: Size,
  pub readonly stage: Rehearsal,

  // A running mean of how many entries out of place a stamp is, where no gap is likely to be to
  // blame.
  blur: F64 = 0.0,
  saved_work: Int = max_saved_work,
  saved_for_ties: Int = max_saved_work,
  success_rate: F64 = 1.0,  // A running mean over the searches.
  time: Int = Int.min_value(),
  pub doubts_gaps: Bool = false,  // A misfit is then put down to a gap only if no order helps.
  pub may_move: Bool = true,      // If not, it only changes the order of ties.
}

pub fn Orderer.new(thread_count: Size, window: Size) -> Orderer {
  Orderer { window, stage: Rehearsal.new(thread_count) }
}

pub fn Orderer.load(edit self, take batch: List<Entry>) { @stage.load(batch) }

// Which of the misfits that a gap could explain look like lost events.
pub type Trust =
  | nil    // None do, since the gaps may have lost nothing.
  | wary   // Those with no clear sign of being only out of order.
  | blind  // All do. In a shared pool, any two losses at an address would give that sign.

// `overlaps` has a byte of each collision between two blocks that start at different addresses.
// Those that look like lost events are counted in `losses` alone.
pub data Misfits { count: Int = 0, overlaps: Set<u64> = Set(), losses: Int = 0 }

// Finds some of the first `count` entries that don't fit as they are. If all do, they stay played,
// which saves `order` the work.
pub fn Orderer.dry_run(edit self, count: Size, trust: Trust) -> Misfits {
  var misfits = Misfits {}, pass = Pass.new()
  while pass.next_misfit(edit @stage, count) is some(misfit) {
    id = misfit.id
    if @looks_lost(misfit, trust) {
      misfits.losses += 1
      _ = @stage.play(id, :forced)
      continue
    }

    if address_in(@stage.entries[id].action) is some(address) and address != misfit.address {
      _ = misfits.overlaps.add(max(address, misfit.address))
    }

    misfits.count += 1
    if misfits.count == max_misfits_seen { break }
    _ = @stage.play(id, :skipped)
  }

  if misfits.count + misfits.losses > 0 { @stage.rewind(0) }
  misfits
}

fn Orderer.looks_lost(self, misfit: Misfit, trust: Trust) -> Bool {
  if trust is :nil or not @stage.has_gap_since(@cause(misfit)) { return false }
  if trust is :blind { return true }
  partner = @stage.spare_partner(misfit, 0) else return true
  partner.evidence is :last_use or @stage.thread(partner.id) == @stage.thread(misfit.id)
}

fn Orderer.cause(self, misfit: Misfit) -> Int { max(@stage.cause(misfit) else -@window, -@window) }

// The most time by which an entry has to move for the whole batch to fit, if it can.
pub fn Orderer.longest_move(self) -> i128? {
  var trial = copy self, longest = i128(0)
  for turn, entry in trial.order(@stage.entries.size) {
    move = trial.stage.moves[turn]
    if move.manner is not :fitting { return none }
    longest = max(longest, i128(@stage.entries[move.id].time) - entry.time)
  }

  longest
}

// Returns the next `count` entries of the history. The rest of the batch is there to look ahead in.
pub fn Orderer.order(edit self, count: Size) -> List<Entry> {
  require count <= @stage.entries.size

  @saved_work = min(@saved_work, max_saved_work) + count * work_per_entry
  @saved_for_ties = min(@saved_for_ties, max_saved_work) + count * work_per_entry
  end = min(count + overshoot, (count + @stage.entries.size) / 2)
  var pass = Pass.new()
  while pass.next_misfit(edit @stage, end) is some(misfit) { @settle(misfit) }
  @stage.rewind(count)
  @stamped()
}

// Plays an entry that doesn't fit, in another order if there is one.
fn Orderer.settle(edit self, misfit: Misfit) {
  cause = @cause(misfit)
  if @reorder_ties(misfit, cause) { return }
  if not @may_move {
    _ = @stage.play(misfit.id, if @stage.has_gap_since(cause) { :forced } else { :skipped })
    return
  }

  has_gap = @stage.has_gap_since(cause)
  otherwise = if has_gap { Manner.forced } else { Manner.skipped }
  may_be_lost = has_gap and not @doubts_gaps
  is_tie = may_be_lost and @stage.ties_with_next_use(misfit)
  blur = max(@blur_reach(), if may_be_lost and not is_tie { 0 } else { least_blur })
  if @stage.spare_partner(misfit, blur) is some(partner) {
    // Moving an entry wrongly upsets its neighbors. So where a gap could explain the misfit, it's
    // only moved past its neighbor, or as far as other stamps have been off, or among equal stamps.
    least_reach = if not may_be_lost {
      reach_on(partner.evidence)
    } else if is_tie {
      near
    } else {
      0
    }

    reach = max(@likely_reach(), least_reach)
    distance = partner.id - misfit.id
    is_repaired = distance <= reach and @repair(misfit, Trial {}, Limits { reach, blur, otherwise })
    is_stamp_off = if may_be_lost {
      partner.evidence is :only_use and distance <= near
    } else {
      is_repaired
    }

    if is_stamp_off {
      @blur += (min(F64(distance), 4.0 * @blur + 8.0) - @blur) / 16.0
    }

    if is_repaired { return }
  }

  @blur *= 0.995
  is_played = not has_gap
    and (@stretch_gap(misfit, cause) or @blame_older_gap(misfit, cause) or @blame_later_gap(misfit))
  if not is_played { _ = @stage.play(misfit.id, otherwise) }
}

// To change the order of equal stamps moves no event. So where a gap might be blamed for a misfit,
// or just miss it, that comes first. Returns whether it played the misfit.
fn Orderer.reorder_ties(edit self, misfit: Misfit, cause: Int) -> Bool {
  is_worth_trying = if @stage.has_gap_since(cause) {
    is_at_tie(@stage, misfit, cause)
  } else {
    @stage.has_gap_since(-@window) or not @stage.next_gaps(misfit.floor, 1).is_empty()
  }

  if not is_worth_trying or @saved_for_ties <= 0 { return false }
  limits = Limits { reach: max_rewind, blur: 0, otherwise: :forced, ties_only: true }
  work = min(@saved_for_ties / 16, max_work_per_repair)
  outcome = repair.repair(edit @stage, misfit, Trial {}, limits, work)
  @saved_for_ties -= outcome.work
  outcome.is_repaired
}

// How far a stamp can be off, to judge by the others.
fn Orderer.blur_reach(self) -> Int { (8.0 * @blur).to_int_clamped(0, max_blur_reach) }

// Neighbors may be the wrong way round however good the stamps have been.
fn Orderer.likely_reach(self) -> Int { max(@blur_reach(), 1) }

// The stamps around a gap are no better than the others. This forces a misfit if a gap that just
// missed it can end a little later, or start a little sooner.
fn Orderer.stretch_gap(edit self, misfit: Misfit, cause: Int) -> Bool {
  id = misfit.id
  reach = @likely_reach()
  if @stage.last_gap_end() is some(end)
      and end >= max(id - max_rewind, 0)
      and cause >= 0
      and cause - end <= reach {
    if @repair_by(misfit, Rule { first: cause, then: end }, id) { return true }
  }

  // A gap's entry comes just after the event that's in reach.
  for next in id + 1..min(id + reach + 2, @stage.entries.size) {
    if not @stage.opens_gap(next) or @stage.thread(next) == @stage.thread(id) { continue }
    if @repair_by(misfit, Rule { first: next, then: id }, id) { return true }
  }

  false
}

// A race can hide a loss: a free whose allocation was lost seems to fit, if the next allocation
// there is stamped just before it. The misfit then shows up later, when the gap is past. This looks
// back through the address's last uses for such a race, and reverses it.
fn Orderer.blame_older_gap(edit self, misfit: Misfit, cause: Int) -> Bool {
  var suspect = cause
  for _ in 0..max_suspects {
    if suspect < max(misfit.id - max_rewind, 0) { break }
    for winner in @stage.races_lost(suspect, @blur_reach()) {
      if @stage.is_alloc(winner) != @stage.is_alloc(suspect)
          and @stage.has_gap_since(@stage.previous_use(winner) else -@window)
          and @repair_by(misfit, Rule { first: suspect, then: winner }, suspect) {
        return true
      }
    }

    suspect = @stage.previous_use(suspect) else break
  }

  false
}

// A loss can also hide a race: the uses after a misfit seem to pair up without it, because one of
// them was lost. So it may take the partner beside it, if a gap opens in time for the use that it
// robs.
fn Orderer.blame_later_gap(edit self, misfit: Misfit) -> Bool {
  [partner, robbed, ..] = @stage.uses_to_come(misfit) else return false
  if partner - misfit.id > @likely_reach()
      or @stage.is_alloc(partner) == @stage.is_alloc(misfit.id) {
    return false
  }

  for next in partner..min(robbed, partner + max_rewind) {
    if @stage.opens_gap(next) {
      return @repair_by(misfit, Rule { first: partner, then: misfit.id }, none)
    }
  }

  false
}

// Plays `goal` in an order that keeps the rule, and in which `excused` may be forced.
fn Orderer.repair_by(edit self, goal: Misfit, rule: Rule, excused: Int?) -> Bool {
  if @saved_work < max_rewind { return false }
  limits = Limits { reach: @likely_reach(), blur: @blur_reach(), otherwise: :forced }

  @repair(goal, Trial { rules: [rule], excused }, limits)
}

fn Orderer.repair(edit self, goal: Misfit, first: Trial, limits: Limits) -> Bool {
  // Running out of work where repairs are hard but mostly succeed would turn them all into
  // contradictions.
  least_work = if @success_rate > 0.5 { work_while_succeeding } else { 0 }
  work = min(least_work + @saved_work / 16, max_work_per_repair)
  outcome = repair.repair(edit @stage, goal, first, limits, work)
  @saved_work = max(@saved_work - outcome.work, 0)
  @success_rate += (F64(Int(outcome.is_repaired)) - @success_rate) / 256.0
  outcome.is_repaired
}

table reach_on(evidence: Evidence) -> Int {
  :only_use or :unpaired => 1 << 56
  :last_use              => near
}

// Returns the entries that were played, with times that never go back. One that was pulled forward
// takes the time of the earliest that it passed.
fn Orderer.stamped(edit self) -> List<Entry> {
  var ordered = @stage.moves.map(move => @stage.entries[move.id])
  var next_time = Int.max_value()
  for id, entry in @stage.entries {
    if @stage.is_played(id) or entry.action is :gap(_) { continue }
    next_time = entry.time
    break
  }

  for edit entry in reverse ordered {
    if entry.action is :gap(_) { continue }
    if entry.time > next_time { (entry.time, entry.status) = (next_time, :moved) }
    next_time = entry.time
  }

  for edit entry in ordered {
    if entry.action is :gap(_) { continue }
    if entry.time < @time { (entry.time, entry.status) = (@time, :moved) }
    @time = entry.time
  }

  ordered
}
