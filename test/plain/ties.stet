// What a search among equal stamps may try, where a gap could explain a misfit, or nearly could.
import ./rehearsal { Misfit, Partner, Rehearsal }
import ./repair { Rule, max_rewind, near }

// How many entries apart the two in a tie may be, for it to hide a loss.
const max_tie_span = 1024

// Whether a misfit ties with an entry that would let it be played, or with the one in its way.
pub fn is_at_tie(stage: Rehearsal, misfit: Misfit, cause: Int) -> Bool {
  (cause >= 0 and stage.ties(cause, misfit.id)) or stage.uses_to_come(misfit).any(use => {
    stage.is_alloc(use) != stage.is_alloc(misfit.id) and stage.ties(use, misfit.id)
  })
}

// A misfit may only take the partner of a later use if no gap explains the misfit, and one opens in
// time for that use. But a partner that comes after its own thread's use can't be that one's.
pub fn partners_to_try(edit stage: Rehearsal, misfit: Misfit, has_gap: Bool) -> List<Partner> {
  robbed = stage.robbed(misfit) else return stage.partners(misfit)
  may_rob = not has_gap
    and stage.next_gaps(misfit.floor, 1).any(gap => stage.time(gap) <= stage.time(robbed))
  stage.partners(misfit).filter(partner => may_rob or not partner.is_ready)
}

// The rules that would give a misfit a gap, or pass its need on to an earlier entry. Each comes
// with the entry that has the need.
pub fn excuses(edit stage: Rehearsal, misfit: Misfit, cause: Int) -> List<(Rule, Int)> {
  var found = List<(Rule, Int)>()

  // A gap may open a little sooner, or end a little later.
  for gap in stage.next_gaps(misfit.floor, near) {
    if not stage.is_played(gap) and stage.ties(gap, misfit.id) {
      found.push((Rule { first: gap, then: misfit.id }, misfit.id))
    }
  }

  end = stage.last_gap_end() else return found
  if min(cause, end) < max(misfit.floor - max_rewind, 0) { return found }
  if stage.ties(cause, end) { found.push((Rule { first: cause, then: end }, misfit.id)) }

  // A tie hides a loss if it's played in the order that fits, and the misfit only shows up later.
  for winner in stage.races_lost(cause, max_tie_span) {
    if stage.ties(winner, cause) and stage.is_alloc(winner) != stage.is_alloc(cause) {
      found.push((Rule { first: cause, then: winner }, cause))
    }
  }

  found
}
