// Searches for a way to play an entry that doesn't fit the heap, by changing the order around it.
//
// A trial pulls the event that the entry needs forward, along with all that's before it in its
// thread, and whatever those need in turn. If that comes round to a thread that's already waiting,
// then in any order that works, one of the stuck entries has another partner, or wins a race that
// it lost. Each such choice becomes a rule for a new trial, and the smallest moves are tried first.
import ./rehearsal { Manner, Misfit, Move, Partner, Rehearsal }
import ./ties { excuses, is_at_tie, partners_to_try }

// How far a trial may always pull an entry, and what each rule adds to a trial's cost.
const short_pull = 8
const rule_cost = 4

// What it adds to a trial among ties if an event has to be invented.
const excuse_cost = 16

// Looking into a misfit takes about as long as playing this many entries.
const misfit_work = 48

// How many entries apart two can be, and still pass for a race on weak evidence.
pub const near = 64

// How many entries back a race may be, and still be reversed.
pub const max_rewind = 8192

// One entry has to be played before another.
pub data Rule { first: Int, then: Int }

pub data Trial {
  rules: List<Rule> = [],
  excused: Int? = none,  // An entry that's forced if it doesn't fit.
  cost: Int = 0,         // This grows with how far the rules move entries.
}

fn is_cheaper(a: Trial, b: Trial) -> Bool { a.cost < b.cost }

pub data Limits {
  reach: Int,               // How far an entry may move.
  blur: Int,                // How far any stamp may be off.
  otherwise: Manner,        // How to play an entry on the way that has no partner.
  ties_only: Bool = false,  // An entry may then only pass those that have its own time.
}

fn Limits.distance(self, stage: Rehearsal, from: Int, to: Int) -> Int {
  if not @ties_only { return to - from }
  if stage.time(from) == stage.time(to) { 0 } else { @reach + 1 }
}

type Search {
  goal: Int,
  limits: Limits,
  steps: Int = 0,
  cleared_before: Int,
  to_try: Heap<Trial> = Heap(),

  // Trials start after this many moves. `undone` has the moves that followed, last first.
  kept: Int,
  undone: List<Move> = [],
  floor: Int,  // Every entry before this is among the kept moves.

  // The entries that are waiting for others to be pulled forward, outermost first.
  stuck: List<Int> = [],
}

// One forced move can clear away any number of blocks, each time that it's played.
fn Search.work(self, stage: Rehearsal) -> Int { @steps + stage.cleared - @cleared_before }

pub data Outcome { is_repaired: Bool, work: Int }

// `goal` is the next entry of its thread. If this finds no way to play it that keeps the first
// trial's rules, nothing changes. It starts no more trials once it has done `max_work`.
pub fn repair(
  edit stage: Rehearsal,
  goal: Misfit,
  first: Trial,
  limits: Limits,
  max_work: Int,
) -> Outcome {
  var search = Search {
    goal: goal.id,
    limits,
    kept: stage.moves.size,
    floor: goal.floor,
    cleared_before: stage.cleared,
  }

  search.to_try.push(first, is_cheaper)
  while search.work(stage) <= max_work and search.to_try.pop(is_cheaper) is some(trial) {
    if search.run(edit stage, trial) {
      return Outcome { is_repaired: true, work: search.work(stage) }
    }

    stage.rewind(search.kept)
  }

  for move in reverse search.undone {
    if not stage.play(move.id, move.manner) { panic("these moves were played before") }
  }

  Outcome { is_repaired: false, work: search.work(stage) }
}

fn Search.run(edit self, edit stage: Rehearsal, trial: Trial) -> Bool {
  for rule in trial.rules {
    while stage.is_played(rule.then) { @undo_one(edit stage) }
  }

  @stuck.clear()
  for index in reverse 0..@undone.size {
    if not @pull(edit stage, @undone[index].id, trial) { return false }
  }

  @pull(edit stage, @goal, trial)
}

fn Search.undo_one(edit self, edit stage: Rehearsal) {
  @kept -= 1
  move = stage.moves[@kept]
  @undone.push(move)
  @floor = min(@floor, move.id)
  stage.rewind(@kept)
}

// Plays an entry's thread up to and including that entry.
fn Search.pull(edit self, edit stage: Rehearsal, id: Int, trial: Trial) -> Bool {
  while not stage.is_played(id) {
    head = stage.heads[stage.thread(id)]
    if @is_waiting(stage, head) or not @play(edit stage, head, trial) { return false }
  }

  true
}

fn Search.is_waiting(self, stage: Rehearsal, id: Int) -> Bool {
  @stuck.has(stage.heads[stage.thread(id)])
}

fn Search.play(edit self, edit stage: Rehearsal, id: Int, trial: Trial) -> Bool {
  @steps += 1
  @stuck.push(id)
  for rule in trial.rules {
    if rule.then == id and not @pull(edit stage, rule.first, trial) { return false }
  }

  while not stage.play(id) {
    @steps += misfit_work
    misfit = stage.misfit(id, @floor)
    if @manner_of(stage, misfit, trial) is some(manner) {
      _ = stage.play(id, manner)
      break
    }

    (partners, excusals) = @choices(edit stage, misfit)
    reversals = @reversals(stage, misfit)
    nearest = partners.first_where(partner => {
      partner.is_ready
        and @limits.distance(stage, id, partner.id) <= min(short_pull + trial.cost, @limits.reach)
        and not @is_waiting(stage, partner.id)
    })

    if nearest is some(partner) and @pull(edit stage, partner.id, trial) { continue }
    for partner in partners {
      if partner != nearest { @suggest(stage, trial, Rule { first: partner.id, then: id }) }
    }

    for rule in reversals { @suggest(stage, trial, rule) }
    for (rule, excused) in excusals { @suggest(stage, trial, rule, excused) }
    return false
  }

  _ = @stuck.pop()
  true
}

// The partners that a misfit may take, and the excuses that it may be given.
fn Search.choices(
  self,
  edit stage: Rehearsal,
  misfit: Misfit,
) -> (List<Partner>, List<(Rule, Int)>) {
  if not @limits.ties_only { return (stage.partners(misfit), []) }
  cause = stage.cause(misfit) else Int.min_value()
  has_gap = stage.has_gap_since(cause)
  excusals = if has_gap { [] } else { excuses(edit stage, misfit, cause) }
  (partners_to_try(edit stage, misfit, has_gap), excusals)
}

// The rules that would reverse a race that's in a misfit's way.
fn Search.reversals(self, stage: Rehearsal, misfit: Misfit) -> List<Rule> {
  var rules =
    stage.rivals(misfit.id, @limits.reach).map(rival => Rule { first: misfit.id, then: rival })

  // If two blocks of different sizes took turns at one address, the wrong one may have been left
  // live.
  if not stage.is_at_own_address(misfit)
      and stage.cause(misfit) is some(cause)
      and cause >= max(@goal - max_rewind, 0)
      and stage.is_alloc(cause) {
    for other in stage.races_lost(cause, min(max(@limits.blur, near), @limits.reach)) {
      if stage.is_alloc(other) { rules.push(Rule { first: cause, then: other }) }
    }
  }

  rules
}

// How to play a misfit that no order would help, or none if one might.
fn Search.manner_of(self, stage: Rehearsal, misfit: Misfit, trial: Trial) -> Manner? {
  if @limits.ties_only { return @manner_among_ties(stage, misfit, trial) }
  if misfit.id == trial.excused { return :forced }
  if misfit.id == @goal { return none }
  if @undone.first_where(move => move.id == misfit.id) is some(move) {
    return if move.manner is :fitting { none } else { move.manner }
  }

  if stage.is_first_of_double_free(misfit) { return none }
  spare = stage.spare_partner(misfit, @limits.blur)
  if spare is some(partner) and partner.id - misfit.id <= @limits.reach {
    none
  } else {
    @limits.otherwise
  }
}

// Among ties, a misfit is never skipped anew, and only forced if it has a gap.
fn Search.manner_among_ties(self, stage: Rehearsal, misfit: Misfit, trial: Trial) -> Manner? {
  cause = stage.cause(misfit) else Int.min_value()
  has_gap = stage.has_gap_since(cause)
  if has_gap and misfit.id == trial.excused { return :forced }
  if @undone.first_where(move => move.id == misfit.id) is some(move) {
    return if move.manner is :fitting { none } else { move.manner }
  }

  is_lost = has_gap and misfit.id != @goal and not is_at_tie(stage, misfit, cause)
  if is_lost { :forced } else { none }
}

fn Search.suggest(edit self, stage: Rehearsal, trial: Trial, rule: Rule, excused: Int? = none) {
  distance = @limits.distance(stage, rule.then, rule.first).abs()
  if distance > @limits.reach or trial.rules.has(rule) { return }
  is_first_excuse = excused is not none and trial.excused is none
  cost = max(trial.cost, distance) + rule_cost + if is_first_excuse { excuse_cost } else { 0 }
  next = Trial { rules: trial.rules + [rule], excused: excused else trial.excused, cost }
  @to_try.push(next, is_cheaper)
}
