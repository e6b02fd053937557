// Plays a batch's entries on a heap, one at a time, and can take them back.
//
// An entry's id is its index in the batch, which is in order of the corrected clocks.
import ./batch { Call }
import ./ledger { Ledger, Obstacle }
import ./uses { Uses }
import ./view { View }

// How many of an address's next events are looked at, and how many of the heap's last changes.
pub const max_uses_seen = 64
const max_changes_seen = 1024

// While a gap is open, it looks this far ahead for the entry that ends it.
const gap_lookahead = 128

// An entry that doesn't fit the heap is played in the way that the mender is likely to settle it.
pub type Manner =
  | fitting
  | forced   // As if the events that it needs had been lost just before it.
  | skipped  // As if it had been left out.

pub data Move { id: Int, manner: Manner }

// A move that opened or ended a gap.
data GapMove { id: Int, was_in_gap: Bool }

pub type Rehearsal {
  // These last from one batch to the next.
  pub readonly ledger: Ledger,
  is_in_gap: List<Bool>,
  pub readonly cleared: Int = 0,  // How many blocks it has ever cleared away for forced moves.
  skipped_allocations: Int = 0,
  open_gaps: Int = 0,
  earlier_gap_end: Int? = none,  // The last entry before this batch that ended a gap, as an id.

  pub readonly view: View = View {},
  uses: Uses,

  // The ids in some order, of which the first `played` are the moves, and each id's place in that
  // order. Nearly always the two are the same, and outside `tangle` they're known to be.
  ids: List<u32> = [],
  turns: List<u32> = [],
  pub readonly played: Int = 0,
  pub readonly tangle: Tangle = Tangle {},

  unfitting: List<Move> = [],  // The moves that were forced or skipped.
  gap_moves: List<GapMove> = [],
  gap_ends: List<Int> = [],  // The played entries that ended a gap.

  // These are empty until a repair needs them. A thread has played all that's before its head.
  next_in_thread: List<u32> = [],
  heads: List<Int> = [],
  gap_ids: List<Int>? = none,  // The entries that open a gap.
}

pub data Tangle { from: Int = 0, to: Int = 0 }

pub fn Rehearsal.new(thread_count: Size) -> Rehearsal {
  Rehearsal { ledger: Ledger.new(), is_in_gap: List.filled(thread_count, false), uses: Uses.new() }
}

// Starts a new batch, which `show` puts in the view. The moves that have been played are now final.
pub fn Rehearsal.load(edit self, show: fn(edit View)) {
  @earlier_gap_end = @last_gap_end().map(id => @turn(id) - @played)
  @ledger.commit(@view, @ids[..@played])
  @played = 0
  @unfitting.clear()
  @gap_moves.clear()
  @gap_ends.clear()
  @heads.clear()
  @gap_ids = none
  show(edit @view)
  @ledger.load(@view.calls)
  @uses.link(@view.picks, @ledger.places, @ledger.by_address.addresses.size + 1)
  for id in @tangle.from..@tangle.to { (@ids[id], @turns[id]) = (u32(id), u32(id)) }
  @tangle = Tangle {}
  for id in @ids.size..@size() {
    @ids.push(u32(id))
    @turns.push(u32(id))
  }
}

pub fn Rehearsal.size(self) -> Size { @view.size() }

pub fn Rehearsal.time(self, id: Int) -> Int { @view.time(id) }

pub fn Rehearsal.thread(self, id: Int) -> Size { @view.thread(id) }

pub fn Rehearsal.call(self, id: Int) -> Call { @view.call(id) }

// The share of a newly loaded batch that follows another of its kind at the same address.
pub fn Rehearsal.clash_rate(self) -> F64 {
  F64(@ledger.count_clashes(@view)) / F64(max(@size(), 1))
}

pub fn Rehearsal.is_played(self, id: Int) -> Bool { @turns[id] < @played }

// Says when an entry was played. One from an earlier batch has a negative id, and keeps it.
fn Rehearsal.turn(self, id: Int) -> Int {
  if id < 0 { id } else if @is_played(id) { @turns[id] } else { Int.max_value() }
}

pub fn Rehearsal.id_at(self, turn: Int) -> Int { @ids[turn] }

// The earliest time of any event that isn't among the first `count` moves.
pub fn Rehearsal.first_time_after(self, count: Int) -> Int {
  for id in min(@tangle.from, count)..@size() {
    if @turns[id] >= count and not @call(id).is_gap() { return @time(id) }
  }

  Int.max_value()
}

pub fn Rehearsal.last_move(self) -> Move {
  id = @id_at(@played - 1)
  if @unfitting.last() is some(move) and move.id == id {
    move
  } else {
    Move { id, manner: :fitting }
  }
}

// The turns of the moves that opened or ended a gap.
pub fn Rehearsal.gap_turns(self) -> List<Int> { @gap_moves.map(move => @turn(move.id)) }

pub fn Rehearsal.all_fit(self) -> Bool { @unfitting.is_empty() }

pub fn Rehearsal.opens_gap(self, id: Int) -> Bool { @call(id).opens_gap() }

// The first few entries that open a gap, from an id on.
pub fn Rehearsal.next_gaps(edit self, from: Int, count: Size) -> List<Int> {
  if @gap_ids is none {
    @gap_ids = List.filled_by(@size(), id => id).filter(id => @opens_gap(id))
  }

  ids = @gap_ids else panic("they have just been found")
  copy ids[ids.partition_point(id => id < from)..].first_items(count)
}

pub fn Rehearsal.last_gap_end(self) -> Int? { @gap_ends.last() else @earlier_gap_end }

// Whether any log has been in a gap since an entry was played.
pub fn Rehearsal.has_gap_since(self, id: Int) -> Bool {
  @open_gaps > 0 or (@last_gap_end() is some(end) and @turn(end) > @turn(id))
}

// The first entry that an unplayed one's thread has yet to play.
pub fn Rehearsal.head(edit self, id: Int) -> Int {
  if @heads.is_empty() {
    @heads.grow_to(@is_in_gap.size, @size())
    @next_in_thread.grow_to(@size(), 0)
    for other in reverse 0..@size() {
      @next_in_thread[other] = u32(replace(edit @heads[@view.thread(other)], other))
    }
  }

  thread = @thread(id)
  while @is_played(@heads[thread]) { @heads[thread] = @next_in_thread[@heads[thread]] }
  @heads[thread]
}

// Plays the entries from `from` to `to` that haven't been played, in order, until one doesn't fit.
// Returns its id. All before `from` have to have been played.
pub fn Rehearsal.play_until_misfit(edit self, from: Int, to: Int) -> Int? {
  var id = from
  while id < to {
    if id == @played and id >= @tangle.to and @ledger.is_quick(@view, id) { id = @play_quickly(to) }
    if id == to { break }
    if not @is_played(id) and not @play(id) { return id }
    id += 1
  }

  none
}

// Plays entries in order for as long as they need no thought, and returns the id at which it
// stopped.
fn Rehearsal.play_quickly(edit self, to: Int) -> Int {
  loop {
    var end = if @open_gaps == 0 { to } else { min(to, @played + gap_lookahead) }
    if @open_gaps > 0 {
      picks = @view.picks[@played..end]
      end = @played
        + (picks.find_where(pick => @is_in_gap[@view.origin(pick).thread]) else picks.size)
    }

    count = @ledger.play_quickly(@view, @played, end)
    @played += count
    if count < gap_lookahead or @played < end or @played == to { return @played }
  }
}

// Plays a thread's next entry. Returns false if it has to fit the heap, and doesn't.
pub fn Rehearsal.play(edit self, id: Int, manner: Manner = :fitting) -> Bool {
  require not @is_played(id)

  if manner is :forced { @cleared += @ledger.clear_obstacles(@view, id) }
  if manner is not :skipped and not @ledger.play(@view, id, @played) and manner is :fitting {
    return false
  }

  @take_turn(id)
  if manner is not :fitting { @unfitting.push(Move { id, manner }) }
  if manner is :skipped { @skipped_allocations += Int(@is_alloc(id)) }
  was_in_gap = @is_in_gap[@thread(id)]
  if was_in_gap { @gap_ends.push(id) }
  if was_in_gap or @opens_gap(id) {
    @gap_moves.push(GapMove { id, was_in_gap })
    @set_in_gap(@thread(id), @opens_gap(id))
  }

  true
}

// The entry changes places with the one whose turn it would have been.
fn Rehearsal.take_turn(edit self, id: Int) {
  (place, other) = (@turns[id], @ids[@played])
  if place != @played {
    @ids.swap(place, @played)
    @turns.swap(id, other)
    from = if @tangle.to == 0 { @played } else { min(@tangle.from, @played) }
    @tangle = Tangle { from, to: max(@tangle.to, Int(place) + 1) }
  }

  @played += 1
}

fn Rehearsal.set_in_gap(edit self, thread: Size, is_in_gap: Bool) {
  @open_gaps += Int(is_in_gap) - Int(replace(edit @is_in_gap[thread], is_in_gap))
}

// Takes moves back until only `count` are left.
pub fn Rehearsal.rewind(edit self, count: Int) {
  if count >= @played { return }
  if not @heads.is_empty() {
    for id in @ids[count..@played] {
      thread = @thread(id)
      @heads[thread] = min(@heads[thread], id)
    }
  }

  @played = count
  turns = @turns[..]
  @ledger.undo(@view, id => turns[id] < count)
  while @unfitting.last() is some(move) and not @is_played(move.id) {
    if move.manner is :skipped { @skipped_allocations -= Int(@is_alloc(move.id)) }
    _ = @unfitting.pop()
  }

  while @gap_moves.last() is some(GapMove { id, was_in_gap }) and not @is_played(id) {
    @set_in_gap(@thread(id), was_in_gap)
    if was_in_gap { _ = @gap_ends.pop() }
    _ = @gap_moves.pop()
  }
}

pub fn Rehearsal.is_alloc(self, id: Int) -> Bool { @call(id).is_alloc() }

// An entry that doesn't fit the heap. It needs an event of the other kind at `address`, and `near`
// is an entry at that address that's close to it, if the batch has any. Every entry before `floor`
// is played.
pub data Misfit { id: Int, floor: Int, address: u64, near: Int? }

pub fn Rehearsal.misfit(edit self, id: Int, floor: Int) -> Misfit {
  var address = @call(id).address
  if @is_alloc(id) {
    address = @ledger.obstacle(@view, id)?.address else panic("this entry fits")
  }

  if address == @call(id).address { return Misfit { id, floor, address, near: id } }
  place = @ledger.by_address.find(address) else return Misfit { id, floor, address, near: none }
  Misfit { id, floor, address, near: @uses.near(place, id) }
}

// The id of what put the heap in a misfit's way: the allocation of a block that's live there, or
// else the last use of that memory in this batch.
pub fn Rehearsal.cause(self, misfit: Misfit) -> Int? {
  if @ledger.obstacle(@view, misfit.id) is some(Obstacle { turn, .. }) {
    return if turn < 0 { turn } else { @id_at(turn) }
  }

  var recent: Int? = none
  @ledger.each_change(@view, misfit.id, max_changes_seen, id => {
    recent = id
    false
  })

  recent else @previous_use(misfit.id)
}

// The last played entry in this batch that's before this one, and at its address.
pub fn Rehearsal.previous_use(self, id: Int) -> Int? {
  if @call(id).is_gap() { return none }
  var use = try @uses.before(id)
  while not @is_played(use) { use = try @uses.before(use) }
  use
}

// The next few entries at a misfit's address, apart from itself.
pub fn Rehearsal.uses_to_come(self, misfit: Misfit) -> List<Int> {
  var found = List<Int>(), next = @uses.first_from(misfit.near else return [], misfit.floor)
  while next is some(use) and found.size < max_uses_seen {
    if use != misfit.id and not @is_played(use) { found.push(use) }
    next = @uses.after(use)
  }

  found
}

// Whether two entries have the same time, and may have come in either order.
pub fn Rehearsal.ties(self, id: Int, other: Int) -> Bool {
  @time(id) == @time(other) and @thread(id) != @thread(other)
}

// This is far quicker than a look through an address's uses.
fn Rehearsal.shares_its_time(self, id: Int) -> Bool {
  [id - 1, id + 1].any(other => 0 <= other < @size() and @time(other) == @time(id))
}

// Whether another thread's next entry at a misfit's address has the same time as it.
pub fn Rehearsal.ties_with_next_use(self, misfit: Misfit) -> Bool {
  @uses_to_come(misfit).first() is some(next) and @ties(next, misfit.id)
}

// If a misfit takes a partner that ties with it, this is the later use that's left with none. Uses
// that tie may be in any order, so they're counted together.
pub fn Rehearsal.robbed(self, misfit: Misfit) -> Int? {
  if not @is_at_own_address(misfit) { return none }
  uses = @uses_to_come(misfit)
  var surplus = 0
  for tick in uses.chunks_by(use => @time(use)) {
    last = tick[tick.size - 1]
    surplus += tick.sum(use => if @is_alloc(use) == @is_alloc(misfit.id) { -1 } else { 1 })
    if surplus > 1 or last == uses.get(max_uses_seen - 1) { break }
    if surplus < 1 { return last }
  }

  none
}

// The next allocation at a free's address, if the two tie. If another free needs it too, this one
// gives way where a gap may have lost its own, or its thread has just freed that address.
pub fn Rehearsal.tied_allocation(self, misfit: Misfit) -> Int? {
  if @is_alloc(misfit.id) or not @shares_its_time(misfit.id) { return none }
  allocation = try @uses_to_come(misfit).first_where(use => @is_alloc(use))
  if not @ties(allocation, misfit.id) { return none }
  if @robbed(misfit) is none { return allocation }
  cause = @cause(misfit) else Int.min_value()
  is_own_doing = cause >= 0 and @thread(cause) == @thread(misfit.id)
  if @has_gap_since(cause) or is_own_doing { none } else { allocation }
}

// Whether a free ties with an allocation that's freed once more. It can only seem so if another was
// skipped, or is still unread.
pub fn Rehearsal.is_first_of_double_free(self, misfit: Misfit) -> Bool {
  @skipped_allocations == 0
    and @tied_allocation(misfit) is not none
    and @robbed(misfit) is some(second)
    and (@time(second) == @time(misfit.id) or @uses_to_come(misfit).size == 2)
}

// What the other events at a misfit's address say about a spare partner.
pub type Evidence =
  | only_use  // Nothing else in the batch has that address.
  | unpaired  // The events after it don't pair up unless the misfit does come between.
  | last_use  // They would pair up just as well with an event that's still out of view.

pub data Spare { id: Int, evidence: Evidence }

// Tells a misfit that's only out of order from one whose partner is missing. If the events still to
// come at its address pair up without it, then to pull one forward would only rob another.
// Otherwise this returns the one that's left over. Two threads' events that are within `blur`
// entries of each other may be the wrong way round themselves.
pub fn Rehearsal.spare_partner(self, misfit: Misfit, blur: Int) -> Spare? {
  uses = @uses_to_come(misfit)
  if @is_at_own_address(misfit) {
    @spare_between(misfit, uses, blur)
  } else {
    @spare_free(misfit, uses)
  }
}

pub fn Rehearsal.is_at_own_address(self, misfit: Misfit) -> Bool {
  @call(misfit.id).address == misfit.address
}

// Finds the free of a block that starts somewhere else, and is in a misfit's way.
fn Rehearsal.spare_free(self, misfit: Misfit, uses: [Int]) -> Spare? {
  var frees = 0
  for use in uses {
    frees += if @is_alloc(use) { -1 } else { 1 }
    if frees == 1 { return Spare { id: use, evidence: :unpaired } }
  }

  if uses.size == max_uses_seen { return none }

  // A block that's never freed can still make way, by being allocated later or by changing places
  // with a smaller one. So the misfit stands in for its own partner.
  Spare { id: uses.last_where(use => not @is_alloc(use)) else misfit.id, evidence: :last_use }
}

// Finds a place for a misfit between two uses of the other kind, or after the last.
fn Rehearsal.spare_between(self, misfit: Misfit, uses: [Int], blur: Int) -> Spare? {
  var partner: Int? = none, surplus = 0, doubled_at: Int? = none
  for index, use in uses {
    surplus += if @is_alloc(use) == @is_alloc(misfit.id) { -1 } else { 1 }
    if surplus == 1 and partner is none { partner = use }
    if surplus == 2 and doubled_at is none { doubled_at = index }
    if surplus <= 0 and not (uses.get(index + 1) is some(next) and @is_race(use, next, blur)) {
      (partner, doubled_at) = (none, none)
    }

    // Two in a row may only be a race, in which case the next few make up for it. That's worth
    // waiting to see if the partner is far off.
    if doubled_at is some(at)
        and partner is some(id)
        and (id - misfit.id <= blur or index == at + 4) {
      break
    }
  }

  id = try partner
  if doubled_at is not none { return Spare { id, evidence: :unpaired } }
  if surplus <= 0 or uses.size == max_uses_seen { return none }
  is_alone = not @is_alloc(misfit.id) and @uses.is_one_of_two(misfit.id)
  Spare { id, evidence: if is_alone { :only_use } else { :last_use } }
}

fn Rehearsal.is_race(self, earlier: Int, later: Int, blur: Int) -> Bool {
  later - earlier <= blur and @thread(earlier) != @thread(later)
}

// An entry that would let a misfit be played if it came first. It's ready if its thread has nothing
// else to do at that address before it.
pub data Partner { id: Int, is_ready: Bool }

// The first partner in each other thread, earliest first.
pub fn Rehearsal.partners(self, misfit: Misfit) -> List<Partner> {
  uses = @uses_to_come(misfit)
  var partners = List<Partner>()
  for index, id in uses {
    thread = @thread(id)
    if thread == @thread(misfit.id) or @is_alloc(id) == @is_alloc(misfit.id) { continue }
    if partners.any(partner => @thread(partner.id) == thread) { continue }
    partners.push(Partner { id, is_ready: uses[..index].all(use => @thread(use) != thread) })
  }

  partners
}

// The other threads' last entries on the memory that this one asks about, latest first. It looks
// back through `reach` changes to the heap.
pub fn Rehearsal.rivals(self, id: Int, reach: Int) -> List<Int> {
  var rivals = List<Int>()
  @ledger.each_change(@view, id, min(reach, max_changes_seen), other => {
    thread = @thread(other)
    if thread != @thread(id) and not rivals.any(rival => @thread(rival) == thread) {
      rivals.push(other)
    }

    true
  })

  rivals
}

// The entries at the same address that a played entry came just after, and might have beaten.
pub fn Rehearsal.races_lost(self, id: Int, blur: Int) -> List<Int> {
  var found = List<Int>(), next = @uses.first_from(id, id - blur)
  if @call(id).is_gap() { return found }
  while next is some(use) and use <= id + blur {
    if @turn(use) < @turn(id) and @thread(use) != @thread(id) { found.push(use) }
    next = @uses.after(use)
  }

  found
}
