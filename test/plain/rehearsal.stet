// Plays a batch's entries on a heap, one at a time, and can take them back.
//
// An entry's id is its index in the batch, which is in order of the corrected clocks.
import /src/event { Action, Extent }
import ./groups { Groups }
import /src/history { Entry }
import ./spans { Span, Spans }

// How many of an address's next events are looked at, and how many of the heap's last changes.
pub const max_uses_seen = 64
const max_changes_seen = 1024

// Each live block's value is how many entries had been played before its allocation, in any batch.
pub type Live = Spans<Int>

// An entry that doesn't fit the heap is played in the way that the mender is likely to settle it.
pub type Manner =
  | fitting
  | forced   // As if the events that it needs had been lost just before it.
  | skipped  // As if it had been left out.

pub data Move { id: Int, manner: Manner }

data Change { id: Int, block: Span<Int>, is_added: Bool }

pub type Rehearsal {
  // These last from one batch to the next.
  pub readonly live: Live,
  is_in_gap: List<Bool>,
  pub readonly cleared: Int = 0,  // How many blocks it has ever cleared away for forced moves.
  skipped_allocations: Int = 0,
  open_gaps: Int = 0,
  start: Int = 0,                // How many entries came before this batch.
  earlier_gap_end: Int? = none,  // The last entry before this batch that ended a gap, as an id.

  pub readonly entries: List<Entry> = [],
  pub readonly moves: List<Move> = [],
  pub readonly heads: List<Int>,  // Each thread's next id, or the batch's size if it has none.
  turns: List<Int> = [],          // Each entry's index in `moves`, or `unplayed`.
  next_in_thread: List<Int> = [],
  allocates: List<Bool> = [],  // This is asked of entries all over the batch, so it's kept compact.
  by_address: Groups,
  gap_ids: List<Int> = [],  // The entries that open a gap.
  changes: List<Change> = [],
  gap_ends: List<Int> = [],  // The played entries that ended a gap.
}

const unplayed = Int.max_value()

pub fn Rehearsal.new(thread_count: Size) -> Rehearsal {
  Rehearsal {
    live: Live.new(),
    is_in_gap: List.filled(thread_count, false),
    heads: List.filled(thread_count, 0),
    by_address: Groups.of(0, _ => none),
  }
}

// Starts a new batch. The moves that have been played are now final.
pub fn Rehearsal.load(edit self, take entries: List<Entry>) {
  @earlier_gap_end = @last_gap_end().map(id => @turn(id) - @moves.size)
  @start += @moves.size
  @moves.clear()
  @changes.clear()
  @gap_ends.clear()
  @turns.clear()
  @turns.grow_to(entries.size, unplayed)
  @heads.fill(entries.size)
  @next_in_thread.grow_to(entries.size, 0)
  for id, entry in reverse entries {
    @next_in_thread[id] = replace(edit @heads[entry.source.thread], id)
  }

  @by_address = Groups.of(entries.size, id => address_in(entries[id].action))
  @allocates = entries.map(entry => entry.action is :alloc(_))
  @entries = entries
  @gap_ids = List.filled_by(@entries.size, id => id).filter(id => @opens_gap(id))
}

// The share of a newly loaded batch that follows another of its kind at the same address.
pub fn Rehearsal.clash_rate(self) -> F64 {
  var clashes = 0
  for group in 0..@by_address.count() {
    uses = @by_address.group(group)
    clashes += Int(not @is_alloc(uses[0]) and @live.value_at(@by_address.address(group)) is none)
    for index in 1..uses.size {
      clashes += Int(@is_alloc(uses[index - 1]) == @is_alloc(uses[index]))
    }
  }

  F64(clashes) / F64(max(@entries.size, 1))
}

// A gap has the time of the event that it follows, unless it's the first entry of its thread.
pub fn Rehearsal.time(self, id: Int) -> Int {
  if @entries[id].action is not :gap(_) { return @entries[id].time }
  (@entries[..id].last_where(entry => entry.source.thread == @thread(id)) else @entries[id]).time
}

pub fn Rehearsal.thread(self, id: Int) -> Size { @entries[id].source.thread }

pub fn Rehearsal.is_played(self, id: Int) -> Bool { @turns[id] != unplayed }

// Says when an entry was played. One from an earlier batch has a negative id, and keeps it.
fn Rehearsal.turn(self, id: Int) -> Int {
  if id < 0 { id } else { @turns[id] }
}

pub fn Rehearsal.opens_gap(self, id: Int) -> Bool {
  @entries[id].action is :gap(lost) and lost != 0
}

// The first few entries that open a gap, from an id on.
pub fn Rehearsal.next_gaps(self, from: Int, count: Size) -> List<Int> {
  copy @gap_ids.filter(id => id >= from).first_items(count)
}

pub fn Rehearsal.last_gap_end(self) -> Int? { @gap_ends.last() else @earlier_gap_end }

// Whether any log has been in a gap since an entry was played.
pub fn Rehearsal.has_gap_since(self, id: Int) -> Bool {
  @open_gaps > 0 or (@last_gap_end() is some(end) and @turn(end) > @turn(id))
}

// Plays a thread's next entry. Returns false if it has to fit the heap, and doesn't.
pub fn Rehearsal.play(edit self, id: Int, manner: Manner = :fitting) -> Bool {
  require @heads[@thread(id)] == id

  if manner is :forced { @clear_obstacles(id) }
  if manner is not :skipped and not @change_heap(id) and manner is :fitting { return false }
  @turns[id] = @moves.size
  @moves.push(Move { id, manner })
  if manner is :skipped { @skipped_allocations += Int(@is_alloc(id)) }
  @heads[@thread(id)] = @next_in_thread[id]
  if @is_in_gap[@thread(id)] { @gap_ends.push(id) }
  @set_in_gap(@thread(id), @opens_gap(id))
  true
}

fn Rehearsal.set_in_gap(edit self, thread: Size, is_in_gap: Bool) {
  @open_gaps += Int(is_in_gap) - Int(replace(edit @is_in_gap[thread], is_in_gap))
}

fn Rehearsal.change_heap(edit self, id: Int) -> Bool {
  match @entries[id].action {
    :alloc(block) => {
      added = Span { extent: block.extent(), value: @start + @moves.size }
      if @live.add(added.extent, added.value) is not none { return false }
      @changes.push(Change { id, block: added, is_added: true })
    }
    :free(address) => {
      removed = @live.remove(address) else return false
      @changes.push(Change { id, block: removed, is_added: false })
    }
    :gap(_) => {}
  }

  true
}

fn Rehearsal.clear_obstacles(edit self, id: Int) {
  while @obstacle(id) is some(block) {
    _ = @live.remove(block.extent.first)
    @changes.push(Change { id, block, is_added: false })
    @cleared += 1
  }
}

// Takes moves back until only `count` are left.
pub fn Rehearsal.rewind(edit self, count: Int) {
  while @moves.size > count and @moves.pop() is some(Move { id, manner }) {
    if manner is :skipped { @skipped_allocations -= Int(@is_alloc(id)) }
    @turns[id] = unplayed
    @heads[@thread(id)] = id
    ended_gap = @gap_ends.last() == id
    if ended_gap { _ = @gap_ends.pop() }
    @set_in_gap(@thread(id), ended_gap)
    while @changes.last()?.id == id and @changes.pop() is some(Change { block, is_added, .. }) {
      _ = if is_added {
        @live.remove(block.extent.first)
      } else {
        @live.add(block.extent, block.value)
      }
    }
  }
}

// The memory that an entry asks about.
fn Rehearsal.extent(self, id: Int) -> Extent? {
  match @entries[id].action {
    :alloc(block) => block.extent()
    :free(address) => Extent.of_byte(address)
    :gap(_) => none
  }
}

fn Rehearsal.obstacle(self, id: Int) -> Span<Int>? {
  block = try @live.overlapping(try @extent(id))
  if @entries[id].action == :free(block.extent.first) { none } else { block }
}

pub fn Rehearsal.is_alloc(self, id: Int) -> Bool { @allocates[id] }

// An entry that doesn't fit the heap. It needs an event of the other kind at `address`. Every entry
// before `floor` is played.
pub data Misfit { id: Int, floor: Int, address: u64 }

pub fn Rehearsal.misfit(self, id: Int, floor: Int) -> Misfit {
  extent = if @is_alloc(id) { @obstacle(id)?.extent } else { @extent(id) }
  Misfit { id, floor, address: extent?.first else panic("this entry fits") }
}

// The id of what put the heap in a misfit's way: the allocation of a block that's live there, or
// else the last use of that memory in this batch.
pub fn Rehearsal.cause(self, misfit: Misfit) -> Int? {
  if @obstacle(misfit.id) is some(block) {
    turn = block.value - @start
    return if turn < 0 { turn } else { @moves[turn].id }
  }

  byte = Extent.of_byte(misfit.address)
  recent =
    @changes.last_items(max_changes_seen).last_where(change => change.block.extent.overlaps(byte))
  if recent is some(change) { return change.id }
  @previous_use(misfit.id)
}

// The last played entry in this batch that's before this one, and at its address.
pub fn Rehearsal.previous_use(self, id: Int) -> Int? {
  uses = @by_address.at(try address_in(@entries[id].action))
  uses[..uses.partition_point(use => use < id)].last_where(use => @is_played(use))
}

// The next few entries at a misfit's address, apart from itself.
pub fn Rehearsal.uses_to_come(self, misfit: Misfit) -> List<Int> {
  uses = @by_address.at(misfit.address)
  var found = List<Int>()
  for use in uses[uses.partition_point(use => use < misfit.floor)..] {
    if use != misfit.id and not @is_played(use) { found.push(use) }
    if found.size == max_uses_seen { break }
  }

  found
}

// Whether two entries have the same time, and may have come in either order.
pub fn Rehearsal.ties(self, id: Int, other: Int) -> Bool {
  @time(id) == @time(other) and @thread(id) != @thread(other)
}

// Whether another thread's next entry at a misfit's address has the same time as it.
pub fn Rehearsal.ties_with_next_use(self, misfit: Misfit) -> Bool {
  @uses_to_come(misfit).first() is some(next) and @ties(next, misfit.id)
}

// If a misfit takes a partner that ties with it, this is the later use that's left with none. Uses
// that tie may be in any order, so they're counted together.
pub fn Rehearsal.robbed(self, misfit: Misfit) -> Int? {
  if not @is_at_own_address(misfit) { return none }
  uses = @uses_to_come(misfit)
  var surplus = 0
  for tick in uses.chunks_by(use => @time(use)) {
    last = tick[tick.size - 1]
    surplus += tick.sum(use => if @is_alloc(use) == @is_alloc(misfit.id) { -1 } else { 1 })
    if surplus > 1 or last == uses.get(max_uses_seen - 1) { break }
    if surplus < 1 { return last }
  }

  none
}

// The next allocation at a free's address, if the two tie. If another free needs it too, this one
// gives way where a gap may have lost its own, or its thread has just freed that address.
pub fn Rehearsal.tied_allocation(self, misfit: Misfit) -> Int? {
  if @is_alloc(misfit.id) { return none }
  allocation = try @uses_to_come(misfit).first_where(use => @is_alloc(use))
  if not @ties(allocation, misfit.id) { return none }
  if @robbed(misfit) is none { return allocation }
  cause = @cause(misfit) else Int.min_value()
  is_own_doing = cause >= 0 and @thread(cause) == @thread(misfit.id)
  if @has_gap_since(cause) or is_own_doing { none } else { allocation }
}

// Whether a free ties with an allocation that's freed once more. It can only seem so if another was
// skipped, or is still unread.
pub fn Rehearsal.is_first_of_double_free(self, misfit: Misfit) -> Bool {
  @skipped_allocations == 0
    and @tied_allocation(misfit) is not none
    and @robbed(misfit) is some(second)
    and (@time(second) == @time(misfit.id) or @uses_to_come(misfit).size == 2)
}

// What the other events at a misfit's address say about a spare partner.
pub type Evidence =
  | only_use  // Nothing else in the batch has that address.
  | unpaired  // The events after it don't pair up unless the misfit does come between.
  | last_use  // They would pair up just as well with an event that's still out of view.

pub data Spare { id: Int, evidence: Evidence }

// Tells a misfit that's only out of order from one whose partner is missing. If the events still to
// come at its address pair up without it, then to pull one forward would only rob another.
// Otherwise this returns the one that's left over. Two threads' events that are within `blur`
// entries of each other may be the wrong way round themselves.
pub fn Rehearsal.spare_partner(self, misfit: Misfit, blur: Int) -> Spare? {
  uses = @uses_to_come(misfit)
  if @is_at_own_address(misfit) {
    @spare_between(misfit, uses, blur)
  } else {
    @spare_free(misfit, uses)
  }
}

pub fn Rehearsal.is_at_own_address(self, misfit: Misfit) -> Bool {
  address_in(@entries[misfit.id].action) == misfit.address
}

// Finds the free of a block that starts somewhere else, and is in a misfit's way.
fn Rehearsal.spare_free(self, misfit: Misfit, uses: [Int]) -> Spare? {
  var frees = 0
  for use in uses {
    frees += if @is_alloc(use) { -1 } else { 1 }
    if frees == 1 { return Spare { id: use, evidence: :unpaired } }
  }

  if uses.size == max_uses_seen { return none }

  // A block that's never freed can still make way, by being allocated later or by changing places
  // with a smaller one. So the misfit stands in for its own partner.
  Spare { id: uses.last_where(use => not @is_alloc(use)) else misfit.id, evidence: :last_use }
}

// Finds a place for a misfit between two uses of the other kind, or after the last.
fn Rehearsal.spare_between(self, misfit: Misfit, uses: [Int], blur: Int) -> Spare? {
  var partner: Int? = none, surplus = 0, doubled_at: Int? = none
  for index, use in uses {
    surplus += if @is_alloc(use) == @is_alloc(misfit.id) { -1 } else { 1 }
    if surplus == 1 and partner is none { partner = use }
    if surplus == 2 and doubled_at is none { doubled_at = index }
    if surplus <= 0 and not (uses.get(index + 1) is some(next) and @is_race(use, next, blur)) {
      (partner, doubled_at) = (none, none)
    }

    // Two in a row may only be a race, in which case the next few make up for it. That's worth
    // waiting to see if the partner is far off.
    if doubled_at is some(at)
        and partner is some(id)
        and (id - misfit.id <= blur or index == at + 4) {
      break
    }
  }

  id = try partner
  if doubled_at is not none { return Spare { id, evidence: :unpaired } }
  if surplus <= 0 or uses.size == max_uses_seen { return none }
  is_alone = not @is_alloc(misfit.id) and @by_address.at(misfit.address).size == 2
  Spare { id, evidence: if is_alone { :only_use } else { :last_use } }
}

fn Rehearsal.is_race(self, earlier: Int, later: Int, blur: Int) -> Bool {
  later - earlier <= blur and @thread(earlier) != @thread(later)
}

// An entry that would let a misfit be played if it came first. It's ready if its thread has nothing
// else to do at that address before it.
pub data Partner { id: Int, is_ready: Bool }

// The first partner in each other thread, earliest first.
pub fn Rehearsal.partners(self, misfit: Misfit) -> List<Partner> {
  uses = @uses_to_come(misfit)
  var partners = List<Partner>()
  for index, id in uses {
    thread = @thread(id)
    if thread == @thread(misfit.id) or @is_alloc(id) == @is_alloc(misfit.id) { continue }
    if partners.any(partner => @thread(partner.id) == thread) { continue }
    partners.push(Partner { id, is_ready: uses[..index].all(use => @thread(use) != thread) })
  }

  partners
}

// The other threads' last entries on the memory that this one asks about, latest first. It looks
// back through `reach` changes to the heap.
pub fn Rehearsal.rivals(self, id: Int, reach: Int) -> List<Int> {
  var rivals = List<Int>()
  extent = @extent(id) else return rivals
  for change in reverse @changes.last_items(min(reach, max_changes_seen)) {
    if not change.block.extent.overlaps(extent) { continue }
    thread = @thread(change.id)
    if thread != @thread(id) and not rivals.any(rival => @thread(rival) == thread) {
      rivals.push(change.id)
    }
  }

  rivals
}

// The entries at the same address that a played entry came just after, and might have beaten.
pub fn Rehearsal.races_lost(self, id: Int, blur: Int) -> List<Int> {
  uses = @by_address.at(address_in(@entries[id].action) else return [])
  near = uses[
    uses.partition_point(use => use < id - blur)..uses.partition_point(use => use <= id + blur)
  ]
  near.filter(use => @turns[use] < @turns[id] and @thread(use) != @thread(id))
}

pub fn address_in(action: Action) -> u64? {
  match action {
    :alloc(block) => block.address
    :free(address) => address
    :gap(_) => none
  }
}
