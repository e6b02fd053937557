// The heap, as a view's rows are played on it and taken back.
//
// Most addresses are alone: nothing else in the view or the heap overlaps their blocks. All that
// can be in the way there is the address's own last block, so one number for each stands in for the
// heap until the batch is over. Only the crowded addresses are played on `live` itself.
import ./batch { Call }
import ./event { Extent }
import ./live { Live }
import ./places { Places }
import ./view { Pick, View }

// What's live at an address that's alone. A block from this batch is its turn plus `first_turn`.
const empty: u32 = 0
const old_block: u32 = 1
const first_turn: u32 = 2

// A call's way is 1 for an allocation and 0 for a free, if its address is alone, and otherwise
// this.
const other: u8 = 2

// `before` is what was live at the row's address, or `crowded`.
data Change { id: u32, before: u32 }

const crowded = u32.max_value()

// The rest of a change that's crowded, which has this index among all of them.
data Detail { index: Int, extent: Extent, removed_turn: Int? }

pub type Ledger {
  // A block's turn is how many rows had been played before its allocation, in any batch.
  pub readonly live: Live,
  pub readonly start: Int = 0,  // How many came before this batch.

  // Each address has a place. A gap's is one past the last.
  pub readonly by_address: Places,

  // These two are by call, and the next three by place.
  pub readonly places: List<u32> = [],
  ways: List<u8> = [],
  was_live: List<Bool> = [],
  is_alone: List<Bool> = [],
  holders: List<u32> = [],

  changes: List<Change> = [],  // Those past `change_count` are only room.
  change_count: Int = 0,
  details: List<Detail> = [],
}

pub fn Ledger.new() -> Ledger { Ledger { live: Live.new(), by_address: Places.new() } }

// Makes the moves final, before the view changes. `ids` has the id of each.
pub fn Ledger.commit(edit self, view: View, ids: [u32]) {
  var changed = List<u64>(), holders = List<u32>()
  for place, holder in @holders {
    if @is_alone[place] and holder != u32(@was_live[place]) {
      changed.push(@by_address.addresses[place])
      holders.push(holder)
    }
  }

  for index, holder in holders {
    @live.warm(changed, index)
    _ = @live.remove(changed[index])
    if holder == empty { continue }
    turn = holder - first_turn
    if @live.add(view.call(ids[turn]).extent(), @start + turn) is not none {
      panic("an address that's alone has room")
    }
  }

  @start += ids.size
  @holders.clear()
  @change_count = 0
  @details.clear()
}

// Gets ready for a new view's calls.
pub fn Ledger.load(edit self, calls: [Call]) {
  var lasts = List.filled(calls.size, u64(0)), gaps = List<Int>()
  @by_address.reset(calls.size)
  @places.clear()
  @places.grow_to(calls.size, 0)
  for number, call in calls {
    if call.is_gap() {
      gaps.push(number)
      continue
    }

    place = @by_address.find_or_add(call.address)
    @places[number] = place
    lasts[place] = max(lasts[place], call.extent().last)
  }

  for number in gaps { @places[number] = u32(@by_address.addresses.size) }
  @find_rooms(lasts)
  @holders = @was_live.map(is_live => u32(is_live))
  @ways = List.filled_by(calls.size, number => {
    if @is_alone[@places[number]] { u8(calls[number].is_alloc()) } else { other }
  })
}

// Rooms don't overlap, so a place is alone if it has its own, unless one that has none reaches in.
fn Ledger.find_rooms(edit self, lasts: [u64]) {
  firsts = @by_address.addresses[..]
  var homeless = List<Extent>()
  @live.tidy()
  @is_alone.clear()
  @was_live.clear()
  for place, first in firsts {
    @live.warm(firsts, place)
    extent = Extent { first, last: lasts[place] }
    has_room = @live.reserve(extent)
    if not has_room { homeless.push(extent) }
    @is_alone.push(has_room)
    @was_live.push(@live.has(first))
  }

  @is_alone.push(false)
  @was_live.push(false)
  for extent in joined(homeless) {
    @live.each_room(extent, first => {
      if @by_address.find(first) is some(place) { @is_alone[place] = false }
    })
  }
}

fn joined(take extents: List<Extent>) -> List<Extent> {
  var union = List<Extent>()
  for extent in extents.sorted_by(extent => extent.first) {
    if edit union.last() is some(last) and extent.first <= last.last {
      last = Extent { first: last.first, last: max(last.last, extent.last) }
    } else {
      union.push(extent)
    }
  }

  union
}

// How many rows follow another of their kind at the same address, or are the first and free
// nothing.
pub fn Ledger.count_clashes(self, view: View) -> Int {
  var last_kinds = @was_live.map(is_live => if is_live { other } else { 0 }), count = 0
  kinds = view.calls.map(call => if call.is_gap() { other } else { u8(call.is_alloc()) })
  for pick in view.picks {
    kind = kinds[pick.call]
    count += Int((replace(edit last_kinds[@places[pick.call]], kind) == kind) & (kind != other))
  }

  count
}

fn Ledger.make_room(edit self, more: Int) {
  @changes.grow_to(@change_count + more, Change { id: 0, before: empty })
}

fn Ledger.note(edit self, id: Int, before: u32) {
  @make_room(1)
  @changes[@change_count] = Change { id: u32(id), before }
  @change_count += 1
}

fn Ledger.note_crowded(edit self, id: Int, extent: Extent, removed_turn: Int?) {
  @details.push(Detail { index: @change_count, extent, removed_turn })
  @note(id, crowded)
}

// Whether a row is an event whose address is alone.
pub fn Ledger.is_quick(self, view: View, id: Int) -> Bool { @ways[view.picks[id].call] != other }

// Plays the rows from `from` to `to`, whose turns are their ids, for as long as they're alone and
// fit. Returns how many it played.
pub fn Ledger.play_quickly(edit self, view: View, from: Int, to: Int) -> Int {
  @make_room(to - from)
  edit changes = @changes[@change_count..@change_count + to - from]
  count = play_alone(view.picks[from..to], u32(from), @ways, @places, edit @holders, edit changes)
  @change_count += count
  count
}

// Allocations and frees come in no order that a processor could predict, so neither has a branch.
fn play_alone(
  picks: [Pick],
  from: u32,
  ways: [u8],
  places: [u32],
  edit holders: [u32],
  edit changes: [Change],
) -> Int {
  require ways.size == places.size, changes.size == picks.size
  require from + picks.size + first_turn < crowded

  for index, pick in picks {
    way = ways[pick.call]
    edit holder = holders[places[pick.call]]
    if way != u8(holder == empty) { return index }
    id = from + u32(index)
    changes[index] = Change { id, before: holder }
    holder = (id + first_turn) * u32(way)
  }

  picks.size
}

// Returns false, and changes nothing, if the row doesn't fit.
pub fn Ledger.play(edit self, view: View, id: Int, turn: Int) -> Bool {
  number = view.picks[id].call
  call = view.calls[number]
  if @ways[number] != other {
    before = @holders[@places[number]]
    if call.is_alloc() != (before == empty) { return false }
    @holders[@places[number]] = if call.is_alloc() { u32(turn) + first_turn } else { empty }
    @note(id, before)
  } else if call.is_alloc() {
    if @live.add(call.extent(), @start + turn) is not none { return false }
    @note_crowded(id, call.extent(), none)
  } else if not call.is_gap() {
    block = @live.remove(call.address) else return false
    @note_crowded(id, block.extent, block.value)
  }

  true
}

// A block that's in a row's way. `turn` is negative if it's from an earlier batch.
pub data Obstacle { address: u64, turn: Int }

// Returns the highest one.
pub fn Ledger.obstacle(self, view: View, id: Int) -> Obstacle? {
  number = view.picks[id].call
  call = view.calls[number]
  if call.is_gap() { return none }
  if @ways[number] != other {
    holder = @holders[@places[number]]
    if holder == empty or not call.is_alloc() { return none }
    if holder != old_block {
      return Obstacle { address: call.address, turn: holder - first_turn }
    }
  }

  block = try @live.overlapping(call.extent())
  if not call.is_alloc() and block.extent.first == call.address { return none }
  Obstacle { address: block.extent.first, turn: block.value - @start }
}

// Returns how many there were.
pub fn Ledger.clear_obstacles(edit self, view: View, id: Int) -> Int {
  if @obstacle(view, id) is none { return 0 }
  number = view.picks[id].call
  if @ways[number] != other {
    before = replace(edit @holders[@places[number]], empty)
    @note(id, before)
    return 1
  }

  // To look for one at a time would pass again over the rooms that the others had left empty.
  blocks = @live.all_overlapping(view.calls[number].extent())
  for block in blocks {
    _ = @live.remove(block.extent.first)
    @note_crowded(id, block.extent, block.value)
  }

  blocks.size
}

// Takes back the last changes, which are those of rows that no longer `stand`.
pub fn Ledger.undo(edit self, view: View, stands: fn(Int) -> Bool) {
  // It's usually only the last few.
  var span = 1
  while span < @change_count and not stands(@changes[@change_count - span].id) { span *= 8 }
  from = max(@change_count - span, 0)
  kept = from + @changes[from..@change_count].partition_point(change => stands(change.id))
  undo_alone(@changes[kept..@change_count], view.picks, @places, edit @holders)
  @change_count = kept
  while @details.last() is some(Detail { index, extent, removed_turn }) and index >= kept {
    _ = if removed_turn is some(turn) {
      @live.add(extent, turn)
    } else {
      @live.remove(extent.first)
    }

    _ = @details.pop()
  }
}

// What this leaves at a crowded place is never read.
fn undo_alone(changes: [Change], picks: [Pick], places: [u32], edit holders: [u32]) {
  for change in reverse changes { holders[places[picks[change.id].call]] = change.before }
}

// Calls `visit`, for as long as it returns true, with the id of each change to a row's memory among
// the last `count`, latest first.
pub fn Ledger.each_change(self, view: View, id: Int, count: Int, visit: fn(Int) -> Bool) {
  number = view.picks[id].call
  from = max(@change_count - count, 0)
  if @ways[number] != other {
    place = @places[number]
    for change in reverse @changes[from..@change_count] {
      if @places[view.picks[change.id].call] == place and not visit(change.id) { return }
    }
  } else if not view.calls[number].is_gap() {
    extent = view.calls[number].extent()
    for detail in reverse @details {
      if detail.index < from { return }
      if detail.extent.overlaps(extent) and not visit(@changes[detail.index].id) { return }
    }
  }
}
