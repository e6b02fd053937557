// The blocks that are live in a heap.
//
// A freed block keeps its span, as a room that stands empty. To allocate or free in a room that's
// already there only changes its tenant, which takes no search.
import hint
import ./batch { Call, Row }
import ./event { Extent }
import ./spans { Span, Spans }
import ./view { View }

// So many rooms may stand empty, on top of one for each live block.
const spare_rooms = 8192

// A live block starts where its room does, and ends at `last`. Its turn is the caller's number for
// it. An empty room's tenant ends where it starts.
data Tenant { last: u64, turn: Int }

// This is the turn of an empty room's tenant.
const nobody = -1

pub type Live { rooms: Spans<Tenant>, rooms_after_sweep: Int = 0 }

pub fn Live.new() -> Live { Live { rooms: Spans<Tenant>.new() } }

// Allocates or frees a block if that's quick and it fits, and returns the tenant that was there.
// Otherwise it changes nothing. For a free, `extent` is the first byte.
//
// Allocations and frees come in no order that a processor could predict, so neither has a branch.
inline fn Live.toggle(edit self, extent: Extent, is_alloc: Bool, turn: Int) -> Tenant? {
  edit room = try @rooms.hinted(extent.first)
  if (room.value.turn == nobody) != is_alloc or extent.last > room.extent.last { return none }
  replace(edit room.value, Tenant { last: extent.last, turn: turn | (Int(is_alloc) - 1) })
}

// Toggles rows until it comes to one that it can't, and returns how many it did. None may be a gap.
pub fn Live.toggle_all(edit self, rows: [Row], calls: [Call]) -> Int {
  hint.no_inline()
  for index, row in rows {
    call = calls[row.call]
    if @toggle(call.extent(), call.is_alloc(), 0) is none { return index }
  }

  rows.size
}

// A block that an entry added or removed. The entry's id is its index among the caller's rows.
pub data Change { extent: Extent, removed_turn: Int, id: u32 }

pub fn Change.adding(extent: Extent, id: Int) -> Change {
  Change { extent, removed_turn: nobody, id: u32(id) }
}

pub fn Change.removing(block: Span<Int>, id: Int) -> Change {
  Change { extent: block.extent, removed_turn: block.value, id: u32(id) }
}

// Toggles the rows from `from` until it comes to one that it can't, is a gap or ends one. It fills
// in a change for each, and returns how many. A row's turn is `start` more than its id.
pub fn Live.play_all(
  edit self,
  view: View,
  is_in_gap: [Bool],
  from: u32,
  start: Size,
  edit changes: [Change],
) -> Int {
  hint.no_inline()
  for index, pick in view.picks[from..from + changes.size] {
    call = view.calls[pick.call]
    if call.is_gap() or is_in_gap[view.origin(pick).thread] { return index }
    (extent, id) = (call.extent(), from + u32(index))
    before = @toggle(extent, call.is_alloc(), start + id) else return index
    changed = Extent { first: extent.first, last: max(extent.last, before.last) }
    changes[index] = Change { extent: changed, removed_turn: before.turn, id }
  }

  changes.size
}

// Takes back the latest changes.
pub fn Live.undo(edit self, changes: [Change]) {
  var left = changes.size
  loop {
    left = @undo_quickly(changes[..left])
    Change { extent, removed_turn, .. } = changes.get(left - 1) else return
    _ = if removed_turn == nobody { @remove(extent.first) } else { @add(extent, removed_turn) }
    left -= 1
  }
}

// Returns how many are left when it comes to a change whose room has gone.
fn Live.undo_quickly(edit self, changes: [Change]) -> Int {
  hint.no_inline()
  for index, Change { extent, removed_turn, .. } in reverse changes {
    edit room = @rooms.hinted(extent.first) else return index + 1
    if extent.last > room.extent.last { return index + 1 }
    length = (extent.last - extent.first) * u64(removed_turn != nobody)
    room.value = Tenant { last: extent.first + length, turn: removed_turn }
  }

  0
}

fn block_in(room: Span<Tenant>) -> Span<Int> {
  Span {
    extent: Extent { first: room.extent.first, last: room.value.last },
    value: room.value.turn,
  }
}

fn is_in_the_way(room: Span<Tenant>, extent: Extent) -> Bool {
  room.value.turn != nobody and room.value.last >= extent.first
}

// Adds a block. If another is in its way, returns the highest such block and its turn instead.
pub fn Live.add(edit self, extent: Extent, turn: Size) -> Span<Int>? {
  if @toggle(extent, true, turn) is not none { return none }
  tenant = Tenant { last: extent.last, turn }
  while @rooms.add(extent, tenant) is some(room) {
    if is_in_the_way(room, extent) { return block_in(room) }
    if room.extent.first == extent.first and room.extent.last >= extent.last {
      _ = @rooms.find(extent.first)
      _ = @toggle(extent, true, turn) else panic("the room is empty, and large enough")
      return none
    }

    _ = @rooms.remove(room.extent.first)
    if room.value.turn != nobody { _ = @rooms.add(block_in(room).extent, room.value) }
  }

  if @rooms.size > 2 * @rooms_after_sweep + spare_rooms {
    @rooms.retain(other => other.turn != nobody)
    @rooms_after_sweep = @rooms.size
  }

  none
}

// Frees the block that starts at exactly `address`, and returns it.
pub fn Live.remove(edit self, address: u64) -> Span<Int>? {
  edit room = try @rooms.find(address)
  Tenant { last, turn } = replace(edit room.value, Tenant { last: address, turn: nobody })
  if turn == nobody {
    none
  } else {
    Span { extent: Extent { first: address, last }, value: turn }
  }
}

// Whether a block starts at exactly `address`.
pub fn Live.has(self, address: u64) -> Bool {
  @rooms.overlapping(Extent.of_byte(address)) is some(room)
    and room.extent.first == address
    and room.value.turn != nobody
}

// Returns the highest block that overlaps `extent`.
pub fn Live.overlapping(self, extent: Extent) -> Span<Int>? {
  var found: Span<Int>? = none
  @rooms.each_overlapping(extent, room => {
    if is_in_the_way(room, extent) { found = block_in(room) }
    found is none
  })

  found
}
