// The blocks that are live in a heap.
//
// A freed block keeps its span, as a room that stands empty. To allocate or free in a room that's
// already there only changes its tenant, which takes no search.
import ./event { Extent }
import ./spans { Span, Spans }

// So many rooms may stand empty, on top of one for each live block.
const spare_rooms = 8192

// A live block starts where its room does, and ends at `last`. Its turn is the caller's number for
// it.
data Tenant { last: u64, turn: Int }

// This is the turn of an empty room's tenant.
const nobody = -1

pub type Live { rooms: Spans<Tenant>, rooms_after_sweep: Int = 0 }

pub fn Live.new() -> Live { Live { rooms: Spans<Tenant>.new() } }

// Allocates a block if an empty room for it is quick to find, and returns whether it did.
inline fn Live.move_in(edit self, extent: Extent, turn: Int) -> Bool {
  edit room = @rooms.hinted(extent.first) else return false
  if room.value.turn != nobody or extent.last > room.extent.last { return false }
  room.value = Tenant { last: extent.last, turn }
  true
}

fn block_in(room: Span<Tenant>) -> Span<Int> {
  Span {
    extent: Extent { first: room.extent.first, last: room.value.last },
    value: room.value.turn,
  }
}

fn is_in_the_way(room: Span<Tenant>, extent: Extent) -> Bool {
  room.value.turn != nobody and room.value.last >= extent.first
}

// Adds a block. If another is in its way, returns the highest such block and its turn instead.
pub fn Live.add(edit self, extent: Extent, turn: Size) -> Span<Int>? {
  if @move_in(extent, turn) { return none }
  tenant = Tenant { last: extent.last, turn }
  while @rooms.add(extent, tenant) is some(room) {
    if is_in_the_way(room, extent) { return block_in(room) }
    if room.extent.first == extent.first and room.extent.last >= extent.last {
      edit own = @rooms.find(extent.first) else panic("it has just been seen")
      own.value = tenant
      return none
    }

    _ = @rooms.remove(room.extent.first)
    if room.value.turn != nobody { _ = @rooms.add(block_in(room).extent, room.value) }
  }

  @tidy()
  none
}

// Pulls down the empty rooms, if there are many.
pub fn Live.tidy(edit self) {
  if @rooms.size <= 2 * @rooms_after_sweep + spare_rooms { return }
  @rooms.retain(tenant => tenant.turn != nobody)
  @rooms_after_sweep = @rooms.size
}

// Makes sure of a room that starts where `extent` does, and holds it. Returns false if another room
// is in the way.
pub fn Live.reserve(edit self, extent: Extent) -> Bool {
  room = @rooms.find(extent.first)?.extent
    else return @rooms.add(extent, Tenant { last: extent.first, turn: nobody }) is none
  if room.last >= extent.last { return true }
  if @rooms.overlapping(extent)?.extent != room { return false }
  smaller = @rooms.remove(extent.first) else panic("it has just been found")
  @rooms.add(extent, smaller.value) is none
}

// Calls `visit` with the start of each room that overlaps `extent`, even if it's empty.
pub fn Live.each_room(self, extent: Extent, visit: fn(u64)) {
  @rooms.each_overlapping(extent, room => {
    visit(room.extent.first)
    true
  })
}

// Call this before asking about each of a list of addresses in turn.
pub inline fn Live.warm(self, addresses: [u64], index: Int) {
  @rooms.warm(addresses, index, address => address)
}

// Frees the block that starts at exactly `address`, and returns it.
pub fn Live.remove(edit self, address: u64) -> Span<Int>? {
  edit room = try @rooms.find(address)
  Tenant { last, turn } = replace(edit room.value, Tenant { last: address, turn: nobody })
  if turn == nobody {
    none
  } else {
    Span { extent: Extent { first: address, last }, value: turn }
  }
}

// Whether a block starts at exactly `address`.
pub fn Live.has(self, address: u64) -> Bool {
  if @rooms.hinted(address) is some(room) { return room.value.turn != nobody }
  @rooms.overlapping(Extent.of_byte(address)) is some(room)
    and room.extent.first == address
    and room.value.turn != nobody
}

// Returns the blocks that overlap `extent`, from the highest down.
pub fn Live.all_overlapping(self, extent: Extent) -> List<Span<Int>> {
  var found = List<Span<Int>>()
  @rooms.each_overlapping(extent, room => {
    if is_in_the_way(room, extent) { found.push(block_in(room)) }
    true
  })

  found
}

// Returns the highest block that overlaps `extent`.
pub fn Live.overlapping(self, extent: Extent) -> Span<Int>? {
  var found: Span<Int>? = none
  @rooms.each_overlapping(extent, room => {
    if is_in_the_way(room, extent) { found = block_in(room) }
    found is none
  })

  found
}
