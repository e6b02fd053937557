// Numbers addresses in the order in which they're first seen.
//
// An address has just one slot to try, and the few that find it taken go in a map. So no choice of
// addresses can make this much slower than the map alone.

const slots_per_address = 2
const vacant = u32.max_value()

pub type Places {
  pub readonly addresses: List<u64> = [],  // By place.
  slots: List<u32> = [vacant, vacant],
  hash_shift: HashShift = 63,
  overflow: Map<u64, u32> = Map(),
}

type HashShift = Int where 0 <= it < 64

pub fn Places.new() -> Places { Places {} }

// Forgets them all, and makes room for up to about `count`.
pub fn Places.reset(edit self, count: Size) {
  bits = (slots_per_address * count).bit_width().clamp(1, 32)
  @addresses.clear()
  @slots.clear()
  @slots.grow_to(1 << bits, vacant)
  @hash_shift = 64 - bits
  @overflow.clear()
}

inline fn Places.hash(self, address: u64) -> Int {
  Int((address *% 0x9e37_79b9_7f4a_7c15) >> @hash_shift)
}

pub inline fn Places.find_or_add(edit self, address: u64) -> u32 {
  next = u32(@addresses.size)
  edit slot = @slots[@hash(address)]
  if slot == vacant {
    slot = next
  } else if @addresses[slot] == address {
    return slot
  } else {
    place = @overflow.get_or_insert(address, next)
    if place != next { return place }
  }

  @addresses.push(address)
  next
}

pub fn Places.find(self, address: u64) -> u32? {
  slot = @slots[@hash(address)]
  if slot == vacant { return none }
  if @addresses[slot] == address { slot } else { @overflow.get(address) }
}

test "agrees with a list, however little room there is" (addresses: List<u8>, room: u8) {
  var places = Places.new(), seen = List<u64>()
  _ = places.find_or_add(7)
  places.reset(room)
  for address in addresses.map(small => u64(small % 32)) {
    expect places.find(address) == seen.find(address).map(place => u32(place))
    seen.push_unique(address)
    expect seen[places.find_or_add(address)] == address
  }

  expect places.addresses == seen
}
