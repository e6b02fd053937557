test "agrees with a filter" (addresses: List<u8>, at: u8, floor: u8) {
  var uses = Uses.new()
  places = addresses.map(address => u32(address % 4))
  uses.link(List.filled_by(places.size, id => Pick { call: u32(id), index: 0 }), places, 4)
  if addresses.is_empty() { return }
  id = at % addresses.size
  same = List
    .filled_by(addresses.size, other => other)
    .filter(other => addresses[other] % 4 == addresses[id] % 4)
  expect uses.before(id) == same.last_where(other => other < id)
  expect uses.after(id) == same.first_where(other => other > id)
  expect uses.is_one_of_two(id) == (same.size == 2)
  near = uses.near(places[id], floor % 16) else panic("the place has a row")
  expect uses.first_from(near, floor % 16) == same.first_where(other => other >= floor % 16)
}
