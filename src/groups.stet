// Numbered events, grouped by their addresses.

// Group `g` is `members[starts[g]..starts[g + 1]]`, and its address is key number `g` of `numbers`.
pub type Groups { numbers: Map<u64, ()>, starts: List<Int>, members: List<Int> }

// Groups the numbers from 0 to `count`, leaving out those that have no address.
pub fn Groups.of(count: Size, address_of: fn(Int) -> u64?) -> Groups {
  var numbers = Map<u64, ()>()
  group_of = List.filled_by(
    count,
    id => address_of(id).map(address => numbers.position_or_insert(address, ())),
  )

  // Each start begins at its group's end, and steps back as the group is filled.
  var starts = List.filled(numbers.size + 1, 0)
  for found in group_of {
    if found is some(group) { starts[group] += 1 }
  }

  for group in 1..starts.size { starts[group] += starts[group - 1] }
  var members = List.filled(starts[numbers.size], 0)
  for id, found in reverse group_of {
    group = found else continue
    starts[group] -= 1
    members[starts[group]] = id
  }

  Groups { numbers, starts, members }
}

pub fn Groups.count(self) -> Size { @numbers.size }

pub fn Groups.address(self, group: Int) -> u64 { @numbers.key_at(group) }

// A group's numbers, in ascending order.
pub fn Groups.group(self, group: Int) -> [Int] { @members[@starts[group]..@starts[group + 1]] }

test "agrees with a filter" (addresses: List<u8?>, wanted: u8) {
  groups = Groups.of(addresses.size, id => addresses[id].map(address => u64(address % 4)))
  ids = List.filled_by(addresses.size, id => id)
  group = List.filled_by(groups.count(), n => n).first_where(n => groups.address(n) == wanted % 4)
  expect (group.map(n => groups.group(n).list()) else [])
    == ids.filter(id => addresses[id] is some(a) and a % 4 == wanted % 4)
}
