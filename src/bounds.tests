const room = 12

// The least offsets that keep some bounds on four threads, found the slow way.
fn least_offsets(bounds: [Bound]) -> List<i128>? {
  var offsets = List.filled(4, i128(0))
  while bounds.first_where(bound => offsets[bound.later] < offsets[bound.earlier] + bound.lead)
      is some(broken) {
    offsets[broken.later] += 1
    if offsets[broken.later] > room { return none }
  }

  offsets
}

test "offsets are the least that keep the bounds, and a refusal blames enough guesses" (
  steps: List<(u8, u8, u8)>,
) {
  var bounds = Bounds.new(List.filled(4, i128(0)), room)
  for (later, earlier, lead) in steps {
    bound = Bound { later: later % 4, earlier: earlier % 4, lead: Int(lead % 12) - 4 }
    if bound.later == bound.earlier or bound.shortfall(bounds.offsets) <= 0 { continue }
    var blamed = Set<Id>()
    if not bounds.guess(bound, edit blamed) {
      expect least_offsets(blamed.map(id => bounds.kept[id].bound) + [bound]) is none
    }

    expect least_offsets(bounds.kept.map(kept => kept.bound)) == bounds.offsets
  }
}

test "a guess that's taken back stays ruled out while the others that were blamed stand" {
  var bounds = Bounds.new([0, 0, 0], 100), blamed = Set<Id>()
  second = Bound { later: 2, earlier: 1, lead: 5 }
  expect bounds.guess(Bound { later: 1, earlier: 0, lead: 10 }, edit blamed)
  expect bounds.guess(second, edit blamed) and bounds.offsets == [0, 10, 15]
  expect not bounds.guess(Bound { later: 0, earlier: 2, lead: -14 }, edit blamed)
  expect bounds.retract(blamed) and bounds.offsets == [0, 10, 0]

  blamed.clear()
  expect not bounds.guess(second, edit blamed) and blamed.keys() == [0]
  expect bounds.retract(blamed) and bounds.guess(second, edit blamed)
  expect bounds.offsets == [0, 0, 5] and not bounds.retract(Set())
}
