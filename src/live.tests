import random

test "agrees with a plain list, as rooms are reused, resized and cut" (seed: u8) {
  var rng = random.new(u64(seed)), live = Live.new(), model = List<Span<Int>>()
  for turn in 0..1000 {
    first = u64(4 * rng.below(60))
    extent = Extent { first, last: first + u64([0, 3, 3, 6, 40][rng.below(5)]) }
    obstacle = model
      .filter(block => block.extent.first <= extent.last and first <= block.extent.last)
      .max_by(block => block.extent.first)
    starting = model.first_where(block => block.extent.first == first).map(block => block)
    expect live.overlapping(extent) == obstacle and live.has(first) == (starting is not none)
    if rng.chance(0.4) {
      expect live.add(extent, turn) == obstacle
      if obstacle is none { model.push(Span { extent, value: turn }) }
      continue
    }

    if rng.chance(0.3) and live.reserve(extent) { expect obstacle == starting }
    expect live.remove(first) == starting
    model.retain(block => block.extent.first != first)
  }
}

test "empty rooms don't pile up where no address is reused" {
  var live = Live.new()
  for turn in 0..4 * spare_rooms {
    expect live.add(Extent.of_byte(u64(turn)), turn) is none
    if turn % 1000 != 0 { expect live.remove(u64(turn))?.value == turn }
  }

  expect live.rooms.size < 2 * spare_rooms and live.has(1000) and not live.has(1001)
}
