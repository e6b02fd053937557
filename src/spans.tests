import random

// Enough addresses to split leaves, and few enough that extents often meet.
const address_count = 1500

fn random_extent(edit rng: random.Rng) -> Extent {
  first = u64(rng.below(address_count))
  Extent { first, last: first + u64(rng.below(if rng.chance(0.02) { 200 } else { 3 })) }
}

fn highest_overlap(model: [Span<Int>], extent: Extent) -> Span<Int>? {
  model
    .filter(span => span.extent.first <= extent.last and extent.first <= span.extent.last)
    .max_by(span => span.extent.first)
}

test "agrees with a plain list as it fills and empties" (seed: u8) {
  var rng = random.new(u64(seed)), spans = Spans<Int>.new(), model = List<Span<Int>>()
  for turn in 0..1500 {
    extent = random_extent(edit rng)
    obstacle = highest_overlap(model, extent)
    expect spans.overlapping(extent) == obstacle
    if rng.chance(if turn < 700 { 0.9 } else { 0.15 }) {
      expect spans.add(extent, turn) == obstacle
      if obstacle is none { model.push(Span { extent, value: turn }) }
    } else {
      address = if rng.chance(0.8) and rng.choice(model) is some(span) {
        span.extent.first
      } else {
        extent.first
      }

      expect spans.remove(address) == model.first_where(span => span.extent.first == address)
      model.retain(span => span.extent.first != address)
    }

    expect spans.size == model.size
    starting = model.first_where(span => span.extent.first == extent.first)
    expect spans.find(extent.first)?.value == starting?.value
  }
}

test "visits the overlapping spans from the highest down, at both ends of memory" {
  top = u64.max_value()
  var spans = Spans<u64>.new(), seen = List<u64>()
  for address in [u64(0), 7, top] { _ = spans.add(Extent.of_byte(address), address) }
  spans.each_overlapping(Extent { first: 0, last: top }, span => {
    seen.push(span.value)
    true
  })

  expect seen == [top, 7, 0]
}

test "overwriting and filtering agree with a value for each byte" (seed: u8) {
  var rng = random.new(u64(seed)), spans = Spans<Int>.new()
  var bytes = List<Int?>.filled(address_count + 200, none)
  for turn in 0..400 {
    extent = random_extent(edit rng)
    edit covered = bytes[Int(extent.first)..=Int(extent.last)]
    yields = covered.all(byte => byte is not some(n) or n % 50 != 0)
    expect spans.overwrite(extent, turn, n => n % 50 != 0) == yields
    if yields { covered.fill(turn) }
  }

  var odd = copy spans
  odd.retain(turn => turn % 2 == 1)
  for address, turn in bytes {
    byte = Extent.of_byte(u64(address))
    expect spans.overlapping(byte)?.value == turn
    expect odd.overlapping(byte)?.value == if turn is some(n) and n % 2 == 1 { turn } else { none }
  }
}

test "finds its neighbors across many shelves, as they fill and empty" {
  count = 30_000
  var rng = random.new(1), spans = Spans<Int>.new(), slots = List.filled_by(count, slot => slot)
  order = each(0, 1, 2)
  if order == 1 { slots.reverse() } else if order == 2 { rng.shuffle(edit slots) }
  for slot in slots {
    expect spans.add(Extent.of_byte(u64(slot * 4)), slot) is none
  }

  expect spans.shelves.size > 3

  var is_present = List.filled(count, true)
  for turn, slot in slots {
    expect spans.remove(u64(slot * 4))?.value == slot
    is_present[slot] = false
    if turn % 40 != 0 { continue }
    probe = rng.below(count)
    below = Extent { first: 0, last: u64(probe * 4 + 1) }
    expect spans.overlapping(below)?.value == is_present[..=probe].find_last(true)
  }

  expect spans.size == 0 and spans.shelves.size == 1
}
