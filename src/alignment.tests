fn uses(events: [(Int, Bool)]) -> List<Use> {
  events.map(((time, is_alloc)) => Use { time, thread: 0, is_alloc }).sorted_by(use => use.time)
}

fn slide(own: [Use], others: [Use], starts_live: Bool = false) -> Slide {
  var slide = Slide.new(-1000, 1000)
  _ = slide.add(own, others, starts_live, 1_000_000)
  slide
}

fn plain_clashes(own: [Use], others: [Use], starts_live: Bool, offset: Int) -> Int {
  merged = own.map(use => Use { ..use, time: use.time + offset }) + others.list()
  count_clashes(merged.sorted_by(use => use.time), starts_live)
}

test "the crossings give the same counts as merging at each offset" (
  mine: List<(u8, Bool)>,
  theirs: List<(u8, Bool)>,
  starts_live: Bool,
) {
  // Even times leave an odd offset inside every stretch.
  own = uses(mine.map(((time, kind)) => (Int(time % 16) * 2, kind)))
  others = uses(theirs.map(((time, kind)) => (Int(time % 16) * 2, kind)))
  var found = slide(own, others, starts_live)
  base = plain_clashes(own, others, starts_live, -1000)
  for stretch in found.stretches() {
    expect base + stretch.clashes == plain_clashes(own, others, starts_live, stretch.from + 1)
  }
}

test "a clock is corrected no further than the evidence goes" {
  expect slide(uses([(50, false)]), uses([(100, true)])).best_offset(0) == 51
  expect slide(uses([(100, true)]), uses([(50, false)])).best_offset(0) == -51
  expect slide(uses([(100, false)]), uses([(each(50, 100), true)])).best_offset(0) is none
}

test "evidence on both sides gives the middle" {
  expect slide(uses([(50, false)]), uses([(100, true), (120, true)])).best_offset(0) == 60
}
