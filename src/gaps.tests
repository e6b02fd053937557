import random

// The rule for choosing a gap, with a look at every one.
fn expected_gap(gaps: Gaps, need: Need) -> GapId? {
  all = gaps.by_id.map((id, gap) => (gap.end, id, gap.line.thread, gap.room))
  fitting =
    all.filter(((end, id, _, room)) => { room != 0 and end >= need.earliest and id <= need.latest })

  own = all.filter(gap => gap.2 == need.likely_thread).map(gap => gap.1).max()
  if fitting.any(gap => gap.1 == own) { own } else { fitting.map(gap => (gap.0, gap.1)).max()?.1 }
}

test "the likely thread's last gap is chosen, and then the one that ended last" (seed: u64) {
  var rng = random.new(seed), gaps = Gaps.new(3)
  for position in 0..100 {
    thread = [0, 0, 0, 0, 0, 0, 1, 1, 1, 2][rng.below(10)]
    gaps.close(thread, position)
    if rng.chance(0.5) {
      gaps.open(Source { thread, line: position }, rng.below(3), position + 1)
    }

    if rng.chance(0.02) { _ = gaps.release(rng.between(0, position)) }
    latest = rng.between(0, position)
    need = Need { earliest: rng.between(0, latest), latest, likely_thread: rng.below(3) }
    expect gaps.gap_with_room(need) == expected_gap(gaps, need)
    if rng.chance(0.3) { _ = gaps.reserve(need) }
  }
}
