import ./alignment { count_clashes }

// `uses` are sorted by thread.
fn spot_with(uses: [Use], starts_live: Bool) -> Spot {
  var series = List<Series>()
  for at, Use { time, thread, is_alloc } in uses {
    if edit series.last() is some(last)
        and last.thread == thread
        and last.is_alloc(at) == is_alloc {
      (last.to, last.last_time) = (at + 1, time)
    } else {
      (first_time, last_time) = (time, time)
      series.push(Series {
        thread,
        from: at,
        to: at + 1,
        starts_with_alloc: is_alloc,
        first_time,
        last_time,
      })
    }
  }

  Spot.new(Frozen.of(uses.map(use => use.time)), series, starts_live)
}

// Three threads' uses. Under offsets that are multiples of 3, two threads never have the same time.
fn spot_of(threads: [List<(u8, Bool)>], starts_live: Bool) -> Spot {
  var uses = List<Use>()
  for thread, own in threads {
    for (time, is_alloc) in own.first_items(12).sorted_by(((time, _)) => time % 8) {
      uses.push(Use { time: 3 * Int(time % 8) + thread, thread, is_alloc })
    }
  }

  spot_with(uses, starts_live)
}

fn Spot.takes_turns(self, offsets: [i128]) -> Bool {
  uses = List.filled_by(@use_count(), at => @use(at))
  count_clashes(uses.sorted_by(use => offsets[use.thread] + use.time), @starts_live) == 0
}

fn Spot.any_clash(self, offsets: [i128]) -> Clash? {
  var work_left = 1_000_000
  @first_clash(offsets, 1000, edit work_left)
}

fn all_offsets() -> List<List<i128>> {
  List.filled_by(33 * 33, at => [0, 3 * (at / 33 - 16), 3 * (at % 33 - 16)])
}

test "finds a clash just where a plain merge does, and offsets without one keep a cure" (
  threads: [List<(u8, Bool)>; 3],
  starts_live: Bool,
) {
  spot = spot_of(threads, starts_live)
  found = spot.any_clash([0, 0, 0])
  cures = found.map(clash => spot.likely_cures(clash) + spot.unlikely_cures(clash))
  expect (cures else []).all(cure => cure.shortfall([0, 0, 0]) > 0)
  for offsets in all_offsets() {
    expect (spot.any_clash(offsets) is none) == spot.takes_turns(offsets)
    expect can_clash(spot.series, starts_live) or spot.takes_turns(offsets)
    if spot.takes_turns(offsets) and cures is some(bounds) {
      expect bounds.any(bound => bound.shortfall(offsets) <= 0)
    }
  }
}

// Uses that are 10 apart, and are written as "a" and "f".
fn run_of(thread: Size, start: Int, kinds: Str) -> List<Use> {
  List.filled_by(kinds.size, at => Use {
    time: start + 10 * at,
    thread,
    is_alloc: kinds[at] == 'a',
  })
}

test "of uses at the same time, one that fits goes first" {
  expect spot_with(run_of(0, 5, "f") + run_of(1, 5, "a"), false).any_clash([0, 0]) is none
}

fn Spot.slid(
  self,
  thread: Size,
  ceiling: i128 = 1_000_000,
  may_leap: Bool = true,
) -> (Slide?, Int) {
  var work_left = 1_000_000
  slide = @slide(thread, [0, 0], 1_000_000, ceiling, may_leap, edit work_left)
  (slide, 1_000_000 - work_left)
}

test "a thread slides past all of another's reuse, if it has room" {
  spot = spot_with(run_of(0, 500, "afafafa") + run_of(1, 0, "fafaf"), false)
  bound = Bound { later: 1, earlier: 0, lead: 561 }
  expect spot.slid(1).0 == Slide { bound, ending: :clear, has_leapt: false }
  expect spot.slid(1, ceiling: 560).0?.ending == :too_far and spot.slid(0).0 is none
}

test "a leap gets past a long burst with a fraction of the work" {
  spot = spot_with(run_of(0, 500, "{"af".repeat(1000)}a") + run_of(1, 0, "fafaf"), false)
  (leapt, leap_work) = spot.slid(1)
  (stepped, step_work) = spot.slid(1, may_leap: false)
  expect leapt?.ending == :clear and leapt?.bound == stepped?.bound and 10 * leap_work < step_work
}
