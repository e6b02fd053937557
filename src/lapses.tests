import ./windows { Texts, drop_first, window_of }

test "a gap lasts from the event above it to the one below, or has no end" {
  window = window_of(["gap 2\n10 free 1\ngap 0\n20 free 2\ngap 3\n30 free 3", "5 free 4\ngap"])
  expect Lapses.of(window).by_thread == [
    [Lapse { from: -endless, to: 10, room: 2 }, Lapse { from: 20, to: 30, room: 3 }],
    [Lapse { from: 5, to: endless, room: unlimited }],
  ]
}

test "a gap counts until it's a window behind" {
  frees = List.filled_by(20, at => "{10 + at} free {at}\n").join("")
  var window = Window.new(1, 4), texts = Texts(["1 free 99\ngap 7\n{frees}"]), ends = List<i128>()
  texts.fill(edit window)
  for _ in 0..7 {
    drop_first(edit window, 1)
    texts.fill(edit window)
    ends.append(Lapses.of(window).by_thread[0].map(lapse => lapse.to))
  }

  expect ends == [10, 10, -endless, -endless, -endless, -endless]
}

test "a cure puts a gap between two uses, and it's blamed for no more than it lost" (
  times: [u8; 3],
  has_previous: Bool,
) {
  from = i128(times[0])
  lapses = Lapses { by_thread: [[], [], [Lapse { from, to: from + 5, room: 1 }]] }
  use = Use { time: Int(times[1]) + Int(times[2]) + 2, thread: 1, is_alloc: false }
  previous = if has_previous { some(Use { ..use, time: times[1], thread: 0 }) } else { none }
  var offsets: List<i128> = [0, 0, 0], earlier = Blame(), blame = Blame()
  if not lapses.blame(previous, use, offsets, edit earlier) {
    [cure] = lapses.cures(previous, use, offsets) else panic("the gap is on one side")
    offsets[cure.later] = cure.least(offsets)
  }

  expect lapses.blame(previous, use, offsets, edit blame)
  expect not lapses.blame(previous, use, offsets, edit blame)
}
