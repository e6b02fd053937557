import random
import ./batches { entry_at }
import ./history { Entry, Source }
import ./log { Unreadable }
import ./windows { Texts, drop_first, view_of, window_of }
import /test/plain/window as plain

// Hands out each log three bytes at a time, so that lines cross chunks.
fn filled(logs: [Text], size: Size = 100) -> Window { window_of(logs, size, 3) }

fn Window.merged(self) -> List<Entry> {
  view = view_of(self)
  batch = view.excerpt(view.picks).into_batch()

  // The plain version gives a gap the least time.
  List.filled_by(view.size(), id => {
    entry = entry_at(batch, id)
    if entry.action is :gap(_) { Entry { ..entry, time: Int.min_value() } } else { entry }
  })
}

fn sources(window: Window) -> Text {
  window.merged().map(entry => "{entry.source.thread}:{entry.source.line}").join(" ")
}

test "merges by corrected time" {
  var window = filled(["10 free 1\n\n30 free 1\n", "20 free 1\r\n40 free 1"])
  expect sources(window) == "0:1 1:1 0:3 1:2"
  window.offsets[1] = -15
  expect sources(window) == "1:1 0:1 1:2 0:3"
}

test "a log keeps its order when its clock steps back" {
  window = filled(["10 free 1\n5 free 1\n6 free 1", "7 free 1"])
  expect sources(window) == "1:1 0:1 0:2 0:3"
  expect window.merged().map(entry => entry.dating.name).join(" ")
    == "in_order in_order backdated backdated"
}

test "one stamp far in the future doesn't hold back the rest of its log" {
  window = filled(["10 free 1\n9000 free 1\ngap\n20 free 1\n40 free 1", "30 free 1"])
  expect sources(window) == "0:1 0:2 0:3 0:4 1:1 0:5"
}

test "a gap opens right after the event before it, and gaps in a row are one" {
  window = filled(["1 free 1\n5 free 1", "gap 1\ngap 2\n3 free 1\ngap 1\ngap"])
  expect sources(window) == "1:1 0:1 1:3 1:4 0:2"
  expect window.merged()[0].action == :gap(3) and window.merged()[3].action == :gap(none)
}

test "reads a window's worth, and merges only as far as every log has been read" {
  busy = List.filled_by(100, time => "{time} free 1").join("\n")
  quiet = List.filled_by(100, time => "{time * 10 + 5} free 1").join("\n")
  var window = filled([busy, quiet], 16)
  expect window.logs.map(log => log.size) == [12, 4]
  expect view_of(window).size() == 13
  drop_first(edit window, 8)
  expect window.logs.map(log => log.first_time()) == [some(7), some(15)]
}

test "a bad line is named" {
  expect filled(["1 free 1", "\n2 free\n"]) fails Unreadable {
    source: Source { thread: 1, line: 2 },
    problem: :bad_address,
  }

  expect filled(["gap 72057594037927936\ngap 1"]) fails Unreadable { problem: :bad_count, .. }
}

test "merges as the plain version does, however the times bunch up or spread out" (seed: u64) {
  var rng = random.new(seed)
  longest_step = [1, 3, 200, 1 << 40][rng.below(4)]
  pause_chance = [0.0, 0.002][rng.below(2)]
  logs = List.filled_by(rng.between(1, 5), _ => {
    var log = "", now = 0
    for _ in 0..rng.below(1500) {
      now += if rng.chance(pause_chance) { 1 << 50 } else { rng.between(0, longest_step) }
      log.add(if rng.chance(0.05) { "gap 1\n" } else { "{now} free 1\n" })
    }

    if rng.chance(0.3) { "gap\n0 free 2\n{log}" } else { log }
  })

  size = [3000, 100_000][rng.below(2)]
  var window = window_of(logs, size, 5000), expected = plain.Window.new(logs.size, size)
  var unread = logs.map(log => some(copy log.bytes))
  expected.fill(thread => unread[thread].take())
  for thread in 0..logs.size {
    window.offsets[thread] = [0, 0, 2, -7, -max_time, max_time][rng.below(6)]
    expected.offsets[thread] = window.offsets[thread]
  }

  expect window.merged() == expected.merged()
}

test "a tick with more rows than a slice can count is merged too" {
  window = window_of(["5 free 1\n".repeat(40_000), "4 free 2\n" + "5 free 2\n".repeat(40_000)])
  expect window.merged().chunks(2).all(pair => pair[0].source.thread == 1)
}

test "a view that's merged again is the same as a new one" (seed: u64) {
  var rng = random.new(seed)
  longest_step = [1, 3, 200][rng.below(3)]
  logs = List.filled_by(rng.between(1, 5), _ => {
    var log = "", now = 0
    for _ in 0..rng.below(1000) {
      now += rng.between(0, longest_step)
      stamp = if rng.chance(0.002) { now + rng.below(100 * longest_step) } else { now }
      log.add(if rng.chance(0.05) { "gap 1\n" } else { "{stamp} free {now % 7}\n" })
    }

    log
  })

  var texts = Texts.new(logs, 500), window = Window.new(logs.size, 400), view = View {}
  loop {
    texts.fill(edit window)
    window.show(edit view)
    expect view == view_of(window)
    if window.row_count() == 0 { break }
    if rng.chance(0.1) { window.offsets[rng.below(logs.size)] += rng.between(-50, 50) }

    // One thread may go ahead of its turn.
    (count, hasty) = (rng.below(view.size()) + 1, rng.below(4 * logs.size))
    ids = List
      .filled_by(view.size(), id => id)
      .filter(id => id < count or (id < count + 20 and view.thread(id) == hasty))
    window.drop(view.excerpt(ids.map(id => view.picks[id])))
  }
}
