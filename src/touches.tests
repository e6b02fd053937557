import ./board { endless }
import ./windows { window_of }

const lossy = "10 alloc 1 1\n20 free 1\n25 alloc 2 1\n26 free 2\ngap 2\n30 free 1\n40 alloc 1 1"

test "a loss that a thread's own uses show takes up room in its gap" {
  touches = Touches.of(window_of([lossy]), Live.new())
  expect touches.losses_shown == 1 and not touches.shares_pool
  expect touches.lapses.by_thread == [[lapses.Lapse { from: 26, to: 30, room: 1 }]]
}

// Whether each spot clashes, in order of their addresses.
fn clashes(logs: [Text], offsets: [i128], trusts_gaps: Bool) -> List<Bool> {
  var work_left = 1000
  spots = Touches.of(window_of(logs), Live.new()).at_addresses(trusts_gaps)
  spots.map(spot => spot.first_clash(offsets, endless, edit work_left) is not none)
}

test "a gap explains a loss that it doesn't show only if it's trusted, and has opened" {
  logs: List<Text> = [lossy, "50 free 2"]
  expect clashes(logs, [0, 0], trusts_gaps: false) == [false, true]
  expect clashes(logs, [0, 0], trusts_gaps: true) == [false, false]
  expect clashes(logs, [0, -24], trusts_gaps: true) == [false, true]
}

test "a gap with no room left explains nothing more" {
  logs: List<Text> = [lossy.replace("gap 2", "gap 1"), "50 free 2"]
  expect clashes(logs, [0, 0], trusts_gaps: true) == [false, true]
}
