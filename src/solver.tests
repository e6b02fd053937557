import ./windows { window_of }
import /test/server { Server }

fn solved(logs: [Text], window_size: Size = 100_000, work: Int = 10_000_000) -> Solution {
  window = window_of(logs, window_size)
  live = Live.new()
  touches = Touches.of(window, live)
  problem = Problem { window, live, touches, work, can_wait: logs.map(_ => true) }
  solve(problem, window.offsets) else panic("the offsets are in range")
}

test "a clock goes just past a bound, or to the middle of two" {
  expect solved(["100 alloc 1 1", "50 free 1"]).offsets == [0, 51]
  expect solved(["100 alloc 1 1\n120 alloc 1 1", "50 free 1"]).offsets == [0, 60]
}

test "threads that depend on one that moves follow it" {
  expect solved(["900 alloc 1 1", "10 free 1\n20 alloc 2 1", "30 free 2"]).offsets == [0, 891, 882]
}

test "a spot that can't be cured is left, and holds up no other" {
  solution = solved(["100 alloc 1 1\n101 alloc 2 1", "1 free 2\n2 free 2\n50 free 1"])
  expect solution.offsets == [0, 51] and solution.clashing == 1 and not solution.is_out_of_work
}

test "times at both ends of their range don't overflow" {
  expect solved(["4611686018427387902 alloc 1 1", "0 free 1"]).offsets == [0, (1 << 62) - 1]
  window = window_of(["4611686018427387903 alloc 1 1", "0 free 1"])
  live = Live.new()
  touches = Touches.of(window, live)
  expect solve(Problem { window, live, touches, work: 10_000_000, can_wait: [true, true] }, [0, 0])
    is none
}

test "it stops when its work runs out" {
  solution = solved(Server { events: 1000, skew: 1_000_000 }.run(1).logs, work: 1000)
  expect solution.is_out_of_work and solution.clashing > 0
}

test "every spot of a small server is cured" (seed: u64) {
  logs = Server { threads: 5, turn: 20, events: 300, skew: 1_000_000 }.run(seed).logs
  expect solved(logs).clashing == 0
}

test "many threads that are far apart take little work" {
  server = Server { threads: 32, events: 20_000, skew: 1_000_000_000_000, slots: 64 }
  expect solved(server.run(1).logs, work: 5_000_000).clashing == 0
}

test "a free whose allocation was lost is put after the gap" {
  solution = solved(["900 alloc 1 1\ngap 1\n910 free 1", "50 free 2"])
  expect solution.offsets == [0, 851] and solution.clashing == 0
}

test "a gap explains no more spots than it lost events" {
  expect solved(["gap 1\n10 free 1\n20 free 2\n30 free 3"]).clashing == 2
}
