import ./board { Board }
import ./live { Live }
import ./windows { window_of }
import /test/server { Server }

fn offsets_for(logs: [Text]) -> List<Offset>? {
  window = window_of(logs, 100_000)
  keep_spares_apart(window, Touches.of(window, Live.new()), 10_000_000)
}

test "a thread gets a spare block only once the other has used it" {
  expect offsets_for(["100 alloc 1 1", "50 free 1"]) == [0, 50]
}

test "a thread's spell fits between two of another's" {
  giver = "100 alloc 1 1\n200 free 1\n300 alloc 1 1\n400 free 1"
  expect offsets_for([giver, "10 free 1\n20 alloc 1 1"]) == [0, 90]

  // A longer spell fits only in the second place, or nowhere.
  expect offsets_for([giver.replace("400", "900"), "10 free 1\n220 alloc 1 1"]) == [0, 290]
  expect offsets_for([giver, "10 free 1\n220 alloc 1 1"]) is none
}

test "threads that share a pool have no spares" {
  expect offsets_for(["1 alloc 1 1\n2 free 1", "3 alloc 1 1\n4 free 1"]) is none
}

test "offsets are found if threads reuse their own blocks" (seed: u64) {
  server = Server { turn: each(1, 100), events: 1000, skew: 1_000_000, slots: 1 }
  expect offsets_for(server.run(seed).logs) is not none
}

test "no spot clashes under them, even if many threads pass a few blocks around at once" {
  server = Server { threads: 6, cores: 6, events: 200_000, skew: 200_000, slots: 1 }
  window = window_of(server.run(u64(each(1..4))).logs, 400_000)
  touches = Touches.of(window, Live.new())
  found = keep_spares_apart(window, touches, 10_000_000) else panic("there are true offsets")
  var board = Board.new(window, found.map(offset => i128(offset)), 0)
  board.add(touches.at_addresses())
  expect board.clashing_spots().is_empty()
}

test "a spell ends at a gap that lost its allocation" {
  giver = "100 alloc 1 1\n200 free 1\n210 alloc 2 1\ngap 1\n900 free 1"
  expect offsets_for([giver, "10 free 1\n220 alloc 1 1"]) == [0, 200]
}

test "a cover joins zones just as one sort of them all does" (ends: List<(u8, u8)>) {
  zones = ends.map(pair => {
    low = i128(pair.0 % 32)
    Zone { first: 0, second: 1, low, high: low + pair.1 % 4 }
  })

  var cover = Cover {}
  for zone in zones {
    if not cover.has(zone.low, zone.high) { cover.add(zone) }
  }

  expect cover.take_all() == joined(zones)
}
