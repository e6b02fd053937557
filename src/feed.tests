import random

// A log that's read in these writes. Returns how many had been read by the end of each chunk, and
// all of the chunks' pieces.
fn read_in(writes: [[u8]], wanted: Int) -> (List<Int>, List<Piece>) {
  var feeds = Feeds.new([false], 500), chunk = Chunk {}
  var reads = 0, ends = List<Int>(), pieces = List<Piece>()
  while not chunk.is_last {
    chunk = feeds.next(0, wanted, (edit into) => {
      // A terminal's input may go on after its end.
      expect reads <= writes.size
      reads += 1
      bytes = writes.get(reads - 1) else return 0
      into[..bytes.size].copy_from(bytes)
      bytes.size
    })

    ends.push(reads)
    pieces.extend(chunk.pieces)
  }

  (ends, pieces)
}

fn chunk_ends(writes: [Str], wanted: Int) -> List<Int> {
  read_in(writes.map(text => text.bytes), wanted).0
}

test "a chunk waits for the events that are wanted, and for no more" {
  writes = ["1 free 1\n", "gap\n", "# no\n2 fr", "ee 1\n", "3 free 1\n", "4 free 1\n", "5 free 1\n"]
  expect chunk_ends(writes, 2) == [4, 6, 8, 8]
}

test "a chunk doesn't wait after a bad line" {
  expect chunk_ends(["1 free 1\n", "2 fr", "og\n", "3 free 1\n"], 9)[0] == 3
}

test "however a log is split into writes, it has the same rows, in few pieces" (seed: u64) {
  var rng = random.new(seed), writes = List<[u8]>(), at = 0
  log = List.filled_by(rng.below(1000), time => "{time} free {time % 7}\n").join("")
  longest = [1, 20, 3000][rng.below(3)]
  while at < log.size {
    writes.push(log.bytes[at..].first_items(rng.between(1, longest)))
    at += writes[writes.size - 1].size
  }

  (_, pieces) = read_in(writes, 1000)
  expect pieces.flat_map(piece => piece.rows.times) == List.filled_by(log.count("\n"), time => time)
  expect pieces.size <= log.size / 4000 + 2
}
