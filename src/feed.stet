// Cuts a log's bytes into whole lines, and keeps the pieces that have been parsed until they're
// wanted.
import ./piece { Passage, Piece, max_piece_rows }

// A piece brings all of its calls into view, so it mustn't be much larger than a log's share of the
// window.
const least_piece_rows = 32

pub type Feed {
  thread: Size,
  max_rows: Int,
  unfinished_line: List<u8> = [],
  has_ended: Bool = false,
  pieces: Deque<Piece> = Deque(),
}

pub fn Feed.new(thread: Size, share: Size) -> Feed {
  Feed { thread, max_rows: share.clamp(least_piece_rows, max_piece_rows) }
}

// Returns the lines that a chunk completes, if there are any.
fn Feed.cut(edit self, take chunk: List<u8>) -> Passage? {
  first_end = chunk.find('\n') else {
    @unfinished_line.extend(chunk)
    return none
  }

  to = 1 + (chunk.find_last('\n') else first_end)
  var first_line = replace(edit @unfinished_line, copy chunk[to..])
  first_line.extend(chunk[..first_end])
  Passage { first_line, bytes: chunk, from: first_end + 1, to }
}

fn Feed.parse(self, passage: Passage) -> List<Piece> { piece.parse(passage, @thread, @max_rows) }

fn Feed.add(edit self, take pieces: List<Piece>) {
  for parsed in take pieces { @pieces.push_back(parsed) }
}

// Returns none at the end of the log. `next_chunk` returns its next bytes, or none at its end.
pub fn Feed.next<E>(edit self, next_chunk: fn() -> List<u8>? fails E) -> Piece? {
  while @pieces.is_empty() and not @has_ended {
    if next_chunk() is some(chunk) {
      if @cut(chunk) is some(passage) { @add(@parse(passage)) }
    } else {
      @has_ended = true
      @add(@parse(Passage { first_line: @unfinished_line.take() }))
    }
  }

  @pieces.pop_front()
}
