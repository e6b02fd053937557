// Cuts the logs' bytes into whole lines, and keeps the pieces that have been parsed until they're
// wanted. It guesses which logs the window will want next, so that other cores can parse them
// early.
import parallel
import ./event { Time }
import ./piece { Passage, Piece, max_piece_rows, usual_line_size }
import ./window { Offset }

// A piece brings all of its calls into view, so it mustn't be much larger than a log's share of the
// window.
const least_piece_rows = 32
const least_chunk_size = 4096

// This is the most that one round reads ahead, however large the window is.
const max_lines_ahead = 1 << 20

type Feed {
  position: Size = 0,
  unfinished_line: List<u8> = [],
  has_ended: Bool = false,
  pieces: Deque<Piece> = Deque(),

  // The stamps at the ends of its last two chunks.
  earlier_stamp: Time = 0,
  last_stamp: Time = 0,
}

// Returns the lines that a chunk completes, if there are any.
fn Feed.cut(edit self, take chunk: List<u8>) -> Passage? {
  @position += chunk.size
  first_end = chunk.find('\n') else {
    @unfinished_line.extend(chunk)
    return none
  }

  last_end = chunk.find_last('\n') else first_end
  @earlier_stamp = @last_stamp
  if chunk[..last_end].cut_last('\n').1 is some(line) {
    // If the line is bad, parsing its passage will say so.
    if (event.parse(line) catch _ { :blank }) is :event(stamp, _) { @last_stamp = stamp }
  }

  var first_line = replace(edit @unfinished_line, copy chunk[last_end + 1..])
  first_line.extend(chunk[..first_end])
  Passage { first_line, bytes: chunk, from: first_end + 1, to: last_end + 1 }
}

pub type Feeds {
  feeds: List<Feed>,
  max_rows: Int,
  chunk_size: Size,
  lines_wanted: Int,
  lines_ready: Int = 0,
}

// `share` is each log's share of the window.
pub fn Feeds.new(thread_count: Size, share: Size) -> Feeds {
  max_rows = (2 * share).clamp(least_piece_rows, max_piece_rows)
  Feeds {
    feeds: List.filled(thread_count, Feed {}),
    max_rows,
    chunk_size: max(max_rows / 2 * usual_line_size, least_chunk_size),
    lines_wanted: share * thread_count * 3 / 2,
  }
}

fn Feeds.add(edit self, thread: Size, take pieces: List<Piece>) {
  for parsed in take pieces {
    @lines_ready += parsed.line_count
    @feeds[thread].pieces.push_back(parsed)
  }
}

// Returns none at the end of the log. `chunk_at` returns its bytes from an offset, or none at its
// end, and is told how many would suit.
pub fn Feeds.next<E>(
  edit self,
  thread: Size,
  chunk_at: fn(Size, Size) -> List<u8>? fails E,
) -> Piece? {
  while @feeds[thread].pieces.is_empty() and not @feeds[thread].has_ended {
    edit feed = @feeds[thread]
    chunk = chunk_at(feed.position, @chunk_size)
    feed.has_ended = chunk is none
    passage = match take chunk {
      some(bytes) => feed.cut(bytes) else continue
      none => Passage { first_line: feed.unfinished_line.take() }
    }

    @add(thread, piece.parse(passage, thread, @max_rows))
  }

  next = try @feeds[thread].pieces.pop_front()
  @lines_ready -= next.line_count
  next
}

// Reads about a batch's worth from the logs that are furthest behind. The window keeps a share of
// each log in view past the horizon, so a log is judged by where its last chunk began.
pub fn Feeds.read_ahead(
  edit self,
  offsets: [Offset],
  peek: nonblocking fn(Size, Size, Size) -> List<u8>?,
) -> List<(Size, Passage)> {
  var passages = List<(Size, Passage)>(), behind = Heap<(Int, Size)>()
  for thread, feed in @feeds {
    if not feed.has_ended {
      behind.push((feed.earlier_stamp + offsets[thread], thread), is_less)
    }
  }

  var bytes_left = min(@lines_wanted - @lines_ready, max_lines_ahead) * usual_line_size
  while bytes_left > 0 and behind.pop(is_less) is some((_, thread)) {
    edit feed = @feeds[thread]
    chunk = peek(thread, feed.position, @chunk_size) else continue
    bytes_left -= chunk.size
    if feed.cut(chunk) is some(passage) { passages.push((thread, passage)) }
    behind.push((feed.earlier_stamp + offsets[thread], thread), is_less)
  }

  passages
}

fn is_less(a: (Int, Size), b: (Int, Size)) -> Bool { a < b }

// Call this with what `read_ahead` returned, before anything else.
pub fn Feeds.parse(edit self, passages: [(Size, Passage)]) {
  max_rows = @max_rows
  parsed = parallel.map(passages, ((thread, passage)) => piece.parse(passage, thread, max_rows))
  for index, pieces in take parsed { @add(passages[index].0, pieces) }
}
