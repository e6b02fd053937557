// Reads and parses the logs a chunk at a time, and guesses which the window will want next.
import ./event { Time }
import ./grammar { count_lines, readings }
import ./piece { Parser, Piece, lines_in, max_piece_rows, readings_in }
import ./unfinished { Fate, fate_of }
import ./window { Offset }

// A piece brings all of its calls into view, so it mustn't be much larger than a log's share of the
// window.
const least_piece_rows = 16
const least_chunk_size = 4096
const usual_line_size = 24

// However large the window is, no more lines than this are read ahead.
const max_lines_ahead = 1 << 20

type Feed {
  unfinished_line: List<u8> = [],
  is_read_ahead: Bool,
  has_ended: Bool = false,

  // The stamps at the ends of its last two chunks.
  earlier_stamp: Time = 0,
  last_stamp: Time = 0,

  // For the last chunk, what was read from the log and what was given to the parser.
  received: ProofOnly<List<u8>> = proof_only([]),
  parsed: ProofOnly<List<u8>> = proof_only([]),
}
  claim not @unfinished_line.has('\n')

// A last line with no line break is a chunk by itself, and `unfinished` says what became of it.
pub data Chunk { pieces: List<Piece> = [], is_last: Bool = false, unfinished: Fate? = none }

pub fn Chunk.line_count(self) -> Int { @pieces.sum(piece => piece.line_count) }

pub type Feeds { feeds: List<Feed>, buffer: List<u8> = [], parser: Parser, chunk_size: Size }
  claim @parser.is_idle()

// `share` is each log's share of the window. A pipe can't be read ahead, since its writer may be
// waiting for another pipe to be read.
pub fn Feeds.new(can_read_ahead: [Bool], share: Size) -> Feeds {
  max_rows = (2 * share).clamp(least_piece_rows, max_piece_rows)
  Feeds {
    feeds: can_read_ahead.map(is_read_ahead => Feed { is_read_ahead }),
    parser: Parser.new(max_rows),
    chunk_size: max(max_rows / 2 * usual_line_size, least_chunk_size),
  }
}

// That's about a batch.
pub fn lines_to_read_ahead(window_size: Size, least: Size) -> Int {
  (window_size / 2).clamp(least, max_lines_ahead)
}

// `read` puts some of the log's next bytes in a buffer, and returns how many, or 0 at its end.
//
// A pipe may bring a line at a time, and a chunk for each would cost far more than reading it. So
// a short chunk waits for more, but only for the `wanted` events that the window can't do without.
pub fn Feeds.next<E>(
  edit self,
  thread: Size,
  wanted: Int,
  read: fn(edit [u8]) -> Int fails E,
) -> Chunk {
  // No byte is lost or parsed twice, and no line is cut in two.
  claim if succeeds {
    feed = @feeds[thread]
    (old @feeds)[thread].unfinished_line + feed.received == feed.parsed + feed.unfinished_line
      and (if result.is_last {
        feed.unfinished_line.is_empty()
          or (feed.parsed.is_empty() and result.unfinished == :skipped)
      } else {
        feed.parsed.last() == '\n'
      })
      and readings_in(result.pieces) == readings(feed.parsed, 0, 0)
      and lines_in(result.pieces) == count_lines(feed.parsed, 0)
  }

  // A line is only passed over, or called unfinished, if it's the last and has no line break.
  claim if succeeds {
    last_line = (old @feeds)[thread].unfinished_line + @feeds[thread].received
    if result.is_last {
      not last_line.has('\n') and result.unfinished == fate_of(last_line)
    } else {
      result.unfinished is none
    }
  }

  edit feed = @feeds[thread]
  is_read_ahead = replace(edit feed.is_read_ahead, false)
  var size = feed.unfinished_line.size, end: Int? = none, left = wanted
  @buffer.grow_to(size, 0)
  @buffer[..size].copy_from(feed.unfinished_line)
  feed.received = proof_only([])
  while end is none or left > 0 {
    invariant size <= @buffer.size and @buffer[..size] == feed.unfinished_line + feed.received
    invariant end is not some(at) or (0 < at <= size and @buffer[at - 1] == '\n')
    invariant not @buffer[(end else 0)..size].has('\n')

    @buffer.grow_to(size + @chunk_size, 0)
    count = if feed.has_ended { 0 } else { read(edit @buffer[size..size + @chunk_size]) }
    if count == 0 {
      feed.has_ended = true
      if end is not none { break }
      unfinished = fate_of(@buffer[..size])
      kept = if unfinished == :skipped { 0 } else { size }
      (feed.parsed, feed.unfinished_line) = (proof_only(@buffer[..kept]), copy @buffer[kept..size])
      return Chunk { pieces: @parser.parse(@buffer[..kept]), is_last: true, unfinished }
    }

    if @buffer[size..size + count].find_last('\n') is some(at) {
      lines = @buffer[(end else 0)..size + at]
      left = if size + count < least_chunk_size { wanted_after(lines, left) } else { 0 }
      end = size + at + 1
    }

    feed.received = proof_only(feed.received + @buffer[size..size + count])
    size += count
  }

  whole = end else size
  feed.unfinished_line = copy @buffer[whole..size]
  feed.parsed = proof_only(@buffer[..whole])
  pieces = @parser.parse(@buffer[..whole])
  feed.earlier_stamp = feed.last_stamp
  feed.last_stamp = pieces.last()?.rows.times.last() else feed.last_stamp
  feed.is_read_ahead = is_read_ahead and pieces.all(parsed => parsed.problem is none)
  Chunk { pieces }
}

// A line that can't be read stops the run, so nothing is wanted after it.
fn wanted_after(lines: [u8], wanted: Int) -> Int {
  var left = wanted
  for line in lines.split('\n') {
    parsed = event.parse(line) catch _ { return 0 }
    left -= Int(parsed is :event(_, _))
  }

  left
}

// The window keeps a share of each log in view past the horizon, so a log is judged by where its
// last chunk began.
pub fn Feeds.furthest_behind(self, offsets: [Offset]) -> Size? {
  var found: Size? = none, least = 0
  for thread, feed in @feeds {
    time = feed.earlier_stamp + offsets[thread]
    if feed.is_read_ahead and (found is none or time < least) { (found, least) = (thread, time) }
  }

  found
}
