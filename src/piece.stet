// Parses a stretch of a log, with no need to know what came before it.
//
// Most lines are a stamp that starts as the last one did, and then a tail such as " free 0x10\n"
// that has been seen already. Those take a few vector compares. Any other goes to `event.parse`.
import masks
import ./batch { Call, Row }
import ./event { BadLine, Time, max_time }

// A gap's row has this time until its log gives it one.
pub const unstamped = -1

// Rows have their own stamps, and lines that count from the piece's start. No two gaps are in a
// row.
pub data Piece {
  rows: List<Row> = [],
  calls: List<Call> = [],
  line_count: Size = 0,

  // The rows that are gaps, or are stamped before the row above.
  breaks: List<Int> = [],
  problem: BadLine? = none,  // What's wrong with its last line, after which nothing was read.
}

pub fn Piece.last_stamp(self) -> Time? { (try @rows.last_where(row => row.time != unstamped)).time }

pub const max_piece_rows = 1 << 14

// How many bytes are compared at once, and how far past a line's start that can reach.
const width = 32
const reach = 2 * width

const memo_bits = 13
pub const usual_line_size = 24

// The part of a stamp that may differ from the model's, which is its last eight digits.
const low_digits = 8
const low_range = 100_000_000

// An earlier line, whose stamp the next ones are expected to be like. `base` is the value of all
// but the stamp's low digits.
data Model { at: Size, digits: Digits, base: Time }

type Digits = Int where 1 <= it <= 19

// Where each call's tail is in the text, and a call for each hash of a tail, which is only a guess.
type Memo { tails: List<Size> = [], calls: [u16; 1 << memo_bits] = [0; 1 << memo_bits] }

const no_tail = 1 << 56

type Parser {
  thread: u32,
  max_rows: Int,
  pieces: List<Piece> = [],
  piece: Piece = Piece {},
  row_count: Int = 0,  // The piece's other rows are only room.
  memo: Memo = Memo {},
}

// `text` is whole lines, though the last needs no line break. No piece has more than `max_rows`
// rows.
pub fn parse(text: [u8], thread: Size, max_rows: Int) -> List<Piece> {
  require 0 < max_rows <= max_piece_rows

  var parser = Parser { thread: u32(thread), max_rows }, at = 0, model: Model? = none
  while at < text.size and parser.piece.problem is none {
    if model is some(known) { at = parser.add_usual_lines(text, at, known) }
    if at == text.size { break }
    size = text[at..].find_or_end('\n')
    if parser.add_line(text[at..at + size], text.size - at) is some(stamp) {
      model = parser.learn(text, at, size, stamp) else model
    }

    at = min(at + size + 1, text.size)
  }

  parser.end_piece()
  take parser.pieces
}

fn Parser.make_room(edit self, bytes_left: Size) {
  if @row_count == @max_rows { @end_piece() }
  more = min(@max_rows - @row_count, bytes_left / usual_line_size + 8)
  @piece.rows.reserve_exact(more)
  @piece.rows.grow_by(more, Row { time: 0, line: 0, thread: @thread, call: 0 })
}

fn Parser.end_piece(edit self) {
  has_spare_room = @row_count < @piece.rows.size - @piece.rows.size / 4
  @piece.rows.truncate(replace(edit @row_count, 0))
  if has_spare_room { @piece.rows.shrink_to_fit() }
  @pieces.push(replace(edit @piece, Piece {}))
  @memo.tails.clear()
}

fn Parser.last_time(self) -> Int? { @piece.rows.get(@row_count - 1)?.time }

// Returns the line's stamp, if it has one.
fn Parser.add_line(edit self, line: [u8], bytes_left: Size) -> Time? {
  parsed = event.parse(line) catch problem {
    @piece.line_count += 1
    @piece.problem = problem
    return none
  }

  match parsed {
    :blank => @piece.line_count += 1
    :gap(lost) => {
      // Gaps in a row seldom stop at two, so the next piece starts with little room.
      is_second = @last_time() == unstamped
      if is_second { @end_piece() }
      @add_row(unstamped, Call.of(:gap(lost)), if is_second { 0 } else { bytes_left })
    }
    :event(stamp, action) => {
      @add_row(stamp, Call.of(action), bytes_left)
      return stamp
    }
  }

  none
}

fn Parser.add_row(edit self, time: Int, call: Call, bytes_left: Size) {
  if @row_count == @piece.rows.size { @make_room(bytes_left) }
  if time < max(@last_time() else 0, 0) { @piece.breaks.push(@row_count) }
  @piece.line_count += 1
  @piece.rows[@row_count] = Row {
    time,
    line: @piece.line_count,
    thread: @thread,
    call: u32(@piece.calls.size),
  }

  @row_count += 1
  @piece.calls.push(call)
  @memo.tails.push(no_tail)
}

const decimal = ascii_set("0123456789")

// Remembers the tail of the event that was just added, and returns its line as a model.
fn Parser.learn(edit self, text: [u8], at: Size, size: Size, stamp: Time) -> Model? {
  line = try text.slice(at, at + reach)
  digits = try Digits.of(line.skip(0, decimal))
  if size - digits >= width or stamp > max_time - low_range { return none }
  call = @memo.tails.size - 1
  @memo.tails[call] = at + digits
  @memo.calls[hash_of(line[digits..], size - digits)] = u16(call)
  Model { at, digits, base: stamp - stamp % low_range }
}

// A tail's last sixteen bytes have the end of its address, and its size. It ends at `tail[size]`.
inline fn hash_of(tail: [u8], size: Int) -> Int {
  mixed = tail.load_le64(max(size - 15, 0)).rotate_left(29) *% 0x9e37_79b9_7f4a_7c15
  Int(((mixed ^ tail.load_le64(size - 7)) *% 0xd6e8_feb8_6659_fd93) >> (64 - memo_bits))
}

// Returns where it stopped.
fn Parser.add_usual_lines(edit self, text: [u8], start: Size, model: Model) -> Size {
  latest = @last_time() else 0
  edit rows = @piece.rows[@row_count..]
  (count, end) = usual_lines(text, start, model, @memo, latest, @piece.line_count, edit rows)
  @row_count += count
  @piece.line_count += count
  end
}

// Fills in rows for as long as the lines are like the model, have known tails and are in order.
// Returns how many it filled in, and where it stopped.
simd fn usual_lines(
  text: [u8],
  start: Size,
  model: Model,
  memo: Memo,
  latest: Int,
  lines_before: Size,
  edit rows: [Row],
) -> (Int, Size) {
  high_digits = max(model.digits - low_digits, 0)
  spare_bits = 8 * max(low_digits - model.digits, 0)
  stem = text[model.at..model.at + width]
  var at = start, previous = latest
  for index, edit row in rows {
    if at > text.size - reach { return (index, at) }
    line = text[at..at + reach]
    tail = line[model.digits..model.digits + width]
    size = masks.bitmask_x32(k => tail[k] == '\n').trailing_zeros()
    if size < 7 or size >= width { return (index, at) }
    call = memo.calls[hash_of(tail, size)]
    known_at = memo.tails.get(call) else return (index, at)
    if known_at > text.size - width
        or common_size(tail, text[known_at..known_at + width]) <= size
        or common_size(line[..width], stem) < high_digits {
      return (index, at)
    }

    low = value_of(line.load_le64(high_digits), spare_bits) else return (index, at)
    time = model.base + low
    if time < previous { return (index, at) }
    (row.time, row.line, row.call) = (time, lines_before + index + 1, call)
    previous = time
    at += model.digits + size + 1
  }

  (rows.size, at)
}

inline fn common_size(a: [u8], b: [u8]) -> Int {
  require a.size == width, b.size == width

  masks.bitmask_x32(k => a[k] != b[k]).trailing_zeros()
}

// The value of up to eight digits, which are the bytes of `word` but for its top `spare_bits`.
inline fn value_of(word: u64, spare_bits: Int) -> u32? {
  digits = (word ^ 0x3030_3030_3030_3030) <<% spare_bits
  if (digits | (digits +% 0x7676_7676_7676_7676)) & 0x8080_8080_8080_8080 != 0 { return none }
  pairs = ((digits *% 2561) >> 8) & 0x00ff_00ff_00ff_00ff
  fours = ((pairs *% 6_553_601) >> 16) & 0x0000_ffff_0000_ffff
  u32((fours *% 42_949_672_960_001) >> 32)
}
