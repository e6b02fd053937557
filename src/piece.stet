// Parses a stretch of a log, with no need to know what came before it.
//
// Most lines are a stamp that starts as the last one did, and then a tail such as " free 0x10\n"
// that has been seen already. Those take a few vector compares. Any other goes to `event.parse`.
part proofs/piece

import masks
import ./batch { Call, call_of }
import ./event { Action, BadLine, Line, Time, max_time }
import ./grammar {
  Reading, action_in, after_word, before_comment, blanks, count_lines, first_word, is_readable,
  line_at, meaning, readings, readings_on,
}

// A row's line, which counts from the piece's start, and the number of its call.
pub data Tag { line: u16, call: u16 }

// A row is a line that isn't blank. A gap has the time of the row above it, or 0 at the top.
pub data Rows { times: List<Int> = [], tags: List<Tag> = [] }

// No two gaps are in a row. The rows are shared with the stage that mends them.
pub data Piece {
  rows: Frozen<Rows>,
  calls: List<Call> = [],
  line_count: Size = 0,
  breaks: List<Int> = [],    // The rows that are gaps, or are stamped before the row above.
  problem: BadLine? = none,  // What's wrong with its last line, after which nothing was read.
}

pub fn Piece.size(self) -> Size { @rows.times.size }

pub fn Piece.call_at(self, row: Int) -> edit Call { @calls[@rows.tags[row].call] }

pub spec fn lines_in(pieces: [Piece]) -> Int { pieces.sum(piece => piece.line_count) }

// What some pieces say that the log has.
pub spec fn readings_in(pieces: [Piece]) -> [Reading] {
  last = pieces.last() else return []
  above = pieces[..pieces.size - 1]
  readings_in(above) + readings_of(last.rows.times, last.rows.tags, last.calls, lines_in(above))
}

pub spec fn readings_of(times: [Int], tags: [Tag], calls: [Call], above: Int) -> [Reading] {
  range_list(0, tags.size)
    .map(at => reading_of(times.get(at), tags[at].line + above, call_of(tags[at].call, calls)))
}

spec fn reading_of(time: Int?, line: Int, call: Call) -> Reading {
  Reading { line, time: if call.is_gap() { none } else { time }, action: call.action() }
}

// This leaves each row's call room for a misdated twin.
pub const max_piece_rows = 1 << 14
const max_piece_lines = u16.max_value()

// How many bytes are compared at once, and how far past a line's start that can reach.
const width = 32
const reach = 2 * width

// As in " free 0".
const shortest_tail = 7

const memo_bits = 13

// The part of a stamp that may differ from the model's, which is its last eight digits.
const low_digits = 8
const low_range = 100_000_000

// An earlier line, whose stamp the next ones are expected to be like. `base` is the value of all
// but the stamp's low digits.
data Model { at: Size, digits: Digits, base: Time }

type Digits = Int where 1 <= it <= 19

// Where each call's tail is in the text, and a call for each hash of a tail, which is only a guess.
type Memo { tails: List<Size> = [], calls: [u16; 1 << memo_bits] = [0; 1 << memo_bits] }

const no_tail = 1 << 56

// The piece that's being made has the first `size` of the rows, and the lists after those.
pub type Parser {
  memo: Memo = Memo {},
  rows: Rows,
  size: Size = 0,
  calls: List<Call> = [],
  line_count: Size = 0,
  breaks: List<Int> = [],
  pieces: List<Piece> = [],
}
  claim 0 < @rows.times.size <= max_piece_rows and @rows.tags.size == @rows.times.size
  claim @memo.tails.size == @calls.size <= @size <= @rows.times.size
  claim @line_count <= max_piece_lines
  claim every at in 0..@size { @rows.tags[at].call < @calls.size }

pub spec fn Parser.is_idle(self) -> Bool { @size == 0 and @line_count == 0 and @pieces.is_empty() }

spec fn Parser.lines(self) -> Int { lines_in(@pieces) + @line_count }

spec fn Parser.so_far(self) -> [Reading] {
  readings_in(@pieces)
    + readings_of(@rows.times[..@size], @rows.tags[..@size], @calls, lines_in(@pieces))
}

spec fn have_no_problem(pieces: [Piece]) -> Bool {
  every piece in pieces { piece.problem is none }
}

inline fn Parser.has_room(self) -> Bool {
  @size < @rows.times.size and @line_count < max_piece_lines
}

// No piece will have more than `max_rows` rows.
pub fn Parser.new(max_rows: Int) -> Parser {
  require 0 < max_rows <= max_piece_rows
  claim result.is_idle()

  tags = List.filled(max_rows, Tag { line: 0, call: 0 })
  Parser { rows: Rows { times: List.filled(max_rows, 0), tags } }
}

// `text` is whole lines, though the last needs no line break.
pub fn Parser.parse(edit self, text: [u8]) -> List<Piece> {
  proved require @is_idle()
  claim never panics
  claim @is_idle()

  // The pieces have every line that the grammar reads, with its number, and no other.
  claim readings_in(result) == readings(text, 0, 0) and lines_in(result) == count_lines(text, 0)

  // Only the last can have a problem, and it does if a line can't be read.
  claim result.last() is some(last)
    and have_no_problem(result[..result.size - 1])
    and (last.problem is none) == is_readable(text, 0)

  var at = 0, model: Model? = none
  while at < text.size {
    invariant 0 <= at <= text.size and have_no_problem(@pieces) and @memo.fits(text, @calls)
    invariant model is not some(known) or known.fits(text)
    invariant @so_far() + readings(text, at, @lines()) == readings(text, 0, 0)
    invariant @lines() + count_lines(text, at) == count_lines(text, 0)
    invariant is_readable(text, at) == is_readable(text, 0)

    if model is some(known) { at = @add_usual_lines(text, at, known) }
    if at >= text.size { break }
    if not @has_room() { @end_piece() }
    size = text[at..].find_or_end('\n')
    line = event.parse(text[at..at + size]) catch problem {
      @line_count += 1
      @end_piece(problem)
      return @pieces.take()
    }

    if @add_line(line, proof_only(text)) is some(stamp) {
      model = @learn(text, at, size, stamp) else model
    }

    at = min(at + size + 1, text.size)
  }

  @end_piece()
  @pieces.take()
}

fn Parser.end_piece(edit self, problem: BadLine? = none) {
  claim @size == 0 and @line_count == 0 and @has_room()
  claim @so_far() == (old self).so_far() and @lines() == (old self).lines()
  claim @pieces.last() is some(last) and last.problem == problem
  claim @pieces[..@pieces.size - 1] == old @pieces

  rows = Frozen.of(Rows { times: copy @rows.times[..@size], tags: copy @rows.tags[..@size] })
  calls = copy @calls[..]
  @pieces.push(Piece { rows, calls, line_count: @line_count, breaks: @breaks.take(), problem })
  (@size, @line_count) = (0, 0)
  @calls.clear()
  @memo.tails.clear()
}

fn Parser.last_time(self) -> Int {
  if @size == 0 { 0 } else { @rows.times[@size - 1] }
}

// Returns the line's stamp, if it has one.
fn Parser.add_line(edit self, line: Line, text: ProofOnly<List<u8>>) -> Time? {
  require @has_room()
  proved require line is not :event(_, :gap(_))
  claim @lines() == (old self).lines() + 1
  claim @so_far() == (old self).so_far() + readings_on(line, @lines())
  claim if have_no_problem(old @pieces) { have_no_problem(@pieces) }
  claim if (old @memo).fits(text, old @calls) { @memo.fits(text, @calls) }
  claim if result is some(stamp) {
    line is :event(time, action) and time == stamp and @calls.last()?.action() == action
  }

  match line {
    :blank => @line_count += 1
    :gap(lost) => {
      if @breaks.last() == @size - 1 and @calls.last()?.is_gap() == true { @end_piece() }
      @add_row(@last_time(), Call.of(:gap(lost)))
    }
    :event(stamp, action) => {
      @add_row(stamp, Call.of(action))
      return stamp
    }
  }

  none
}

fn Parser.add_row(edit self, time: Int, call: Call) {
  require @has_room()
  claim @calls == old @calls + [call] and @memo.tails == old @memo.tails + [no_tail]
  claim @pieces == old @pieces and @line_count == old @line_count + 1
  claim @so_far() == (old self).so_far() + [reading_of(time, @lines(), call)]

  if call.is_gap() or time < @last_time() { @breaks.push(@size) }
  @line_count += 1
  @rows.times[@size] = time
  @rows.tags[@size] = Tag { line: u16(@line_count), call: u16(@calls.size) }
  @size += 1
  @calls.push(call)
  @memo.tails.push(no_tail)
}

const decimal = ascii_set("0123456789")

// Remembers the tail of the event that was just added, and returns its line as a model.
fn Parser.learn(edit self, text: [u8], at: Size, size: Size, stamp: Time) -> Model? {
  require @calls.size > 0
  proved require at <= text.size and size == line_at(text, at).size and @memo.fits(text, @calls)
  proved require meaning(line_at(text, at)) is some(:event(time, action))
    and time == stamp
    and @calls.last()?.action() == action
  claim if result is some(model) { model.fits(text) }
  claim @memo.fits(text, @calls) and identical(self, Parser { ..old self, memo: @memo })

  line = try text.slice(at, at + reach)
  digits = try Digits.of(line.skip(0, decimal))
  if not (shortest_tail <= size - digits < width) or stamp > max_time - low_range { return none }
  proof stamp_ends_in_a_blank(line_at(text, at), digits)
  proof stamp_and_tail(line_at(text, at), digits)
  proof value_in_parts(line_at(text, at)[..digits], max(digits - low_digits, 0))
  proof line_ends(text, at + digits, size - digits)
  call = @memo.tails.size - 1
  @memo.tails[call] = at + digits
  @memo.calls[hash_of(line[digits..], size - digits)] = u16(call)
  Model { at, digits, base: stamp - stamp % low_range }
}

// A tail's last sixteen bytes have the end of its address, and its size. It ends at `tail[size]`.
inline fn hash_of(tail: [u8], size: Int) -> Int {
  mixed = tail.load_le64(max(size - 15, 0)).rotate_left(29) *% 0x9e37_79b9_7f4a_7c15
  Int(((mixed ^ tail.load_le64(size - 7)) *% 0xd6e8_feb8_6659_fd93) >> (64 - memo_bits))
}

// Returns where it stopped.
fn Parser.add_usual_lines(edit self, text: [u8], start: Size, model: Model) -> Size {
  require model.at + width <= text.size
  proved require start <= text.size and model.fits(text) and @memo.fits(text, @calls)
  claim result <= text.size and @pieces == old @pieces and @memo.fits(text, @calls)
  claim @so_far() + readings(text, result, @lines())
    == (old self).so_far() + readings(text, start, (old self).lines())
  claim @lines() + count_lines(text, result) == (old self).lines() + count_lines(text, start)
  claim is_readable(text, result) == is_readable(text, start)

  spec context = Context { calls: @calls, above: lines_in(@pieces) }
  to = min(@rows.times.size, @size + max_piece_lines - @line_count)
  (latest, line) = (@last_time(), u16(@line_count))
  edit times = @rows.times[@size..to]
  edit tags = @rows.tags[@size..to]
  (count, end) =
    usual_lines(text, start, model, @memo, latest, line, edit times, edit tags, proof_only(context))
  @size += count
  @line_count += count
  end
}

// A piece's calls, and how many lines there are above it.
spec data Context { calls: List<Call>, above: Int }

// Fills in rows for as long as the lines are like the model, have known tails and are in order.
// Returns how many it filled in, and where it stopped.
simd fn usual_lines(
  text: [u8],
  start: Size,
  model: Model,
  memo: Memo,
  latest: Int,
  lines_before: u16,
  edit times: [Int],
  edit tags: [Tag],
  context: ProofOnly<Context>,
) -> (Int, Size) {
  require times.size == tags.size, lines_before + times.size <= max_piece_lines
  require model.at + width <= text.size
  proved require start <= text.size and model.fits(text) and memo.fits(text, context.calls)
  claim never panics
  claim 0 <= result.0 <= times.size and result.1 <= text.size
  claim has_read(text, start, result.1, times[..result.0], tags[..result.0], lines_before, context)

  high_digits = max(model.digits - low_digits, 0)
  spare_bits = 8 * max(low_digits - model.digits, 0)
  stem = text[model.at..model.at + width]
  var at = start, previous = latest
  for index in 0..times.size {
    invariant at <= text.size
    invariant has_read(text, start, at, times[..index], tags[..index], lines_before, context)

    if at > text.size - reach { return (index, at) }
    line = text[at..at + reach]
    tail = line[model.digits..model.digits + width]
    size = masks.bitmask_x32(k => tail[k] == '\n').trailing_zeros()
    if size < shortest_tail or size >= width { return (index, at) }
    call = memo.calls[hash_of(tail, size)]
    known_at = memo.tails.get(call) else return (index, at)
    if known_at > text.size - width
        or common_size(tail, text[known_at..known_at + width]) <= size
        or common_size(line[..width], stem) < high_digits {
      return (index, at)
    }

    low = value_of(line.load_le64(high_digits), spare_bits) else return (index, at)
    time = model.base + low
    if time < previous { return (index, at) }
    proof digits_in_word(line[high_digits..model.digits], line.load_le64(high_digits), spare_bits)
    proof usual_line(text, at, model, known_at, size, low)
    spec (earlier_times, earlier_tags) = (times[..index], tags[..index])
    (times[index], tags[index]) = (time, Tag { line: u16(lines_before + index + 1), call })
    proof one_more_row(
      text,
      start,
      at,
      earlier_times,
      earlier_tags,
      lines_before,
      context,
      time,
      tags[index],
    )
    prove times[..index + 1] == earlier_times + [time]
      and tags[..index + 1] == earlier_tags + [tags[index]]
    previous = time
    at += model.digits + size + 1
  }

  (times.size, at)
}

inline fn common_size(a: [u8], b: [u8]) -> Int {
  require a.size == width, b.size == width
  claim 0 <= result <= width and every k in 0..result { a[k] == b[k] }

  masks.bitmask_x32(k => a[k] != b[k]).trailing_zeros()
}

// The value of up to eight digits, which are the bytes of `word` but for its top `spare_bits`.
inline fn value_of(word: u64, spare_bits: Int) -> u32? {
  claim if result is some(value) {
    lanes = (word ^ 0x3030_3030_3030_3030) <<% spare_bits
    has_digits(lanes) and value == value_of_lanes(lanes)
  }

  digits = (word ^ 0x3030_3030_3030_3030) <<% spare_bits
  if (digits | (digits +% 0x7676_7676_7676_7676)) & 0x8080_8080_8080_8080 != 0 { return none }
  prove has_digits(digits) by bits
  pairs = ((digits *% 2561) >> 8) & 0x00ff_00ff_00ff_00ff
  proof joins_digits(digits, pairs)
  fours = ((pairs *% 6_553_601) >> 16) & 0x0000_ffff_0000_ffff
  proof joins_pairs(pairs, fours)
  proof joins_fours(fours)
  u32((fours *% 42_949_672_960_001) >> 32)
}
