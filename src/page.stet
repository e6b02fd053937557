// A stretch of the trace's text.
//
// A line is put together from three pieces that are nearly always ready: all but the last four
// digits of its time, the same for its thread and line, and its call's phrase. Each is copied at a
// fixed width, and the next one overwrites what's left over.
import ./batch { Call, Row }

const longest_line = 128

// A phrase is the end of a line, such as " free 0x10\n". The last of its bytes has its size,
// and one that needs that byte too is written afresh each time.
const phrase_width = 32

const four_digits: List<u32> = List.filled_by(10_000, n => "{n.zero_pad(4)}".bytes.load_le32(0))

// Writes a number, and up to three bytes more. Returns where the number ends.
fn put_decimal(edit out: [u8], at: Int, number: u64) -> Int {
  if number < 10_000 {
    zeros = leading_zeros(number)
    out.store_le32(at, four_digits[Int(number)] >> (8 * zeros))
    return at + 4 - zeros
  }

  end = put_decimal(edit out, at, number / 10_000)
  out.store_le32(end, four_digits[Int(number % 10_000)])
  end + 4
}

type Zeros = Int where 0 <= it <= 3

// How many zeros would pad a number to four digits.
fn leading_zeros(number: u64) -> Zeros { Int(number < 1000) + Int(number < 100) + Int(number < 10) }

// Returns eight hex digits, with the first in the top byte.
inline fn hex_digits(number: u32) -> u64 {
  var spread = (u64(number) | u64(number) << 16) & 0x0000_ffff_0000_ffff
  spread = (spread | spread <<% 8) & 0x00ff_00ff_00ff_00ff
  spread = (spread | spread <<% 4) & 0x0f0f_0f0f_0f0f_0f0f
  letters = ((spread + 0x0606_0606_0606_0606) >> 4) & 0x0101_0101_0101_0101
  spread + 0x3030_3030_3030_3030 + letters * 39
}

// Writes a number, and up to fifteen bytes more. Returns where the number ends.
inline fn put_hex(edit out: [u8], at: Int, number: u64) -> Int {
  zeros = (number | 1).leading_zeros() / 4
  shifted = number <<% (4 * zeros)
  out.store_be64(at, hex_digits(u32(shifted >> 32)))
  if zeros < 8 { out.store_be64(at + 8, hex_digits(u32.wrap(shifted))) }
  at + 16 - zeros
}

// Writes a call's phrase, and up to fifteen bytes more. Returns where the phrase ends.
inline fn put_phrase(edit out: [u8], call: Call) -> Int {
  var end = 0
  if call.is_alloc() {
    out[..9].copy_from(" alloc 0x")
    end = put_hex(edit out, 9, call.address)
    out[end] = ' '
    end = put_decimal(edit out, end + 1, call.amount)
  } else {
    out[..8].copy_from(" free 0x")
    end = put_hex(edit out, 8, call.address)
  }

  out[end] = '\n'
  end + 1
}

// What the `count` numbers from `first` have in common. Each is written as the stem's text, and
// then its last four digits, less some zeros. `width` counts both parts.
data Stem {
  text: [u8; 32] = [0; 32],
  first: u64 = 0,
  count: Count = 0,
  first_digits: Count = 0,
  size: Width = 0,
  width: Width = 0,
  shift: Shift = 0,
}

type Count = u16 where it <= 10_000
type Width = u8 where it <= 32
type Shift = u8 where it <= 24

// The label comes before the number.
fn Stem.of(label: Str, first: u64) -> Stem {
  var text = [u8(0); 32], size: Int = label.size, zeros = 0
  text[..size].copy_from(label)
  if first < 10_000 {
    zeros = leading_zeros(first)
  } else {
    size = put_decimal(edit text, size, first / 10_000)
  }

  first_digits = u16(first % 10_000)
  count = [u16(10_000), 1000, 100, 10][zeros] - first_digits
  Stem {
    text,
    first,
    count,
    first_digits,
    size: u8(size),
    width: u8(size + 4 - zeros),
    shift: u8(8 * zeros),
  }
}

// A number below the first wraps around to a great distance.
inline fn Stem.distance(self, number: Int) -> u64 { u64.wrap(number) -% @first }

inline fn Stem.covers(self, number: Int) -> Bool { @distance(number) < @count }

pub type Page {
  bytes: List<u8> = [],  // Those past `size` are only room.
  size: Size = 0,
  sources: List<Stem>,     // By thread.
  phrases: List<u8> = [],  // By call.
}

pub fn Page.new(thread_count: Size) -> Page { Page { sources: List.filled(thread_count, Stem {}) } }

pub fn Page.text(self) -> [u8] { @bytes[..@size] }

pub fn Page.flush<E>(edit self, emit: fn([u8]) fails E) {
  emit(@text())
  @size = 0
}

fn Page.make_room(edit self, more: Size) {
  if @size + more > @bytes.size { @bytes.grow_to(@size + more + min(@size, 1 << 16), 0) }
}

pub fn Page.add(edit self, text: [u8]) {
  @make_room(text.size)
  @bytes[@size..@size + text.size].copy_from(text)
  @size += text.size
}

// Gets ready for rows that have these calls.
pub fn Page.learn(edit self, calls: [Call]) {
  @phrases.grow_to((calls.size + 2) * phrase_width, 0)
  for number, call in calls {
    edit out = @phrases[number * phrase_width..][..2 * phrase_width]
    out[phrase_width - 1] = u8(put_phrase(edit out, call))
  }
}

// Adds allocations and frees that have no mark. `calls` are those that it has learned.
pub fn Page.add_rows(edit self, rows: [Row], calls: [Call]) {
  var done = 0
  while rows.get(done) is some(row) {
    @make_room(longest_line)
    if row.time < 0 or @phrases[Int(row.call) * phrase_width + phrase_width - 1] >= phrase_width {
      @add("{row.time} {Int(row.thread) + 1}:{row.line}")
      @make_room(longest_line)
      @size += put_phrase(edit @bytes[@size..], calls[row.call])
      done += 1
      continue
    }

    edit source = @sources[row.thread]
    if not source.covers(row.line) { source = Stem.of(" {Int(row.thread) + 1}:", u64(row.line)) }
    time = Stem.of("", u64(row.time))
    (count, size) = put_rows(edit @bytes, @size, rows[done..], time, @sources, @phrases)
    done += count
    @size = size
  }
}

// Writes rows for as long as their pieces are ready and there's room. Returns how many it wrote,
// and where they end. This loop has no calls, so that its values stay in registers.
fn put_rows(
  edit bytes: [u8],
  start: Size,
  rows: [Row],
  time: Stem,
  sources: [Stem],
  phrases: [u8],
) -> (Int, Size) {
  var at = start
  for index, row in rows {
    source = sources[row.thread]
    (tick, step) = (time.distance(row.time), source.distance(row.line))
    phrase = phrases[Int(row.call) * phrase_width..Int(row.call) * phrase_width + phrase_width]
    phrase_size = phrase[phrase_width - 1]
    if at + longest_line > bytes.size
        or tick >= time.count
        or step >= source.count
        or phrase_size >= phrase_width {
      return (index, at)
    }

    edit out = bytes[at..at + longest_line]
    out[..16].copy_from(time.text[..16])
    out.store_le32(time.size, four_digits[Int(tick) + time.first_digits] >> time.shift)
    edit rest = out[time.width..]
    rest[..32].copy_from(source.text)
    rest.store_le32(source.size, four_digits[Int(step) + source.first_digits] >> source.shift)
    rest[source.width..][..phrase_width].copy_from(phrase)
    at += Int(time.width) + source.width + phrase_size
  }

  (rows.size, at)
}
