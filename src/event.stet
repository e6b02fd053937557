// What a log can record, and how one line of it is read.
must not panic

import ./grammar { action_in, after_word, first_word, meaning, number_in }

// This leaves room to add a clock's offset, and to subtract two times, without overflow.
pub const max_time = (1 << 62) - 1

pub type Time = Int where 0 <= it <= max_time

// The bytes from `first` to `last`, both included, so that a block can end at the top of memory.
pub data Extent { first: u64, last: u64 } where first <= last

pub fn Extent.of_byte(address: u64) -> Extent { Extent { first: address, last: address } }

pub fn Extent.overlaps(self, other: Extent) -> Bool {
  claim result == any byte: u64 {
    @first <= byte <= @last and other.first <= byte <= other.last
  }

  @first <= other.last and other.first <= @last
}

pub data Block { address: u64, size: u64 } where size == 0 or size - 1 <= u64.max_value() - address

// An empty block still has an address that no other block may have, so it takes up one byte.
pub fn Block.extent(self) -> Extent {
  claim result.first == @address
  claim result.last - result.first + 1 == max(@size, 1)

  Extent { first: @address, last: if @size == 0 { @address } else { @address + (@size - 1) } }
}

pub type Action =
  | alloc(Block)
  | free(u64)
  | gap(lost: Size?)  // This is none if the log doesn't say how many events it lost.

pub type Line = blank | gap(lost: Size?) | event(Time, Action)

pub table BadLine | message: Str {
  bad_time        | "expected \"gap\", or a time from 0 to 2^62 - 1"
  bad_action      | "expected \"alloc\" or \"free\" after the time"
  bad_address     | "expected a 64-bit address, such as 0x7f00 or 32512"
  bad_size        | "expected a size in bytes after the address"
  past_the_end    | "the block runs past the end of memory"
  bad_count       | "expected a count of lost events, from 0 to 2^56"
  extra_words     | "expected the end of the line"
}

// Reads `TIME alloc ADDRESS SIZE`, `TIME free ADDRESS`, `gap` or `gap COUNT`.
pub fn parse(line: [u8]) -> Line {
  claim if succeeds { meaning(line) == result } else { meaning(line) is none }

  var words = Words { rest: line[..line.find_or_end('#')] }
  first = words.next()
  if first.is_empty() { return :blank }
  parsed = if first == "gap" { parse_gap(words.next()) } else { parse_event(first, edit words) }
  if not words.next().is_empty() { fail BadLine.extra_words }
  parsed
}

fn parse_gap(count: [u8]) -> Line {
  if count.is_empty() { return :gap(none) }
  number = count.parse_digits(10) else fail BadLine.bad_count
  :gap(Size.of(number) else fail BadLine.bad_count)
}

fn parse_event(stamp: [u8], edit words: Words) -> Line {
  claim if succeeds { result is :event(time, _) and stamp.parse_digits(10) == time }
  claim if succeeds and result is :event(_, action) {
    action_in(old words.rest) == if first_word(words.rest).is_empty() { action } else { none }
  }

  claim if fails {
    action_in(old words.rest) is none or stamp.parse_digits(10) is not some(time) or time > max_time
  }

  number = stamp.parse_digits(10) else fail BadLine.bad_time
  time = Time.of(number) else fail BadLine.bad_time
  verb = words.next()
  is_free = verb == "free"
  if not is_free and verb != "alloc" { fail BadLine.bad_action }
  address = parse_number(words.next()) else fail BadLine.bad_address
  if is_free { return :event(time, :free(address)) }
  size = parse_number(words.next()) else fail BadLine.bad_size
  if size > 0 and size - 1 > u64.max_value() - address { fail BadLine.past_the_end }
  :event(time, :alloc(Block { address, size }))
}

fn parse_number(word: [u8]) -> u64? {
  claim result == number_in(word)

  if word.strip_prefix("0x") is some(digits) { digits.parse_digits_u64(16) } else { word.to_u64() }
}

const spaces = ascii_set(" \t\r")

type Words { rest: [u8] }

// Returns an empty word at the end of the line.
fn Words.next(edit self) -> [u8] {
  claim result == first_word(old @rest) and @rest == after_word(old @rest)

  text = @rest[@rest.skip(0, spaces)..]
  end = text.find_in_or_end(spaces)
  @rest = text[end..]
  text[..end]
}
