// What a log's text says, as README.md gives it. Only claims use this.
import ./event { Action, Block, Line, max_time }

pub const blanks = ascii_set(" \t\r")

pub spec fn first_word(text: [u8]) -> [u8] {
  rest = text[text.skip(0, blanks)..]
  rest[..rest.find_in_or_end(blanks)]
}

pub spec fn after_word(text: [u8]) -> [u8] {
  rest = text[text.skip(0, blanks)..]
  rest[rest.find_in_or_end(blanks)..]
}

pub spec fn before_comment(line: [u8]) -> [u8] { line[..line.find_or_end('#')] }

// This is none for a line that can't be read.
pub spec fn meaning(line: [u8]) -> Line? {
  opaque

  claim result is not some(:event(_, :gap(_)))

  (first, rest) = (first_word(before_comment(line)), after_word(before_comment(line)))
  if first.is_empty() { return :blank }
  if first == "gap" { return :gap(try count_in(rest)) }
  time = try first.parse_digits(10)
  if time > max_time { return none }
  :event(time, try action_in(rest))
}

pub spec fn count_in(text: [u8]) -> (Size?)? {
  opaque
  if first_word(text).is_empty() { return some(none) }
  if not first_word(after_word(text)).is_empty() { return none }
  some(try Size.of(try first_word(text).parse_digits(10)))
}

pub spec fn action_in(text: [u8]) -> Action? {
  opaque

  claim result is not some(:gap(_))

  address = try number_in(first_word(after_word(text)))
  rest = after_word(after_word(text))
  if first_word(text) == "free" and first_word(rest).is_empty() { return :free(address) }
  if first_word(text) != "alloc" or not first_word(after_word(rest)).is_empty() { return none }
  size = try number_in(first_word(rest))
  if address + size > 1 << 64 { return none }
  :alloc(Block { address, size })
}

pub spec fn number_in(word: [u8]) -> u64? {
  opaque
  (digits, radix) = if word.starts_with("0x") { (word[2..], 16) } else { (word, 10) }
  if digits.is_empty() or not every c in digits { digit_of(c) < radix } { return none }
  u64.of(value_of_digits(digits, radix))
}

// A line that isn't blank. A gap has no time.
pub spec data Reading { line: Int, time: Int?, action: Action }

pub spec fn line_at(text: [u8], at: Int) -> [u8] {
  require 0 <= at <= text.size

  text[at..at + text[at..].find_or_end('\n')]
}

// The lines from `at` on, up to the first that can't be read. `above` is how many came before.
pub spec fn readings(text: [u8], at: Int, above: Int) -> [Reading] {
  decreases text.size - at

  if not (0 <= at < text.size) { return [] }
  line = meaning(line_at(text, at)) else return []
  readings_on(line, above + 1) + readings(text, at + line_at(text, at).size + 1, above + 1)
}

pub spec fn readings_on(line: Line, number: Int) -> [Reading] {
  match line {
    :blank => []
    :gap(lost) => [Reading { line: number, time: none, action: :gap(lost) }]
    :event(time, action) => [Reading { line: number, time, action }]
  }
}

// How many lines there are from `at` on, up to and with the first that can't be read.
pub spec fn count_lines(text: [u8], at: Int) -> Int {
  decreases text.size - at

  if not (0 <= at < text.size) { return 0 }
  if meaning(line_at(text, at)) is none { return 1 }
  1 + count_lines(text, at + line_at(text, at).size + 1)
}

pub spec fn is_readable(text: [u8], at: Int) -> Bool {
  decreases text.size - at

  not (0 <= at < text.size)
    or (meaning(line_at(text, at)) is not none
      and is_readable(text, at + line_at(text, at).size + 1))
}
