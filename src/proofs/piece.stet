// Why the fast parser reads a line as the grammar does.
part of piece

spec fn are_digits(text: [u8]) -> Bool {
  every c in text { '0' <= c <= '9' }
}

// What an event's line says after its stamp.
spec fn tail_action(tail: [u8]) -> Action? {
  opaque
  if tail.size > 0 and blanks.has(tail[0]) { action_in(before_comment(tail)) } else { none }
}

spec fn Memo.fits(self, text: [u8], calls: [Call]) -> Bool {
  @tails.size == calls.size and every number, at in @tails {
    at == no_tail or (at <= text.size and tail_action(line_at(text, at)) == calls[number].action())
  }
}

spec fn Model.fits(self, text: [u8]) -> Bool {
  high = max(@digits - low_digits, 0)
  @at + width <= text.size
    and are_digits(text[@at..@at + high])
    and @base == value_of_digits(text[@at..@at + high], 10) * low_range
    and @base <= max_time - low_range
}

// A line that starts with digits is its stamp and its tail, and each can be read by itself.
proof fn stamp_and_tail(line: [u8], digits: Int) {
  require 1 <= digits < line.size, are_digits(line[..digits]), blanks.has(line[digits])
  claim if meaning(line) is some(parsed) {
    parsed is :event(time, action)
      and time == value_of_digits(line[..digits], 10)
      and tail_action(line[digits..]) == action
  } else {
    value_of_digits(line[..digits], 10) > max_time or tail_action(line[digits..]) is none
  }
}

// So a line that was read, and starts with digits, has the form that `stamp_and_tail` needs.
proof fn stamp_ends_in_a_blank(line: [u8], digits: Int) {
  require 1 <= digits < line.size, are_digits(line[..digits]), not '0' <= line[digits] <= '9'
  require meaning(line) is not none
  claim blanks.has(line[digits])
}

proof fn value_in_parts(text: [u8], high: Int) {
  require 0 <= high <= text.size, text.size - high <= low_digits, are_digits(text)
  require high == 0 or text.size - high == low_digits
  claim value_of_digits(text, 10)
    == value_of_digits(text[..high], 10) * low_range + value_of_digits(text[high..], 10)
  claim value_of_digits(text[high..], 10) < low_range

  value_at_any_cut(text, high)
  prove value_of_digits(text[high..], 10) < low_range
}

proof fn value_at_any_cut(text: [u8], high: Int) {
  require 0 <= high <= text.size, are_digits(text)
  claim value_of_digits(text, 10)
    == value_of_digits(text[..high], 10) * Int(10).power(text.size - high)
      + value_of_digits(text[high..], 10)
  claim value_of_digits(text[high..], 10) < Int(10).power(text.size - high)

  if high < text.size { value_at_any_cut(text[..text.size - 1], high) }
}

// What `usual_lines` has checked of the line at `at`, whose tail has `size` bytes.
proof fn usual_line(text: [u8], at: Int, model: Model, known_at: Int, size: Int, low: Int) {
  require model.fits(text), 0 <= at <= text.size - reach, 0 <= known_at <= text.size - width
  require 0 < size < width, text[at + model.digits + size] == '\n'
  require every k in 0..size { text[at + model.digits + k] != '\n' }
  require every k in 0..size + 1 { text[at + model.digits + k] == text[known_at + k] }
  require every k in 0..model.digits - low_digits { text[at + k] == text[model.at + k] }
  require are_digits(text[at + max(model.digits - low_digits, 0)..at + model.digits])
  require low
    == value_of_digits(text[at + max(model.digits - low_digits, 0)..at + model.digits], 10)
  require tail_action(line_at(text, known_at)) is not none
  claim line_at(text, at).size == model.digits + size
  claim meaning(line_at(text, at)) is some(:event(time, action))
    and time == model.base + low
    and tail_action(line_at(text, known_at)) == action

  high = max(model.digits - low_digits, 0)
  stamp = text[at..at + model.digits]
  prove stamp[..high] == text[model.at..model.at + high]
  value_in_parts(stamp, high)
  line = line_at(text, at)
  stamp_and_tail(line, model.digits)
}

proof fn line_ends(text: [u8], at: Int, size: Int) {
  require 0 <= at, 0 <= size, at + size <= text.size
  require at + size == text.size or text[at + size] == '\n'
  require every i in at..at + size { text[i] != '\n' }
  claim line_at(text, at) == text[at..at + size]
}

// The lines from `start` to `end` are these rows, one for each.
spec fn has_read(
  text: [u8],
  start: Int,
  end: Int,
  times: [Int],
  tags: [Tag],
  lines_before: Int,
  context: Context,
) -> Bool {
  above = context.above + lines_before
  (every tag in tags { tag.call < context.calls.size })
    and readings(text, start, above)
      == readings_of(times, tags, context.calls, context.above)
        + readings(text, end, above + tags.size)
    and count_lines(text, start) == tags.size + count_lines(text, end)
    and is_readable(text, start) == is_readable(text, end)
}

proof fn one_more_row(
  text: [u8],
  start: Int,
  at: Int,
  times: [Int],
  tags: [Tag],
  lines_before: Int,
  context: Context,
  time: Int,
  tag: Tag,
) {
  require times.size == tags.size, has_read(text, start, at, times, tags, lines_before, context)
  require 0 <= at < text.size,
    tag.line == lines_before + tags.size + 1,
    tag.call < context.calls.size
  require not context.calls[tag.call].is_gap()
  require meaning(line_at(text, at)) is some(:event(stamp, action))
    and stamp == time
    and action == context.calls[tag.call].action()
  claim has_read(
    text,
    start,
    at + line_at(text, at).size + 1,
    times + [time],
    tags + [tag],
    lines_before,
    context,
  )
}

spec fn lane(word: u64, k: Int) -> Int { (word >> (8 * k.clamp(0, 7))) & 255 }

spec fn has_digits(word: u64) -> Bool {
  every k in 0..8 { lane(word, k) < 10 }
}

// The first digit is in the low byte.
spec fn value_of_lanes(word: u64) -> Int {
  10_000_000 * lane(word, 0)
    + 1_000_000 * lane(word, 1)
    + 100_000 * lane(word, 2)
    + 10_000 * lane(word, 3)
    + 1000 * lane(word, 4)
    + 100 * lane(word, 5)
    + 10 * lane(word, 6)
    + lane(word, 7)
}

// `value_of` joins digits into pairs, pairs into fours and fours into eight, with no carries.
proof fn joins_digits(digits: u64, pairs: u64) {
  require has_digits(digits), pairs == ((digits *% 2561) >> 8) & 0x00ff_00ff_00ff_00ff
  claim every k in 0..4 {
    lane(pairs, 2 * k) == 10 * lane(digits, 2 * k) + lane(digits, 2 * k + 1)
      and lane(pairs, 2 * k + 1) == 0
  }
}

proof fn joins_pairs(pairs: u64, fours: u64) {
  require every k in 0..4 { lane(pairs, 2 * k) < 100 and lane(pairs, 2 * k + 1) == 0 }
  require fours == ((pairs *% 6_553_601) >> 16) & 0x0000_ffff_0000_ffff
  claim fours & 0xffff_ffff == 100 * lane(pairs, 0) + lane(pairs, 2) by bits
  claim fours >> 32 == 100 * lane(pairs, 4) + lane(pairs, 6) by bits
}

proof fn joins_fours(fours: u64) {
  require fours & 0xffff_ffff < 10_000, fours >> 32 < 10_000
  claim (fours *% 42_949_672_960_001) >> 32 == 10_000 * (fours & 0xffff_ffff) + (fours >> 32)
}

proof fn digits_in_word(text: [u8], word: u64, spare_bits: Int) {
  require 1 <= text.size <= 8, spare_bits == 8 * (8 - text.size)
  require every k, c in text { c == lane(word, k) }
  require has_digits((word ^ 0x3030_3030_3030_3030) <<% spare_bits)
  claim are_digits(text)
  claim value_of_digits(text, 10) == value_of_lanes((word ^ 0x3030_3030_3030_3030) <<% spare_bits)

  lanes = (word ^ 0x3030_3030_3030_3030) <<% spare_bits
  spare = 8 - text.size
  shifts_lanes(word, spare, lanes)
  prove every k, c in text { c == '0' + lane(lanes, k + spare) }
  prove value_of_digits(text, 10) == value_of_lanes(lanes) by { unfold value_of_digits(text, 10) 9 }
}

proof fn shifts_lanes(word: u64, spare: Int, lanes: u64) {
  require 0 <= spare < 8, lanes == (word ^ 0x3030_3030_3030_3030) <<% (8 * spare), has_digits(lanes)
  claim every k in 0..8 {
    if k < spare { lane(lanes, k) == 0 } else { lane(word, k - spare) == '0' + lane(lanes, k) }
  } by bits
}
