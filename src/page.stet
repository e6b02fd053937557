// A stretch of the trace's text.
//
// A line is put together from three pieces that are nearly always ready: all but the last four
// digits of its time, the same for its thread and line, and its call's phrase. Each is copied at a
// fixed width, and the next one overwrites what's left over.
import ./batch { Call, Row, are_events, entries_of }
import ./digits { decimal_by_fours, leading_zeros, padded, put_decimal, put_digits, put_hex }
import ./wording { label_of, line_of, lines_of, words_of }

const longest_line = 128

// A phrase is the end of a line, such as " free 0x10\n". The last of its bytes has its size,
// and one that needs that byte too is written afresh each time.
const phrase_width = 32

spec fn phrase_of(call: Call) -> [u8] { " ".bytes + words_of(call.action()) + "\n".bytes }

// Writes a call's phrase, and up to fifteen bytes more. Returns where the phrase ends.
inline fn put_phrase(edit out: [u8], call: Call) -> Int {
  claim 0 < result <= out.size and (call.is_gap() or out[..result] == phrase_of(call))

  var end = 0
  if call.is_alloc() {
    out[..9].copy_from(" alloc 0x")
    end = put_hex(edit out, 9, call.address)
    out[end] = ' '
    end = put_decimal(edit out, end + 1, call.amount)
  } else {
    out[..8].copy_from(" free 0x")
    end = put_hex(edit out, 8, call.address)
  }

  out[end] = '\n'
  end + 1
}

// What the `count` numbers from `first` have in common. Each is written as the stem's text, and
// then its last four digits, less some zeros. `width` counts both parts.
data Stem {
  text: [u8; 32] = [0; 32],
  first: u64 = 0,
  count: Count = 0,
  first_digits: Count = 0,
  size: Width = 0,
  width: Width = 0,
  shift: Shift = 0,
}

type Count = u16 where it <= 10_000
type Width = u8 where it <= 32
type Shift = u8 where it <= 24

spec fn Stem.spells(self, label: [u8]) -> Bool {
  opaque
  @count == 0
    or (@shift is 0 | 8 | 16 | 24
      and @width == @size + 4 - @shift / 8
      and @first_digits + @count <= 10_000
      and @first + @count <= 1 << 63
      and every n in Int(@first)..@first + @count {
        label + decimal(n) == @text[..@size] + padded(n - @first + @first_digits)[@shift / 8..]
      })
}

// The label comes before the number.
fn Stem.of(label: Str, first: u64) -> Stem {
  proved require first < 1 << 63
  claim result.spells(label)
  claim if label.is_empty() { result.size <= 16 }

  var text = [u8(0); 32], size: Int = label.size, zeros = 0
  text[..size].copy_from(label)
  if first < 10_000 {
    zeros = leading_zeros(first)
  } else {
    size = put_decimal(edit text, size, first / 10_000)
  }

  first_digits = u16(first % 10_000)
  count = [u16(10_000), 1000, 100, 10][zeros] - first_digits

  prove every n in Int(first)..first + count {
    label.bytes + decimal(n) == text[..size] + padded(n - first + first_digits)[zeros..]
  } by {
    decimal_by_fours(n)
  }

  proof is_short(first / 10_000)
  Stem {
    text,
    first,
    count: u16(min(u64(count), (1 << 63) - first)),  // Past that are the negative numbers.
    first_digits,
    size: u8(size),
    width: u8(size + 4 - zeros),
    shift: u8(8 * zeros),
  }
}

proof fn is_short(n: Int) {
  require 0 <= n < 10_000_000_000_000_000
  claim decimal(n).size <= 16

  decimal_by_fours(n)
  decimal_by_fours(n / 10_000 / 10_000)
}

// A number below the first wraps around to a great distance.
inline fn Stem.distance(self, number: Int) -> u64 { u64.wrap(number) -% @first }

inline fn Stem.covers(self, number: Int) -> Bool { @distance(number) < @count }

pub type Page {
  bytes: List<u8> = [],  // Those past `size` are only room.
  size: Size = 0,
  sources: List<Stem>,     // By thread.
  phrases: List<u8> = [],  // By call.
  pub readonly learned: ProofOnly<List<Call>> = proof_only([]),
  pub readonly emitted: ProofOnly<List<u8>> = proof_only([]),
}
  claim @size <= @bytes.size
  claim every thread, source in @sources { source.spells(label_of(thread)) }
  claim every number, call in @learned { has_phrase(@phrases, number, call) }

spec fn has_phrase(phrases: [u8], number: Int, call: Call) -> Bool {
  from = number * phrase_width
  0 <= from <= phrases.size - phrase_width
    and (call.is_gap()
      or phrases[from + phrase_width - 1] >= phrase_width
      or phrases[from..from + phrases[from + phrase_width - 1]] == phrase_of(call))
}

// All that has been added, whether or not it has been passed on.
pub spec fn Page.written(self) -> [u8] { @emitted + @bytes[..@size] }

pub fn Page.new(thread_count: Size) -> Page {
  claim result.written().is_empty()

  Page { sources: List.filled(thread_count, Stem {}) }
}

pub fn Page.text(self) -> [u8] { @bytes[..@size] }

pub fn Page.flush<E>(edit self, emit: fn([u8]) fails E) {
  claim @written() == (old self).written() and @learned == old @learned
  claim if succeeds { @emitted == @written() }

  emit(@text())
  @emitted = proof_only(@emitted + @text())
  @size = 0
}

fn Page.make_room(edit self, more: Size) {
  if @size + more > @bytes.size { @bytes.grow_to(@size + more + min(@size, 1 << 16), 0) }
}

pub fn Page.add(edit self, text: [u8]) {
  claim @written() == (old self).written() + text and @learned == old @learned

  @make_room(text.size)
  @bytes[@size..@size + text.size].copy_from(text)
  @size += text.size
}

// Gets ready for rows that have these calls.
pub fn Page.learn(edit self, calls: [Call]) {
  claim @written() == (old self).written() and @learned == calls

  put_phrases(edit @phrases, calls)
  @learned = proof_only(calls)
}

fn put_phrases(edit phrases: List<u8>, calls: [Call]) {
  claim every number, call in calls { has_phrase(phrases, number, call) }

  phrases.grow_to((calls.size + 2) * phrase_width, 0)
  for number, call in calls {
    edit out = phrases[number * phrase_width..][..2 * phrase_width]
    out[phrase_width - 1] = u8(put_phrase(edit out, call))
  }
}

// Adds allocations and frees that have no mark.
pub fn Page.add_rows(edit self, rows: [Row], calls: [Call]) {
  proved require calls == @learned and are_events(rows, calls)
  claim @written() == (old self).written() + lines_of(entries_of(rows, calls))
  claim @learned == old @learned

  var done = 0
  while rows.get(done) is some(row) {
    // Both kinds of step add the lines of just the rows that they count as done.
    invariant @written() == (old self).written() + lines_of(entries_of(rows[..done], calls))

    spec before = done
    if row.time < 0 or @phrases[Int(row.call) * phrase_width + phrase_width - 1] >= phrase_width {
      @add_odd_row(row, calls[row.call])
      done += 1
      proof one_more_line(rows, calls, before)
    } else {
      done += @add_usual_rows(rows[done..], calls)
      proof more_lines(rows, calls, before, done - before)
    }
  }
}

fn Page.add_odd_row(edit self, row: Row, call: Call) {
  proved require not call.is_gap()
  claim @written() == (old self).written() + line_of(row.entry(call)) and @learned == old @learned

  var phrase = [u8(0); longest_line]
  size = put_phrase(edit phrase, call)
  @add("{row.time} {Int(row.thread) + 1}:{row.line}")
  @add(phrase[..size])
}

// Gets the first row's pieces ready. Returns how many rows it added.
fn Page.add_usual_rows(edit self, rows: [Row], calls: [Call]) -> Int {
  proved require calls == @learned and are_events(rows, calls)
  claim 0 <= result <= rows.size and @learned == old @learned
  claim @written() == (old self).written() + lines_of(entries_of(rows[..result], calls))

  row = rows[0]
  @make_room(longest_line)
  edit source = @sources[row.thread]
  if not source.covers(row.line) { source = Stem.of(" {Int(row.thread) + 1}:", u64(row.line)) }
  time = Stem.of("", u64(row.time))
  (count, size) = put_rows(edit @bytes, @size, rows, time, @sources, @phrases, proof_only(calls))
  @size = size
  count
}

proof fn one_more_line(rows: [Row], calls: [Call], at: Int) {
  require 0 <= at < rows.size and rows[at].call < calls.size
  claim lines_of(entries_of(rows[..at + 1], calls))
    == lines_of(entries_of(rows[..at], calls)) + line_of(rows[at].entry(calls[rows[at].call]))
}

proof fn more_lines(rows: [Row], calls: [Call], at: Int, count: Int) {
  require 0 <= at and 0 <= count <= rows.size - at
  claim lines_of(entries_of(rows[..at + count], calls))
    == lines_of(entries_of(rows[..at], calls)) + lines_of(entries_of(rows[at..][..count], calls))
}

// Writes rows for as long as their pieces are ready and there's room. Returns how many it wrote,
// and where they end. This loop has no calls, so that its values stay in registers.
fn put_rows(
  edit bytes: [u8],
  start: Size,
  rows: [Row],
  time: Stem,
  sources: [Stem],
  phrases: [u8],
  calls: ProofOnly<List<Call>>,
) -> (Int, Size) {
  proved require start <= bytes.size and are_events(rows, calls)
  proved require time.spells([]) and time.size <= 16
  proved require every thread, source in sources { source.spells(label_of(thread)) }
  proved require every number, call in calls { has_phrase(phrases, number, call) }
  claim 0 <= result.0 <= rows.size and result.1 <= bytes.size
  claim bytes[..result.1] == (old bytes)[..start] + lines_of(entries_of(rows[..result.0], calls))

  var at = start
  for index, row in rows {
    invariant bytes[..at] == (old bytes)[..start] + lines_of(entries_of(rows[..index], calls))

    source = sources[row.thread]
    phrase = phrases[Int(row.call) * phrase_width..Int(row.call) * phrase_width + phrase_width]
    phrase_size = phrase[phrase_width - 1]
    if at + longest_line > bytes.size
        or not time.covers(row.time)
        or not source.covers(row.line)
        or phrase_size >= phrase_width {
      return (index, at)
    }

    put_line(edit bytes[at..at + longest_line], row, time, source, phrase)
    at += Int(time.width) + source.width + phrase_size
    proof one_more_line(rows, calls, index)
  }

  (rows.size, at)
}

inline fn put_line(edit out: [u8], row: Row, time: Stem, source: Stem, phrase: [u8]) {
  proved require time.spells([]) and time.size <= 16 and time.covers(row.time)
  proved require source.spells(label_of(row.thread)) and source.covers(row.line)
  claim row.time >= 0 and time.width + source.width + phrase.size <= out.size
  claim out[..time.width + source.width + phrase.size]
    == decimal(row.time) + label_of(row.thread) + decimal(row.line) + phrase

  out[..16].copy_from(time.text[..16])
  time.put_ending(edit out, row.time, proof_only([]))
  edit rest = out[time.width..]
  rest[..32].copy_from(source.text)
  source.put_ending(edit rest, row.line, proof_only(label_of(row.thread)))
  rest[source.width..][..phrase_width].copy_from(phrase)
}

// Finishes a number whose stem has been copied.
inline fn Stem.put_ending(self, edit out: [u8], number: Int, label: ProofOnly<List<u8>>) {
  proved require @spells(label) and @covers(number)
  proved require @size <= out.size and out[..@size] == @text[..@size]
  claim number >= 0 and @width <= out.size and out[..@width] == label + decimal(number)

  put_digits(edit out, @size, Int(@distance(number)) + @first_digits, @shift)
}
