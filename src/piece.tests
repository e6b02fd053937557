import random
import ./event { Line }

// Each line that isn't blank, by its number, up to the first that can't be read.
fn described(pieces: [Piece]) -> List<Text> {
  var lines = List<Text>(), before = 0
  for piece in pieces {
    for index, time in piece.rows.times {
      call = piece.call_at(index)
      line: Line = if call.is_gap() { :gap(call.lost()) } else { :event(time, call.action()) }
      lines.push("{before + piece.rows.tags[index].line} {line}")
      above = piece.rows.times.get(index - 1) else 0
      expect piece.breaks.has(index) == (call.is_gap() or time < above)
      expect time == above or not call.is_gap()
    }

    before += piece.line_count
    if piece.problem is some(problem) { lines.push("{before} {problem}") }
  }

  lines
}

fn plainly_described(text: Str) -> List<Text> {
  var lines = List<Text>()
  for index, line in text.split('\n').list() {
    parsed = event.parse(line) catch problem { return lines + ["{index + 1} {problem}"] }
    if parsed is not :blank { lines.push("{index + 1} {parsed}") }
  }

  lines
}

const tails: List<Text> = [
  " free 1",
  " free 0x10",
  " free 0x10\r",
  " alloc 0x10 8",
  " alloc 0x10 80",
  " alloc 0xA0 0x8",
  " alloc 0x7f00000010 2048",
  " alloc 0x7e00000010 2048",
  "\tfree 0xfffffffffffffff0 # one",
  " alloc 0xfffffffffffffff0 000016",
]

test "agrees with parsing each line, even if a byte is wrong" (seed: u64, power: u8) {
  var rng = random.new(seed), text = List<u8>()
  var now = max(min(Int(10).pow(power % 19) * [1, 4][rng.below(2)], max_time) - 200, 0)
  if power == 0 { now = max_time - 200 }
  for _ in 0..rng.below(150) {
    now = max(now + rng.between(-1, 9), 0)
    other = ["", "gap", "gap 3"][rng.below(3)]
    text.extend(if rng.chance(0.1) { "{other}\n" } else { "{now}{tails[rng.below(tails.size)]}\n" })
  }

  for _ in 0..min(rng.below(3), text.size) {
    text[rng.below(text.size)] = "07af:/gGx# \n".bytes[rng.below(12)]
  }

  log = text.utf8_lossy()
  max_rows = each(1, 20, 1000)
  var parser = Parser(max_rows)
  _ = parser.parse("5{tails[1]}\n".repeat(9))
  pieces = parser.parse(log)
  expect described(pieces) == plainly_described(log)
  expect pieces.all(piece => piece.size() <= max_rows)
}

test "lines with the same tail share a call" {
  text = List.filled_by(500, at => "{99_999_900 + at}{tails[at % 8]}\n").join("")
  var parser = Parser(1000)
  [piece] = parser.parse(text) else panic("they fit in one piece")
  expect piece.size() == 500 and piece.calls.size < 20
}

test "a piece ends before its lines are too many to count" {
  events = List.filled_by(40, time => "{time} free 1\n").join("")
  text = "\n".repeat(65_535 - each(0, 1, 20)) + events
  var parser = Parser(1000)
  expect described(parser.parse(text)) == plainly_described(text)
}
