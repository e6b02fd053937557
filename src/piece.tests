import random
import ./event { Line }

// Each line that isn't blank, by its number, up to the first that can't be read.
fn described(pieces: [Piece]) -> List<Text> {
  var lines = List<Text>(), before = 0
  for piece in pieces {
    for index, row in piece.rows {
      call = piece.calls[row.call]
      line: Line = if call.is_gap() { :gap(call.lost()) } else { :event(row.time, call.action()) }
      lines.push("{before + row.line} {line}")
      is_break = call.is_gap() or piece.rows.get(index - 1) is some(above) and row.time < above.time
      expect piece.breaks.has(index) == is_break
    }

    before += piece.line_count
    if piece.problem is some(problem) { lines.push("{before} {problem}") }
  }

  lines
}

fn plainly_described(text: Str) -> List<Text> {
  var lines = List<Text>()
  for index, line in text.split('\n').list() {
    parsed = event.parse(line) catch problem { return lines + ["{index + 1} {problem}"] }
    if parsed is not :blank { lines.push("{index + 1} {parsed}") }
  }

  lines
}

const tails: List<Text> = [
  " free 1",
  " free 0x10",
  " free 0x10\r",
  " alloc 0x10 8",
  " alloc 0x10 80",
  " alloc 0xA0 0x8",
  " alloc 0x7f00000010 2048",
  " alloc 0x7e00000010 2048",
  "\tfree 0xfffffffffffffff0 # one",
  " alloc 0xfffffffffffffff0 000016",
]

test "agrees with parsing each line, even if a byte is wrong" (seed: u64, power: u8) {
  var rng = random.new(seed), text = List<u8>()
  var now = max(min(Int(10).pow(power % 19) * [1, 4][rng.below(2)], max_time) - 200, 0)
  if power == 0 { now = max_time - 200 }
  for _ in 0..rng.below(150) {
    now = max(now + rng.between(-1, 9), 0)
    other = ["", "gap", "gap 3"][rng.below(3)]
    text.extend(if rng.chance(0.1) { "{other}\n" } else { "{now}{tails[rng.below(tails.size)]}\n" })
  }

  for _ in 0..min(rng.below(3), text.size) {
    text[rng.below(text.size)] = "07af:/gGx# \n".bytes[rng.below(12)]
  }

  log = text.utf8_lossy()
  max_rows = each(1, 20, 1000)
  pieces = parse(log, 0, max_rows)
  expect described(pieces) == plainly_described(log)
  expect pieces.all(piece => piece.rows.size <= max_rows)
}

test "lines with the same tail share a call" {
  text = List.filled_by(500, at => "{99_999_900 + at}{tails[at % 8]}\n").join("")
  [piece] = parse(text, 0, 1000) else panic("they fit in one piece")
  expect piece.rows.size == 500 and piece.calls.size < 20
}
