import ./batch { Call }
import ./batches { entries_in }
import ./event { Action }
import ./piece { Rows, Tag }
import ./view { Origin, Pick }

// Each line is a thread's number and a line of its log, and they're in order of their clocks.
// Returns their indexes in the new order, with a star on those that were moved.
fn ordered(lines: [Str], tick: Int = 1, doubts_gaps: Bool = false) -> Text {
  var orderer = Orderer.new(3, 1000)
  orderer.doubts_gaps = doubts_gaps
  orderer.load((edit view) => {
    for line, text in lines {
      action: Action = match event.parse("0 {text[2..]}") catch _ { :gap(none) } {
        :event(_, action) => action
        else => :gap(none)
      }

      view.picks.push(Pick { call: u32(line), index: 0 })
      view.calls.push(Call.of(action))
      view.owners.push(u32(line))
      view.origins.push(Origin {
        rows: Frozen.of(Rows { times: [line / tick], tags: [Tag { line: 0, call: 0 }] }),
        thread: text[0] - '0',
        serial: line,
        offset: 0,
        lines_before: line,
        calls_before: u32(line),
      })
    }
  })

  entries_in(orderer.order(lines.size).into_batch())
    .map(entry => "{entry.source.line}{if entry.status is :moved { "*" } else { "" }}")
    .join(" ")
}

test "a block is allocated before it's freed" {
  expect ordered(["0 free 8", "1 alloc 99 1", "2 alloc 50 1", "1 alloc 8 8"]) == "1* 3* 0 2"
}

test "a block is freed before another overlaps it" {
  expect ordered(["0 alloc 0 32", "1 alloc 16 32", "0 free 0"]) == "0 2* 1"
}

test "a race is reversed if its winner never lets go" {
  expect ordered(["0 alloc 0 8", "1 alloc 4 8", "1 free 4"]) == "1* 2* 0"
  expect ordered(["0 alloc 0 8", "1 free 0", "2 free 0", "2 alloc 0 8"]) == "0 2* 3* 1"
}

test "two threads that take two blocks in opposite orders don't deadlock" {
  expect ordered([
    "0 alloc 0 8",
    "1 alloc 8 8",
    "0 alloc 8 8",
    "1 alloc 0 8",
    "0 free 0",
    "0 free 8",
    "1 free 0",
    "1 free 8",
  ]) == "0 2* 4* 5* 1 3 6 7"
}

test "two blocks at one address change places if the larger is left in the way" {
  expect ordered([
    "0 alloc 0 8", "0 free 0", "0 free 0", "1 alloc 0 8", "2 alloc 0 32", "2 alloc 16 8",
  ]) == "0 1 4* 2 3 5"
}

test "a double free doesn't take the next block that's allocated there" {
  expect ordered(["0 alloc 0 8", "0 free 0", "0 free 0", "1 alloc 0 8", "1 free 0"]) == "0 1 2 3 4"
}

test "a gap that just misses a misfit is stretched" {
  expect ordered(["0 alloc 0 8", "0 alloc 0 8", "1 alloc 99 1", "1 gap"]) == "0 2* 3 1"
  expect ordered(["1 gap", "1 alloc 99 1", "0 alloc 0 8", "0 alloc 0 8"]) == "0 2* 1 3"
}

test "a gap that's further off than any stamp has been doesn't excuse a double free" {
  expect ordered(["1 gap", "1 alloc 99 1", "0 alloc 0 8", "0 free 0", "0 free 0"]) == "0 1 2 3 4"
}

test "neighbors swap if that's all it takes, even where a gap could explain them" {
  expect ordered(["2 gap", "0 alloc 0 8", "1 alloc 0 8", "0 free 0", "1 free 0"]) == "0 1 3* 2 4"
}

test "a misfit takes the partner beside it if a later gap can make up for that" {
  lines = ["0 alloc 0 8", "1 alloc 0 8", "0 free 0", "2 alloc 91 1", "2 alloc 92 1", "2 alloc 93 1"]
  expect ordered(lines + ["1 gap", "0 alloc 0 8"]) == "0 2* 1 3 4 5 6 7"
}

test "equal stamps swap, even where a gap could explain them" {
  lines = ["2 gap", "0 free 8", "1 alloc 91 1", "1 alloc 92 1", "1 alloc 8 8"]
  expect ordered(lines) == "0 1 2 3 4"
  expect ordered(lines, tick: 100) == "0 2 3 4 1"
}

test "a free waits for an allocation that ties with it, and whatever that has to wait for" {
  lines = ["0 free 8", "1 free 16", "2 alloc 99 1", "1 alloc 8 8", "2 alloc 16 8", "2 alloc 50 1"]
  expect ordered(lines, tick: 100) == "2 4 1 3 0 5"
}

test "at a tie too, a double free doesn't take the next block that's allocated there" {
  lines = ["0 alloc 0 8", "0 free 0", "0 free 0", "1 alloc 0 8", "1 free 0"]
  expect ordered(lines, tick: each(2, 100)) == "0 1 2 3 4"
}

test "a gap that ties with a misfit opens in time for it" {
  lines = ["0 alloc 0 8", "0 alloc 0 8", "1 alloc 91 1", "1 alloc 92 1", "1 alloc 93 1", "1 gap"]
  expect ordered(lines, tick: 100) == "0 2 3 4 5 1"
}

test "ties that hid a loss are reversed, back to its gap" {
  lines = [
    "1 gap", "1 alloc 99 1", "0 alloc 0 8", "1 free 0", "0 alloc 0 8", "1 free 0", "0 free 0",
  ]
  expect ordered(lines, tick: 2) == "0 1 3 2 5 4 6"
}

test "a gap that's in doubt is only the last resort" {
  lines = ["2 gap", "0 free 8", "1 alloc 91 1", "1 alloc 92 1", "1 alloc 8 8", "0 free 9"]
  expect ordered(lines, doubts_gaps: true) == "0 2* 3* 4* 1 5"
}
