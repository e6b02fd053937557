import ./log { Unreadable }

// Hands out each log three bytes at a time, so that lines cross chunks.
type Texts { rest: List<Text> }

fn Texts.next_chunk(edit self, thread: Size) -> List<u8>? {
  edit text = @rest[thread]
  if text.is_empty() { return none }
  chunk = copy text.first_bytes(3).bytes
  text = copy text[chunk.size..]
  chunk
}

fn filled(take logs: List<Text>, size: Size = 100) -> Window {
  var window = Window.new(logs.size, size), texts = Texts { rest: logs }
  window.fill(thread => texts.next_chunk(thread))
  window
}

fn sources(window: Window) -> Text {
  window.merged().map(entry => "{entry.source.thread}:{entry.source.line}").join(" ")
}

test "merges by corrected time" {
  var window = filled(["10 free 1\n\n30 free 1\n", "20 free 1\r\n40 free 1"])
  expect sources(window) == "0:1 1:1 0:3 1:2"
  window.offsets[1] = -15
  expect sources(window) == "1:1 0:1 1:2 0:3"
}

test "a log keeps its order when its clock steps back" {
  window = filled(["10 free 1\n5 free 1\n6 free 1", "7 free 1"])
  expect sources(window) == "1:1 0:1 0:2 0:3"
  expect window.merged().map(entry => entry.is_backdated) == [false, false, true, false]
}

test "one stamp far in the future doesn't hold back the rest of its log" {
  window = filled(["10 free 1\n9000 free 1\ngap\n20 free 1\n40 free 1", "30 free 1"])
  expect sources(window) == "0:1 0:2 0:3 0:4 1:1 0:5"
}

test "a gap opens right after the event before it, and gaps in a row are one" {
  window = filled(["1 free 1\n5 free 1", "gap 1\ngap 2\n3 free 1\ngap 1\ngap"])
  expect sources(window) == "1:1 0:1 1:3 1:4 0:2"
  expect window.merged()[0].action == :gap(3) and window.merged()[3].action == :gap(none)
}

test "reads a window's worth, and merges only as far as every log has been read" {
  busy = List.filled_by(100, time => "{time} free 1").join("\n")
  quiet = List.filled_by(100, time => "{time * 10 + 5} free 1").join("\n")
  var window = filled([busy, quiet], 16)
  expect window.logs.map(log => log.events.size) == [12, 4]
  merged = window.merged()
  expect merged.size == 13
  window.drop(merged[..8])
  expect window.logs.map(log => log.events[0].time) == [7, 15]
}

test "a bad line is named" {
  expect filled(["1 free 1", "\n2 free"]) fails Unreadable {
    source: Source { thread: 1, line: 2 },
    problem: :bad_address,
  }

  expect filled(["gap 72057594037927936\ngap 1"]) fails Unreadable { problem: :bad_count, .. }
}
