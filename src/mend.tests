import ./batches { audit_of, batch_of, entries_in }
import ./event { Action }
import ./history { Status }

// Each line is a thread's number and then a line of its log. Its index is its line number.
fn entries_of(lines: [Str]) -> List<Entry> {
  List.filled_by(lines.size, index => {
    action = match event.parse(lines[index][2..]) catch _ { panic("a test has a bad line") } {
      :event(_, action) => action
      :gap(lost) => :gap(lost)
      :blank => panic("a test has a blank line")
    }

    Entry { time: index, source: at(Int(lines[index][0] - '0'), index), action, status: :recorded }
  })
}

fn at(thread: Size, line: Size) -> Source { Source { thread, line } }

fn mended(lines: [Str], window: Size = 100, take plan: Plan? = none) -> List<Entry> {
  var mender = Mender.new(3, window, plan), entries = List<Entry>()
  for entry in entries_of(lines) {
    mender.add(batch_of([entry]))
    entries.append(mender.release(false).flat_map(entries_in))
  }

  entries + mender.release(true).flat_map(entries_in)
}

fn statuses(lines: [Str]) -> List<Status> { mended(lines).map(entry => entry.status) }

test "a history that replays is left alone" {
  lines = ["0 0 alloc 16 32", "1 0 free 16", "1 0 alloc 24 8", "0 0 alloc 0 24", "0 0 free 24"]
  expect mended(lines, each(0, 2, 100)) == entries_of(lines)
}

test "an allocation over a live block is left out, and so is its free" {
  expect statuses(["0 0 alloc 16 32", "1 0 alloc 40 32", "1 0 free 40", "0 0 free 16"])
    == [:recorded, :left_out(:overlaps(at(0, 0))), :left_out(:left_out_with(at(1, 1))), :recorded]
}

test "a free that has no block says what was there" {
  expect statuses(["0 0 free 16"]) == [:left_out(:never_allocated)]
  expect statuses(["0 0 alloc 16 32", "1 0 free 20"])[1] == :left_out(:inside(at(0, 0)))
  expect statuses(["0 0 alloc 16 32", "1 0 free 16", "0 0 free 16"])[2]
    == :left_out(:already_freed(at(1, 1)))
}

test "memory that's never reused is forgotten" {
  var mender = Mender.new(3, 8)
  for address in 0..1000 {
    mender.add(batch_of(entries_of(["0 0 alloc {address} 1", "0 0 free {address}"])))
    _ = mender.release(false)
    expect mender.memory.size <= 20 and mender.held.size <= 5
  }
}

// Each invented entry, as its index in the history, its gap's line and its action.
fn inventions(lines: [Str], window: Size = 100) -> List<(Int, Int, Action)> {
  var found = List<(Int, Int, Action)>()
  for index, entry in mended(lines, window) {
    if entry.is_invented() { found.push((index, entry.source.line, entry.action)) }
  }

  found
}

fn byte_at(address: u64) -> Action { :alloc(Block { address, size: 1 }) }

test "a lost event is invented back in its gap" {
  expect inventions(["0 0 alloc 16 8", "1 gap 1", "1 0 alloc 99 1", "0 0 alloc 20 8"])
    == [(2, 1, :free(16))]
  expect inventions(["1 gap", "1 0 alloc 99 1", "0 0 free 16"]) == [(1, 0, byte_at(16))]
  expect inventions(["0 0 alloc 16 8", "1 gap 2", "0 0 free 20"])
    == [(2, 1, :free(16)), (3, 1, byte_at(20))]
}

test "nothing is invented in a gap that ended too early, is full or has left the window" {
  expect inventions(["1 gap", "1 0 alloc 16 8", "0 0 alloc 16 8"]) == []
  expect inventions(["0 0 alloc 16 8", "1 gap", "1 0 free 16", "0 0 free 20"]) == []
  expect inventions(["1 gap 0", "0 0 free 16"]) == []
  expect inventions(["1 gap 1", "0 0 free 16", "0 0 free 32"]) == [(1, 0, byte_at(16))]
  expect inventions(["1 gap", "1 0 alloc 1 1", "1 0 alloc 2 1", "0 0 free 16"], window: 1) == []
}

test "an event that can't be mended whole uses up no room" {
  lines = [
    "0 0 alloc 0 8", "0 0 alloc 8 8", "1 gap 1", "0 0 alloc 0 16", "0 0 free 4", "0 0 free 99",
  ]
  expect inventions(lines) == [(5, 2, byte_at(99))]
}

test "an invention moves to an older gap to make room" {
  expect inventions([
    "0 gap 1",
    "0 0 alloc 16 8",
    "0 gap 1",
    "0 0 free 99",
    "0 0 alloc 16 8",
  ]) == [(1, 0, byte_at(99)), (4, 2, :free(16))]
}

table Step   | text: Str {
  small_low  | "0 alloc 0 4"
  small_high | "0 alloc 4 4"
  large      | "0 alloc 0 8"
  free_low   | "0 free 0"
  free_high  | "0 free 4"
  lose_one   | "gap 1"
  lose_two   | "gap 2"
  lose_some  | "gap"
}

fn counted_from_one(entry: Entry) -> Entry {
  Entry { ..entry, source: at(entry.source.thread, entry.source.line + 1) }
}

test "any sequence passes the audit and keeps every line" (calls: List<(Bool, Step)>, window: u8) {
  lines = calls.map(((is_second, call)) => "{Int(is_second)} {call.text}")
  entries = mended(lines.map(line => line[..]), window % 8)
  var audit = audit_of(entries_of(lines.map(line => line[..])).map(counted_from_one))
  for entry in entries { expect audit.accepts(counted_from_one(entry)) }
  expect audit.is_complete()
  expect entries.count(entry => not entry.is_invented()) == calls.size
}

fn mended_with_far_gaps(lines: [Str], window: Size) -> List<Entry> {
  var planner = Planner.new(3)
  for entry in entries_of(lines) { planner.add(batch_of([entry])) }
  mended(lines, window, planner.finish())
}

test "with a plan, a gap that has left the window still explains a free" {
  lines = ["1 gap", "1 0 alloc 1 1", "1 0 alloc 2 1", "0 0 free 16"]
  entries = mended_with_far_gaps(lines, 1)
  expect entries[1]
    == Entry { time: 1, source: at(1, 0), action: byte_at(16), status: :invented(at(0, 3)) }
  expect entries.filter(entry => not entry.is_invented()) == entries_of(lines)
}

test "with a plan, any window gives what one that holds everything does" (
  calls: List<(Bool, Step)>,
  window: u8,
) {
  texts = calls.map(((is_second, call)) => "{Int(is_second)} {call.text}")
  lines = texts.map(line => line[..])
  expect mended_with_far_gaps(lines, window % 8) == mended(lines, lines.size)
}
