import ./event
import ./history { Status }

// Each line is a thread's number and then a line of its log. Its index is its line number.
fn entries_of(lines: [Str]) -> List<Entry> {
  List.filled_by(lines.size, index => {
    action = match event.parse(lines[index][2..]) catch _ { panic("a test has a bad line") } {
      :event(_, action) => action
      :gap(lost) => :gap(lost)
      :blank => panic("a test has a blank line")
    }

    Entry { time: index, source: at(Int(lines[index][0] - '0'), index), action, status: :recorded }
  })
}

fn at(thread: Size, line: Size) -> Source { Source { thread, line } }

fn mended(lines: [Str], window: Size = 100) -> List<Entry> {
  var mender = Mender.new(window), entries = List<Entry>()
  for entry in entries_of(lines) {
    mender.add([entry])
    entries.append(mender.release(false))
  }

  entries + mender.release(true)
}

fn statuses(lines: [Str]) -> List<Status> { mended(lines).map(entry => entry.status) }

test "a history that replays is left alone" {
  lines = ["0 0 alloc 16 32", "1 0 free 16", "1 0 alloc 24 8", "0 0 alloc 0 24", "0 0 free 24"]
  expect mended(lines, each(0, 2, 100)) == entries_of(lines)
}

test "an allocation over a live block is left out, and so is its free" {
  expect statuses(["0 0 alloc 16 32", "1 0 alloc 40 32", "1 0 free 40", "0 0 free 16"])
    == [:recorded, :left_out(:overlaps(at(0, 0))), :left_out(:left_out_with(at(1, 1))), :recorded]
}

test "a free that has no block says what was there" {
  expect statuses(["0 0 free 16"]) == [:left_out(:never_allocated)]
  expect statuses(["0 0 alloc 16 32", "1 0 free 20"])[1] == :left_out(:inside(at(0, 0)))
  expect statuses(["0 0 alloc 16 32", "1 0 free 16", "0 0 free 16"])[2]
    == :left_out(:already_freed(at(1, 1)))
}

test "memory that's never reused is forgotten" {
  var mender = Mender.new(8)
  for address in 0..1000 {
    mender.add(entries_of(["0 0 alloc {address} 1", "0 0 free {address}"]))
    _ = mender.release(false)
    expect mender.memory.size <= 20 and mender.held.size <= 5
  }
}
