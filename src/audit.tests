import ./event { Action, Block }
import ./history { Source }

fn alloc(address: u64, size: u64) -> Action { :alloc(Block { address, size }) }

fn recorded(thread: Size, line: Size, action: Action) -> Entry {
  Entry { time: 0, source: Source { thread, line }, action, status: :recorded }
}

fn invented(thread: Size, line: Size, action: Action) -> Entry {
  Entry { ..recorded(thread, line, action), status: :invented(Source { thread, line }) }
}

// The entries that could be rows are tried both as entries and as rows.
fn first_refused(entries: [Entry]) -> Int? {
  var audit = Audit.new(2)
  uses_rows = each(false, true)
  for index, entry in entries {
    call = Call.of(entry.action)
    row = Row {
      time: entry.time,
      line: entry.source.line,
      thread: u32(entry.source.thread),
      call: 0,
    }

    is_row = uses_rows and entry.status == :recorded and not call.is_gap()
    if not (if is_row { audit.accepts_rows([row], [call]) } else { audit.accepts(entry) }) {
      return index
    }
  }

  none
}

test "accepts a history that keeps the rules" {
  expect first_refused([
    recorded(0, 1, alloc(16, 16)),
    recorded(1, 1, :gap(1)),
    recorded(0, 2, alloc(32, 0)),
    invented(1, 1, :free(16)),
    Entry { ..recorded(0, 3, :free(99)), status: :left_out(:never_allocated) },
    recorded(1, 2, alloc(0, 32)),
  ]) is none
}

test "refuses a history that doesn't replay" {
  first = recorded(0, 1, alloc(16, 16))
  action = each(alloc(31, 1), alloc(0, 17), alloc(20, 0), Action.free(17))
  expect first_refused([first, recorded(1, 1, action)]) == 1
  expect first_refused([first, Entry { ..recorded(1, 1, :free(16)), time: -1 }]) == 1
}

test "refuses a thread's events out of order, or twice" {
  expect first_refused([recorded(0, 2, alloc(0, 1)), recorded(0, each(1, 2), :free(0))]) == 1
}

test "refuses an invention outside a gap, or past its count" {
  gap = recorded(0, 1, :gap(1))
  guess = invented(0, 1, alloc(0, 1))
  expect first_refused([guess]) == 0
  expect first_refused([gap, invented(1, 1, alloc(0, 1))]) == 1
  expect first_refused([gap, recorded(0, 2, alloc(8, 1)), guess]) == 2
  expect first_refused([gap, guess, invented(0, 1, :free(0))]) == 2
}
