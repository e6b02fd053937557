import ./batches { audit_of }
import ./event { Action, Block }
import ./history { Source }

fn alloc(address: u64, size: u64) -> Action { :alloc(Block { address, size }) }

fn recorded(thread: Size, line: Size, action: Action) -> Entry {
  Entry { time: 0, source: Source { thread, line }, action, status: :recorded }
}

fn invented(thread: Size, line: Size, action: Action) -> Entry {
  Entry { ..recorded(thread, line, action), status: :invented(Source { thread, line }) }
}

// The entries that could be rows are tried both as entries and as rows.
fn first_refused_by(edit audit: Audit, entries: [Entry]) -> Int? {
  uses_rows = each(false, true)
  for index, entry in entries {
    call = Call.of(entry.action)
    row = Row {
      time: entry.time,
      line: entry.source.line,
      thread: u32(entry.source.thread),
      call: 0,
    }

    is_row = uses_rows and entry.status == :recorded and not call.is_gap()
    if not (if is_row { audit.accepts_rows([row], [call]) } else { audit.accepts(entry) }) {
      return index
    }
  }

  none
}

// The logs say just what the entries do.
fn first_refused(entries: [Entry]) -> Int? {
  var audit = audit_of(entries)
  first_refused_by(edit audit, entries)
}

test "accepts a history that keeps the rules" {
  expect first_refused([
    recorded(0, 1, alloc(16, 16)),
    recorded(1, 1, :gap(1)),
    recorded(0, 2, alloc(32, 0)),
    invented(1, 1, :free(16)),
    Entry { ..recorded(0, 3, :free(99)), status: :left_out(:never_allocated) },
    recorded(1, 2, alloc(0, 32)),
  ]) is none
}

test "refuses a history that doesn't replay" {
  first = recorded(0, 1, alloc(16, 16))
  action = each(alloc(31, 1), alloc(0, 17), alloc(20, 0), Action.free(17))
  expect first_refused([first, recorded(1, 1, action)]) == 1
  expect first_refused([first, Entry { ..recorded(1, 1, :free(16)), time: -1 }]) == 1
}

test "refuses a thread's events out of order, or twice" {
  expect first_refused([recorded(0, 2, alloc(0, 1)), recorded(0, each(1, 2), :free(0))]) == 1
}

test "refuses an invention outside a gap, or past its count" {
  gap = recorded(0, 1, :gap(1))
  guess = invented(0, 1, alloc(0, 1))
  expect first_refused([guess]) == 0
  expect first_refused([gap, invented(1, 1, alloc(0, 1))]) == 1
  expect first_refused([gap, recorded(0, 2, alloc(8, 1)), guess]) == 2
  expect first_refused([gap, guess, invented(0, 1, :free(0))]) == 2
}

test "refuses a line that was skipped, changed or made up" {
  first = recorded(0, 1, alloc(16, 8))
  var audit = audit_of([first, recorded(0, 3, alloc(32, 8)), recorded(0, 4, :free(16))])
  wrong = each(
    recorded(0, 4, :free(16)),
    recorded(0, 2, alloc(32, 8)),
    recorded(1, 3, alloc(32, 8)),
    recorded(0, 3, alloc(32, 9)),
    recorded(0, 3, alloc(48, 8)),
    recorded(0, 3, :gap(8)),
    Entry { ..recorded(0, 3, :free(32)), status: :left_out(:never_allocated) },
  )

  expect first_refused_by(edit audit, [first, wrong]) == 1
}

test "refuses a gap with another count than its log gives" {
  var audit = audit_of([recorded(0, 1, :gap(1))])
  expect not audit.accepts(recorded(0, 1, each(Action.gap(2), Action.gap(none))))
}

test "isn't complete until every log has ended, and its last line has passed" {
  entries = [recorded(0, 1, alloc(16, 8)), recorded(1, 1, :free(16))]
  var audit = audit_of(entries)
  expect audit.accepts(entries[0]) and not audit.is_complete()
  expect audit.accepts(entries[1]) and audit.is_complete()
  expect not Audit.new(1).is_complete()
}
