// The last check before an entry is written. It replays the history from scratch, and takes nothing
// on trust from the code that put it in order or mended it.
import ./batch { Call, Row }
import ./registry { Registry }
import ./history { Entry }

// How far the trace has come through one log.
type Progress {
  line: Size = 0,
  room: Size? = 0,  // How many more events may be invented here, or none if there's no limit.
  passed: ProofOnly<List<Entry>> = proof_only([]),
}
  claim every entry in @passed { entry.source.line <= @line }

  // Recorded events keep their order, and none appears twice.
  claim every j, later in @passed {
    every i in 0..j {
      later.is_invented() or @passed[i].source.line < later.source.line
    }
  }

  // Between an invented event and its gap, there's nothing else from this log.
  claim every i, entry in @passed {
    if entry.is_invented() {
      i > 0 and @passed[i - 1].source.line == entry.source.line and is_in_gap(@passed[i - 1])
    }
  }

  claim @room == 0
    or (@passed.last() is some(last) and last.source.line == @line and is_in_gap(last))

  // No gap gets more events than it lost.
  claim every entry in @passed {
    if not entry.is_invented() and entry.action is :gap(some(lost)) {
      invented_at(@passed, entry.source.line) <= lost
        and if entry.source.line == @line {
          @room is some(room) and room + invented_at(@passed, @line) == lost
        }
    }
  }

spec fn is_in_gap(entry: Entry) -> Bool { entry.is_invented() or entry.action is :gap(_) }

spec fn invented_at(entries: [Entry], line: Int) -> Int {
  entries.count(entry => entry.is_invented() and entry.source.line == line)
}

fn Progress.advance(edit self, entry: Entry) -> Bool {
  claim @passed == if result { old @passed + [entry] } else { old @passed }
  claim result
    == if entry.is_invented() {
      entry.source.line == old @line and old @room != 0
    } else {
      entry.source.line > old @line
    }

  if entry.is_invented() {
    if entry.source.line != @line or @room == 0 { return false }
    if @room is some(room) { @room = room - 1 }
  } else {
    if entry.source.line <= @line { return false }
    @line = entry.source.line
    @room = if entry.action is :gap(lost) { lost } else { 0 }
  }

  @passed = proof_only(@passed + [entry])
  true
}

// The same, for an allocation or a free that was recorded.
inline fn Progress.advance_by_row(edit self, row: Row, call: Call) -> Bool {
  require not call.is_gap()
  claim @passed == if result { old @passed + [row.entry(call)] } else { old @passed }
  claim result == (row.line > old @line)

  if row.line <= @line { return false }
  @line = row.line
  @room = 0
  @passed = proof_only(@passed + [row.entry(call)])
  true
}

pub type Audit { logs: List<Progress>, heap: Registry, time: Int = Int.min_value() }

pub fn Audit.new(thread_count: Size) -> Audit {
  Audit { logs: List.filled(thread_count, Progress {}), heap: Registry.new() }
}

// Returns false if the entry breaks a rule, and then the audit is of no more use.
pub fn Audit.accepts(edit self, entry: Entry) -> Bool {
  claim if result {
    @logs[entry.source.thread].passed == (old @logs)[entry.source.thread].passed + [entry]
  }

  claim every thread, log in @logs {
    thread == entry.source.thread or log.passed == (old @logs)[thread].passed
  }

  if not @logs[entry.source.thread].advance(entry) { return false }
  if entry.status is :left_out(_) or entry.action is :gap(_) { return true }
  if entry.time < @time { return false }
  @time = entry.time
  @heap.play(Call.of(entry.action))
}

// The same, for allocations and frees that are kept as they were recorded.
pub fn Audit.accepts_rows(edit self, rows: [Row], calls: [Call]) -> Bool {
  claim if result {
    every thread, log in @logs {
      log.passed == (old @logs)[thread].passed + entries_of(thread, rows, calls)
    }
  }

  if not @are_in_order(rows, calls) { return false }
  for row in rows {
    if not @heap.play(calls[row.call]) { return false }
  }

  true
}

// One thread's rows, as entries.
spec fn entries_of(thread: Int, rows: [Row], calls: [Call]) -> List<Entry> {
  row = rows.last() else return []
  earlier = entries_of(thread, rows[..rows.size - 1], calls)
  if row.thread == thread and calls.get(row.call) is some(call) {
    earlier + [row.entry(call)]
  } else {
    earlier
  }
}

fn Audit.are_in_order(edit self, rows: [Row], calls: [Call]) -> Bool {
  claim if result {
    every thread, log in @logs {
      log.passed == (old @logs)[thread].passed + entries_of(thread, rows, calls)
    }
  }

  for row in rows {
    call = calls[row.call]
    if call.is_gap() or row.time < @time { return false }
    if not @logs[row.thread].advance_by_row(row, call) { return false }
    @time = row.time
  }

  true
}
