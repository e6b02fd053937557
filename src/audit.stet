// The last check before an entry is written. It replays the history from scratch, and ticks it off
// against the logs. It takes nothing on trust from the code that put it in order or mended it.
import ./batch { Call, Row, are_events, entries_of }
import ./history { Entry, is_contradiction, is_in_trace, trace_of }
import ./registry { Registry }
import ./replay { replays }
import ./transcript { Backlog, Record, Transcript, records_in }

// How far the trace has come through one log.
type Progress {
  line: Size = 0,
  room: Size? = 0,  // How many more events may be invented here, or none if there's no limit.
  backlog: Backlog,
  has_ended: Bool = false,
  logged: ProofOnly<List<Record>> = proof_only([]),
  passed: ProofOnly<List<Entry>> = proof_only([]),
}
  // No line of the log is skipped or changed, and none is made up without being called invented.
  claim @logged == recorded(@passed) + @backlog.records()

  claim every entry in @passed { entry.source.line <= @line }

  // Recorded events keep their order, and none appears twice.
  claim every j, later in @passed {
    every i in 0..j {
      later.is_invented() or @passed[i].source.line < later.source.line
    }
  }

  // Between an invented event and its gap, there's nothing else from this log.
  claim every i, entry in @passed {
    if entry.is_invented() {
      i > 0 and @passed[i - 1].source.line == entry.source.line and is_in_gap(@passed[i - 1])
    }
  }

  claim @room == 0
    or (@passed.last() is some(last) and last.source.line == @line and is_in_gap(last))

  // No gap gets more events than it lost.
  claim every entry in @passed {
    if not entry.is_invented() and entry.action is :gap(some(lost)) {
      invented_at(@passed, entry.source.line) <= lost
        and if entry.source.line == @line {
          @room is some(room) and room + invented_at(@passed, @line) == lost
        }
    }
  }

spec fn recorded(entries: [Entry]) -> [Record] {
  entries
    .filter(entry => not entry.is_invented())
    .map(entry => Record { line: entry.source.line, action: entry.action })
}

spec fn is_in_gap(entry: Entry) -> Bool { entry.is_invented() or entry.action is :gap(_) }

spec fn invented_at(entries: [Entry], line: Int) -> Int {
  entries.count(entry => entry.is_invented() and entry.source.line == line)
}

fn Progress.allows(self, entry: Entry) -> Bool {
  if entry.is_invented() {
    entry.source.line == @line and @room != 0
  } else {
    entry.source.line > @line and @backlog.starts_with(entry.source.line, Call.of(entry.action))
  }
}

fn Progress.advance(edit self, entry: Entry) {
  proved require @allows(entry)
  claim @passed == old @passed + [entry] and @logged == old @logged

  if entry.is_invented() {
    if @room is some(room) { @room = room - 1 }
  } else {
    @backlog.drop_first()
    @line = entry.source.line
    @room = if entry.action is :gap(lost) { lost } else { 0 }
  }

  @passed = proof_only(@passed + [entry])
}

// The same, for an allocation or a free that was recorded.
inline fn Progress.advance_by_row(edit self, row: Row, call: Call) {
  proved require not call.is_gap() and row.line > @line and @backlog.starts_with(row.line, call)
  claim @passed == old @passed + [row.entry(call)] and @logged == old @logged

  @backlog.drop_first()
  @line = row.line
  @room = 0
  @passed = proof_only(@passed + [row.entry(call)])
}

pub type Audit {
  logs: List<Progress>,
  registry: Registry,
  time: Int = Int.min_value(),
  pub readonly passed: ProofOnly<List<Entry>> = proof_only([]),  // All that it has accepted.
}
  // So each log's rules hold of its part of the history.
  claim every thread, log in @logs { log.passed == of_thread(@passed, thread) }
  claim every entry in @passed { entry.source.thread < @logs.size }

  // The trace replays, and its times never go back.
  claim @registry.plots.played == trace_of(@passed).map(entry => entry.action)
  claim replays(trace_of(@passed).map(entry => entry.action))
  claim every j, later in @passed {
    not is_in_trace(later)
      or (later.time <= @time
        and every i in 0..j { not is_in_trace(@passed[i]) or @passed[i].time <= later.time })
  }
  // What the logs say only changes by `hear`.
  claim every method except [hear] {
    @logs.size == old @logs.size
      and every thread, log in @logs { log.logged == (old @logs)[thread].logged }
  }

spec fn of_thread(entries: [Entry], thread: Int) -> List<Entry> {
  entries.filter(entry => entry.source.thread == thread)
}

pub spec fn Audit.left_out(self) -> Int { @passed.count(entry => is_contradiction(entry)) }

pub fn Audit.new(thread_count: Size) -> Audit {
  claim result.passed.is_empty()

  Audit {
    logs: List.filled(thread_count, Progress { backlog: Backlog.new() }),
    registry: Registry.new(),
  }
}

// Tells it what comes next in a log.
pub fn Audit.hear(edit self, take transcript: Transcript) {
  claim @passed == old @passed
  claim every thread, log in @logs {
    log.logged
      == (old @logs)[thread].logged
        + if thread == transcript.thread { records_in(transcript.passages) } else { [] }
  }

  Transcript { thread, passages, is_last, unfinished: _ } = take transcript
  edit log = @logs[thread]
  log.logged = proof_only(log.logged + records_in(passages))
  log.backlog.add(passages)
  log.has_ended = is_last
}

// Whether each log has been heard to its end, and the history has every line of it.
pub fn Audit.is_complete(self) -> Bool {
  claim if result { @has_every_line() }

  @logs.all(log => log.has_ended and log.backlog.is_empty())
}

pub spec fn Audit.has_every_line(self) -> Bool {
  every thread, log in @logs {
    log.has_ended and recorded(of_thread(@passed, thread)) == log.logged
  }
}

// Returns false if the entry breaks a rule.
pub fn Audit.accepts(edit self, entry: Entry) -> Bool {
  claim @passed == if result { old @passed + [entry] } else { old @passed }

  if not @logs[entry.source.thread].allows(entry) { return false }
  if entry.status is not :left_out(_) and entry.action is not :gap(_) {
    if entry.time < @time or not @registry.play(Call.of(entry.action)) { return false }
    @time = entry.time
  }

  @logs[entry.source.thread].advance(entry)
  @passed = proof_only(@passed + [entry])
  true
}

// The same, for allocations and frees that are kept as they were recorded.
pub fn Audit.accepts_rows(edit self, rows: [Row], calls: [Call]) -> Bool {
  claim if result { @passed == old @passed + entries_of(rows, calls) }
  claim if result { are_events(rows, calls) }
  claim @left_out() == (old self).left_out()

  for row in rows {
    if not @accepts_row(row, calls[row.call]) { return false }
  }

  true
}

inline fn Audit.accepts_row(edit self, row: Row, call: Call) -> Bool {
  claim if result {
    @passed == old @passed + [row.entry(call)] and not call.is_gap()
  } else {
    @passed == old @passed
  }

  edit log = @logs[row.thread]
  if row.line <= log.line or not log.backlog.starts_with(row.line, call) { return false }
  if row.time < @time or not @registry.play(call) { return false }
  log.advance_by_row(row, call)
  @time = row.time
  @passed = proof_only(@passed + [row.entry(call)])
  true
}
