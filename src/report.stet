// Writes the trace and the list of doubts.
import printf
import ./audit { Audit }
import ./batch { Batch, entries_of }
import ./history { Contradiction, Entry, Source, Status, is_contradiction, trace_of }
import ./sheet { Sheet, write_action }
import ./transcript { Transcript }
import ./unfinished { Fate }
import ./warm_up { Skipped, WarmUp }
import ./wording { words_of }

pub data Totals { kept: Int = 0, moved: Int = 0, invented: Int = 0, left_out: Int = 0 }

// The audit wouldn't accept the entry of this line, or one soon after it. The run has to stop.
pub data Refusal { place: Text }

// `doubts` holds what has been added since the last sheet.
pub type Report {
  names: List<Text>,
  audit: Audit,
  warm_up: WarmUp,
  totals: Totals = Totals {},
  doubts: List<u8> = [],
  unfinished: List<(Source, Fate)> = [],  // The last lines that are still to be listed.
  pub readonly sheet_count: Int = 1,      // With the header.
}
  // The exit code comes from this.
  claim @totals.left_out == @audit.passed.count(entry => is_contradiction(entry))

// As in "a.log:7: contradiction: free 0x10 ".
spec fn listing(names: [Text], entry: Entry, kind: [u8]) -> [u8] {
  name = if names.get(entry.source.thread) is some(known) { known.bytes } else { [] }
  name
    + ":".bytes
    + decimal(entry.source.line)
    + ": ".bytes
    + kind
    + ": ".bytes
    + words_of(entry.action)
    + " ".bytes
}

spec fn lists_contradictions(doubts: [u8], names: [Text], entries: [Entry]) -> Bool {
  every entry in entries {
    not is_contradiction(entry) or doubts.contains(listing(names, entry, "contradiction"))
  }
}

spec fn Report.trace(self) -> [Entry] { trace_of(@audit.passed) }

// Since an earlier state, the warm-up has been given just what the trace has gained.
spec fn Report.keeps_up(self, earlier: Report) -> Bool {
  @warm_up.end == earlier.warm_up.end
    and earlier.trace().is_prefix_of(@trace())
    and @warm_up.whole == earlier.warm_up.whole + @trace()[earlier.trace().size..]
}

// A line break in a file's name mustn't be able to forge a line.
fn printable(log_names: [Text]) -> List<Text> {
  log_names.map(name => printf.replace_control_chars(name))
}

// What the trace starts with.
pub fn header(log_names: [Text]) -> Sheet { Sheet.header(printable(log_names)) }

// The events before `from` are skipped.
pub fn Report.new(log_names: [Text], from: Int? = none) -> Report {
  claim result.warm_up.end == (from else Int.min_value())

  Report {
    names: printable(log_names),
    audit: Audit.new(log_names.size),
    warm_up: WarmUp.new(log_names.size, from),
  }
}

// A line has to come here before its entry does.
pub fn Report.hear(edit self, take transcript: Transcript) {
  if transcript.unfinished is some((line, fate)) {
    @unfinished.push((Source { thread: transcript.thread, line }, fate))
  }

  @audit.hear(transcript)
}

// The last batches come here together, before any of them gets its sheet.
pub fn Report.foresee(edit self, rest: [Batch]) { @warm_up.foresee(rest) }

// These doubts come last, so that their place doesn't depend on how far ahead the logs were read.
pub fn Report.last_sheet(edit self) -> Sheet {
  for thread, Skipped { count, last_line } in @warm_up.skipped() {
    place = @place(Source { thread, line: last_line })
    if count > 0 {
      @doubts.extend("{place}: skipped: {count} up to this line\n")
    }
  }

  for (source, fate) in @unfinished.take().sorted_by(((source, _)) => source.thread) {
    @doubts.extend("{@place(source)}: unfinished: {fate.message}\n")
  }

  @sheet_of(Batch {})
}

// This is the only way to get the totals, which a run needs for its summary and its exit code.
pub fn Report.finish(self) -> Totals {
  claim @audit.has_every_line() and @unfinished.is_empty() and result == @totals

  if not @audit.is_complete() { panic("the mended history lacks the end of a log") }
  if not @unfinished.is_empty() { panic("an unfinished line wasn't listed") }
  @totals
}

// The sheet also has the offsets that were added since the last one.
pub fn Report.sheet_of(edit self, take batch: Batch) -> Sheet {
  // The warm-up is given just what the audit has accepted, and the sheet has what it lets through.
  claim if succeeds {
    @keeps_up(old self)
      and @warm_up.written == old @warm_up.written + result.events()
      and result.heading.is_empty()
  }

  // So with no warm-up, the sheet carries on the trace with just what the audit has accepted for
  // it.
  claim if succeeds and @warm_up.end == Int.min_value() {
    @trace() == (old self).trace() + result.events()
  }

  // Whatever was left out is among its doubts, with its file and line.
  claim if succeeds {
    (old @audit.passed).is_prefix_of(@audit.passed)
      and lists_contradictions(result.doubts, @names, @audit.passed[old @audit.passed.size..])
  }

  Batch { rows, calls, statuses, inventions } = take batch
  odd = statuses.keys().sorted()
  var sheet = Sheet.new(@sheet_count, rows, calls), at = 0, odd_done = 0, inventions_done = 0
  loop {
    invariant @keeps_up(old self) and sheet.heading.is_empty()
    invariant @warm_up.written == old @warm_up.written + sheet.events()
    invariant lists_contradictions(@doubts, @names, @audit.passed[old @audit.passed.size..])

    next_odd = odd.get(odd_done) else sheet.rows.size
    next_invented = inventions.get(inventions_done)?.0 else sheet.rows.size
    end = min(next_odd, next_invented)
    if at < end { @add_rows(edit sheet, at, end) }
    at = end
    if at == sheet.rows.size { break }
    if at == next_invented {
      @add(edit sheet, inventions[inventions_done].1)
      inventions_done += 1
    } else {
      row = sheet.rows[at]
      @add(edit sheet, row.entry(sheet.calls[row.call], statuses[at]))
      odd_done += 1
      at += 1
    }
  }

  sheet.doubts = @doubts.take()
  @sheet_count += 1
  sheet
}

fn Report.add_rows(edit self, edit sheet: Sheet, from: Int, to: Int) {
  require 0 <= from <= to <= sheet.rows.size
  claim sheet.heading == old sheet.heading
    and sheet.rows == old sheet.rows
    and sheet.calls == old sheet.calls
  claim @names == old @names and @doubts == old @doubts
  claim if succeeds {
    added = entries_of(sheet.rows[from..to], sheet.calls)
    @trace() == (old self).trace() + added
      and @audit.passed == old @audit.passed + added
      and @warm_up.whole == old @warm_up.whole + added
      and sheet.keeps_up(old sheet, @warm_up, old @warm_up)
  }

  if not sheet.add_rows(edit @audit, edit @warm_up, from, to) {
    fail Refusal { place: @place(sheet.rows[from].source()) }
  }

  spec added = entries_of(sheet.rows[from..to], sheet.calls)
  prove trace_of(added) == added
  @totals.kept += to - from
}

fn Report.add(edit self, edit sheet: Sheet, entry: Entry) {
  claim sheet.heading == old sheet.heading and @names == old @names
  claim (old @doubts).is_prefix_of(@doubts)
  claim if succeeds {
    @trace() == (old self).trace() + trace_of([entry])
      and @audit.passed == old @audit.passed + [entry]
      and lists_contradictions(@doubts, @names, [entry])
      and @warm_up.whole == old @warm_up.whole + trace_of([entry])
      and sheet.keeps_up(old sheet, @warm_up, old @warm_up)
  }

  if not sheet.add(edit @audit, edit @warm_up, entry) {
    fail Refusal { place: @place(entry.source) }
  }

  if entry.action is :gap(_) { return }
  @totals.count(entry.status)
  match entry.dating {
    :in_order => {}
    :backdated => @doubt(entry, "backdated", "is stamped before an event above it")
    :postdated => @doubt(entry, "postdated", "is stamped long after the event below it")
  }

  match entry.status {
    :recorded => {}
    :moved => @doubt(entry, "moved", "is not where its clock puts it")
    :invented(needed_by) => {
      caveat = if entry.action is :alloc(_) { ", and its true size is unknown" } else { "" }
      @doubt(entry, "invented", "is needed before {@place(needed_by)}{caveat}")
    }
    :left_out(contradiction) => @doubt(entry, "contradiction", @explain(contradiction))
  }
}

pub fn Report.add_offset(edit self, from: Source, offset: Int) {
  @doubts.extend("{@place(from)}: clock: add {offset} to the times from here on\n")
}

fn Report.place(self, source: Source) -> Text { "{@names[source.thread]}:{source.line}" }

fn Report.doubt(edit self, entry: Entry, kind: Str, reason: Str) {
  claim @doubts == old @doubts + listing(@names, entry, kind) + reason.bytes + "\n".bytes
  claim identical(self, Report { ..old self, doubts: @doubts })

  @doubts.extend("{@place(entry.source)}: {kind}: ")
  write_action(edit @doubts, entry.action)
  @doubts.extend(" {reason}\n")
}

fn Report.explain(self, contradiction: Contradiction) -> Text {
  match contradiction {
    :overlaps(other) => "overlaps the live block from {@place(other)}"
    :inside(other) => "points into the live block from {@place(other)}"
    :already_freed(other) => "was already freed by {@place(other)}"
    :left_out_with(other) => "frees the block from {@place(other)}, which was left out"
    :never_allocated => "has no live block"
  }
}

fn Totals.count(edit self, status: Status) {
  match status {
    :recorded => @kept += 1
    :moved => (@kept, @moved) = (@kept + 1, @moved + 1)
    :invented(_) => @invented += 1
    :left_out(_) => @left_out += 1
  }
}

pub fn Totals.summary(self) -> Text {
  "{@kept} kept ({@moved} moved), {@invented} invented, {@left_out} left out"
}
