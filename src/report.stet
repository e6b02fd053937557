// Writes the trace and the list of doubts.
import printf
import ./audit { Audit }
import ./batch { Batch, entries_of }
import ./history { Contradiction, Entry, Source, trace_of }
import ./sheet { Sheet, write_action }

pub data Totals { kept: Int = 0, moved: Int = 0, invented: Int = 0, left_out: Int = 0 }

// `doubts` holds what has been added since the last sheet.
pub type Report {
  names: List<Text>,
  audit: Audit,
  pub readonly totals: Totals = Totals {},
  doubts: List<u8> = [],
}

spec fn Report.trace(self) -> [Entry] { trace_of(@audit.passed) }

// A line break in a file's name mustn't be able to forge a line.
fn printable(log_names: [Text]) -> List<Text> {
  log_names.map(name => printf.replace_control_chars(name))
}

// What the trace starts with.
pub fn header(log_names: [Text]) -> Sheet { Sheet.header(printable(log_names)) }

pub fn Report.new(log_names: [Text]) -> Report {
  Report { names: printable(log_names), audit: Audit.new(log_names.size) }
}

// The sheet also has the offsets that were added since the last one.
pub fn Report.sheet_of(edit self, take batch: Batch) -> Sheet {
  // The sheet carries on the trace with just what the audit has accepted for it.
  claim @trace() == (old self).trace() + result.events() and result.heading.is_empty()

  Batch { rows, calls, statuses, inventions } = take batch
  odd = statuses.keys().sorted()
  var sheet = Sheet.new(rows, calls), at = 0, odd_done = 0, inventions_done = 0
  loop {
    invariant @trace() == (old self).trace() + sheet.events() and sheet.heading.is_empty()

    next_odd = odd.get(odd_done) else sheet.rows.size
    next_invented = inventions.get(inventions_done)?.0 else sheet.rows.size
    end = min(next_odd, next_invented)
    if at < end { @add_rows(edit sheet, at, end) }
    at = end
    if at == sheet.rows.size { break }
    if at == next_invented {
      @add(edit sheet, inventions[inventions_done].1)
      inventions_done += 1
    } else {
      row = sheet.rows[at]
      @add(edit sheet, row.entry(sheet.calls[row.call], statuses[at]))
      odd_done += 1
      at += 1
    }
  }

  sheet.doubts = @doubts.take()
  sheet
}

fn Report.add_rows(edit self, edit sheet: Sheet, from: Int, to: Int) {
  require 0 <= from <= to <= sheet.rows.size
  claim sheet.heading == old sheet.heading
    and sheet.rows == old sheet.rows
    and sheet.calls == old sheet.calls
  claim @trace() == (old self).trace() + entries_of(sheet.rows[from..to], sheet.calls)
  claim sheet.events() == (old sheet).events() + entries_of(sheet.rows[from..to], sheet.calls)

  if not sheet.add_rows(edit @audit, from, to) {
    panic("the mended history breaks a rule at or after {@place(sheet.rows[from].source())}")
  }

  spec added = entries_of(sheet.rows[from..to], sheet.calls)
  prove trace_of(added) == added
  @totals.kept += to - from
}

fn Report.add(edit self, edit sheet: Sheet, entry: Entry) {
  claim sheet.heading == old sheet.heading
  claim @trace() == (old self).trace() + trace_of([entry])
  claim sheet.events() == (old sheet).events() + trace_of([entry])

  if not sheet.add(edit @audit, entry) {
    panic("the mended history breaks a rule at {@place(entry.source)}")
  }

  if entry.action is :gap(_) { return }
  if entry.is_backdated {
    @doubt(entry, "backdated", "is stamped before the event above it")
  }

  match entry.status {
    :recorded => @totals.kept += 1
    :moved => {
      @totals.kept += 1
      @totals.moved += 1
      @doubt(entry, "moved", "is not where its clock puts it")
    }
    :invented(needed_by) => {
      @totals.invented += 1
      caveat = if entry.action is :alloc(_) { ", and its true size is unknown" } else { "" }
      @doubt(entry, "invented", "is needed before {@place(needed_by)}{caveat}")
    }
    :left_out(contradiction) => {
      @totals.left_out += 1
      @doubt(entry, "contradiction", @explain(contradiction))
    }
  }
}

pub fn Report.add_offset(edit self, from: Source, offset: Int) {
  @doubts.extend("{@place(from)}: clock: add {offset} to the times from here on\n")
}

fn Report.place(self, source: Source) -> Text { "{@names[source.thread]}:{source.line}" }

fn Report.doubt(edit self, entry: Entry, kind: Str, reason: Str) {
  @doubts.extend("{@place(entry.source)}: {kind}: ")
  write_action(edit @doubts, entry.action)
  @doubts.extend(" {reason}\n")
}

fn Report.explain(self, contradiction: Contradiction) -> Text {
  match contradiction {
    :overlaps(other) => "overlaps the live block from {@place(other)}"
    :inside(other) => "points into the live block from {@place(other)}"
    :already_freed(other) => "was already freed by {@place(other)}"
    :left_out_with(other) => "frees the block from {@place(other)}, which was left out"
    :never_allocated => "has no live block"
  }
}

pub fn Totals.summary(self) -> Text {
  "{@kept} kept ({@moved} moved), {@invented} invented, {@left_out} left out"
}
