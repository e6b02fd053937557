// Writes the trace and the list of doubts.
import printf
import ./audit { Audit }
import ./batch { Batch }
import ./event { Action }
import ./history { Contradiction, Entry, Source }
import ./sheet { Layout, Sheet }

// So many stay in the nearest cache while they're audited.
const rows_at_once = 512

pub data Totals { kept: Int = 0, moved: Int = 0, invented: Int = 0, left_out: Int = 0 }

// `layout` and `doubts` hold what has been added since the last sheet.
pub type Report {
  names: List<Text>,
  audit: Audit,
  pub readonly totals: Totals = Totals {},
  layout: Layout,
  doubts: List<u8> = [],
}

// A line break in a file's name mustn't be able to forge a line.
fn printable(log_names: [Text]) -> List<Text> {
  log_names.map(name => printf.replace_control_chars(name))
}

// What the trace starts with.
pub fn header(log_names: [Text]) -> Sheet {
  var layout = Layout.new()
  for thread, name in printable(log_names) {
    layout.add_text((edit text) => text.extend("# thread {thread + 1} {name}\n"))
  }

  Sheet { layout }
}

pub fn Report.new(log_names: [Text]) -> Report {
  Report { names: printable(log_names), audit: Audit.new(log_names.size), layout: Layout.new() }
}

// The sheet also has the offsets that were added since the last one.
pub fn Report.sheet_of(edit self, take batch: Batch) -> Sheet {
  claim before write_event(_, written) { Audit.accepts(entry: written) returned true }
  claim before Layout.add_rows(_, from, to) {
    Audit.accepts_rows(rows: batch.rows[from..to], calls: batch.calls) returned true
  }

  odd = batch.statuses.keys().sorted()
  var at = 0, odd_done = 0, inventions_done = 0
  loop {
    next_odd = odd.get(odd_done) else batch.rows.size
    next_invented = batch.inventions.get(inventions_done)?.0 else batch.rows.size
    end = min(min(next_odd, next_invented), at + rows_at_once)
    if at < end { @add_rows(batch, at, end) }
    at = end
    if at == batch.rows.size { break }
    if at == next_invented {
      @add(batch.inventions[inventions_done].1)
      inventions_done += 1
    } else if at == next_odd {
      @add(batch.entry(at))
      odd_done += 1
      at += 1
    }
  }

  Batch { rows, calls, .. } = take batch
  Sheet { layout: replace(edit @layout, Layout.new()), rows, calls, doubts: @doubts.take() }
}

fn Report.add_rows(edit self, batch: Batch, from: Int, to: Int) {
  if not @audit.accepts_rows(batch.rows[from..to], batch.calls) {
    panic("the mended history breaks a rule at or after {@place(batch.rows[from].source())}")
  }

  @layout.add_rows(from, to)
  @totals.kept += to - from
}

fn Report.add(edit self, entry: Entry) {
  if not @audit.accepts(entry) {
    panic("the mended history breaks a rule at {@place(entry.source)}")
  }

  if entry.action is :gap(_) { return }
  if entry.is_backdated {
    @doubt(entry, "backdated", "is stamped before the event above it")
  }

  match entry.status {
    :recorded => @totals.kept += 1
    :moved => {
      @totals.kept += 1
      @totals.moved += 1
      @doubt(entry, "moved", "is not where its clock puts it")
    }
    :invented(needed_by) => {
      @totals.invented += 1
      caveat = if entry.action is :alloc(_) { ", and its true size is unknown" } else { "" }
      @doubt(entry, "invented", "is needed before {@place(needed_by)}{caveat}")
    }
    :left_out(contradiction) => {
      @totals.left_out += 1
      @doubt(entry, "contradiction", @explain(contradiction))
      return
    }
  }

  @layout.add_text((edit text) => write_event(edit text, entry))
}

pub fn Report.add_offset(edit self, from: Source, offset: Int) {
  @doubts.extend("{@place(from)}: clock: add {offset} to the times from here on\n")
}

fn Report.place(self, source: Source) -> Text { "{@names[source.thread]}:{source.line}" }

fn Report.doubt(edit self, entry: Entry, kind: Str, reason: Str) {
  @doubts.extend("{@place(entry.source)}: {kind}: ")
  write_action(edit @doubts, entry.action)
  @doubts.extend(" {reason}\n")
}

fn Report.explain(self, contradiction: Contradiction) -> Text {
  match contradiction {
    :overlaps(other) => "overlaps the live block from {@place(other)}"
    :inside(other) => "points into the live block from {@place(other)}"
    :already_freed(other) => "was already freed by {@place(other)}"
    :left_out_with(other) => "frees the block from {@place(other)}, which was left out"
    :never_allocated => "has no live block"
  }
}

fn write_event(edit trace: List<u8>, entry: Entry) {
  claim if entry.is_invented() { trace.ends_with(" invented\n") }

  trace.extend_number(entry.time, 10)
  trace.push(' ')
  trace.extend_number(entry.source.thread + 1, 10)
  trace.push(':')
  trace.extend_number(entry.source.line, 10)
  trace.push(' ')
  write_action(edit trace, entry.action)
  match entry.status {
    :invented(_) => trace.extend(" invented\n")
    :moved => trace.extend(" moved\n")
    :recorded | :left_out(_) => trace.push('\n')
  }
}

fn write_action(edit out: List<u8>, action: Action) {
  match action {
    :alloc(block) => out.extend("alloc 0x{block.address.hex(1)} {block.size}")
    :free(address) => out.extend("free 0x{address.hex(1)}")
    :gap(_) => out.extend("gap")
  }
}

pub fn Totals.summary(self) -> Text {
  "{@kept} kept ({@moved} moved), {@invented} invented, {@left_out} left out"
}
