// Writes the trace and the list of doubts.
import printf
import /src/event { Action }
import /src/history { Contradiction, Entry, Source }
import ./log { Unfinished }

pub data Totals { kept: Int = 0, moved: Int = 0, invented: Int = 0, left_out: Int = 0 }

pub type Report {
  names: List<Text>,
  pub readonly totals: Totals = Totals {},
  events: List<Entry> = [],
  last_release: Int? = none,  // How many of the events came before the logs' end was in view.
  pub readonly trace: List<u8> = [],
  pub readonly doubts: List<u8> = [],
}

pub fn Report.new(log_names: [Text]) -> Report {
  // A line break in a file's name mustn't be able to forge a line.
  names = log_names.map(name => printf.replace_control_chars(name))
  var report = Report { names }
  for thread, name in report.names { report.trace.extend("# thread {thread + 1} {name}\n") }
  report
}

pub fn Report.add(edit self, entry: Entry) {
  if entry.action is :gap(_) { return }
  match entry.dating {
    :in_order => {}
    :backdated => @doubt(entry, "backdated", "is stamped before an event above it")
    :postdated => @doubt(entry, "postdated", "is stamped long after the event below it")
  }

  match entry.status {
    :recorded => @totals.kept += 1
    :moved => {
      @totals.kept += 1
      @totals.moved += 1
      @doubt(entry, "moved", "is not where its clock puts it")
    }
    :invented(needed_by) => {
      @totals.invented += 1
      caveat = if entry.action is :alloc(_) { ", and its true size is unknown" } else { "" }
      @doubt(entry, "invented", "is needed before {@place(needed_by)}{caveat}")
    }
    :left_out(contradiction) => {
      @totals.left_out += 1
      @doubt(entry, "contradiction", @explain(contradiction))
      return
    }
  }

  @events.push(entry)
}

pub fn Report.see_end(edit self) { @last_release = @events.size }

// Writes the events from a time on, and the allocations that they may need. Returns the others.
pub fn Report.write_trace(edit self, from: Int?) -> List<Entry> {
  start = @events.count(entry => from is some(time) and entry.time < time)
  knows_rest = start == @events.size or (@last_release is some(at) and at <= start)
  var skipped = List<Entry>()
  for at, entry in @events {
    is_written = at >= start
      or (entry.action is :alloc(block)
        and not frees(@events[at..start], block.address)
        and (not knows_rest or frees(@events[start..], block.address)))
    if is_written { write_event(edit @trace, entry) } else { skipped.push(entry) }
  }

  skipped
}

fn frees(events: [Entry], address: u64) -> Bool {
  events.any(entry => entry.action == :free(address))
}

pub fn Report.add_skipped(edit self, skipped: [Entry]) {
  for thread in 0..@names.size {
    own = skipped.filter(entry => entry.source.thread == thread and not entry.is_invented())
    last = own.last() else continue
    @doubts.extend("{@place(last.source)}: skipped: {own.size} up to this line\n")
  }
}

pub fn Report.add_offset(edit self, from: Source, offset: Int) {
  @doubts.extend("{@place(from)}: clock: add {offset} to the times from here on\n")
}

pub fn Report.add_unfinished(edit self, last: Unfinished) {
  fate = if last.is_used {
    "may be cut short, and was read as it stands"
  } else {
    "is cut short, and was skipped"
  }

  @doubts.extend("{@place(last.source)}: unfinished: the last line {fate}\n")
}

fn Report.place(self, source: Source) -> Text { "{@names[source.thread]}:{source.line}" }

fn Report.doubt(edit self, entry: Entry, kind: Str, reason: Str) {
  @doubts.extend("{@place(entry.source)}: {kind}: ")
  write_action(edit @doubts, entry.action)
  @doubts.extend(" {reason}\n")
}

fn Report.explain(self, contradiction: Contradiction) -> Text {
  match contradiction {
    :overlaps(other) => "overlaps the live block from {@place(other)}"
    :inside(other) => "points into the live block from {@place(other)}"
    :already_freed(other) => "was already freed by {@place(other)}"
    :left_out_with(other) => "frees the block from {@place(other)}, which was left out"
    :never_allocated => "has no live block"
  }
}

fn write_event(edit trace: List<u8>, entry: Entry) {
  trace.extend_number(entry.time, 10)
  trace.push(' ')
  trace.extend_number(entry.source.thread + 1, 10)
  trace.push(':')
  trace.extend_number(entry.source.line, 10)
  trace.push(' ')
  write_action(edit trace, entry.action)
  match entry.status {
    :invented(_) => trace.extend(" invented\n")
    :moved => trace.extend(" moved\n")
    :recorded | :left_out(_) => trace.push('\n')
  }
}

fn write_action(edit out: List<u8>, action: Action) {
  match action {
    :alloc(block) => out.extend("alloc 0x{block.address.hex(1)} {block.size}")
    :free(address) => out.extend("free 0x{address.hex(1)}")
    :gap(_) => out.extend("gap")
  }
}

pub fn Totals.summary(self) -> Text {
  "{@kept} kept ({@moved} moved), {@invented} invented, {@left_out} left out"
}
