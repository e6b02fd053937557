// Output that has passed the audit. Most of its lines are still rows, so that the core that writes
// them can make their text in its own cache.
//
// The only way onto a sheet is through the audit, and then past the warm-up.
import ./audit { Audit }
import ./batch { Call, Row, are_events, entries_of }
import ./digits { add_hex }
import ./event { Action }
import ./history { Entry, trace_of }
import ./page { Page }
import ./warm_up { WarmUp }
import ./wording { line_of, lines_of, words_of }

// The text is passed on in parts of about this size.
const page_size = 1 << 18

// Some of a sheet's rows, or one line of its ready text.
type Stretch = rows(from: Int, to: Int) | line(from: Int, to: Int, entry: ProofOnly<Entry>)

pub type Sheet {
  pub readonly number: Int = 0,  // The header is number 0.
  pub readonly heading: List<u8> = [],
  pub readonly rows: List<Row> = [],
  pub readonly calls: List<Call> = [],
  stretches: List<Stretch> = [],
  text: List<u8> = [],
  pub doubts: List<u8> = [],
}
  claim every stretch in @stretches {
    match stretch {
      :rows(from, to) => 0 <= from <= to <= @rows.size and are_events(@rows[from..to], @calls)
      :line(from, to, entry) => 0 <= from <= to <= @text.size and @text[from..to] == line_of(entry)
    }
  }

// Its part of the trace.
pub spec fn Sheet.events(self) -> [Entry] { events_in(@stretches, @rows, @calls) }

spec fn events_in(stretches: [Stretch], rows: [Row], calls: [Call]) -> [Entry] {
  last = stretches.last() else return []
  events_in(stretches[..stretches.size - 1], rows, calls) + match last {
    :rows(from, to) => if 0 <= from <= to <= rows.size {
      entries_of(rows[from..to], calls)
    } else {
      []
    }
    :line(_, _, entry) => [entry]
  }
}

// What the trace starts with.
pub fn Sheet.header(log_names: [Text]) -> Sheet {
  claim result.events().is_empty()

  var heading = List<u8>()
  for thread, name in log_names { heading.extend("# thread {thread + 1} {name}\n") }
  Sheet { heading }
}

// None of the rows is on it yet.
pub fn Sheet.new(number: Int, take rows: List<Row>, take calls: List<Call>) -> Sheet {
  claim result.events().is_empty() and result.heading.is_empty()

  Sheet { number, rows, calls }
}

// Returns false if the audit refuses one of them.
pub fn Sheet.add_rows(
  edit self,
  edit audit: Audit,
  edit warm_up: WarmUp,
  from: Int,
  to: Int,
) -> Bool {
  require 0 <= from <= to <= @rows.size
  claim @heading == old @heading and @rows == old @rows and @calls == old @calls
  claim audit.left_out() == (old audit).left_out()
  claim @keeps_up(old self, warm_up, old warm_up)
  claim if result {
    audit.passed == old audit.passed + entries_of(@rows[from..to], @calls)
      and warm_up.whole == old warm_up.whole + entries_of(@rows[from..to], @calls)
      and are_events(@rows[from..to], @calls)
  }

  if not audit.accepts_rows(@rows[from..to], @calls) { return false }
  start = from + warm_up.skip_rows(@rows[from..to], @calls)
  if start == to { return true }
  @add_carried(edit warm_up)
  warm_up.pass_rows(@rows[start..to], @calls)
  @stretches.push(:rows(start, to))
  true
}

// Returns false if the audit refuses it.
pub fn Sheet.add(edit self, edit audit: Audit, edit warm_up: WarmUp, entry: Entry) -> Bool {
  claim @heading == old @heading
  claim audit.passed == if result { old audit.passed + [entry] } else { old audit.passed }
  claim warm_up.whole == old warm_up.whole + if result { trace_of([entry]) } else { [] }
  claim @keeps_up(old self, warm_up, old warm_up)

  if not audit.accepts(entry) { return false }
  if entry.status is :left_out(_) or entry.action is :gap(_) { return true }
  if warm_up.skips(entry) { return true }
  @add_carried(edit warm_up)
  warm_up.pass(entry)
  @add_line(entry)
  true
}

// Since an earlier state of both, the sheet has gained just what the warm-up has let through.
pub spec fn Sheet.keeps_up(self, earlier: Sheet, warm_up: WarmUp, earlier_warm_up: WarmUp) -> Bool {
  warm_up.end == earlier_warm_up.end
    and earlier.events().is_prefix_of(@events())
    and warm_up.written == earlier_warm_up.written + @events()[earlier.events().size..]
}

fn Sheet.add_carried(edit self, edit warm_up: WarmUp) {
  claim @heading == old @heading and @rows == old @rows and @calls == old @calls
  claim warm_up.whole == old warm_up.whole and @keeps_up(old self, warm_up, old warm_up)

  carried = warm_up.carry_over()
  for at, entry in carried {
    invariant @events() == (old self).events() + carried[..at]

    @add_line(entry)
  }
}

fn Sheet.add_line(edit self, entry: Entry) {
  claim @heading == old @heading and @rows == old @rows and @calls == old @calls
  claim @events() == (old self).events() + [entry]

  from = @text.size
  write_event(edit @text, entry)
  @stretches.push(:line(from, @text.size, proof_only(entry)))
}

fn write_event(edit trace: List<u8>, entry: Entry) {
  claim trace == old trace + line_of(entry)
  claim if entry.is_invented() { trace.ends_with(" invented\n") }

  trace.extend_number(entry.time, 10)
  trace.push(' ')
  trace.extend_number(entry.source.thread + 1, 10)
  trace.push(':')
  trace.extend_number(entry.source.line, 10)
  trace.push(' ')
  write_action(edit trace, entry.action)
  match entry.status {
    :invented(_) => trace.extend(" invented\n")
    :moved => trace.extend(" moved\n")
    :recorded | :left_out(_) => trace.push('\n')
  }
}

pub fn write_action(edit out: List<u8>, action: Action) {
  claim out == old out + words_of(action)

  match action {
    :alloc(block) => {
      out.extend("alloc 0x")
      add_hex(edit out, block.address)
      out.extend(" {block.size}")
    }
    :free(address) => {
      out.extend("free 0x")
      add_hex(edit out, address)
    }
    :gap(_) => out.extend("gap")
  }
}

// Adds the sheet's part of the trace to a page, and passes the page on whenever it's full.
pub fn Sheet.print<E>(self, edit page: Page, emit: fn([u8]) fails E) {
  // It prints each of its events once, in order, and no other.
  claim if succeeds {
    page.written() == (old page).written() + @heading + lines_of(@events())
  }

  page.add(@heading)
  page.learn(@calls)
  for at, stretch in @stretches {
    invariant page.learned == @calls
    invariant page.written()
      == (old page).written() + @heading + lines_of(events_in(@stretches[..at], @rows, @calls))

    match stretch {
      :line(from, to, _) => page.add(@text[from..to])
      :rows(from, to) => page.add_rows(@rows[from..to], @calls)
    }

    if page.text().size >= page_size { page.flush(emit) }
  }
}
