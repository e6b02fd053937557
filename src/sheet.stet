// Output that has passed the audit. Most of its lines are still rows, so that the core that writes
// them can make their text in its own cache.
import ./batch { Call, Row }
import ./page { Page }

// The text is passed on in parts of about this size.
const page_size = 1 << 18

// Some of a sheet's rows, or some bytes of its ready text.
type Stretch = rows(from: Int, to: Int) | text(from: Int, to: Int)

// What the trace has, in order.
pub type Layout { stretches: List<Stretch> = [], text: List<u8> = [] }

pub fn Layout.new() -> Layout { Layout {} }

pub fn Layout.add_rows(edit self, from: Int, to: Int) { @stretches.push(:rows(from, to)) }

pub fn Layout.add_text(edit self, write: fn(edit List<u8>)) {
  from = @text.size
  write(edit @text)
  @stretches.push(:text(from, @text.size))
}

pub data Sheet {
  layout: Layout,
  rows: List<Row> = [],
  calls: List<Call> = [],
  doubts: List<u8> = [],
}

// Adds the sheet's part of the trace to a page, and passes the page on whenever it's full.
pub fn Sheet.print<E>(self, edit page: Page, emit: fn([u8]) fails E) {
  page.learn(@calls)
  for stretch in @layout.stretches {
    match stretch {
      :text(from, to) => page.add(@layout.text[from..to])
      :rows(from, to) => page.add_rows(@rows[from..to], @calls)
    }

    if page.text().size >= page_size { page.flush(emit) }
  }
}
