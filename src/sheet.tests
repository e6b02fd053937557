import ./batches { audit_of }
import ./event { Block }

test "prints what the audit accepts for the trace, and nothing else" {
  calls: List<Call> = [Call.of(:alloc(Block { address: 16, size: 8 })), Call.of(:free(16))]
  rows = List.filled_by(4, at => Row { time: 5, line: at + 1, thread: 0, call: u32(min(at, 1)) })
  var sheet = Sheet.new(1, rows, calls), page = Page.new(1), warm_up = WarmUp.new(1)
  var audit = audit_of(rows.map(row => row.entry(calls[row.call])))
  expect sheet.add_rows(edit audit, edit warm_up, 0, 1)
  expect sheet.add(edit audit, edit warm_up, rows[1].entry(calls[1], :moved))
  expect not sheet.add(edit audit, edit warm_up, rows[2].entry(calls[1]))
  expect sheet.add(edit audit, edit warm_up, rows[2].entry(calls[1], :left_out(:never_allocated)))
  expect not sheet.add_rows(edit audit, edit warm_up, 3, 4)
  sheet.print(edit page, _ => {})
  expect page.text() == "5 1:1 alloc 0x10 8\n5 1:2 free 0x10 moved\n"
}
