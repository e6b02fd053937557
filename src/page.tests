import ./event { Block }

// Numbers of every length, which are often just beside a change of stem.
fn near_a_power(power: u8, distance: i8) -> Int { Int(10).pow(power % 19) + distance }

test "a row is written as plain formatting would" (
  lines: List<(u8, i8, u8, i8, Bool)>,
  block: Block,
  shift: u8,
) {
  address = block.address >> (shift % 64)
  size = block.size >> (Int(shift) / 4)
  calls = [Call { address, amount: size, kind: :alloc }, Call { address, kind: :free }]
  texts = ["alloc 0x{address.hex(1)} {size}", "free 0x{address.hex(1)}"]
  rows = lines.map(((time_power, time_step, line_power, line_step, is_free)) => Row {
    time: near_a_power(time_power, time_step),
    line: near_a_power(line_power % 17, line_step).abs(),
    thread: 11 * u32(time_power % 2),
    call: u32(is_free),
  })

  var page = Page.new(12)
  page.learn(calls)
  page.add_rows(rows, calls)
  expect page.text().utf8_lossy()
    == rows.map(row => "{row.time} {row.thread + 1}:{row.line} {texts[row.call]}\n").join("")
}

test "the longest time and line fit" {
  var page = Page.new(1)
  calls = [Call { address: u64.max_value(), kind: :free }]
  page.learn(calls)
  page.add_rows([Row { time: Int.max_value(), line: 1 << 56, thread: 0, call: 0 }], calls)
  expect page.text() == "9223372036854775807 1:72057594037927936 free 0xffffffffffffffff\n"
}

test "the lowest time isn't taken for the one after the highest" {
  var page = Page.new(1)
  calls = [Call { kind: :free }]
  page.learn(calls)
  rows = [Int.max_value(), Int.min_value()].map(time => Row { time, line: 1, thread: 0, call: 0 })
  page.add_rows(rows, calls)
  expect page.text() == "9223372036854775807 1:1 free 0x0\n-9223372036854775808 1:1 free 0x0\n"
}
