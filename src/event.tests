test "each kind of line" {
  expect parse("5 alloc 0x10 32") == :event(5, :alloc(Block { address: 16, size: 32 }))
  expect parse("  5\tfree 16  # the header\r") == :event(5, :free(16))
  expect parse("gap") == :gap(none)
  expect parse("gap 12") == :gap(12)
  expect parse(each("", " \r", "# 5 free 16")) == :blank
}

test "a block may end at the top of memory, but not past it" {
  expect parse("0 alloc 0xfffffffffffffff0 16") is :event(0, :alloc(_))
  expect parse("0 alloc 0xfffffffffffffff0 17") fails :past_the_end
}

test "a bad line says what's wrong with it" {
  expect parse(each("-1 free 1", "4611686018427387904 free 1", "free 1")) fails :bad_time
  expect parse(each("1", "1 malloc 1 1", "1 gap")) fails :bad_action
  expect parse(each("1 free", "1 free 0x", "1 free 0x10000000000000000")) fails :bad_address
  expect parse(each("1 alloc 1", "1 alloc 1 -1")) fails :bad_size
  expect parse(each("gap -1", "gap many", "gap 72057594037927937")) fails :bad_count
  expect parse(each("gap 1 1", "1 free 1 1", "1 alloc 1 1 1")) fails :extra_words
}

test "any event reads back" (time: Time, block: Block) {
  expect parse("{time} alloc {block.address} {block.size}") == :event(time, :alloc(block))
  expect parse("{time} free 0x{block.address.hex(1)}") == :event(time, :free(block.address))
}
