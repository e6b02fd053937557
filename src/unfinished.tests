test "each beginning of a line that can be read is used or skipped" {
  line = each(
    "gap 12",
    " 4611686018427387903\talloc  0xfffffffffffffff0 0x10 \r",
    "5 alloc 18446744073709551615 1 # a comment",
    "05 free 0x1F",
  )

  expect fate_of(line.first_bytes(each(2..=line.size))) is not none
}

test "a blank line or a comment is no doubt" {
  expect fate_of(each("", " \t\r", "# 5 fr", " #")) is none
}

test "a line that nothing could finish isn't skipped" {
  expect fate_of(each("x", "ga ", "gaps", "gap 1 1", "gap 72057594037927937", "0x")) is none
  expect fate_of(each("4611686018427387904", "1 gap", "1 al ", "1 free 0x ", "1 free 1 1")) is none
  expect fate_of(each("1 alloc 1 # 8", "1#", "1 alloc 0xfffffffffffffff0 17", "1 fr\0")) is none
}
