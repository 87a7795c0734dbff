import ./helpers { Letter, spell }

fn expect_plain_search(edit terminators: Terminators, bytes: [u8]) {
  terminators.find(bytes, :lines('\n'), :may_open)
  var expected = List<u32>()
  for offset, byte in bytes {
    expect terminators.index_of(offset) == if byte == '\n' { expected.size } else { none }
    if byte == '\n' { expected.push(u32(offset)) }
  }

  expect terminators.offsets() == expected
}

test "each terminator is found, whatever was searched before" (texts: List<List<Letter>>) {
  var terminators = Terminators()
  for letters in texts { expect_plain_search(edit terminators, spell(letters)) }
}

test "a buffer may be all terminators, or have one in many rows" {
  var terminators = Terminators()
  line = "x".repeat(each(0, 1, 63, 64, 5000)) + "\n"
  size = each(4095, 4096, 8193)
  expect_plain_search(edit terminators, line.repeat(size / line.size + 1).bytes[..size])
}

test "a newline in a quoted field isn't a terminator, even if the field began before the buffer" {
  var terminators = Terminators()
  row = "\"" + "\n".repeat(each(0, 1, 61, 62, 500)) + "\"\n"
  terminators.find(row.repeat(200).bytes[1..], :csv(','), :quoted)
  expect terminators.offsets() == List.filled_by(200, i => u32((i + 1) * row.size - 2))
}
