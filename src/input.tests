import system { FakeDisk }
import ./helpers { CsvLetter, input_of, rows_of, spell_csv }
import ./plain { plain_csv }

with Fs, Disk, FileInfo, FileControl = FakeDisk.new()

fn compare(contents: [u8], later: Size, chunk_size: ChunkSize) -> Size? {
  var first = Window(), second = Window()
  input_of(contents, chunk_size).size_if_identical(0, edit first, later, edit second)
}

test "records are identical only if every byte is, wherever the reads divide them" {
  chunk_size = each(1..10)
  expect compare("abc\nabc\n", 4, chunk_size) == 4
  expect compare("abc\nabc", 4, chunk_size) == 4
  expect compare("\n\nx", 1, chunk_size) == 1
  for other in ["xbc", "axc", "abx", "ab", "abcd", "abc\r", ""] {
    expect compare("abc\n{other}\n", 4, chunk_size) is none
  }
}

test "the end of a longer record is neither an original nor a suspect" {
  input = input_of("ab\nb\nab\n", each(1, 9))
  var comparer = Comparer()
  expect comparer.size_if_repeat(input, Suspect { position: 5, original: 0 }) == 3
  for suspect in [Suspect { position: 3, original: 1 }, Suspect { position: 6, original: 3 }] {
    expect comparer.size_if_repeat(input, suspect) fails io.Error { reason: :changed, .. }
  }
}

test "a record's parts add up to the record" {
  input = input_of("one\n\nthree", each(1..12))
  var window = Window()
  for (start, record) in [(5, "three"), (0, "one"), (4, "")] {
    var joined = List<u8>()
    window.each_record_part(input, start, bytes => joined.extend(bytes))
    expect joined == record.bytes
  }
}

test "a file that's cut, extended or overwritten counts as changed" {
  input = input_of("one\ntwo\n", 4)
  expect input.check_unchanged() succeeds
  Fs.time += 1_000_000_000
  file = io.open_to_write("in")
  match each(0..3) {
    0 => file.resize(4)
    1 => file.add("three\n")
    else => file.write_at(0, "two")
  }

  expect input.check_unchanged() fails io.Error { reason: :changed, .. }
}

test "a read fails if its bytes have gone" {
  input = input_of("one\ntwo\n", 4)
  io.open_to_write("in").resize(6)
  var window = Window()
  expect window.load(input, 4, 4) fails io.Error { reason: :changed, .. }
}

test "the quoting is known everywhere, or else the unclosed quote is" (letters: List<CsvLetter>) {
  contents = spell_csv(letters)
  (chunk_size, bits, segment_count) = each((1, 0, 100), (3, 2, 3), (100, 1, 1), (7, 9, 2))
  unclosed_line = plain_csv(contents).unclosed_line
  input = input_of(contents, chunk_size)
      .into_rows(',', bits, segment_count) catch UnclosedQuote(e) {
    expect e.line == unclosed_line
    return
  }

  expect unclosed_line is none
  var window = Window(), expected = Quoting.may_open
  for position in 0..=contents.size {
    expect window.read_quoting(input, position) == expected
    if contents.get(position) is some(byte) { expected = input.format.step(expected, byte) }
  }
}

test "an unclosed quote's line counts quoted newlines, and isn't that of a doubled quote" {
  (contents, line) =
    each(("\"", 1), ("\"\"\"\n\"\"", 1), ("\"\n\",5\",\"\n\"\"\n", 2), ("\n\n\"", 3))
  expect rows_of(contents, each(1, 2, 100)) fails UnclosedQuote(e) and e.line == line
}

test "a row that no longer ends means that the file changed" {
  input = rows_of("a\n\"b\"", each(1, 9))
  io.open_to_write("in").write_at(4, "x")
  var window = Window()
  expect window.record_size(input, 2) fails io.Error { reason: :changed, .. }
  expect window.each_record_part(input, 2, _ => {}) fails io.Error { reason: :changed, .. }
}
