import system { FakeDisk }
import ./helpers { input_of }

with Fs, Disk, FileInfo, FileControl = FakeDisk.new()

fn compare(contents: [u8], later: Size, chunk_size: ChunkSize) -> Size? {
  var first = Window(), second = Window()
  input_of(contents, chunk_size).size_if_identical(0, edit first, later, edit second)
}

test "records are identical only if every byte is, wherever the reads divide them" {
  chunk_size = each(1..10)
  expect compare("abc\nabc\n", 4, chunk_size) == 4
  expect compare("abc\nabc", 4, chunk_size) == 4
  expect compare("\n\nx", 1, chunk_size) == 1
  for other in ["xbc", "axc", "abx", "ab", "abcd", "abc\r", ""] {
    expect compare("abc\n{other}\n", 4, chunk_size) is none
  }
}

test "the end of a longer record is neither an original nor a suspect" {
  input = input_of("ab\nb\nab\n", each(1, 9))
  var comparer = Comparer()
  expect comparer.size_if_repeat(input, Suspect { position: 5, original: 0 }) == 3
  for suspect in [Suspect { position: 3, original: 1 }, Suspect { position: 6, original: 3 }] {
    expect comparer.size_if_repeat(input, suspect) fails io.Error { reason: :changed, .. }
  }
}

test "a record's pieces add up to the record" {
  input = input_of("one\n\nthree", each(1..12))
  var window = Window()
  for (start, record) in [(5, "three"), (0, "one"), (4, "")] {
    var joined = List<u8>()
    window.each_piece(input, start, piece => joined.extend(piece))
    expect joined == record.bytes
  }
}

test "a file that's cut, extended or overwritten counts as changed" {
  input = input_of("one\ntwo\n", 4)
  expect input.check_unchanged() succeeds
  Fs.time += 1_000_000_000
  file = io.open_to_write("in")
  match each(0..3) {
    0 => file.resize(4)
    1 => file.add("three\n")
    else => file.write_at(0, "two")
  }

  expect input.check_unchanged() fails io.Error { reason: :changed, .. }
}

test "a read fails if its bytes have gone" {
  input = input_of("one\ntwo\n", 4)
  io.open_to_write("in").resize(6)
  var window = Window()
  expect window.load(input, 4, 4) fails io.Error { reason: :changed, .. }
}
