import system { FakeDisk }
import ./helpers {
  CsvLetter, Letter, closed, entries_of, hash_of, input_of, rows_of, spell, spell_csv,
}
import ./input { ChunkSize }
import ./plain { plain_csv }
import ./spill { BlockPool, Blocks }

with Blocks = BlockPool(), Fs, Disk, FileInfo, FileControl = FakeDisk.new()

const scheme = Scheme { seed: 7, bits: 48 }

fn expect_plain_scan(contents: [u8], segment_count: Size, chunk_size: ChunkSize) {
  expect_scan(input_of(contents, chunk_size), segment_count, contents.split_inclusive('\n'))
}

fn expect_scan_of_rows(contents: [u8], segment_count: Size, chunk_size: ChunkSize) {
  rows = plain_csv(contents).rows
  expect_scan(rows_of(contents, chunk_size, 4), segment_count, rows.map(row => row[..]))
}

fn expect_scan(input: Input, segment_count: Size, records: [[u8]]) {
  var expected = List<Entry>(), position = 0
  for record in records {
    hash = hash_of(record.strip_suffix("\n") else record, 7)
    expected.push(Entry.with_fingerprint(position, Int(hash % (1 << 48))))
    position += record.size
  }

  spill = Spill.create(".", 40)
  segments = scan(input, spill, scheme, 0, segment_count)
  expect segments.flat_map(segment => entries_of(spill, segment.into_runs()[0])) == expected
}

test "each record is fingerprinted once, wherever the segments divide it" (letters: List<Letter>) {
  expect_plain_scan(spell(letters), each(1, 2, 3, 7, 100), 1)
}

test "a record that spans many chunks has the fingerprint that it would have in one" {
  long = "0123456789".repeat(300)
  expect_plain_scan(
    "a\n{long}\nb\n{long}",
    each(1, 2, 3, 10, 200),
    each(31, 600, 3002, 3003, 10_000),
  )
}

test "records of each length end on both sides of a block and a read" {
  contents = List.filled_by(530, size => "x".repeat(size)).join("\n")
  expect_plain_scan(contents, each(1, 30), each(256, 1000))
}

test "each row is fingerprinted once, wherever the segments divide it" (letters: List<CsvLetter>) {
  expect_scan_of_rows(closed(spell_csv(letters)), each(1, 2, 7, 100), 1)
}

test "a read can begin anywhere in a row, even between two quotes" {
  row = "x".repeat(each(0..12)) + ",\"a\"\"\n\"b\"\"c".repeat(80)
  expect_scan_of_rows("{row}\nb\n{row}", each(1, 5), each(31, 600))
}
