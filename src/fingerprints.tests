import system { FakeDisk }
import ./helpers { Letter, entries_of, hash_of, input_of, spell }
import ./input { ChunkSize }
import ./spill { BlockPool, Blocks }

with Blocks = BlockPool(), Fs, Disk, FileInfo, FileControl = FakeDisk.new()

const scheme = Scheme { seed: 7, bits: 48 }

fn expect_plain_scan(contents: [u8], segment_count: Size, chunk_size: ChunkSize) {
  var expected = List<Entry>(), position = 0
  for line in contents.split_inclusive('\n') {
    expected.push(Entry { position, value: Int(hash_of(line.cut('\n').0, 7) % (1 << 48)) })
    position += line.size
  }

  spill = Spill.create(".", 40)
  segments = scan(input_of(contents, chunk_size), spill, scheme, 0, segment_count)
  expect segments.flat_map(segment => entries_of(spill, segment.into_runs()[0])) == expected
}

test "each record is fingerprinted once, wherever the segments divide it" (letters: List<Letter>) {
  expect_plain_scan(spell(letters), each(1, 2, 3, 7, 100), 1)
}

test "a record that spans many chunks has the fingerprint that it would have in one" {
  long = "0123456789".repeat(300)
  expect_plain_scan(
    "a\n{long}\nb\n{long}",
    each(1, 2, 3, 10, 200),
    each(31, 600, 3002, 3003, 10_000),
  )
}

test "records of each length end on both sides of a block and a read" {
  contents = List.filled_by(530, size => "x".repeat(size)).join("\n")
  expect_plain_scan(contents, each(1, 30), each(256, 1000))
}
