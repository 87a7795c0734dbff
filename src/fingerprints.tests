import system { FakeDisk }
import ./helpers { Letter, entries_of, input_of, spell }
import ./input { ChunkSize }
import ./spill { BlockPool, Blocks }

with Blocks = BlockPool(), Fs, Disk, FileInfo, FileControl = FakeDisk.new()

const scheme = Scheme { seed: 7, bits: 48 }

fn expect_plain_scan(contents: [u8], chunk_size: ChunkSize) {
  var expected = List<Entry>(), position = 0
  for line in contents.split_inclusive('\n') {
    expected.push(Entry { position, value: Int(xxh.xxh64(line.cut('\n').0, 7) % (1 << 48)) })
    position += line.size
  }

  spill = Spill.create(".", 40)
  scanned = scan(input_of(contents, chunk_size), spill, scheme, Partitions(0))
  expect entries_of(spill, scanned.into_runs()[0]) == expected
}

test "each record is fingerprinted once, wherever the chunks divide it" (letters: List<Letter>) {
  expect_plain_scan(spell(letters), each(1, 2, 3, 7, 100))
}

test "a record that spans many chunks has the fingerprint that it would have in one" {
  long = "0123456789".repeat(300)
  expect_plain_scan("a\n{long}\nb\n{long}", each(31, 600, 3002, 3003, 10_000))
}
