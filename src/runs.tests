import system { FakeDisk }
import ./helpers { entries_of, run_of }
import ./spill { BlockPool, Blocks }

with Blocks = BlockPool(), Fs, Disk, FileInfo, FileControl = FakeDisk.new()

test "the format, worked by hand" {
  entries = [
    Entry { position: 0, value: 0 },
    Entry { position: 5, value: 0x1234 },
    Entry { position: 261, value: 1 << 40 },
  ]

  words: List<u64> = [0, 0x1234_000005, 0xffff_ffff_ffff_ffff, 256, 1 << 40]
  expect run_of(Spill.create(".", 64), entries).tail == words.flat_map(w => w.le_bytes().list())
}

test "a run can be read up to one position after another" (gaps: List<u32>, step: u32) {
  spill = Spill.create(".", 24)
  entries =
    List.filled_by(gaps.size, i => Entry { position: i + gaps[..i].sum(gap => Int(gap)), value: i })
  var reader = run_of(spill, entries).into_reader(), start = 0
  for end in [0, Int(step), Int(step) + 1, 3 * Int(step) + 1, 1 << 56] {
    var found = List<Entry>()
    reader.read_below(spill, end, edit found)
    expect found == entries.filter(entry => start <= entry.position < end)
    start = end
  }
}

test "a run reads back, across any number of blocks" (values: Map<Size, Size>, extra: u8) {
  spill = Spill.create(".", max_entry_size + Int(extra))
  entries = values.map((position, value) => Entry { position, value }).sorted_by(e => e.position)
  expect entries_of(spill, run_of(spill, entries)) == entries
}

test "numbers on both sides of every width read back" {
  spill = Spill.create(".", 64)
  for bits in 0..=56 {
    for number in [(1 << bits) - 1, 1 << bits] {
      alone = [Entry { position: number, value: number }]
      followed = [Entry { position: 0, value: number }, Entry { position: 1 << 55, value: 1 << 55 }]
      expect entries_of(spill, run_of(spill, alone)) == alone
      expect entries_of(spill, run_of(spill, followed)) == followed
    }
  }
}

test "pushing many at once spills what pushing each would" (values: Map<u32, Size>, extra: u8) {
  spill = Spill.create(".", max_entry_size + Int(extra))
  entries = values
    .map((position, value) => Entry { position, value: value >> (position % 32) })
    .sorted_by(entry => entry.position)
  var run = Run(), block = List<Entry>(), read_back = List<Entry>()
  run.push_all(spill, entries)
  expect run.tail == run_of(spill, entries).tail and run.count == entries.size
  var reader = run.into_reader()
  while reader.next_block(spill, edit block) { read_back.extend(block) }
  expect read_back == entries
}
