import system { FakeDisk }
import ./helpers { entries_of, run_of }
import ./spill { BlockPool, Blocks }

with Blocks = BlockPool(), Fs, Disk, FileInfo, FileControl = FakeDisk.new()

test "the format, worked by hand" {
  entries = [
    Entry { position: 0, value: 0 },
    Entry { position: 5, value: 0x1234 },
    Entry { position: 261, value: 7 },
  ]

  expect run_of(Spill.create(".", 64), entries).tail == [0x00, 0x21, 5, 0x34, 0x12, 0x12, 0, 1, 7]
}

test "a run reads back, across any number of blocks" (values: Map<Size, Size>, extra: u8) {
  spill = Spill.create(".", max_entry_size + Int(extra))
  entries = values.map((position, value) => Entry { position, value }).sorted_by(e => e.position)
  expect entries_of(spill, run_of(spill, entries)) == entries
}

test "numbers on both sides of every width read back" {
  spill = Spill.create(".", 64)
  for bits in 0..=56 {
    for number in [(1 << bits) - 1, 1 << bits] {
      alone = [Entry { position: number, value: number }]
      followed = [Entry { position: 0, value: number }, Entry { position: 1 << 55, value: 1 << 55 }]
      expect entries_of(spill, run_of(spill, alone)) == alone
      expect entries_of(spill, run_of(spill, followed)) == followed
    }
  }
}
