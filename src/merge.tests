import system { FakeDisk }
import ./helpers { entries_of, run_of }
import ./spill { BlockPool, Blocks }

with Blocks = BlockPool(), Fs, Disk, FileInfo, FileControl = FakeDisk.new()

type RunCount = Int where 1 <= it <= 300

test "entries that are dealt out to runs come back in order" (owners: List<u16>, count: RunCount) {
  spill = Spill.create(".", 24)
  entries = List.filled_by(owners.size, i => Entry { position: i * i, value: Int(owners[i]) })
  dealt = List.filled_by(count, run => run_of(spill, entries.filter(e => e.value % count == run)))
  expect entries_of(spill, merge_into_run(spill, dealt)) == entries
}

test "runs may be empty, or far apart" {
  spill = Spill.create(".", 24)
  (near, far) = (Entry { position: 0, value: 9 }, Entry { position: 1 << 50, value: 8 })
  var merge = Merge(spill, [run_of(spill, [far]), Run(), run_of(spill, [near])])
  for entry in [near, far] { expect merge.next(spill) == entry }
  expect merge.next(spill) is none
  expect merge_into_run(spill, []).count == 0
}
