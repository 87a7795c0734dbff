import system { FakeDisk }
import ./helpers { entries_of, input_of, run_of }
import ./spill { BlockPool, Blocks }

with Blocks = BlockPool(), Fs, Disk, FileInfo, FileControl = FakeDisk.new()

fn suspect_of(position: Size, original: Size) -> Entry {
  Entry { position, value: position - original }
}

test "only the suspects with identical bytes are dropped, however they're batched" {
  spill = Spill.create(".", 24)
  input = input_of("aa\nbb\nbb\nab\naa\nb\naa", each(1, 4, 100))
  suspects = [
    run_of(spill, [suspect_of(6, 3), suspect_of(15, 3)]),
    run_of(spill, [suspect_of(9, 0), suspect_of(12, 0), suspect_of(17, 0)]),
  ]

  verdicts = check(input, spill, suspects, BatchLimits { count: each(1, 2, 9), span: each(0, 99) })
  expect entries_of(spill, verdicts.drops)
    == [6, 12, 17].map(at => Entry { position: at, value: 3 })
  expect verdicts.dropped_records == 3
  expect entries_of(spill, verdicts.collisions).map(entry => entry.position) == [9, 15]
}

test "an overlap takes two reads, and is dropped as one stretch" {
  spill = Spill.create(".", 4096)
  export = List.filled_by(100, i => "{i.zero_pad(9)}\n").join("")
  input = input_of(export + export, 4096)
  suspects = run_of(spill, List.filled_by(100, i => suspect_of(1000 + 10 * i, 10 * i)))
  verdicts = check(input, spill, [suspects], BatchLimits { count: 100, span: 1000 })
  expect entries_of(spill, verdicts.drops) == [Entry { position: 1000, value: 1000 }]
  expect verdicts.dropped_records == 100
  expect Disk.read_at_yielding.calls.size == 2
}

test "reads stay large after an original crosses the end of one" {
  spill = Spill.create(".", 4096)
  export = List.filled_by(100, i => "{i.zero_pad(999)}\n").join("")
  input = input_of(export + export, 10_500)
  suspects = run_of(spill, List.filled_by(100, i => suspect_of(100_000 + 1000 * i, 1000 * i)))
  verdicts = check(input, spill, [suspects], BatchLimits { count: 100, span: 100_000 })
  expect verdicts.dropped_records == 100

  // One for the suspects, one for every ten originals, and two to finish the last pair, whose size
  // isn't known beforehand.
  expect Disk.read_at_yielding.calls.size == 13
}

test "a read covers the originals that are close together, up to a limit" {
  suspects = [0, 50, 9000].map(original => Suspect { position: 10_000, original, size_hint: 10 })
  expect read_size(suspects, 1 << 20) == 60
  expect read_size(suspects, 55) == 55
  expect read_size(suspects[2..], 55) == 10
}
