import system { FakeDisk }
import ./collisions { Collisions }
import ./helpers { input_of, piece_of, suspect_of }
import ./runs { Entry }

with Fs, Disk, FileInfo, FileControl = FakeDisk.new()

fn check_range(input: Input, start: Size, end: Size, suspects: [Entry]) -> Checked {
  var originals = Window()
  layout = Layout { piece_bits: 20, region_bits: 17, batch_memory: 0 }
  check_alone(input, piece_of(input, start, end, suspects), layout, edit originals)
}

test "only the suspects with identical bytes pass, however the input is cut" {
  input = input_of("aa\nbb\nbb\nab\naa\nb\naa", each(1, 4, 100))
  suspects = [(6, 3), (9, 0), (12, 0), (15, 3), (17, 0)].map(((at, to)) => suspect_of(at, to))
  size = each(1, 2, 5, 9, 99)
  var covered = List<Int>(), mismatches = List<Mismatch>()
  for start in 0..input.size by size {
    end = min(start + size, input.size)
    checked = check_range(input, start, end, suspects.filter(s => start <= s.position < end))
    for extent in checked.suspect_extents {
      for offset in 0..extent.size { covered.push(extent.start + offset) }
    }

    mismatches.extend(checked.mismatches)
  }

  expect covered == List.filled_by(14, offset => 6 + offset)
  var collisions = Collisions()
  expect collisions.first_copies(input, mismatches)
    == [Extent { start: 9, size: 3 }, Extent { start: 15, size: 2 }]
}

test "a stretch doesn't pass as a repeat of the end of a longer record" {
  expect check_range(input_of("ab\nb\n", 4), 0, 5, [suspect_of(3, 1)]).mismatches
    == [Mismatch { position: 3, original: 1, size: 2 }]
}

test "an overlap takes two reads and a look at the byte before, and is dropped as one stretch" {
  export = List.filled_by(100, i => "{i.zero_pad(9)}\n").join("")
  suspects = List.filled_by(100, i => suspect_of(1000 + 10 * i, 10 * i))
  checked = check_range(input_of(export + export, 4096), 1000, 2000, suspects)
  expect checked.suspect_extents == [Extent { start: 1000, size: 1000 }]
  expect checked.mismatches == []
  expect Disk.read_at_yielding.calls.size == 3
}

test "originals that are close together share a read, and others have one each" {
  (step, reads) = each((2, 1), (50, 2))
  export = List.filled_by(100, i => "{i.zero_pad(999)}\n").join("")
  suspects = List.filled_by(100 / step, i => suspect_of(100_000 + 1000 * step * i, 1000 * step * i))
  expect check_range(input_of(export + export, 4096), 100_000, 200_000, suspects).mismatches == []
  expect Disk.read_at_yielding.calls.size == 2 + reads
}
