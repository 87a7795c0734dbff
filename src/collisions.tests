import system { FakeDisk }
import ./helpers { input_of }

with Fs, Disk, FileInfo, FileControl = FakeDisk.new()

test "a record that differs from its original may repeat the one before that" {
  input = input_of("a\nb\na\nc\nb", each(1, 9))
  var collisions = Collisions(), found = List<Extent>()
  for position in [2, 4, 6, 8] {
    mismatch = Mismatch { position, original: position - 2, size: 2 }
    found.append(collisions.first_copies(input, [mismatch]))
  }

  expect found == [2, 6].map(start => Extent { start, size: 2 })
  expect collisions.count == 4
}

test "in a stretch that differs, only the records that differ are collisions" {
  var collisions = Collisions()
  mismatch = Mismatch { position: 7, original: 0, size: 7 }
  expect collisions.first_copies(input_of("a\nbb\nc\na\nbx\nc\n", 4), [mismatch])
    == [Extent { start: 9, size: 3 }]
  expect collisions.count == 1
}
