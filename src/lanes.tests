import system { FakeDisk }
import ./extents { Extent }
import ./helpers { input_of, piece_of, suspect_of }

with Fs, Disk, FileInfo, FileControl = FakeDisk.new()

test "a batch finds each record that differs, with one read for each region of originals" {
  rows = List.filled_by(64, i => "{i.zero_pad(7)}\n")
  changed = each(0..64)
  shuffled = List.filled_by(64, i => if i == changed { "changed\n" } else { rows[i * 5 % 64][..] })
  input = input_of(rows.join("") + shuffled.join(""), 64)
  suspects = List.filled_by(64, i => suspect_of(512 + 8 * i, 8 * (i * 5 % 64)))
  layout = Layout { piece_bits: 6, region_bits: 7, batch_memory: 0 }
  batch = List.filled_by(8, i => {
    piece = piece_of(input, 512 + 64 * i, 576 + 64 * i, suspects[8 * i..8 * i + 8])
    hold(input, piece, layout)
  })

  checked = check_batch(input, batch, layout)
  expected = Mismatch { position: 512 + 8 * changed, original: 8 * (changed * 5 % 64), size: 8 }
  for index, piece in checked {
    expect piece.suspect_extents == [Extent { start: piece.start, size: 64 }]
    expect piece.mismatches.list() == [expected].filter(_ => index == changed / 8)
  }

  // Each piece starts with a suspect, so the byte before it is read too.
  expect Disk.read_at_yielding.calls.size == 2 * 8 + 4
}
