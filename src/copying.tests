import io
import system { FakeDisk }
import ./helpers { extents_of, input_of, piece_of, roomy_outbox, sent_bytes }
import ./output { Outbox }

with Outbox = roomy_outbox(), Fs, Disk, FileInfo, FileControl = FakeDisk.new()

// Each drop is a position and a size. The input is given in pieces of its chunk size.
fn copied(input: Input, drops: [(Size, Size)], selection: Selection = :survivors) -> Text {
  var copier = Copier(selection, 3)
  for start in 0..input.size by input.chunk_size {
    end = min(start + input.chunk_size, input.size)
    suspect_extents = extents_of(drops).filter(drop => start <= drop.start < end)
    window = piece_of(input, start, end, []).window
    copier.add(input, Checked {
      start,
      end,
      window,
      suspect_count: 0,
      suspect_extents,
      mismatches: [],
    })
  }

  _ = copier.finish(input)
  sent_bytes().into_text_lossy()
}

test "everything but the drops is copied, in order" {
  input = input_of("a\nbb\nccc\nd", each(1..12))
  expect copied(input, []) == "a\nbb\nccc\nd"
  expect copied(input, [(2, 3)]) == "a\nccc\nd"
  expect copied(input, [(2, 3), (5, 4)]) == "a\nd"
  expect copied(input, [(2, 3), (9, 2)]) == "a\nccc\n"
}

test "just the drops are listed, in order, however many pieces they cross" {
  input = input_of("a\nbb\nccc\nd", each(1..12))
  expect copied(input, [], :drops) == ""
  expect copied(input, [(2, 3)], :drops) == "bb\n"
  expect copied(input, [(2, 3), (5, 4)], :drops) == "bb\nccc\n"
  expect copied(input, [(2, 3), (9, 2)], :drops) == "bb\nd"
}

test "drops that overlap mean that the file changed" {
  input = input_of("a\nbb\nccc\n", 4)
  expect copied(input, [(2, 4), (5, 4)], each(Selection.all)) fails io.Error {
    reason: :changed,
    ..,
  }
}
