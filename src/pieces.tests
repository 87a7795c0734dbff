import io
import system { FakeDisk }
import ./helpers { input_of, piece_of, run_of, suspect_of }
import ./spill { BlockPool, Blocks }

with Blocks = BlockPool(), Fs, Disk, FileInfo, FileControl = FakeDisk.new()

test "the spans cover the input, and each has the suspects that start in it" {
  spill = Spill.create(".", 24)
  input = input_of("x".repeat(19), 4)
  (a, b, c) = (suspect_of(7, 0), suspect_of(3, 1), suspect_of(16, 2))
  var spans = Spans([run_of(spill, [a]), Run(), run_of(spill, [b, c])])
  expect spans.next(input, spill, 3) == Span { start: 0, end: 8, suspects: [a, b] }
  expect spans.next(input, spill, 3) == Span { start: 8, end: 16, suspects: [] }
  expect spans.next(input, spill, 3) == Span { start: 16, end: 19, suspects: [c] }
  expect spans.next(input, spill, 3) is none
}

test "neighbors make one stretch only if their originals are neighbors too" {
  input = input_of("a\nbb\nc\nd\na\nbb\nx\nd\nc\na", 4)
  suspects = [(18, 5), (11, 2), (20, 9), (9, 0), (16, 7)].map(((at, to)) => suspect_of(at, to))
  piece = piece_of(input, 9, 21, suspects)
  expect piece.stretches == [
    Stretch { original: 0, offset: 0, size: 5 },
    Stretch { original: 7, offset: 7, size: 2 },
    Stretch { original: 5, offset: 9, size: 2 },
  ]

  expect piece.overhang == Suspect { position: 20, original: 9 }
}

test "a suspect in the middle of a record means that the file changed, even at a piece's start" {
  expect piece_of(input_of("a\nbb\n", 4), each(0, 3), 5, [suspect_of(3, 0)]) fails io.Error {
    reason: :changed,
    ..,
  }
}
