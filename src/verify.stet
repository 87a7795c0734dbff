// Checks the suspects' real bytes against their originals', a stretch at a time.
import ./input { Input, Window }
import ./pieces { Piece, Stretch }
import ./runs { Entry }

// Originals that start in one region of the file can share a read.
const region_bits = 17

// Reading through a gap of this many bytes costs about as much as another system call.
const cheap_gap = 4096

// Suspects that aren't all identical to their originals. Some may be repeats even so.
pub data Mismatch { position: Size, original: Size, size: Size }

pub data Checked {
  start: Size,
  end: Size,
  window: Window,
  suspect_count: Size,
  // Where the suspects are, in position order. Values are sizes, and the last may pass `end`.
  suspects: List<Entry>,
  // Those of them that can't be dropped without a closer look, in any order.
  mismatches: List<Mismatch>,
}

pub fn check(input: Input, take piece: Piece, edit originals: Window) -> Checked {
  var suspects = extents(piece), mismatches = List<Mismatch>()
  if not piece.stretches.is_sorted_by(region_of) { piece.stretches.sort_by_int(region_of) }
  for group in piece.stretches.chunks_by(region_of) {
    compare_region(input, piece, group, edit originals, edit mismatches)
  }

  if piece.overhang is some(Entry { position, value: distance }) {
    var own = Window()
    original = position - distance
    size = input.size_if_identical(original, edit originals, position, edit own) else {
      whole = own.record_size(input, position)
      mismatches.push(Mismatch { position, original, size: whole })
      whole
    }

    suspects.push(Entry { position, value: size })
  }

  Piece { start, end, window, suspect_count, .. } = take piece
  Checked { start, end, window, suspect_count, suspects, mismatches }
}

fn region_of(stretch: Stretch) -> Int { stretch.original >> region_bits }

fn extents(piece: Piece) -> List<Entry> {
  piece.stretches.map(stretch => Entry {
    position: piece.start + stretch.offset,
    value: stretch.size,
  })
}

fn compare_region(
  input: Input,
  piece: Piece,
  stretches: [Stretch],
  edit originals: Window,
  edit mismatches: List<Mismatch>,
) {
  var low = input.size, high = 0, total = 0
  for stretch in stretches {
    (low, high) = (min(low, stretch.original), max(high, stretch.original + stretch.size))
    total += stretch.size
  }

  is_dense = high - low <= total + cheap_gap * stretches.size
  if is_dense { originals.load(input, low, high - low) }
  held = piece.window.bytes_from(piece.start)
  for Stretch { original, offset, size } in stretches {
    if not is_dense { originals.load(input, original, size) }
    if originals.bytes_from(original)[..size] != held[offset..offset + size] {
      mismatches.push(Mismatch { position: piece.start + offset, original, size })
    }
  }
}
