// Checks one piece's suspects against their originals' real bytes, and says when it's safe to drop
// them. lanes.stet does the same for a batch of pieces.
part proofs/verify

import ./compare { HeldBytes, Mismatch, are_compared, compare_all, reports }
import ./extents { Extent, are_whole, covers }
import ./input { Comparer, Input, Window, each_record_repeats, records_start_afresh }
import ./layout { Layout }
import ./pieces { Piece, Stretch }

pub data Checked {
  start: Size,
  end: Size,
  window: Window,
  suspect_count: Size,
  // Where the suspects are, in position order. Neighbors share an extent, and the last extent may
  // pass `end`.
  suspect_extents: List<Extent>,
  // The suspects that can't be dropped without a closer look, in any order.
  mismatches: List<Mismatch>,
}

// Whether it's safe to drop the suspects that aren't mismatches: they're whole records, and none is
// a first copy. The piece also has the file's bytes, for the copy.
pub spec fn Checked.is_sound(self, input: Input, contents: [u8]) -> Bool {
  opaque

  @is_sound_except(input, contents, [])
}

// The same, apart from stretches that are yet to be compared.
pub spec fn Checked.is_sound_except(
  self,
  input: Input,
  contents: [u8],
  stretches: [Stretch],
) -> Bool {
  @window.shows_part(input, contents, @start, @end)
    and are_whole(input, contents, @suspect_extents)
    and (every stretch in stretches {
      stretch.fits(@start, @end)
        and input.are_whole_records(contents, @start + stretch.offset, stretch.size)
    })
    and every position: Int {
      if covers(@suspect_extents, position) and input.is_first_copy(contents, position) {
        reports(@mismatches, position)
          or any stretch in stretches { stretch.has(position - @start) }
      }
    }
}

pub spec fn are_sound(input: Input, contents: [u8], pieces: [Checked]) -> Bool {
  every piece in pieces { piece.is_sound(input, contents) }
}

pub fn Checked.bytes(self) -> [u8] { @window.bytes_from(@start) }

pub fn check_alone(
  input: Input,
  take piece: Piece,
  layout: Layout,
  edit originals: Window,
) -> Checked {
  claim never uses files except [files.read]
  claim every contents: List<u8> {
    if succeeds and input.holds(contents) and piece.is_from(input, contents) {
      result.is_sound(input, contents)
    }
  }

  pieces: List<[u8]> = [piece.window.bytes_from(piece.start)]
  bytes = HeldBytes { start: piece.start, piece_bits: layout.piece_bits, pieces }
  mismatches = compare_all(input, bytes, piece.stretches, layout.region_bits, edit originals)
  spec stretches = piece.stretches
  var checked = check_overhang(input, piece)
  checked.mismatches.append(mismatches)
  proof comparing_makes_sound(input, checked, stretches)
  checked
}

// Checks only the suspect that runs past the piece's end. The stretches are left to the caller.
pub fn check_overhang(input: Input, take piece: Piece) -> Checked {
  claim every contents: List<u8> {
    if succeeds and input.holds(contents) and piece.is_from(input, contents) {
      result.is_sound_except(input, contents, piece.stretches)
    }
  }

  claim if succeeds { result.start == piece.start }

  // All of the piece's suspects are marked to be dropped.
  claim if succeeds {
    every position: Int {
      if any distance: Int { piece.pairs(position, distance) } {
        covers(result.suspect_extents, position)
      }
    }
  }

  var suspect_extents = extents.of_piece(piece), mismatches = List<Mismatch>()
  if piece.overhang is some(suspect) {
    (position, original) = (suspect.position, suspect.original)
    var comparer = Comparer(), own = Window()
    size = comparer.size_if_repeat(input, suspect) else {
      proof records_start_afresh(input, position)
      whole = own.record_size(input, position)
      mismatches.push(Mismatch { position, original, size: whole })
      whole
    }

    suspect_extents.push(Extent { start: position, size })
  }

  Piece { start, end, window, suspect_count, .. } = take piece
  Checked { start, end, window, suspect_count, suspect_extents, mismatches }
}
