// Why comparing every stretch makes a piece sound, whether alone or in the lanes of a batch.
part of verify

proof fn comparing_makes_sound(input: Input, piece: Checked, stretches: [Stretch]) {
  claim every contents: List<u8> {
    if piece.is_sound_except(input, contents, stretches)
        and are_compared(input, contents, piece.start, stretches, piece.mismatches) {
      piece.is_sound(input, contents)
    }
  } by {
    prove every stretch in stretches {
      if input.repeats_bytes(
        contents,
        stretch.original,
        piece.start + stretch.offset,
        stretch.size,
      ) {
        input.has_no_first_copy(contents, piece.start + stretch.offset, stretch.size)
      }
    } by {
      each_record_repeats(
        input,
        contents,
        stretch.original,
        piece.start + stretch.offset,
        stretch.size,
      )
    }
  }
}

spec fn has_shifted(all: [Stretch], group: [Stretch], shift: Int) -> Bool {
  every stretch in group {
    any moved in all {
      moved.original == stretch.original
        and moved.offset == stretch.offset + shift
        and moved.size == stretch.size
    }
  }
}

spec fn is_lane_compared(
  input: Input,
  contents: [u8],
  batch: [Held],
  lane: Int,
  mismatches: [Mismatch],
) -> Bool {
  opaque

  every held in batch {
    are_compared(input, contents, held.piece.start, held.lanes.members(lane), mismatches)
  }
}

proof fn lanes_make_the_batch(
  input: Input,
  batch: [Held],
  found: [List<Mismatch>],
  all: [Mismatch],
) {
  require every some_found in found {
    every mismatch in some_found { all.has(mismatch) }
  }

  require found.size == lane_count
  claim every contents: List<u8> {
    if every lane in 0..lane_count { is_lane_compared(input, contents, batch, lane, found[lane]) } {
      every held in batch {
        are_compared(input, contents, held.piece.start, held.stretches, all)
      }
    }
  }
}
