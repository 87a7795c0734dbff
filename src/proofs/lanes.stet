// Why comparing each lane compares every stretch of a batch.
part of lanes

spec fn has_shifted(all: [Stretch], group: [Stretch], shift: Int) -> Bool {
  every stretch in group {
    any moved in all {
      moved.original == stretch.original
        and moved.offset == stretch.offset + shift
        and moved.size == stretch.size
    }
  }
}

spec fn is_lane_compared(
  input: Input,
  contents: [u8],
  batch: [Held],
  lane: Int,
  mismatches: [Mismatch],
) -> Bool {
  opaque

  every held in batch {
    are_compared(input, contents, held.piece.start, held.lanes.members(lane), mismatches)
  }
}

proof fn lanes_make_the_batch(
  input: Input,
  batch: [Held],
  found: [List<Mismatch>],
  all: [Mismatch],
) {
  require every some_found in found {
    every mismatch in some_found { all.has(mismatch) }
  }

  require found.size == lane_count
  claim every contents: List<u8> {
    if every lane in 0..lane_count { is_lane_compared(input, contents, batch, lane, found[lane]) } {
      every held in batch {
        are_compared(input, contents, held.piece.start, held.stretches, all)
      }
    }
  }
}
