// Why comparing every stretch makes a piece sound, whether alone or in a batch.
part of verify

pub proof fn comparing_makes_sound(input: Input, piece: Checked, stretches: [Stretch]) {
  claim every contents: List<u8> {
    if piece.is_sound_except(input, contents, stretches)
        and are_compared(input, contents, piece.start, stretches, piece.mismatches) {
      piece.is_sound(input, contents)
    }
  } by {
    prove every stretch in stretches {
      if input.repeats_bytes(
        contents,
        stretch.original,
        piece.start + stretch.offset,
        stretch.size,
      ) {
        input.has_no_first_copy(contents, piece.start + stretch.offset, stretch.size)
      }
    } by {
      each_record_repeats(
        input,
        contents,
        stretch.original,
        piece.start + stretch.offset,
        stretch.size,
      )
    }
  }
}
