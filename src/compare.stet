// Compares stretches that are in memory with their originals in the file, sharing the reads.
import masks
import ./costs { cache_line, cheap_gap }
import ./groups { Groups }
import ./input { Checkpoint, Input, Window, read_has_same_ends }
import ./layout { PieceBits }
import ./pieces { Stretch }
import ./terminators { Terminators }

// In the order of their originals, a batch's suspects are scattered, so each is fetched early.
const prefetch_distance = 12

const vector_size = 32
const short_size = 256

// Suspects that aren't all identical to their originals. Some may be repeats even so.
pub data Mismatch { position: Size, original: Size, size: Size } where original < position

pub spec fn reports(mismatches: [Mismatch], position: Int) -> Bool {
  any mismatch in mismatches {
    mismatch.position <= position < mismatch.position + mismatch.size
  }
}

// Whether a stretch has been compared: it repeats its original, or else it's among `mismatches`.
spec fn is_compared(
  input: Input,
  contents: [u8],
  start: Int,
  stretch: Stretch,
  mismatches: [Mismatch],
) -> Bool {
  position = start + stretch.offset
  input.repeats_bytes(contents, stretch.original, position, stretch.size)
    or any mismatch in mismatches {
      mismatch.position == position and mismatch.size == stretch.size
    }
}

pub spec fn are_compared(
  input: Input,
  contents: [u8],
  start: Int,
  stretches: [Stretch],
  mismatches: [Mismatch],
) -> Bool {
  every stretch in stretches {
    if stretch.original < start + stretch.offset {
      is_compared(input, contents, start, stretch, mismatches)
    }
  }
}

// The bytes of pieces that follow one another, from `start` on.
pub data HeldBytes { start: Size, piece_bits: PieceBits, pieces: List<[u8]> }

pub spec fn HeldBytes.shows(self, input: Input, contents: [u8]) -> Bool {
  every index, bytes in @pieces {
    input.has_bytes_at(contents, @start + (index << @piece_bits), bytes)
  }
}

// Returns the bytes from this offset to the end of its piece.
inline fn HeldBytes.from(self, offset: u32) -> [u8] {
  claim every input: Input {
    every contents: List<u8> {
      if @shows(input, contents) { input.has_bytes_at(contents, @start + offset, result) }
    }
  }

  @pieces[Int(offset) >> @piece_bits][Int(offset) & ((1 << @piece_bits) - 1)..]
}

// Returns the stretches that differ from their originals. Those whose originals' positions agree in
// all but the low `bits` are compared together.
pub fn compare_all(
  input: Input,
  held: HeldBytes,
  stretches: [Stretch],
  bits: Size,
  edit originals: Window,
) -> List<Mismatch> {
  // No stretch is passed over.
  claim every contents: List<u8> {
    if succeeds and input.holds(contents) and held.shows(input, contents) {
      are_compared(input, contents, held.start, stretches, result)
    }
  }

  var mismatches = List<Mismatch>(), low = Int.max_value(), high = 0
  for stretch in stretches {
    (low, high) = (min(low, stretch.original >> bits), max(high, stretch.original >> bits))
  }

  if 0 <= high - low < stretches.size {
    groups = Groups.of(stretches, high - low + 1, stretch => (stretch.original >> bits) - low)
    for key in 0..high - low + 1 {
      invariant every contents: List<u8> {
        if input.holds(contents) and held.shows(input, contents) {
          every done in 0..key {
            are_compared(input, contents, held.start, groups.members(done), mismatches)
          }
        }
      }

      compare_group(input, held, groups.group(key), edit originals, edit mismatches)
    }
  } else {
    sorted = stretches.sorted_by(stretch => stretch.original)
    groups = sorted.chunks_by(stretch => stretch.original >> bits)
    for index, group in groups {
      invariant every contents: List<u8> {
        if input.holds(contents) and held.shows(input, contents) {
          every done in groups[..index] {
            are_compared(input, contents, held.start, done, mismatches)
          }
        }
      }

      compare_group(input, held, group, edit originals, edit mismatches)
    }
  }

  mismatches
}

// Adds each stretch that differs from its original to `mismatches`. If the originals are close
// enough together, they take one read.
fn compare_group(
  input: Input,
  held: HeldBytes,
  stretches: [Stretch],
  edit originals: Window,
  edit mismatches: List<Mismatch>,
) {
  claim (old mismatches).is_prefix_of(mismatches)
  claim every contents: List<u8> {
    if succeeds and input.holds(contents) and held.shows(input, contents) {
      are_compared(input, contents, held.start, stretches, mismatches)
    }
  }

  if stretches.is_empty() { return }
  var low = input.size, high = 0, total = 0
  for stretch in stretches {
    (low, high) = (min(low, stretch.original), max(high, stretch.original + stretch.size))
    total += stretch.size
  }

  if high - low <= total + cheap_gap * stretches.size {
    compare_in_one_read(input, held, stretches, low, high, edit originals, edit mismatches)
    return
  }

  for index, Stretch { original, size, .. } in stretches {
    alone = stretches[index..index + 1]
    compare_in_one_read(
      input,
      held,
      alone,
      original,
      original + size,
      edit originals,
      edit mismatches,
    )
  }
}

// The originals are all between `low` and `high`.
fn compare_in_one_read(
  input: Input,
  held: HeldBytes,
  stretches: [Stretch],
  low: Size,
  high: Size,
  edit originals: Window,
  edit mismatches: List<Mismatch>,
) {
  claim (old mismatches).is_prefix_of(mismatches)
  claim every contents: List<u8> {
    if succeeds and input.holds(contents) and held.shows(input, contents) {
      are_compared(input, contents, held.start, stretches, mismatches)
    }
  }

  from = input.checkpoint_for(max(low - 1, 0))
  originals.load(input, from.position, high - from.position)
  if input.format is :csv(_) { check_row_starts(input, stretches, from, edit originals) }
  bytes = originals.bytes_from(from.position)
  find_mismatches(input, held, stretches, from.position, bytes, edit mismatches)
}

// Originals come back from the temporary file, and a line in a quoted field could pass for one.
// The window has them all, and starts at the checkpoint.
fn check_row_starts(input: Input, stretches: [Stretch], from: Checkpoint, edit originals: Window) {
  claim every contents: List<u8> {
    if succeeds
        and input.holds(contents)
        and (old originals).shows(input, contents)
        and from.quoting == input.quoting_at(contents, from.position) {
      originals.shows(input, contents)
        and every stretch in stretches { input.is_boundary(contents, stretch.original) }
    }
  }

  // If there are more checkpoints than originals, most of the bytes needn't be searched.
  if stretches.size < originals.bytes_from(from.position).size >> input.checkpoint_bits {
    for stretch in stretches { originals.check_record_start(input, stretch.original) }
    return
  }

  bytes = originals.bytes_from(from.position)
  proof read_has_same_ends(input, from.position, from.quoting, bytes)
  var ends = Terminators()
  ends.find(bytes, input.format, from.quoting)
  for stretch in stretches {
    if stretch.original > 0 and ends.index_of(stretch.original - 1 - from.position) is none {
      fail input.changed_error()
    }
  }
}

// `originals` has the file's bytes from `start` on. That includes the byte before each original,
// which shows that it isn't just the end of a longer record.
simd fn find_mismatches(
  input: Input,
  held: HeldBytes,
  stretches: [Stretch],
  start: Size,
  originals: [u8],
  edit mismatches: List<Mismatch>,
) {
  claim (old mismatches).is_prefix_of(mismatches)
  claim every contents: List<u8> {
    if held.shows(input, contents)
        and input.has_bytes_at(contents, start, originals)
        and (input.format is :lines(_)
          or every stretch in stretches { input.is_boundary(contents, stretch.original) }) {
      are_compared(input, contents, held.start, stretches, mismatches)
    }
  }

  for index, Stretch { original, offset, size } in stretches {
    if stretches.get(index + prefetch_distance) is some(soon) {
      upcoming = held.from(soon.offset)
      for at in 0..=short_size by cache_line { upcoming.prefetch(min(at, Int(soon.size) - 1)) }
    }

    at = original - start
    is_whole = original == 0 or originals[at - 1] == input.terminator()
    if not (is_whole and are_equal(originals[at..][..size], held.from(offset)[..size])) {
      mismatches.push(Mismatch { position: held.start + offset, original, size })
    }
  }
}

// Lengths can't be predicted, so all short ones take the same steps, which overlap where need be.
inline fn are_equal(a: [u8], b: [u8]) -> Bool {
  require a.size == b.size
  claim result == (a == b)

  if not (vector_size <= a.size <= short_size) { return a == b }
  var differences = [u8(0); vector_size]
  for step in 0..short_size / vector_size {
    invariant (every k in 0..vector_size { differences[k] == 0 })
      == (every i in 0..min(step * vector_size, a.size) { a[i] == b[i] })

    at = min(step * vector_size, a.size - vector_size)
    for k in 0..vector_size { differences[k] |= a[at + k] ^ b[at + k] }
  }

  masks.bitmask_x32(k => differences[k] != 0) == 0
}
