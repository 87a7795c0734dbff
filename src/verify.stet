// Checks the suspects' real bytes against their originals', a stretch at a time.
part proofs/verify

import cores
import masks
import ./costs { cache_line, cheap_gap }
import ./extents { Extent, are_whole, covers }
import ./groups { Groups }
import ./input {
  Checkpoint, Comparer, Input, Window, each_record_repeats, read_has_same_ends,
  records_start_afresh,
}
import ./layout { Layout, PieceBits }
import ./pieces { Piece, Stretch }
import ./terminators { Terminators }

// The regions are dealt out to lanes in turn, and one core checks each lane of a batch.
const lane_bits = 6
const lane_count = 1 << lane_bits

// In the order of their originals, a batch's suspects are scattered, so each is fetched early.
const prefetch_distance = 12

const vector_size = 32
const short_size = 256

// Suspects that aren't all identical to their originals. Some may be repeats even so.
pub data Mismatch { position: Size, original: Size, size: Size } where original < position

spec fn reports(mismatches: [Mismatch], position: Int) -> Bool {
  any mismatch in mismatches {
    mismatch.position <= position < mismatch.position + mismatch.size
  }
}

// Whether a stretch has been compared: it repeats its original, or else it's among `mismatches`.
spec fn is_compared(
  input: Input,
  contents: [u8],
  start: Int,
  stretch: Stretch,
  mismatches: [Mismatch],
) -> Bool {
  position = start + stretch.offset
  input.repeats_bytes(contents, stretch.original, position, stretch.size)
    or any mismatch in mismatches {
      mismatch.position == position and mismatch.size == stretch.size
    }
}

spec fn are_compared(
  input: Input,
  contents: [u8],
  start: Int,
  stretches: [Stretch],
  mismatches: [Mismatch],
) -> Bool {
  every stretch in stretches {
    if stretch.original < start + stretch.offset {
      is_compared(input, contents, start, stretch, mismatches)
    }
  }
}

pub data Checked {
  start: Size,
  end: Size,
  window: Window,
  suspect_count: Size,
  // Where the suspects are, in position order. Neighbors share an extent, and the last extent may
  // pass `end`.
  suspect_extents: List<Extent>,
  // The suspects that can't be dropped without a closer look, in any order.
  mismatches: List<Mismatch>,
}

// Whether it's safe to drop the suspects that aren't mismatches: they're whole records, and none is
// a first copy. The piece also has the file's bytes, for the copy.
pub spec fn Checked.is_sound(self, input: Input, contents: [u8]) -> Bool {
  opaque

  @is_sound_except(input, contents, [])
}

// The same, apart from stretches that are yet to be compared.
spec fn Checked.is_sound_except(self, input: Input, contents: [u8], stretches: [Stretch]) -> Bool {
  @window.shows_part(input, contents, @start, @end)
    and are_whole(input, contents, @suspect_extents)
    and (every stretch in stretches {
      stretch.fits(@start, @end)
        and input.are_whole_records(contents, @start + stretch.offset, stretch.size)
    })
    and every position: Int {
      if covers(@suspect_extents, position) and input.is_first_copy(contents, position) {
        reports(@mismatches, position)
          or any stretch in stretches { stretch.has(position - @start) }
      }
    }
}

pub fn check_alone(
  input: Input,
  take piece: Piece,
  layout: Layout,
  edit originals: Window,
) -> Checked {
  claim never uses files except [files.read]
  claim every contents: List<u8> {
    if succeeds and input.holds(contents) and piece.is_from(input, contents) {
      result.is_sound(input, contents)
    }
  }

  pieces: List<[u8]> = [piece.window.bytes_from(piece.start)]
  bytes = HeldBytes { start: piece.start, piece_bits: layout.piece_bits, pieces }
  mismatches = compare_all(input, bytes, piece.stretches, layout.region_bits, edit originals)
  spec stretches = piece.stretches
  var checked = check_overhang(input, piece)
  checked.mismatches.append(mismatches)
  proof comparing_makes_sound(input, checked, stretches)
  checked
}

pub fn Checked.bytes(self) -> [u8] { @window.bytes_from(@start) }

// Checks only the suspect that runs past the piece's end. The stretches are left to the caller.
fn check_overhang(input: Input, take piece: Piece) -> Checked {
  claim every contents: List<u8> {
    if succeeds and input.holds(contents) and piece.is_from(input, contents) {
      result.is_sound_except(input, contents, piece.stretches)
    }
  }

  claim if succeeds { result.start == piece.start }

  // All of the piece's suspects are marked to be dropped.
  claim if succeeds {
    every position: Int {
      if any distance: Int { piece.pairs(position, distance) } {
        covers(result.suspect_extents, position)
      }
    }
  }

  var suspect_extents = extents.of_piece(piece), mismatches = List<Mismatch>()
  if piece.overhang is some(suspect) {
    (position, original) = (suspect.position, suspect.original)
    var comparer = Comparer(), own = Window()
    size = comparer.size_if_repeat(input, suspect) else {
      proof records_start_afresh(input, position)
      whole = own.record_size(input, position)
      mismatches.push(Mismatch { position, original, size: whole })
      whole
    }

    suspect_extents.push(Extent { start: position, size })
  }

  Piece { start, end, window, suspect_count, .. } = take piece
  Checked { start, end, window, suspect_count, suspect_extents, mismatches }
}

// A piece that's waiting for the rest of its batch.
pub type Held { piece: Checked, lanes: Groups, stretches: ProofOnly<List<Stretch>> }
  claim every stretch in @stretches {
    any lane in 0..lane_count { @lanes.members(lane).has(stretch) }
  }

// Whether the piece will be sound once its stretches have been compared.
pub spec fn Held.is_ready(self, input: Input, contents: [u8]) -> Bool {
  opaque

  @piece.is_sound_except(input, contents, @stretches)
}

pub fn hold(input: Input, take piece: Piece, layout: Layout) -> Held {
  claim never uses files except [files.read]
  claim every contents: List<u8> {
    if succeeds and input.holds(contents) and piece.is_from(input, contents) {
      result.is_ready(input, contents)
    }
  }

  bits = layout.region_bits
  lanes = Groups.of(piece.stretches, lane_count, stretch => (stretch.original >> bits) % lane_count)
  Held { stretches: proof_only(piece.stretches), piece: check_overhang(input, piece), lanes }
}

pub spec fn are_ready(input: Input, contents: [u8], batch: [Held]) -> Bool {
  every held in batch { held.is_ready(input, contents) }
}

pub spec fn are_sound(input: Input, contents: [u8], pieces: [Checked]) -> Bool {
  every piece in pieces { piece.is_sound(input, contents) }
}

// Whether an offset's high bits say which piece it's in.
fn follow_on(batch: [Held], bits: PieceBits) -> Bool {
  every index, held in batch {
    held.piece.start == batch[0].piece.start + (index << bits)
      and held.piece.end - held.piece.start <= 1 << bits
  }
}

// Checks pieces that follow one another, on all cores.
pub fn check_batch(input: Input, take batch: List<Held>, layout: Layout) -> List<Checked> {
  require not batch.is_empty()
  require follow_on(batch, layout.piece_bits)
  claim never uses files except [files.read]
  claim every contents: List<u8> {
    if succeeds and input.holds(contents) and are_ready(input, contents, batch) {
      are_sound(input, contents, result)
    }
  }

  found = check_lanes(input, batch, layout)
  mismatches = found.flatten()
  proof lanes_make_the_batch(input, batch, found, mismatches)
  hand_out(input, mismatches, batch, layout.piece_bits)
}

fn check_lanes(input: Input, batch: [Held], layout: Layout) -> List<List<Mismatch>> {
  proved require follow_on(batch, layout.piece_bits)
  claim if succeeds { result.size == lane_count }
  claim every contents: List<u8> {
    if succeeds and input.holds(contents) and are_ready(input, contents, batch) {
      every lane, found in result { is_lane_compared(input, contents, batch, lane, found) }
    }
  }

  lanes = List.filled_by(lane_count, lane => lane)
  cores.map(lanes, lane => check_lane(input, batch, lane, layout))
}

// Gives each piece of a batch its own mismatches.
fn hand_out(
  input: Input,
  mismatches: [Mismatch],
  take batch: List<Held>,
  bits: PieceBits,
) -> List<Checked> {
  proved require follow_on(batch, bits)
  claim every contents: List<u8> {
    if are_ready(input, contents, batch) and every held in batch {
      are_compared(input, contents, held.piece.start, held.stretches, mismatches)
    } {
      are_sound(input, contents, result)
    }
  }

  spec given = batch
  var pieces = List<Checked>()
  for held in take batch { pieces.push(held.piece) }
  start = pieces[0].start
  for done, mismatch in mismatches {
    invariant pieces.size == given.size
    invariant every index, piece in pieces {
      identical(piece, Checked { ..given[index].piece, mismatches: piece.mismatches })
        and given[index].piece.mismatches.is_prefix_of(piece.mismatches)
        and every own in mismatches[..done] {
          if piece.start <= own.position < piece.end { piece.mismatches.has(own) }
        }
    }

    pieces[(mismatch.position - start) >> bits].mismatches.push(mismatch)
  }

  prove every index, piece in pieces {
    every contents: List<u8> {
      if given[index].is_ready(input, contents)
          and are_compared(input, contents, piece.start, given[index].stretches, mismatches) {
        piece.is_sound(input, contents)
      }
    }
  } by {
    comparing_makes_sound(input, piece, given[index].stretches)
  }

  pieces
}

fn check_lane(input: Input, batch: [Held], lane: Size, layout: Layout) -> List<Mismatch> {
  proved require follow_on(batch, layout.piece_bits)
  claim every contents: List<u8> {
    if succeeds and input.holds(contents) and are_ready(input, contents, batch) {
      is_lane_compared(input, contents, batch, lane, result)
    }
  }

  stretches = gather_lane(batch, lane, layout.piece_bits)
  pieces = batch.map(held => held.piece.bytes())
  bytes = HeldBytes { start: batch[0].piece.start, piece_bits: layout.piece_bits, pieces }
  var originals = Window()
  compare_all(input, bytes, stretches, layout.region_bits + lane_bits, edit originals)
}

// Returns a lane's stretches, with offsets from the start of the batch.
fn gather_lane(batch: [Held], lane: Size, bits: PieceBits) -> List<Stretch> {
  claim every index, held in batch { has_shifted(result, held.lanes.members(lane), index << bits) }

  groups = batch.map(held => held.lanes.group(lane))
  var stretches = List<Stretch>()
  stretches.reserve_exact(groups.sum(group => group.size))
  for index, group in groups {
    if groups.get(index + 2) is some(soon) {
      for at in 0..soon.size by 4 { soon.prefetch(at) }
    }

    shift = u32(index << bits)
    spec before = stretches
    for done, stretch in group {
      invariant before.is_prefix_of(stretches) and has_shifted(stretches, group[..done], shift)

      stretches.push(Stretch { ..stretch, offset: stretch.offset + shift })
    }
  }

  stretches
}

// Returns the stretches that differ from their originals. Those whose originals' positions agree in
// all but the low `bits` are compared together.
fn compare_all(
  input: Input,
  held: HeldBytes,
  stretches: [Stretch],
  bits: Size,
  edit originals: Window,
) -> List<Mismatch> {
  // No stretch is passed over.
  claim every contents: List<u8> {
    if succeeds and input.holds(contents) and held.shows(input, contents) {
      are_compared(input, contents, held.start, stretches, result)
    }
  }

  var mismatches = List<Mismatch>(), low = Int.max_value(), high = 0
  for stretch in stretches {
    (low, high) = (min(low, stretch.original >> bits), max(high, stretch.original >> bits))
  }

  if 0 <= high - low < stretches.size {
    groups = Groups.of(stretches, high - low + 1, stretch => (stretch.original >> bits) - low)
    for key in 0..high - low + 1 {
      invariant every contents: List<u8> {
        if input.holds(contents) and held.shows(input, contents) {
          every done in 0..key {
            are_compared(input, contents, held.start, groups.members(done), mismatches)
          }
        }
      }

      compare(input, held, groups.group(key), edit originals, edit mismatches)
    }
  } else {
    sorted = stretches.sorted_by(stretch => stretch.original)
    groups = sorted.chunks_by(stretch => stretch.original >> bits)
    for index, group in groups {
      invariant every contents: List<u8> {
        if input.holds(contents) and held.shows(input, contents) {
          every done in groups[..index] {
            are_compared(input, contents, held.start, done, mismatches)
          }
        }
      }

      compare(input, held, group, edit originals, edit mismatches)
    }
  }

  mismatches
}

// The bytes of pieces that follow one another, from `start` on.
data HeldBytes { start: Size, piece_bits: PieceBits, pieces: List<[u8]> }

spec fn HeldBytes.shows(self, input: Input, contents: [u8]) -> Bool {
  every index, bytes in @pieces {
    input.has_bytes_at(contents, @start + (index << @piece_bits), bytes)
  }
}

// Returns the bytes from this offset to the end of its piece.
inline fn HeldBytes.from(self, offset: u32) -> [u8] {
  claim every input: Input {
    every contents: List<u8> {
      if @shows(input, contents) { input.has_bytes_at(contents, @start + offset, result) }
    }
  }

  @pieces[Int(offset) >> @piece_bits][Int(offset) & ((1 << @piece_bits) - 1)..]
}

// Adds each stretch that differs from its original to `mismatches`. If the originals are close
// enough together, they take one read.
fn compare(
  input: Input,
  held: HeldBytes,
  stretches: [Stretch],
  edit originals: Window,
  edit mismatches: List<Mismatch>,
) {
  claim (old mismatches).is_prefix_of(mismatches)
  claim every contents: List<u8> {
    if succeeds and input.holds(contents) and held.shows(input, contents) {
      are_compared(input, contents, held.start, stretches, mismatches)
    }
  }

  if stretches.is_empty() { return }
  var low = input.size, high = 0, total = 0
  for stretch in stretches {
    (low, high) = (min(low, stretch.original), max(high, stretch.original + stretch.size))
    total += stretch.size
  }

  if high - low <= total + cheap_gap * stretches.size {
    compare_in_one_read(input, held, stretches, low, high, edit originals, edit mismatches)
    return
  }

  for index, Stretch { original, size, .. } in stretches {
    alone = stretches[index..index + 1]
    compare_in_one_read(
      input,
      held,
      alone,
      original,
      original + size,
      edit originals,
      edit mismatches,
    )
  }
}

// The originals are all between `low` and `high`.
fn compare_in_one_read(
  input: Input,
  held: HeldBytes,
  stretches: [Stretch],
  low: Size,
  high: Size,
  edit originals: Window,
  edit mismatches: List<Mismatch>,
) {
  claim (old mismatches).is_prefix_of(mismatches)
  claim every contents: List<u8> {
    if succeeds and input.holds(contents) and held.shows(input, contents) {
      are_compared(input, contents, held.start, stretches, mismatches)
    }
  }

  from = input.checkpoint_for(max(low - 1, 0))
  originals.load(input, from.position, high - from.position)
  if input.format is :csv(_) { check_row_starts(input, stretches, from, edit originals) }
  bytes = originals.bytes_from(from.position)
  find_mismatches(input, held, stretches, from.position, bytes, edit mismatches)
}

// Originals come back from the temporary file, and a line in a quoted field could pass for one.
// The window has them all, and starts at the checkpoint.
fn check_row_starts(input: Input, stretches: [Stretch], from: Checkpoint, edit originals: Window) {
  claim every contents: List<u8> {
    if succeeds
        and input.holds(contents)
        and (old originals).shows(input, contents)
        and from.quoting == input.quoting_at(contents, from.position) {
      originals.shows(input, contents)
        and every stretch in stretches { input.is_boundary(contents, stretch.original) }
    }
  }

  // If there are more checkpoints than originals, most of the bytes needn't be searched.
  if stretches.size < originals.bytes_from(from.position).size >> input.checkpoint_bits {
    for stretch in stretches { originals.load_record(input, stretch.original) }
    return
  }

  bytes = originals.bytes_from(from.position)
  proof read_has_same_ends(input, from.position, from.quoting, bytes)
  var ends = Terminators()
  ends.find(bytes, input.format, from.quoting)
  for stretch in stretches {
    if stretch.original > 0 and ends.index_of(stretch.original - 1 - from.position) is none {
      fail input.changed_error()
    }
  }
}

// `originals` has the file's bytes from `start` on. That includes the byte before each original,
// which shows that it isn't just the end of a longer record.
simd fn find_mismatches(
  input: Input,
  held: HeldBytes,
  stretches: [Stretch],
  start: Size,
  originals: [u8],
  edit mismatches: List<Mismatch>,
) {
  claim (old mismatches).is_prefix_of(mismatches)
  claim every contents: List<u8> {
    if held.shows(input, contents)
        and input.has_bytes_at(contents, start, originals)
        and (input.format is :lines(_)
          or every stretch in stretches { input.is_boundary(contents, stretch.original) }) {
      are_compared(input, contents, held.start, stretches, mismatches)
    }
  }

  for index, Stretch { original, offset, size } in stretches {
    if stretches.get(index + prefetch_distance) is some(soon) {
      upcoming = held.from(soon.offset)
      for at in 0..=short_size by cache_line { upcoming.prefetch(min(at, Int(soon.size) - 1)) }
    }

    at = original - start
    is_whole = original == 0 or originals[at - 1] == input.terminator()
    if not (is_whole and are_equal(originals[at..][..size], held.from(offset)[..size])) {
      mismatches.push(Mismatch { position: held.start + offset, original, size })
    }
  }
}

// Lengths can't be predicted, so all short ones take the same steps, which overlap where need be.
inline fn are_equal(a: [u8], b: [u8]) -> Bool {
  require a.size == b.size
  claim result == (a == b)

  if not (vector_size <= a.size <= short_size) { return a == b }
  var differences = [u8(0); vector_size]
  for step in 0..short_size / vector_size {
    invariant (every k in 0..vector_size { differences[k] == 0 })
      == (every i in 0..min(step * vector_size, a.size) { a[i] == b[i] })

    at = min(step * vector_size, a.size - vector_size)
    for k in 0..vector_size { differences[k] |= a[at + k] ^ b[at + k] }
  }

  masks.bitmask_x32(k => differences[k] != 0) == 0
}
