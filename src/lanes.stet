// Checks a batch of pieces together, in one sweep over their originals that all cores share.
part proofs/lanes

import cores
import ./compare { HeldBytes, Mismatch, are_compared, compare_all }
import ./groups { Groups }
import ./input { Input, Window }
import ./layout { Layout, PieceBits }
import ./pieces { Piece, Stretch }
import ./verify { Checked, are_sound, check_overhang, comparing_makes_sound }

// The regions are dealt out to lanes in turn, and one core checks each lane of a batch.
const lane_bits = 6
const lane_count = 1 << lane_bits

// A piece that's waiting for the rest of its batch.
pub type Held { piece: Checked, lanes: Groups, stretches: ProofOnly<List<Stretch>> }
  claim every stretch in @stretches {
    any lane in 0..lane_count { @lanes.members(lane).has(stretch) }
  }

// Whether the piece will be sound once its stretches have been compared.
pub spec fn Held.is_ready(self, input: Input, contents: [u8]) -> Bool {
  opaque

  @piece.is_sound_except(input, contents, @stretches)
}

pub fn hold(input: Input, take piece: Piece, layout: Layout) -> Held {
  claim never uses files except [files.read]
  claim every contents: List<u8> {
    if succeeds and input.holds(contents) and piece.is_from(input, contents) {
      result.is_ready(input, contents)
    }
  }

  bits = layout.region_bits
  lanes = Groups.of(piece.stretches, lane_count, stretch => (stretch.original >> bits) % lane_count)
  Held { stretches: proof_only(piece.stretches), piece: check_overhang(input, piece), lanes }
}

pub spec fn are_ready(input: Input, contents: [u8], batch: [Held]) -> Bool {
  every held in batch { held.is_ready(input, contents) }
}

// Whether an offset's high bits say which piece it's in.
fn follow_on(batch: [Held], bits: PieceBits) -> Bool {
  every index, held in batch {
    held.piece.start == batch[0].piece.start + (index << bits)
      and held.piece.end - held.piece.start <= 1 << bits
  }
}

// Checks pieces that follow one another, on all cores.
pub fn check_batch(input: Input, take batch: List<Held>, layout: Layout) -> List<Checked> {
  require not batch.is_empty()
  require follow_on(batch, layout.piece_bits)
  claim never uses files except [files.read]
  claim every contents: List<u8> {
    if succeeds and input.holds(contents) and are_ready(input, contents, batch) {
      are_sound(input, contents, result)
    }
  }

  found = check_lanes(input, batch, layout)
  mismatches = found.flatten()
  proof lanes_make_the_batch(input, batch, found, mismatches)
  hand_out(input, mismatches, batch, layout.piece_bits)
}

fn check_lanes(input: Input, batch: [Held], layout: Layout) -> List<List<Mismatch>> {
  proved require follow_on(batch, layout.piece_bits)
  claim if succeeds { result.size == lane_count }
  claim every contents: List<u8> {
    if succeeds and input.holds(contents) and are_ready(input, contents, batch) {
      every lane, found in result { is_lane_compared(input, contents, batch, lane, found) }
    }
  }

  lanes = List.filled_by(lane_count, lane => lane)
  cores.map(lanes, lane => check_lane(input, batch, lane, layout))
}

// Gives each piece of a batch its own mismatches.
fn hand_out(
  input: Input,
  mismatches: [Mismatch],
  take batch: List<Held>,
  bits: PieceBits,
) -> List<Checked> {
  proved require follow_on(batch, bits)
  claim every contents: List<u8> {
    if are_ready(input, contents, batch) and every held in batch {
      are_compared(input, contents, held.piece.start, held.stretches, mismatches)
    } {
      are_sound(input, contents, result)
    }
  }

  spec given = batch
  var pieces = List<Checked>()
  for held in take batch { pieces.push(held.piece) }
  start = pieces[0].start
  for done, mismatch in mismatches {
    invariant pieces.size == given.size
    invariant every index, piece in pieces {
      identical(piece, Checked { ..given[index].piece, mismatches: piece.mismatches })
        and given[index].piece.mismatches.is_prefix_of(piece.mismatches)
        and every own in mismatches[..done] {
          if piece.start <= own.position < piece.end { piece.mismatches.has(own) }
        }
    }

    pieces[(mismatch.position - start) >> bits].mismatches.push(mismatch)
  }

  prove every index, piece in pieces {
    every contents: List<u8> {
      if given[index].is_ready(input, contents)
          and are_compared(input, contents, piece.start, given[index].stretches, mismatches) {
        piece.is_sound(input, contents)
      }
    }
  } by {
    comparing_makes_sound(input, piece, given[index].stretches)
  }

  pieces
}

fn check_lane(input: Input, batch: [Held], lane: Size, layout: Layout) -> List<Mismatch> {
  proved require follow_on(batch, layout.piece_bits)
  claim every contents: List<u8> {
    if succeeds and input.holds(contents) and are_ready(input, contents, batch) {
      is_lane_compared(input, contents, batch, lane, result)
    }
  }

  stretches = gather_lane(batch, lane, layout.piece_bits)
  pieces = batch.map(held => held.piece.bytes())
  bytes = HeldBytes { start: batch[0].piece.start, piece_bits: layout.piece_bits, pieces }
  var originals = Window()
  compare_all(input, bytes, stretches, layout.region_bits + lane_bits, edit originals)
}

// Returns a lane's stretches, with offsets from the start of the batch.
fn gather_lane(batch: [Held], lane: Size, bits: PieceBits) -> List<Stretch> {
  claim every index, held in batch { has_shifted(result, held.lanes.members(lane), index << bits) }

  groups = batch.map(held => held.lanes.group(lane))
  var stretches = List<Stretch>()
  stretches.reserve_exact(groups.sum(group => group.size))
  for index, group in groups {
    if groups.get(index + 2) is some(soon) {
      for at in 0..soon.size by 4 { soon.prefetch(at) }
    }

    shift = u32(index << bits)
    spec before = stretches
    for done, stretch in group {
      invariant before.is_prefix_of(stretches) and has_shifted(stretches, group[..done], shift)

      stretches.push(Stretch { ..stretch, offset: stretch.offset + shift })
    }
  }

  stretches
}
