// The last pass: a sequential copy of everything that isn't dropped.
import ./collisions { Collisions }
import ./extents { without }
import ./input { ChunkSize, Input }
import ./output
import ./runs { Entry }
import ./verify { Checked, cache_line }

// A piece has left this core's cache, if it was ever there, so its survivors are fetched early.
const prefetch_distance = 8
const prefetch_size = 256

// Takes the pieces in position order, so that their drops make one rising stream.
pub type Copier {
  position: Size = 0,  // all that's before this has been copied or dropped
  pub readonly dropped: Int = 0,
  pub readonly collisions: Collisions = Collisions(),
  blocks: BlockSender,
}

pub fn Copier.new(block_size: ChunkSize) -> Copier { Copier { blocks: BlockSender { block_size } } }

pub fn Copier.add(edit self, input: Input, piece: Checked) {
  first_copies = @collisions.first_copies(input, piece.mismatches)
  @dropped += piece.suspect_count - first_copies.size
  if first_copies.is_empty() {
    @copy_past(input, piece, piece.suspects)
  } else {
    @copy_past(input, piece, without(piece.suspects, first_copies))
  }
}

pub fn Copier.finish(take self) { @blocks.finish() }

fn Copier.copy_past(edit self, input: Input, piece: Checked, drops: [Entry]) {
  bytes = piece.bytes()
  var position = @position
  for index, drop in drops {
    if drops.get(index + prefetch_distance) is some(soon) {
      after = soon.position + soon.value - piece.start
      for at in 0..prefetch_size by cache_line { bytes.prefetch(after + at) }
    }

    // Drops are whole records, so they overlap only if the records moved between two reads.
    if drop.position < position { fail input.changed_error() }
    @blocks.add(bytes[position - piece.start..drop.position - piece.start])
    position = drop.position + drop.value
  }

  if position < piece.end { @blocks.add(bytes[position - piece.start..]) }
  @position = max(position, piece.end)
}

// Gathers the output into whole blocks, since the system writes fastest at round offsets.
type BlockSender { block_size: ChunkSize, block: List<u8> = [] }

inline fn BlockSender.add(edit self, bytes: [u8]) {
  var rest = bytes
  while @block.size + rest.size >= @block_size {
    room = @block_size - @block.size
    @block.extend(rest[..room])
    output.send(@block.take())
    @block.reserve_exact(@block_size)
    rest = rest[room..]
  }

  @block.extend(rest)
}

fn BlockSender.finish(take self) { output.send(@block) }
