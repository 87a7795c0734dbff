// The last pass: a sequential copy of everything that isn't dropped.
import ./input { ChunkSize, Input, Window }
import ./merge { Merge }
import ./output
import ./runs { Run }
import ./spill { Spill }

// Sends the input to the output, less the stretches in `drops`, whose values are their sizes.
pub fn write(input: Input, spill: Spill, take drops: List<Run>, block_size: ChunkSize) {
  var rising = Merge(spill, drops), window = Window(), position: Size = 0
  var blocks = BlockSender { block_size }
  while rising.next(spill) is some(drop) {
    // Drops are whole records, so they overlap only if the records moved between two reads.
    if drop.position < position { fail input.changed_error() }
    write_range(input, edit window, position, drop.position, edit blocks)
    position = drop.position + drop.value
  }

  write_range(input, edit window, position, input.size, edit blocks)
  blocks.finish()
}

fn write_range(
  input: Input,
  edit window: Window,
  start: Size,
  end: Size,
  edit blocks: BlockSender,
) {
  var position = start
  while position < end {
    window.reach(input, position, input.chunk_size)
    bytes = window.bytes_from(position).first_items(end - position)
    blocks.add(bytes)
    position += bytes.size
  }
}

// Gathers the output into whole blocks, since the system writes fastest at round offsets.
type BlockSender { block_size: ChunkSize, block: List<u8> = [] }

inline fn BlockSender.add(edit self, bytes: [u8]) {
  var rest = bytes
  while @block.size + rest.size >= @block_size {
    room = @block_size - @block.size
    @block.extend(rest[..room])
    output.send(@block.take())
    @block.reserve_exact(@block_size)
    rest = rest[room..]
  }

  @block.extend(rest)
}

fn BlockSender.finish(take self) { output.send(@block) }
