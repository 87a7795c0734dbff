// A run is a stream of entries in rising order of position, and is all that's ever spilled. Each
// entry is stored as:
//
//   1 byte        the sizes of the next two fields, in its low and high four bits
//   0 to 8 bytes  its position, less that of the entry before it, lowest byte first
//   0 to 8 bytes  its value, lowest byte first
import ./spill { Block, Spill }

pub const max_entry_size = 17

// Where a record starts, and one fact about it. Each pass says what its values mean.
pub data Entry { position: Size, value: Size }

// No entry crosses from one block to the next. The last, unfilled block stays in memory as `tail`,
// so a short run never touches the disk. Reading a run frees its blocks, so don't read a copy too.
pub type Run {
  blocks: List<Block> = [],
  tail: List<u8> = [],
  last_position: Size = 0,
  pub readonly count: Size = 0,
}

pub fn Run.new() -> Run { Run {} }

pub inline fn Run.push(edit self, spill: Spill, entry: Entry) {
  require entry.position > @last_position or @count == 0

  if @tail.size + max_entry_size > spill.block_size { @store_tail(spill) }
  encode(edit @tail, entry.position - @last_position, entry.value)
  @last_position = entry.position
  @count += 1
}

fn Run.store_tail(edit self, spill: Spill) {
  @blocks.push(spill.store(@tail))
  @tail.clear()
}

// Each field is written as a whole word and then cut to size, which needs no branch.
inline fn encode(edit bytes: List<u8>, gap: Size, value: Size) {
  (start, gap_size, value_size) = (bytes.size, byte_width(gap), byte_width(value))
  bytes.push(u8(gap_size + 16 * value_size))
  bytes.put_le64(u64(gap))
  bytes.truncate(start + 1 + gap_size)
  bytes.put_le64(u64(value))
  bytes.truncate(start + 1 + gap_size + value_size)
}

inline fn byte_width(number: Size) -> Size { (u64(number).bit_width() + 7) / 8 }

// Returns the gap and the value at `at`, and moves `at` past them.
inline fn decode(bytes: [u8], edit at: Size) -> (Size, Size) {
  (start, gap_size, value_size) = (at + 1, Int(bytes[at] % 16), Int(bytes[at] / 16))
  at = start + gap_size + value_size
  (field(bytes, start, gap_size), field(bytes, start + gap_size, value_size))
}

inline fn field(bytes: [u8], at: Size, size: Size) -> Size {
  if size < 8 and at + 8 <= bytes.size {
    Int(bytes.load_le64(at) & ((u64(1) << (8 * size)) - 1))
  } else {
    Int(bytes[at..at + size].load_le64_padded())
  }
}

pub type Reader {
  blocks_left: List<Block>,  // in reverse order
  tail: List<u8>,
  bytes: List<u8> = [],
  at: Size = 0,
  position: Size = 0,
}

pub fn Run.into_reader(take self) -> Reader {
  Reader { blocks_left: @blocks.reversed(), tail: @tail }
}

pub inline fn Reader.next(edit self, spill: Spill) -> Entry? {
  if @at == @bytes.size and not @refill(spill) { return none }
  (gap, value) = decode(@bytes, edit @at)
  @position += gap
  Entry { position: @position, value }
}

// Returns false at the end of the run.
fn Reader.refill(edit self, spill: Spill) -> Bool {
  @bytes = if @blocks_left.pop() is some(block) { spill.withdraw(block) } else { @tail.take() }
  @at = 0
  not @bytes.is_empty()
}
