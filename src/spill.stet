// The one temporary file, which is divided into blocks of equal size. A block is written once and
// read once, and then its space is used again, so a pass can write into what the last one left.
import file_changes
import io

// Says which blocks of the file are in use.
pub locked type BlockPool { is_used: List<Bool> = [], free: List<Size> = [] }
  claim every number in @free { number < @is_used.size and not @is_used[number] }
  claim every i in 0..@free.size {
    every j in 0..i { @free[i] != @free[j] }
  }

pub fn BlockPool.new() -> BlockPool { BlockPool {} }

pub fn BlockPool.allocate(edit self) -> Size {
  // A block that's in use is never handed out.
  claim result >= old @is_used.size or not (old @is_used)[result]
  claim result < @is_used.size and @is_used[result]
  claim every number, was_used in old @is_used {
    if was_used { @is_used.get(number) == true }
  }

  if @free.pop() is some(number) {
    @is_used[number] = true
    return number
  }

  @is_used.push(true)
  @is_used.size - 1
}

pub fn BlockPool.release(edit self, number: Size) {
  if @is_used.get(number) != true { panic("a block is read only once") }
  @is_used[number] = false
  @free.push(number)
}

// The most blocks that have been in use at once.
pub fn BlockPool.peak(self) -> Size { @is_used.size }

// Provide a new pool for each Spill. Only the pool is locked, so cores read and write side by side.
pub locked port Blocks = BlockPool { allocate, release, peak }

pub type Spill { file: io.File, pub readonly block_size: Size }

pub type Block { number: Size, size: Size, pub readonly bytes: ProofOnly<List<u8>> }
  claim @bytes.size == @size and @size > 0

// Whether each block so far has come back as it was stored. Claims about runs take this as given.
pub spec fn blocks_read_back() -> Bool {
  every Spill.withdraw(_, block) returned bytes { bytes == block.bytes }
}

// The file has no name, so its space is freed however the program ends.
pub fn Spill.create(folder: Path, block_size: Size) -> Spill {
  Spill { file: file_changes.create_unnamed(folder), block_size }
}

pub fn Spill.store(self, bytes: [u8]) -> Block {
  require 0 < bytes.size <= @block_size
  claim if succeeds { result.bytes == bytes }

  number = Blocks.allocate()
  @file.write_at(number * @block_size, bytes)
  Block { number, size: bytes.size, bytes: proof_only(bytes) }
}

// Returns a block's bytes, and frees its space.
pub fn Spill.withdraw(self, block: Block) -> List<u8> {
  bytes = @file.read_exact(block.number * @block_size, block.size) else fail @file.error(:changed)
  Blocks.release(block.number)
  bytes
}

pub fn Spill.peak_bytes(self) -> Size { Blocks.peak() * @block_size }
