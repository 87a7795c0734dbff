// The sizes in which the input is checked.

// A piece has 2 to the power of this many bytes, unless it's the last.
pub type PieceBits = Int where 0 <= it <= 30

// Originals that start in one region of the file can share a read. A region has 2 to the power of
// this many bytes.
pub type RegionBits = Int where 0 <= it <= 30

// Offsets within a batch have 32 bits.
pub type BatchMemory = Size where it <= 1 << 31

pub data Layout { piece_bits: PieceBits, region_bits: RegionBits, batch_memory: BatchMemory }
