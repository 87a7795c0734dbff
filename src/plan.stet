// The sizes that the passes work in. No plan changes the output.
import ./fingerprints { FingerprintBits }
import ./input { CheckpointBits, ChunkSize }
import ./layout { Layout }
import ./originals { SlotCount }
import ./runs { word_value_bits }
import ./suspects { PartitionBits }

pub data Plan {
  fingerprint_bits: FingerprintBits,
  partition_bits: PartitionBits,
  segment_count: Size,
  block_size: Size,
  table_slots: SlotCount,
  layout: Layout,
  output_block_size: ChunkSize,
  sync_every: Size,
}

// How much to read at a time when reading in order. It fits in the cache.
pub const chunk_size = 128 << 10

// A core that had less would work in pieces too small to be worth starting it for.
pub const memory_per_core = 16 << 20

pub type Budget = Size where it >= memory_per_core

// The most that each item can cost a core, with its share of the results that are waiting to be
// copied. In a piece, each byte can be a suspect.
const memory_per_slot = 16
const memory_per_piece_byte = 64

// What the rest of the program takes while a batch is held, as measured.
const memory_beside_batch = 32 << 20

// The cores share half of the budget, or else a batch has most of it. The rest is for the blocks of
// the partitions and the output, and for memory that has been freed but not yet returned.
pub fn Plan.within_memory(budget: Budget, core_count: Size, input_size: Size) -> Plan {
  require 1 <= core_count <= budget / memory_per_core
  claim never panics

  // On any number of cores, the tables and the pieces each take at most half, and a batch leaves
  // room.
  claim core_count * result.table_slots * memory_per_slot <= budget / 2
  claim core_count * (1 << result.layout.piece_bits) * memory_per_piece_byte <= budget / 2
  claim result.layout.batch_memory <= max(budget - memory_beside_batch, 0)

  share = budget / 2 / core_count

  // Each partition takes memory on each core, so there are only more if the tables may overflow.
  partition_bits = if input_size >> 7 <= share { 7 } else { 8 }
  Plan {
    // Among a billion different records, about 1,800 pairs collide in 48 bits.
    fingerprint_bits: partition_bits + word_value_bits,
    partition_bits,
    segment_count: core_count,
    block_size: 8 << 10,
    table_slots: share / memory_per_slot,
    layout: Layout {
      piece_bits: min(u64(share / memory_per_piece_byte).bit_width() - 1, 18),
      region_bits: 17,
      batch_memory: ((budget - memory_beside_batch) / 4 * 3).clamp(0, 1 << 31),
    },
    output_block_size: if budget < 128 << 20 { 128 << 10 } else { 256 << 10 },
    sync_every: 16 << 20,
  }
}

// A checkpoint takes this much until all have been found, and then one byte.
const memory_per_checkpoint = 4

// Any read of a CSV file starts at a checkpoint, so they're as close as the budget allows, down to
// 2 KB.
pub fn checkpoint_bits(budget: Budget, input_size: Size) -> CheckpointBits {
  claim never panics
  claim (input_size >> result) * memory_per_checkpoint <= budget / 8

  for bits in 11..56 {
    if input_size >> bits <= budget / 8 / memory_per_checkpoint { return bits }
  }

  56
}
