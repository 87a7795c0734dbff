// The sizes that the passes work in. No plan changes the output.
import ./batches { Layout }
import ./fingerprints { FingerprintBits }
import ./input { ChunkSize }
import ./suspects { PartitionBits, SlotCount }

pub data Plan {
  fingerprint_bits: FingerprintBits,
  partition_bits: PartitionBits,
  segment_count: Size,
  chunk_size: ChunkSize,
  block_size: Size,
  table_slots: SlotCount,
  layout: Layout,
  output_block_size: ChunkSize,
  sync_every: Size,
}

// A core that had less would work in pieces too small to be worth starting it for.
pub const memory_per_core = 16 << 20

pub type Budget = Size where it >= memory_per_core

// The most that each item can cost a core, with its share of the results that are waiting to be
// copied. In a piece, each byte can be a suspect.
const memory_per_slot = 16
const memory_per_piece_byte = 64

// The cores share half of the budget. The rest is for the two blocks that each partition holds
// while they're merged, and for memory that has been freed but not yet returned to the system.
pub fn Plan.within_memory(budget: Budget, core_count: Size) -> Plan {
  require 1 <= core_count <= budget / memory_per_core

  share = budget / 2 / core_count
  Plan {
    // Among a billion different records, about 1,800 pairs collide.
    fingerprint_bits: 48,
    partition_bits: 8,
    segment_count: core_count,
    chunk_size: 128 << 10,
    block_size: 8 << 10,
    table_slots: share / memory_per_slot,
    layout: Layout {
      piece_bits: min(u64(share / memory_per_piece_byte).bit_width() - 1, 18),
      region_bits: 17,
      batch_memory: min(budget / 8 * 5, 1 << 31),
    },
    output_block_size: 512 << 10,
    sync_every: 16 << 20,
  }
}
