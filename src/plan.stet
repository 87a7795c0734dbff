// The sizes that the passes work in. No plan changes the output.
import ./fingerprints { FingerprintBits }
import ./input { ChunkSize }
import ./suspects { PartitionBits, SlotCount }
import ./verify { BatchLimits }

pub data Plan {
  fingerprint_bits: FingerprintBits,
  partition_bits: PartitionBits,
  chunk_size: ChunkSize,
  block_size: Size,
  table_slots: SlotCount,
  batch: BatchLimits,
}
