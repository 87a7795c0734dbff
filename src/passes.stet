// Runs the passes in order: fingerprint, find suspects, check their bytes, and copy.
import cores
import ./fingerprints { Scheme }
import ./input { Input }
import ./plan { Plan }
import ./runs { Run }
import ./spill { BlockPool, Blocks, Spill }
import ./survivors
import ./suspects { Partitions }
import ./verify

pub data Summary {
  records: Int = 0,
  dropped: Int = 0,
  collisions: Int = 0,  // the comparisons that found different bytes
  temporary_bytes: Int = 0,
}

// Sends the first copy of each record to the output. If it fails, discard what it has sent.
pub fn keep_first(input: Input, temp_folder: Path, plan: Plan, seed: u64) -> Summary {
  with Blocks = BlockPool() {
    spill = Spill.create(temp_folder, plan.block_size)
    var summary = Summary {}
    drops = find_drops(input, spill, plan, seed, edit summary)
    input.check_unchanged()  // This early look saves printing what would have to be discarded.
    survivors.write(input, spill, drops, plan.output_block_size)
    input.check_unchanged()
    Summary { ..summary, temporary_bytes: spill.peak_bytes() }
  }
}

// Returns a run of drops for each round. There's a second round only if fingerprints collide.
//
// If a suspect differs from its original, so does every copy of it, since they all have the same
// fingerprint. So such records can only repeat each other, and the next round takes just them. An
// original is never among them, so each round has fewer records than the last.
fn find_drops(
  input: Input,
  spill: Spill,
  plan: Plan,
  seed: u64,
  edit summary: Summary,
) -> List<Run> {
  var scheme = Scheme { seed, bits: plan.fingerprint_bits }, drops = List<Run>()
  var segments = fingerprints.scan(input, spill, scheme, plan.partition_bits, plan.segment_count)
  summary.records = segments.sum(Partitions.count)
  loop {
    found = cores.map(
      suspects.by_partition(segments),
      runs => suspects.find(spill, runs, plan.table_slots),
    )
    verdicts = verify.check(input, spill, found, plan.batch)
    summary.dropped += verdicts.dropped_records
    summary.collisions += verdicts.collisions.count
    drops.push(verdicts.drops)
    if verdicts.collisions.count == 0 { return drops }

    scheme.seed = scheme.seed +% 1
    empty = Partitions(plan.partition_bits)
    segments = [fingerprints.rescan(input, spill, scheme, verdicts.collisions, empty)]
  }
}
