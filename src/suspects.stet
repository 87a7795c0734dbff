// Finds the suspects: the records whose fingerprint an earlier record has too.
part proofs/suspects

import cores
import ./merge { merge_into_run }
import ./originals { History, Originals, SlotCount, is_paired, is_repeated }
import ./runs { Entry, Run, is_rising }
import ./spill { Spill, blocks_read_back }

// What doesn't fit in a table is divided 16 ways.
const overflow_bits = 4

pub type PartitionBits = Int where 0 <= it <= 8

// Divides entries by the low bits of their fingerprints. Those bits are the same throughout a
// partition, so only the rest are stored.
pub type Partitions {
  bits: PartitionBits,
  runs: List<Run>,
  pub readonly entries: ProofOnly<List<Entry>> = proof_only([]),
}

// Whether each partition has just its share of the entries.
pub spec fn Partitions.are_intact(self, bits: PartitionBits) -> Bool {
  @bits == bits
    and @runs.size == 1 << bits
    and every index, run in @runs { run.entries == share(@entries, bits, index) }
}

pub spec fn entries_of_all(segments: [Partitions]) -> [Entry] {
  segments.flat_map(segment => segment.entries)
}

// What one partition gets of these entries.
spec fn share(entries: [Entry], bits: PartitionBits, index: Int) -> [Entry] {
  entries
    .filter(entry => split(entry.fingerprint(), bits).0 == index)
    .map(entry => Entry.with_fingerprint(entry.position, split(entry.fingerprint(), bits).1))
}

// Whether each entry with a repeated fingerprint has a suspect in `found`.
pub spec fn pairs_repeats(entries: [Entry], found: [Entry]) -> Bool {
  every entry in entries {
    if is_repeated(entries, entry) { is_paired(entries, found, entry) }
  }
}

pub spec fn all_entries(runs: [Run]) -> [Entry] { runs.flat_map(run => run.entries) }

pub fn Partitions.new(bits: PartitionBits) -> Partitions {
  claim result.are_intact(bits) and result.entries.is_empty()

  Partitions { bits, runs: List.filled(1 << bits, Run()) }
}

pub fn Partitions.add_all(edit self, spill: Spill, entries: [Entry]) {
  claim if succeeds { @entries == old @entries + entries and @bits == old @bits }
  claim if succeeds and (old self).are_intact(@bits) { @are_intact(@bits) }

  bits = @bits
  edit runs = @runs[..]
  for done, entry in entries {
    invariant every index, run in runs {
      run.entries == (old @runs)[index].entries + share(entries[..done], bits, index)
    }

    (index, rest) = split(entry.fingerprint(), bits)
    runs[index].push(spill, Entry.with_fingerprint(entry.position, rest))
  }

  @entries = proof_only(@entries + entries)
}

pub fn Partitions.count(self) -> Int { @runs.sum(run => run.count) }

pub fn Partitions.into_runs(take self) -> List<Run> { @runs }

// Returns a run of suspects for each partition, which it finds on all cores.
pub fn find_all(
  spill: Spill,
  take segments: List<Partitions>,
  bits: PartitionBits,
  max_slots: SlotCount,
) -> List<Run> {
  spec entries = entries_of_all(old segments)
  proved require every segment in segments { segment.are_intact(bits) }
  claim if succeeds and blocks_read_back() and is_rising(entries) {
    pairs_repeats(entries, all_entries(result))
  }

  partitions = by_partition(segments, bits)
  spec given = partitions
  (found, _) = find_in_each(spill, partitions, max_slots)
  prove if blocks_read_back() and is_rising(entries) {
    pairs_repeats(entries, all_entries(found))
  } by {
    prove every index in 0..1 << bits { is_searched(given[index], found) }
    partitions_keep_repeats_together(entries, bits, all_entries(found))
  }

  found
}

spec fn is_searched(partition: [Run], found: [Run]) -> Bool {
  if is_rising(all_entries(partition)) { pairs_repeats(all_entries(partition), all_entries(found)) }
}

spec fn are_searched_but(partitions: [List<Run>], left: [List<Run>], found: [Run]) -> Bool {
  left.size <= partitions.size
    and identical(left, partitions[..left.size])
    and every partition in partitions[left.size..] { is_searched(partition, found) }
}

// It also returns the partitions that are left, which is always an empty list, for the sake of
// the proof. A fold takes no invariant, so the claim has to serve as one, and hold partway through
// too. It can only do that by naming the partitions that are yet to be searched.
fn find_in_each(
  spill: Spill,
  take partitions: List<List<Run>>,
  max_slots: SlotCount,
) -> (List<Run>, List<List<Run>>) {
  claim if succeeds and blocks_read_back() { are_searched_but(partitions, result.1, result.0) }
  claim if succeeds { result.1.is_empty() }

  cores.fold_stream(
    partitions,
    (edit left) => left.pop(),
    :in_order,  // Any order would do, but only this one is known to a proof.
    List<Run>(),
    (take partition) => find(spill, partition, max_slots),
    (edit all, take run) => all.push(run),
  )
}

// Regroups the segments' runs, so that there's a list of them for each partition.
fn by_partition(take segments: List<Partitions>, bits: PartitionBits) -> List<List<Run>> {
  proved require every segment in segments { segment.are_intact(bits) }
  claim result.size == 1 << bits
  claim every index, partition in result {
    all_entries(partition) == share(entries_of_all(segments), bits, index)
  }

  var partitions = List.filled(1 << bits, List<Run>())
  spec given = segments
  for done, segment in take segments {
    invariant every index, partition in partitions {
      all_entries(partition) == share(entries_of_all(given[..done]), bits, index)
    }

    spec before = partitions
    for next, run in take segment.runs {
      invariant every index, partition in partitions {
        all_entries(partition)
          == all_entries(before[index])
            + if index < next { given[done].runs[index].entries } else { [] }
      }

      partitions[next].push(run)
    }
  }

  partitions
}

fn split(fingerprint: Size, bits: PartitionBits) -> (Size, Size) {
  claim result.0 < 1 << bits and (result.1 << bits) + result.0 == fingerprint

  (fingerprint & ((1 << bits) - 1), fingerprint >> bits)
}

// Returns a partition's suspects. Each has the distance back to its original, which is the latest
// earlier record with its fingerprint. That's nearer than the first, so originals are closer
// together. The partition's runs are in position order, so nothing is sorted.
pub fn find(spill: Spill, take partition: List<Run>, max_slots: SlotCount) -> Run {
  // Every repeat is found, however often the table overflows.
  claim if succeeds and blocks_read_back() and is_rising(all_entries(partition)) {
    pairs_repeats(all_entries(partition), result.entries)
  }

  var overflow = Partitions(overflow_bits)
  (found, history) = sift(spill, partition, max_slots, edit overflow)
  if overflow.count() == 0 {
    prove if blocks_read_back() and is_rising(history.seen) {
      pairs_repeats(history.rejected, found.entries)
    } by {
      partitions_keep_repeats_together(history.rejected, overflow_bits, found.entries)
    }

    return found
  }

  // Each level takes bits off the fingerprints, so the recursion is shallow.
  var parts: List<Run> = [found]
  spec shares = overflow.runs
  for done, part in take overflow.into_runs() {
    invariant parts.size == done + 1 and parts[0].entries == history.found
    invariant every index in 0..done {
      if blocks_read_back() {
        pairs_repeats(shares[index].entries, parts[index + 1].entries)
      }
    }

    parts.push(find(spill, [part], max_slots))
  }

  spec sources = parts
  merged = merge_into_run(spill, parts)
  prove if blocks_read_back() and is_rising(history.seen) {
    pairs_repeats(history.rejected, merged.entries)
  } by {
    prove every part in sources {
      every suspect in part.entries { merged.entries.has(suspect) }
    }

    prove every index, run in shares { pairs_repeats(run.entries, merged.entries) } by {
      prove pairs_repeats(run.entries, sources[index + 1].entries)
    }

    partitions_keep_repeats_together(history.rejected, overflow_bits, merged.entries)
  }

  merged
}

// Returns the suspects for as many fingerprints as fit in one table. Every entry that has another
// fingerprint goes to `overflow`.
fn sift(
  spill: Spill,
  take partition: List<Run>,
  max_slots: SlotCount,
  edit overflow: Partitions,
) -> (Run, ProofOnly<History>) {
  proved require overflow.entries == [] and overflow.are_intact(overflow_bits)
  claim if succeeds {
    result.0.entries == result.1.found
      and overflow.entries == result.1.rejected
      and overflow.are_intact(overflow_bits)
  }

  claim if succeeds and blocks_read_back() { result.1.seen == all_entries(partition) }
  claim if succeeds and is_rising(result.1.seen) { result.1.is_complete() }

  var latest = Originals(min(partition.sum(run => run.count), max_slots), max_slots)
  var found = Run(), entries = List<Entry>(), rejected = List<Entry>()
  spec runs = partition
  for done, run in take partition {
    invariant found.entries == latest.history.found
      and overflow.entries == latest.history.rejected
      and overflow.are_intact(overflow_bits)
    invariant if blocks_read_back() { latest.history.seen == all_entries(runs[..done]) }

    var reader = run.into_reader()
    while reader.next_block(spill, edit entries) {
      invariant found.entries == latest.history.found
        and overflow.entries == latest.history.rejected
        and overflow.are_intact(overflow_bits)
      invariant if blocks_read_back() {
        latest.history.seen + reader.remaining() == all_entries(runs[..=done])
      }

      latest.make_room(entries.size)
      suspect_count = latest.sift_block(edit entries, edit rejected)
      found.push_all(spill, entries[..suspect_count])
      overflow.add_all(spill, rejected)
    }
  }

  (found, latest.history)
}
