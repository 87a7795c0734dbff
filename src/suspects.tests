import random
import system { FakeDisk }
import ./helpers { entries_of }
import ./spill { BlockPool, Blocks }

with Blocks = BlockPool(), Fs, Disk, FileInfo, FileControl = FakeDisk.new()

fn expect_plain_suspects(fingerprints: [Size], bits: PartitionBits, max_slots: SlotCount) {
  spill = Spill.create(".", 40)
  var partitions = Partitions(bits), expected = List<Entry>()
  for position, fingerprint in fingerprints {
    partitions.add_all(spill, [Entry.with_fingerprint(position, fingerprint)])
    if fingerprints[..position].find_last(fingerprint) is some(latest) {
      expected.push(Entry.with_distance(position, position - latest))
    }
  }

  found = partitions.into_runs().map(partition => find(spill, [partition], max_slots))
  expect entries_of(spill, merge_into_run(spill, found)) == expected
}

test "each repeated fingerprint leads back to its latest" (
  prints: List<Size>,
  bits: PartitionBits,
) {
  expect_plain_suspects(prints + prints.reversed(), bits, each(2, 5, 1000))
}

test "a partition can overflow its table many levels deep" {
  var rng = random.new(1)
  shift = each(0, 20, 47)
  expect_plain_suspects(List<Size>.filled_by(1000, _ => rng.below(400) << shift), 1, 4)
}
