import random
import ./helpers { hash_of }

test "the padding after a record doesn't count" (record: List<u8>, filler: u8, seed: u64) {
  padded = record + List.filled(hash_block, filler)
  expect HashKey(seed).finish(initial_state, padded, record.size) == hash_of(record, seed)
}

test "a change to any byte, or to the length, gives another fingerprint" {
  var seen = Set<u64>(), count = 0
  for size in [0, 1, 2, 8, 255, 256, 257, 511, 512, 513, 700] {
    for changed in 0..=size {
      record = List.filled_by(size, at => u8(Int(at == changed)))
      seen.add(hash_of(record, 7) % (1 << 32))
      count += 1
    }
  }

  expect seen.size == count
}

test "the order of blocks counts, and so does the seed" {
  (a, b) = ("a".repeat(hash_block), "b".repeat(hash_block))
  expect hash_of(a + b, 0) != hash_of(b + a, 0)
  expect hash_of(a, 0) != hash_of(a, 1)
}

// A product moves by little when one factor does, so such records are the hardest to tell apart.
test "records that differ only in the same bit of each word have different hashes" {
  bit = each(0, 5, 16, 31, 32, 63)
  key = HashKey(u64(bit))
  var rng = random.new(bit), padded = List.filled(2 * hash_block, u8(0))
  var seen = Map<u64, Int>()
  for _ in 0..500_000 {
    flags = rng.below(1 << block_words)
    for word in 0..block_words { padded.store_le64(8 * word, u64((flags >> word) & 1) << bit) }
    expect seen.get_or_insert(key.finish(initial_state, padded, hash_block), flags) == flags
  }
}
