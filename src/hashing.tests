import ./helpers { hash_of }

test "the padding after a record doesn't count" (record: List<u8>, filler: u8, seed: u64) {
  padded = record + List.filled(hash_block, filler)
  expect HashKey(seed).finish(initial_state, padded, record.size) == hash_of(record, seed)
}

test "a change to any byte, or to the length, gives another fingerprint" {
  var seen = Set<u64>(), count = 0
  for size in [0, 1, 2, 8, 255, 256, 257, 511, 512, 513, 700] {
    for changed in 0..=size {
      record = List.filled_by(size, at => u8(Int(at == changed)))
      seen.add(hash_of(record, 7) % (1 << 32))
      count += 1
    }
  }

  expect seen.size == count
}

test "the order of blocks counts, and so does the seed" {
  (a, b) = ("a".repeat(hash_block), "b".repeat(hash_block))
  expect hash_of(a + b, 0) != hash_of(b + a, 0)
  expect hash_of(a, 0) != hash_of(a, 1)
}
