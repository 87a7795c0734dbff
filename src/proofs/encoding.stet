// The format of a run, as proofs see it. None of it runs.
part of runs

pub spec fn is_rising(entries: [Entry]) -> Bool {
  every j in 0..entries.size {
    every i in 0..j { entries[i].position < entries[j].position }
  }
}

spec fn last_position(entries: [Entry]) -> Int { entries.last()?.position else 0 }

spec fn word_bytes(word: u64) -> [u8] {
  claim result.size == 8 and result.load_le64(0) == word

  [
    u8.wrap(word),
    u8.wrap(word >> 8),
    u8.wrap(word >> 16),
    u8.wrap(word >> 24),
    u8.wrap(word >> 32),
    u8.wrap(word >> 40),
    u8.wrap(word >> 48),
    u8.wrap(word >> 56),
  ]
}

spec fn entry_bytes(gap: Size, value: Size) -> [u8] {
  if gap < gap_mask and value < value_limit {
    word_bytes((u64(value) << gap_bits) | u64(gap))
  } else {
    word_bytes(escape) + word_bytes(u64(gap)) + word_bytes(u64(value))
  }
}

spec fn encoded(entries: [Entry]) -> [u8] {
  last = entries.last() else return []
  earlier = entries[..entries.size - 1]
  encoded(earlier) + entry_bytes(max(last.position - last_position(earlier), 0), last.value)
}

// The first entry's gap and value, and how many bytes it takes.
spec fn first_fields(bytes: [u8]) -> (Int, Int, Int)? {
  claim if result is some((_, _, size)) { 0 < size <= bytes.size }

  if bytes.size < 8 { return none }
  word = bytes[..8].load_le64(0)
  if word != escape { return (Int(word & gap_mask), Int(word >> gap_bits), 8) }
  if bytes.size < max_entry_size { return none }
  (Int(bytes[8..16].load_le64(0)), Int(bytes[16..24].load_le64(0)), max_entry_size)
}

// The entries in `bytes`, if the one before them was at `previous`.
spec fn decoded(bytes: [u8], previous: Int) -> [Entry] {
  decreases bytes.size

  (gap, number, size) = first_fields(bytes) else return []
  position = Size.of(previous + gap) else return []
  value = Size.of(number) else return []
  [Entry { position, value }] + decoded(bytes[size..], position)
}

spec fn bytes_of(blocks: [Block]) -> [u8] { blocks.flat_map(block => block.bytes) }

proof fn entry_reads_back(gap: Size, value: Size, rest: [u8]) {
  claim first_fields(entry_bytes(gap, value) + rest) == (gap, value, entry_bytes(gap, value).size)
}

proof fn entries_read_back(entries: [Entry], rest: [u8]) {
  require is_rising(entries)
  claim decoded(encoded(entries) + rest, 0) == entries + decoded(rest, last_position(entries))

  if entries.last() is some(last) {
    earlier = entries[..entries.size - 1]
    gap = last.position - last_position(earlier)
    entries_read_back(earlier, entry_bytes(gap, last.value) + rest)
    entry_reads_back(gap, last.value, rest)
  }
}

proof fn more_bytes_follow(bytes: [u8], more: [u8]) {
  claim if first_fields(bytes) is some(fields) {
    first_fields(bytes + more) == fields and (bytes + more)[fields.2..] == bytes[fields.2..] + more
  }
}
