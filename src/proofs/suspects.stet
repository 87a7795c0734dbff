// Why partitions can be searched one at a time.
part of suspects

// Equal fingerprints go to one partition, and are equal there only if they were before.
proof fn partitions_keep_repeats_together(entries: [Entry], bits: PartitionBits, found: [Entry]) {
  require is_rising(entries)
  require every index in 0..1 << bits {
    if is_rising(share(entries, bits, index)) { pairs_repeats(share(entries, bits, index), found) }
  }

  claim pairs_repeats(entries, found)

  prove every entry in entries {
    if is_repeated(entries, entry) { is_paired(entries, found, entry) }
  } by {
    (index, rest) = split(entry.fingerprint(), bits)
    own = share(entries, bits, index)
    stored = Entry.with_fingerprint(entry.position, rest)
    prove is_rising(own)

    prove own.has(stored) and is_repeated(own, stored)
  }
}
