// Why the hash table misses no repeat.
part of originals

spec fn key_of(entry: Entry) -> u64 { u64(entry.fingerprint()) + 1 }

spec fn stores(buckets: [Bucket], key: u64, position: Int) -> Bool {
  key != 0 and any bucket in buckets {
    any slot in 0..bucket_size {
      bucket.keys[slot] == key and bucket.positions[slot] == position
    }
  }
}

spec fn has_key(buckets: [Bucket], key: u64) -> Bool {
  any position: Size { stores(buckets, key, position) }
}

// Whether `after` gives `key` this position, and all other keys the ones that they had.
spec fn is_update(before: [Bucket], after: [Bucket], key: u64, position: Int) -> Bool {
  every other: u64 {
    every stored: Size {
      stores(after, other, stored)
        == if other == key { stored == position } else { stores(before, other, stored) }
    }
  }
}

// How many buckets a search goes through before it comes to this one.
spec fn steps(from: Int, to: Int, count: Int) -> Int {
  if from <= to { to - from } else { to - from + count }
}

// Whether a search for `key` gets as far as this slot, since all those before it have other keys.
spec fn reaches(buckets: [Bucket], key: u64, at: Int, slot: Int) -> Bool {
  start = home(buckets.size, key)
  every index, bucket in buckets {
    every other in 0..bucket_size {
      if steps(start, index, buckets.size) < steps(start, at, buckets.size)
          or (index == at and other < slot) {
        bucket.keys[other] != 0 and bucket.keys[other] != key
      }
    }
  }
}

// Whether a search finds each key that's stored.
spec fn is_searchable(buckets: [Bucket]) -> Bool {
  buckets.size > 0 and buckets.size & (buckets.size - 1) == 0 and every at, bucket in buckets {
    every slot in 0..bucket_size {
      if bucket.keys[slot] != 0 { reaches(buckets, bucket.keys[slot], at, slot) }
    }
  }
}

spec fn is_place(buckets: [Bucket], key: u64, at: Int, slot: Int) -> Bool {
  0 <= at < buckets.size
    and 0 <= slot < bucket_size
    and (buckets[at].keys[slot] == key or buckets[at].keys[slot] == 0)
    and reaches(buckets, key, at, slot)
}

proof fn keys_are_stored_once(buckets: [Bucket], key: u64) {
  require is_searchable(buckets)
  claim every a: Size {
    every b: Size {
      if stores(buckets, key, a) and stores(buckets, key, b) { a == b }
    }
  }
}

// Whether `to` has just what's in the first `count` slots of `from`, or other things that it
// stores.
spec fn has_moved(from: [Bucket], to: [Bucket], count: Int) -> Bool {
  is_searchable(to)
    and (every key: u64 {
      every position: Size {
        if stores(to, key, position) { stores(from, key, position) }
      }
    })
    and every at, bucket in from {
      every slot in 0..bucket_size {
        if at * bucket_size + slot < count and bucket.keys[slot] != 0 {
          stores(to, bucket.keys[slot], bucket.positions[slot])
        }
      }
    }
}

// Whether the table knows all the fingerprints that it has seen, but for those that it rejected,
// and has paired each of their repeats.
spec fn History.fits(self, buckets: [Bucket]) -> Bool {
  opaque

  (every key: u64 {
    every position: Size {
      if stores(buckets, key, position) {
        any entry in @seen { key_of(entry) == key and entry.position == position }
      }
    }
  })
    and is_rising(@rejected)
    and (every entry in @rejected { @seen.has(entry) and not has_key(buckets, key_of(entry)) })
    and every entry in @seen {
      if not @rejected.has(entry) {
        has_key(buckets, key_of(entry))
          and if is_repeated(@seen, entry) { is_paired(@seen, @found, entry) }
      }
    }
}

spec fn History.with_rejected(self, entry: Entry) -> History {
  History { ..self, seen: @seen + [entry], rejected: @rejected + [entry] }
}

spec fn History.with_stored(self, entry: Entry, suspects: [Entry]) -> History {
  History { ..self, seen: @seen + [entry], found: @found + suspects }
}

proof fn rejecting_fits(past: History, buckets: [Bucket], entry: Entry) {
  require not has_key(buckets, key_of(entry))
  claim if is_rising(past.seen + [entry]) and past.fits(buckets) {
    past.with_rejected(entry).fits(buckets)
  }
}

proof fn storing_fits(
  past: History,
  before: [Bucket],
  after: [Bucket],
  entry: Entry,
  suspects: [Entry],
) {
  require is_update(before, after, key_of(entry), entry.position)
  require if has_key(before, key_of(entry)) {
    any suspect in suspects {
      suspect.position == entry.position
        and stores(before, key_of(entry), suspect.position - suspect.distance())
        and suspect.distance() <= suspect.position
    }
  } else {
    past.rejected.is_empty()
  }

  claim if is_rising(past.seen + [entry]) and past.fits(before) {
    past.with_stored(entry, suspects).fits(after)
  }
}
