// A hash table of the latest position of each fingerprint. A bucket is searched all at once, and
// seldom spills into the next, so there's hardly a branch to mispredict.
part proofs/originals

import ./runs { Entry, is_rising }

// How many entries ahead a slot is prefetched.
const lookahead = 12

const bucket_size = 4

pub type SlotCount = Size where it >= 2

pub type Originals {
  buckets: List<Bucket>,
  max_slots: SlotCount,
  used: Size = 0,
  pub readonly history: ProofOnly<History> = proof_only(History {}),
}
  claim is_searchable(@buckets)
  claim if is_rising(@history.seen) { @history.fits(@buckets) }
  // It rejects a new fingerprint only at its full size, so it rejects all of that one's entries.
  claim if not @history.rejected.is_empty() {
    @used == max_used(@buckets.size) and @buckets.size >= bucket_count(@max_slots)
  }

// The entries that a table has been given, and what it has made of them.
pub spec data History {
  seen: List<Entry> = [],
  found: List<Entry> = [],
  rejected: List<Entry> = [],
}

// Whether each repeat has been paired, or else rejected along with what it repeats.
pub spec fn History.is_complete(self) -> Bool {
  is_rising(@rejected)
    and (every entry in @rejected { @seen.has(entry) })
    and every entry in @seen {
      if is_repeated(@seen, entry) {
        is_paired(@seen, @found, entry) or (@rejected.has(entry) and is_repeated(@rejected, entry))
      }
    }
}

// A key is one more than a fingerprint, or 0 in an empty slot. The slots are filled in order.
data Bucket { keys: [u64; bucket_size], positions: [Size; bucket_size] }

pub fn Originals.new(slots: Size, max_slots: SlotCount) -> Originals {
  Originals { buckets: empty_buckets(slots), max_slots }
}

fn empty_buckets(slots: Size) -> List<Bucket> {
  empty = Bucket { keys: [0; bucket_size], positions: [0; bucket_size] }
  List.filled(bucket_count(slots), empty)
}

// It's rounded down to a power of two.
fn bucket_count(slots: Size) -> Size {
  claim result & (result - 1) == 0
  claim slots / (2 * bucket_size) < result

  1 << u64(slots / (2 * bucket_size)).bit_width()
}

// Returns the bucket and the slot that have this key, or else the empty slot where it belongs.
inline fn place_of(buckets: [Bucket], key: u64) -> (Size, Size) {
  proved require is_searchable(buckets)
  claim is_place(buckets, key, result.0, result.1)

  spec start = home(buckets.size, key)
  var at = home(buckets.size, key)
  loop {
    invariant start < buckets.size and at < buckets.size and reaches(buckets, key, at, 0)

    keys = buckets[at].keys
    var hits: u64 = 0
    for slot in 0..bucket_size {
      hits |= if (keys[slot] == key) | (keys[slot] == 0) { u64(1) << slot } else { 0 }
    }

    if hits != 0 { return (at, hits.trailing_zeros()) }
    prove (at + 1) & (buckets.size - 1) == if at + 1 == buckets.size { 0 } else { at + 1 }
    at = (at + 1) & (buckets.size - 1)
  }
}

// Fingerprints are random already, so they aren't hashed again.
inline fn home(count: Size, key: u64) -> Size {
  require count > 0

  Int.wrap(key) & (count - 1)
}

inline fn store(edit buckets: [Bucket], at: Size, slot: Size, key: u64, position: Size) {
  proved require key != 0 and is_searchable(buckets) and is_place(buckets, key, at, slot)
  claim is_searchable(buckets) and is_update(old buckets, buckets, key, position)

  edit bucket = buckets[at]
  bucket.keys[slot] = key
  bucket.positions[slot] = position
}

inline fn max_used(count: Size) -> Int { count * bucket_size * 3 / 4 }

pub spec fn Originals.has_room(self, more: Int) -> Bool {
  @used + more <= max_used(@buckets.size) or @buckets.size >= bucket_count(@max_slots)
}

// Grows the table, as far as it may, so that it's at most 2/3 full with `more` new fingerprints.
pub fn Originals.make_room(edit self, more: Size) {
  claim @has_room(more) and @history == old @history

  wanted = min(3 * (@used + more), @max_slots)
  if bucket_count(wanted) <= @buckets.size { return }
  var larger = empty_buckets(wanted)
  move_keys(@buckets, edit larger)
  @buckets = larger
}

simd fn move_keys(from: [Bucket], edit to: [Bucket]) {
  proved require is_searchable(from) and has_moved(from, to, 0)
  claim has_moved(from, to, from.size * bucket_size)

  for done, bucket in from {
    for index, key in bucket.keys {
      invariant has_moved(from, to, done * bucket_size + index)

      if key == 0 { break }
      proof keys_are_stored_once(from, key)
      (at, slot) = place_of(to, key)
      store(edit to, at, slot, key, bucket.positions[index])
    }
  }
}

// Whether an entry before this one has the same fingerprint.
pub spec fn is_repeated(entries: [Entry], entry: Entry) -> Bool {
  any earlier in entries {
    earlier.position < entry.position and earlier.fingerprint() == entry.fingerprint()
  }
}

// Whether `found` has a suspect for this entry, whose original is an earlier one with its
// fingerprint.
pub spec fn is_paired(entries: [Entry], found: [Entry], entry: Entry) -> Bool {
  any suspect in found {
    suspect.position == entry.position and suspect.distance() > 0 and any original in entries {
      original.position == entry.position - suspect.distance()
        and original.fingerprint() == entry.fingerprint()
    }
  }
}

// Takes entries with fingerprints, overwrites the first ones with the suspects and their distances,
// and returns how many those are. It replaces `rejected` with the entries whose fingerprints don't
// fit.
pub simd fn Originals.sift_block(
  edit self,
  edit entries: [Entry],
  edit rejected: List<Entry>,
) -> Size {
  spec given = old entries
  spec past = old @history
  proved require @has_room(entries.size)
  claim result <= entries.size
  claim @history.seen == past.seen + given
  claim @history.found == past.found + entries[..result]
  claim @history.rejected == past.rejected + rejected

  rejected.clear()
  edit buckets = @buckets[..]
  limit = max_used(buckets.size)
  var used = @used, count: Size = 0
  spec var now = past
  for index in 0..entries.size {
    invariant count <= index and entries[index..] == given[index..] and is_searchable(buckets)
    invariant used <= old @used + index and if old @used == limit { used == limit }
    invariant if not rejected.is_empty() { used == limit and limit < old @used + index }

    // `now` is the history as far as this entry, and the table keeps up with it.
    invariant now.seen == past.seen + given[..index]
      and if is_rising(now.seen) { now.fits(buckets) }

    if entries.get(index + lookahead) is some(soon) {
      buckets.prefetch(home(buckets.size, u64(soon.fingerprint()) + 1))
    }

    (position, fingerprint) = (entries[index].position, entries[index].fingerprint())
    key = u64(fingerprint) + 1
    (at, slot) = place_of(buckets, key)
    is_new = buckets[at].keys[slot] == 0
    prove if is_new {
      not has_key(buckets, key)
    } else {
      stores(buckets, key, buckets[at].positions[slot])
    }

    if used == limit and is_new {
      rejected.push(Entry.with_fingerprint(position, fingerprint))

      // The table lacks this key, so it still fits its history once the entry is turned away.
      proof rejecting_fits(now, buckets, given[index])
      spec now = now.with_rejected(given[index])
      continue
    }

    entries[count] = Entry.with_distance(position, position - buckets[at].positions[slot])
    spec before = buckets
    store(edit buckets, at, slot, key, position)
    spec suspects = entries[count..count + Int(not is_new)]
    proof storing_fits(now, before, buckets, given[index], suspects)
    spec now = now.with_stored(given[index], suspects)
    (used, count) = (used + Int(is_new), count + Int(not is_new))
  }

  @used = used
  @history = proof_only(now)
  count
}
