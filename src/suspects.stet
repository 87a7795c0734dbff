// Finds the suspects: the records whose fingerprint an earlier record has too.
import cores
import ./merge { merge_into_run }
import ./runs { Entry, Run }
import ./spill { Spill }

// What doesn't fit in a table is divided 16 ways.
const overflow_bits = 4

// How many entries ahead a slot is prefetched.
const lookahead = 12

const bucket_size = 4

pub type PartitionBits = Int where 0 <= it <= 8
pub type SlotCount = Size where it >= 2

// Divides entries by the low bits of their values, which are fingerprints. Those bits are the same
// throughout a partition, so only the rest are stored.
pub type Partitions { bits: PartitionBits, runs: List<Run> }

pub fn Partitions.new(bits: PartitionBits) -> Partitions {
  Partitions { bits, runs: List.filled(1 << bits, Run()) }
}

pub fn Partitions.add_all(edit self, spill: Spill, entries: [Entry]) {
  bits = @bits
  edit runs = @runs[..]
  for entry in entries {
    (index, rest) = split(entry.value, bits)
    runs[index].push(spill, Entry { position: entry.position, value: rest })
  }
}

pub fn Partitions.count(self) -> Int { @runs.sum(run => run.count) }

pub fn Partitions.into_runs(take self) -> List<Run> { @runs }

// Returns a run of suspects for each partition, which it finds on all cores.
pub fn find_all(spill: Spill, take segments: List<Partitions>, max_slots: SlotCount) -> List<Run> {
  (found, _) = cores.fold_stream(
    by_partition(segments),
    (edit left) => left.pop(),
    :any_order,
    List<Run>(),
    (take partition) => find(spill, partition, max_slots),
    (edit all, take run) => all.push(run),
  )

  found
}

// Regroups the segments' runs, so that there's a list of them for each partition.
fn by_partition(take segments: List<Partitions>) -> List<List<Run>> {
  var partitions = List<List<Run>>()
  for segment in take segments {
    partitions.grow_to(segment.runs.size, [])
    for index, run in take segment.runs { partitions[index].push(run) }
  }

  partitions
}

fn split(fingerprint: Size, bits: PartitionBits) -> (Size, Size) {
  (fingerprint & ((1 << bits) - 1), fingerprint >> bits)
}

// Returns a partition's suspects. The value of each is the distance back to its original, which is
// the latest earlier record with its fingerprint. That's nearer than the first, so originals are
// closer together. The partition's runs are in position order, so nothing is sorted.
pub fn find(spill: Spill, take partition: List<Run>, max_slots: SlotCount) -> Run {
  var overflow = Partitions(overflow_bits)
  found = sift(spill, partition, max_slots, edit overflow)
  if overflow.count() == 0 { return found }

  // Each level takes bits off the fingerprints, so the recursion is shallow.
  var parts: List<Run> = [found]
  for part in take overflow.into_runs() { parts.push(find(spill, [part], max_slots)) }
  merge_into_run(spill, parts)
}

// Returns the suspects for as many fingerprints as fit in one table. Every entry that has another
// fingerprint goes to `overflow`.
fn sift(
  spill: Spill,
  take partition: List<Run>,
  max_slots: SlotCount,
  edit overflow: Partitions,
) -> Run {
  var originals = Originals(min(partition.sum(run => run.count), max_slots))
  var found = Run(), entries = List<Entry>(), rejected = List<Entry>()
  for run in take partition {
    var reader = run.into_reader()
    while reader.next_block(spill, edit entries) {
      originals.make_room(entries.size, max_slots)
      suspect_count = originals.sift_block(edit entries, edit rejected)
      found.push_all(spill, entries[..suspect_count])
      overflow.add_all(spill, rejected)
      rejected.clear()
    }
  }

  found
}

// A hash table of the latest position of each fingerprint. A bucket is searched all at once, and
// seldom spills into the next, so there's hardly a branch to mispredict.
type Originals { buckets: List<Bucket>, used: Size = 0 }

// A key is one more than a fingerprint, or 0 in an empty slot. The slots are filled in order.
data Bucket { keys: [u64; bucket_size], positions: [Size; bucket_size] }

fn Originals.new(slots: Size) -> Originals {
  empty = Bucket { keys: [0; bucket_size], positions: [0; bucket_size] }
  Originals { buckets: List.filled(bucket_count(slots), empty) }
}

// It's rounded down to a power of two.
fn bucket_count(slots: Size) -> Size { 1 << u64(slots / (2 * bucket_size)).bit_width() }

// Returns the bucket and the slot that have this key, or else the empty slot where it belongs.
inline fn place_of(buckets: [Bucket], key: u64) -> (Size, Size) {
  var at = home(buckets, key)
  loop {
    keys = buckets[at].keys
    var hits: u64 = 0
    for slot in 0..bucket_size {
      hits |= if (keys[slot] == key) | (keys[slot] == 0) { u64(1) << slot } else { 0 }
    }

    if hits != 0 { return (at, hits.trailing_zeros()) }
    at = (at + 1) & (buckets.size - 1)
  }
}

// Fingerprints are random already, so they aren't hashed again.
inline fn home(buckets: [Bucket], key: u64) -> Size { Int.wrap(key) & (buckets.size - 1) }

// Grows the table, as far as it may, so that it's at most 2/3 full with `more` new fingerprints.
fn Originals.make_room(edit self, more: Size, max_slots: SlotCount) {
  wanted = min(3 * (@used + more), max_slots)
  if bucket_count(wanted) <= @buckets.size { return }
  var larger = Originals(wanted).buckets
  move_keys(@buckets, edit larger)
  @buckets = larger
}

simd fn move_keys(from: [Bucket], edit to: [Bucket]) {
  for bucket in from {
    for index, key in bucket.keys {
      if key == 0 { break }
      (at, slot) = place_of(to, key)
      to[at].keys[slot] = key
      to[at].positions[slot] = bucket.positions[index]
    }
  }
}

// Moves the suspects to the start of `entries`, and returns how many there are. It rejects a new
// fingerprint only at the table's full size, so it rejects all of that fingerprint's entries.
simd fn Originals.sift_block(edit self, edit entries: [Entry], edit rejected: List<Entry>) -> Size {
  edit buckets = @buckets[..]
  max_used = buckets.size * bucket_size * 3 / 4
  var used = @used, count: Size = 0
  for index in 0..entries.size {
    if entries.get(index + lookahead) is some(soon) {
      buckets.prefetch(home(buckets, u64(soon.value) + 1))
    }

    Entry { position, value } = entries[index]
    key = u64(value) + 1
    (at, slot) = place_of(buckets, key)
    edit bucket = buckets[at]
    is_new = bucket.keys[slot] == 0
    if used == max_used and is_new {
      rejected.push(Entry { position, value })
      continue
    }

    entries[count] = Entry { position, value: position - bucket.positions[slot] }
    bucket.keys[slot] = key
    bucket.positions[slot] = position
    (used, count) = (used + Int(is_new), count + Int(not is_new))
  }

  @used = used
  count
}
