// Finds the suspects: the records whose fingerprint an earlier record has too.
import cores
import ./merge { merge_into_run }
import ./runs { Entry, Run }
import ./spill { Spill }

// What doesn't fit in a table is divided 16 ways.
const overflow_bits = 4

// How many entries ahead a slot is prefetched.
const lookahead = 12

pub type PartitionBits = Int where 0 <= it <= 8
pub type SlotCount = Size where it >= 2

// Divides entries by the low bits of their values, which are fingerprints. Those bits are the same
// throughout a partition, so only the rest are stored.
pub type Partitions { bits: PartitionBits, runs: List<Run> }

pub fn Partitions.new(bits: PartitionBits) -> Partitions {
  Partitions { bits, runs: List.filled(1 << bits, Run()) }
}

pub inline fn Partitions.add(edit self, spill: Spill, entry: Entry) {
  (index, rest) = split(entry.value, @bits)
  @runs[index].push(spill, Entry { position: entry.position, value: rest })
}

pub fn Partitions.count(self) -> Int { @runs.sum(run => run.count) }

pub fn Partitions.into_runs(take self) -> List<Run> { @runs }

// Returns a run of suspects for each partition, which it finds on all cores.
pub fn find_all(spill: Spill, take segments: List<Partitions>, max_slots: SlotCount) -> List<Run> {
  (found, _) = cores.fold_stream(
    by_partition(segments),
    (edit left) => left.pop(),
    :any_order,
    List<Run>(),
    (take partition) => find(spill, partition, max_slots),
    (edit all, take run) => all.push(run),
  )

  found
}

// Regroups the segments' runs, so that there's a list of them for each partition.
fn by_partition(take segments: List<Partitions>) -> List<List<Run>> {
  var partitions = List<List<Run>>()
  for segment in take segments {
    partitions.grow_to(segment.runs.size, [])
    for index, run in take segment.runs { partitions[index].push(run) }
  }

  partitions
}

fn split(fingerprint: Size, bits: PartitionBits) -> (Size, Size) {
  (fingerprint & ((1 << bits) - 1), fingerprint >> bits)
}

// Returns a partition's suspects. The value of each is the distance back to its original, which is
// the latest earlier record with its fingerprint. That's nearer than the first, so originals are
// closer together. The partition's runs are in position order, so nothing is sorted.
pub fn find(spill: Spill, take partition: List<Run>, max_slots: SlotCount) -> Run {
  var overflow = Partitions(overflow_bits)
  found = sift(spill, partition, max_slots, edit overflow)
  if overflow.count() == 0 { return found }

  // Each level takes bits off the fingerprints, so the recursion is shallow.
  var parts: List<Run> = [found]
  for part in take overflow.into_runs() { parts.push(find(spill, [part], max_slots)) }
  merge_into_run(spill, parts)
}

// Returns the suspects for as many fingerprints as fit in one table. Every entry that has another
// fingerprint goes to `overflow`.
fn sift(
  spill: Spill,
  take partition: List<Run>,
  max_slots: SlotCount,
  edit overflow: Partitions,
) -> Run {
  var originals = Originals(min(partition.sum(run => run.count) * 3 / 4 + 2, max_slots))
  var found = Run(), entries = List<Entry>(), suspects = List<Entry>()
  for run in take partition {
    var reader = run.into_reader()
    while reader.next_block(spill, edit entries) {
      originals.make_room(entries.size, max_slots)
      suspects.grow_to(entries.size, Entry { position: 0, value: 0 })
      count = originals.sift_block(entries, edit suspects, entry => overflow.add(spill, entry))
      for suspect in suspects[..count] { found.push(spill, suspect) }
    }
  }

  found
}

// A hash table of the latest position of each fingerprint, with linear probing.
type Originals { slots: List<Slot>, used: Size = 0 }

// The key is one more than the fingerprint, or 0 in an empty slot.
data Slot { key: Int, position: Size }

fn Originals.new(size: SlotCount) -> Originals {
  Originals { slots: List.filled(size, Slot { key: 0, position: 0 }) }
}

// Returns the slot that has this key, or else the empty one where it belongs.
inline fn slot_of(slots: [Slot], key: Int) -> Size {
  var at = home(slots, key)

  // One test covers both ways to stop, since which of them it will be can't be predicted.
  while min(slots[at].key, slots[at].key ^ key) != 0 {
    at = if at + 1 == slots.size { 0 } else { at + 1 }
  }

  at
}

inline fn home(slots: [Slot], key: Int) -> Size {
  Int((u64.wrap(key) *% 0x9e37_79b9_7f4a_7c15).mul_high(u64(slots.size)))
}

// Grows the table, as far as it may, so that it's at most half full with `more` new fingerprints.
fn Originals.make_room(edit self, more: Size, max_slots: SlotCount) {
  if 2 * (@used + more) <= @slots.size or @slots.size == max_slots { return }
  var larger = Originals(min(max(2 * @slots.size, 2 * (@used + more)), max_slots)).slots
  for slot in @slots {
    if slot.key != 0 { larger[slot_of(larger, slot.key)] = slot }
  }

  @slots = larger
}

// Puts the suspects among `entries` at the start of `suspects`, and returns how many there are.
// It rejects a new fingerprint only at the table's full size, so it rejects all of its entries.
fn Originals.sift_block<E>(
  edit self,
  entries: [Entry],
  edit suspects: [Entry],
  reject: fn(Entry) fails E,
) -> Size {
  edit slots = @slots[..]
  max_used = slots.size * 3 / 4
  var used = @used, count: Size = 0
  for index, entry in entries {
    if entries.get(index + lookahead) is some(soon) { slots.prefetch(home(slots, soon.value + 1)) }
    key = entry.value + 1
    edit slot = slots[slot_of(slots, key)]
    is_new = slot.key == 0
    if (used == max_used) & is_new {
      reject(entry)
      continue
    }

    suspects[count] = Entry { position: entry.position, value: entry.position - slot.position }
    slot = Slot { key, position: entry.position }
    (used, count) = (used + Int(is_new), count + Int(not is_new))
  }

  @used = used
  count
}
