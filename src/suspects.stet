// Finds the suspects: the records whose fingerprint an earlier record has too.
import ./merge { merge_into_run }
import ./runs { Entry, Run }
import ./spill { Spill }

// What doesn't fit in a table is divided 16 ways.
const overflow_bits = 4

// How many entries' slots are prefetched together.
const lookahead = 32

pub type PartitionBits = Int where 0 <= it <= 8
pub type SlotCount = Size where it >= 2

// Divides entries by the low bits of their values, which are fingerprints. Those bits are the same
// throughout a partition, so only the rest are stored.
pub type Partitions { bits: PartitionBits, runs: List<Run> }

pub fn Partitions.new(bits: PartitionBits) -> Partitions {
  Partitions { bits, runs: List.filled(1 << bits, Run()) }
}

pub inline fn Partitions.add(edit self, spill: Spill, entry: Entry) {
  (index, rest) = split(entry.value, @bits)
  @runs[index].push(spill, Entry { position: entry.position, value: rest })
}

pub fn Partitions.count(self) -> Int { @runs.sum(run => run.count) }

pub fn Partitions.into_runs(take self) -> List<Run> { @runs }

fn split(fingerprint: Size, bits: PartitionBits) -> (Size, Size) {
  (fingerprint & ((1 << bits) - 1), fingerprint >> bits)
}

// Returns a partition's suspects. The value of each is the distance back to its original, which is
// the first record with its fingerprint. The partition is in position order, so nothing is sorted.
pub fn find(spill: Spill, take partition: Run, max_slots: SlotCount) -> Run {
  var overflow = Partitions(overflow_bits)
  found = sift(spill, partition, max_slots, edit overflow)
  if overflow.count() == 0 { return found }

  // Each level takes bits off the fingerprints, so the recursion is shallow.
  var parts: List<Run> = [found]
  for part in take overflow.into_runs() { parts.push(find(spill, part, max_slots)) }
  merge_into_run(spill, parts)
}

// Returns the suspects for as many fingerprints as fit in one table. Every entry that has another
// fingerprint goes to `overflow`.
fn sift(spill: Spill, take partition: Run, max_slots: SlotCount, edit overflow: Partitions) -> Run {
  var originals = Originals(min(2 * partition.count + 2, max_slots))
  var reader = partition.into_reader(), found = Run(), group = List<Entry>()
  loop {
    group.clear()
    while group.size < lookahead and reader.next(spill) is some(entry) {
      originals.slots.prefetch(originals.home(entry.value))
      group.push(entry)
    }

    if group.is_empty() { return found }
    for entry in group {
      match originals.find_or_add(entry) {
        none => overflow.add(spill, entry)
        some(original) => if original < entry.position {
          found.push(spill, Entry { position: entry.position, value: entry.position - original })
        }
      }
    }
  }
}

// A hash table of the first position of each fingerprint, with linear probing. It never grows.
type Originals { slots: List<Slot>, room: Size }

// The key is one more than the fingerprint, or 0 in an empty slot.
data Slot { key: Int, position: Size }

fn Originals.new(size: SlotCount) -> Originals {
  Originals { slots: List.filled(size, Slot { key: 0, position: 0 }), room: size * 3 / 4 }
}

fn Originals.home(self, fingerprint: Size) -> Int {
  Int((u64(fingerprint) *% 0x9e37_79b9_7f4a_7c15).mul_high(u64(@slots.size)))
}

// Returns the first position with this fingerprint, or none if it's new and there's no room.
inline fn Originals.find_or_add(edit self, entry: Entry) -> Size? {
  key = entry.value + 1
  var at = @home(entry.value)
  while @slots[at].key != 0 {
    if @slots[at].key == key { return @slots[at].position }
    at = if at + 1 == @slots.size { 0 } else { at + 1 }
  }

  if @room == 0 { return none }
  @room -= 1
  @slots[at] = Slot { key, position: entry.position }
  entry.position
}
