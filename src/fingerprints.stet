// Fingerprints records, and spills each fingerprint with its record's position.
import cores
import masks
import sha256
import ./hashing { HashKey, HashState, hash_block, initial_state }
import ./input { Input, Window }
import ./runs { Entry, Run }
import ./spill { Spill }
import ./suspects { PartitionBits, Partitions }

pub type FingerprintBits = Int where 0 <= it <= 56

// How fingerprints are made. It affects how much work a run takes, but never its output.
pub data Scheme { seed: u64, bits: FingerprintBits }

fn Scheme.shorten(self, hash: u64) -> Size { Int(hash & ((u64(1) << @bits) - 1)) }

// Returns every record of the input, in a set of partitions for each segment. A core has a whole
// segment to itself, since handing its entries to another would cost as much as hashing them.
pub fn scan(
  input: Input,
  spill: Spill,
  scheme: Scheme,
  bits: PartitionBits,
  segment_count: Size,
) -> List<Partitions> {
  size = max(input.size.ceil_div(segment_count), input.chunk_size)
  starts = List.filled_by(input.size.ceil_div(size), index => index * size)
  cores.map(starts, start => scan_segment(input, spill, scheme, bits, start, start + size))
}

// Takes each record that starts in the segment, wherever it ends.
fn scan_segment(
  input: Input,
  spill: Spill,
  scheme: Scheme,
  bits: PartitionBits,
  start: Size,
  limit: Size,
) -> Partitions {
  end = min(limit, input.size)
  var window = Window(), ends = List<u32>(), entries = List<Entry>(), partitions = Partitions(bits)
  position = first_record(input, edit window, start, end) else return partitions
  key = HashKey(scheme.seed)
  var record = OpenRecord { position, hashed_to: position, state: initial_state }
  while record.position < end {
    window.load(input, record.hashed_to, max(input.chunk_size, hash_block))
    window.pad(hash_block)
    size = window.bytes_from(record.hashed_to).size
    count = find_terminators(window.padded(), size, input.terminator, edit ends)
    hash_records(key, scheme, window.padded(), size, ends[..count], edit record, edit entries)
    for entry in entries {
      if entry.position < end { partitions.add(spill, entry) }
    }

    entries.clear()
  }

  partitions
}

// Returns where the first record starts in a segment, or none if it's all inside an earlier one.
fn first_record(input: Input, edit window: Window, start: Size, end: Size) -> Size? {
  if start == 0 { return 0 }
  var position = start - 1
  while position < end {
    window.load(input, position, input.read_size_after(position + 1 - start))
    bytes = window.bytes_from(position)
    if bytes.find(input.terminator) is some(offset) { return position + offset + 1 }
    position += bytes.size
  }

  none
}

// The record that the next read begins in. Its whole blocks before that read are in `state`.
data OpenRecord { position: Size, hashed_to: Size, state: HashState }

// Finds the terminators in the first `size` of `bytes`, which are padded. It puts their offsets at
// the start of `ends`, and returns how many there are.
simd fn find_terminators(bytes: [u8], size: Size, terminator: u8, edit ends: List<u32>) -> Size {
  ends.grow_to(bytes.size, 0)
  edit offsets = ends[..]
  var count: Size = 0
  for at in 0..size by 64 {
    row = bytes[at..at + 64]
    var found = masks.bitmask_x64(k => row[k] == terminator)
    in_row = found.count_ones()

    // Whether a row has one terminator or none can't be predicted, so one is always stored.
    offsets[count] = u32(at + masks.first_set_bit(found))
    if in_row > 1 {
      for index in 1..in_row {
        found = masks.clear_first_set_bit(found)
        offsets[count + index] = u32(at + masks.first_set_bit(found))
      }
    }

    count += in_row
  }

  offsets[..count].partition_point(offset => offset < size)
}

// Adds an entry for each record that ends in one read, and moves `record` on to the one that's
// left.
simd fn hash_records(
  key: HashKey,
  scheme: Scheme,
  bytes: [u8],
  size: Size,
  ends: [u32],
  edit record: OpenRecord,
  edit entries: List<Entry>,
) {
  start = record.hashed_to
  var position = record.position, state = record.state, at: Size = 0
  for end in ends {
    hash = key.finish(state, bytes[at..], end - at)
    entries.push(Entry { position, value: scheme.shorten(hash) })
    at = Int(end) + 1
    (position, state) = (start + at, initial_state)
  }

  hashed_to = start + size - (size - at) % hash_block
  record = OpenRecord { position, hashed_to, state: key.absorb(state, bytes[at..size]) }
}

// Adds the records that `collisions` lists to `partitions`, with new fingerprints. The cost of
// SHA-256 doesn't matter, since collisions are rare.
pub fn rescan(
  input: Input,
  spill: Spill,
  scheme: Scheme,
  take collisions: Run,
  take partitions: Partitions,
) -> Partitions {
  var reader = collisions.into_reader(), window = Window()
  while reader.next(spill) is some(Entry { position, .. }) {
    var hash = sha256.Sha256()
    hash.add(scheme.seed.le_bytes())
    window.each_piece(input, position, piece => hash.add(piece))
    partitions.add(spill, Entry { position, value: scheme.shorten(hash.digest().load_le64(0)) })
  }

  partitions
}
