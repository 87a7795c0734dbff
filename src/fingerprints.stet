// Fingerprints records, and spills each fingerprint with its record's position.
import cores
import ./hashing { HashKey, HashState, hash_block, initial_state }
import ./input { Input, Window }
import ./runs { Entry }
import ./spill { Spill }
import ./suspects { PartitionBits, Partitions }
import ./terminators { Terminators }

pub type FingerprintBits = Int where 0 <= it <= 56

// How fingerprints are made. It affects how much work a run takes, but never its output.
pub data Scheme { seed: u64, bits: FingerprintBits }

fn Scheme.shorten(self, hash: u64) -> Size { Int(hash & ((u64(1) << @bits) - 1)) }

// Returns every record of the input, in a set of partitions for each segment. A core has a whole
// segment to itself, since handing its entries to another would cost as much as hashing them.
pub fn scan(
  input: Input,
  spill: Spill,
  scheme: Scheme,
  bits: PartitionBits,
  segment_count: Size,
) -> List<Partitions> {
  size = max(input.size.ceil_div(segment_count), input.chunk_size)
  starts = List.filled_by(input.size.ceil_div(size), index => index * size)
  cores.map(starts, start => scan_segment(input, spill, scheme, bits, start, start + size))
}

// Takes each record that starts in the segment, wherever it ends.
fn scan_segment(
  input: Input,
  spill: Spill,
  scheme: Scheme,
  bits: PartitionBits,
  start: Size,
  limit: Size,
) -> Partitions {
  end = min(limit, input.size)
  var window = Window()
  var ends = Terminators()
  var entries = List<Entry>()
  var partitions = Partitions(bits)
  position = first_record(input, edit window, start, end) else return partitions
  key = HashKey(scheme.seed)
  var record = OpenRecord { position, hashed_to: position, state: initial_state }
  while record.position < end {
    window.load_padded(input, record.hashed_to, max(input.chunk_size, hash_block), hash_block)
    size = window.bytes_from(record.hashed_to).size
    ends.find(window.padded()[..size], input.terminator)
    hash_records(key, scheme, window.padded(), size, ends.offsets(), edit record, edit entries)
    if record.position >= end {
      entries.truncate(entries.partition_point(e => e.position < end))
    }

    partitions.add_all(spill, entries)
    entries.clear()
  }

  partitions
}

// Returns where the first record starts in a segment, or none if it's all inside an earlier one.
fn first_record(input: Input, edit window: Window, start: Size, end: Size) -> Size? {
  if start == 0 { return 0 }
  var position = start - 1
  while position < end {
    window.load(input, position, input.read_size_after(position + 1 - start))
    bytes = window.bytes_from(position)
    if bytes.find(input.terminator) is some(offset) { return position + offset + 1 }
    position += bytes.size
  }

  none
}

// The record that the next read begins in. Its whole blocks before that read are in `state`.
data OpenRecord { position: Size, hashed_to: Size, state: HashState }

// Adds an entry for each record that ends in one read, and moves `record` on to the one that's
// left.
simd fn hash_records(
  key: HashKey,
  scheme: Scheme,
  bytes: [u8],
  size: Size,
  ends: [u32],
  edit record: OpenRecord,
  edit entries: List<Entry>,
) {
  start = record.hashed_to
  var position = record.position, state = record.state, at: Size = 0
  for end in ends {
    hash = key.finish(state, bytes[at..], end - at)
    entries.push(Entry { position, value: scheme.shorten(hash) })
    at = Int(end) + 1
    (position, state) = (start + at, initial_state)
  }

  hashed_to = start + size - (size - at) % hash_block
  record = OpenRecord { position, hashed_to, state: key.absorb(state, bytes[at..size]) }
}
