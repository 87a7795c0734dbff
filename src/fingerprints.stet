// Fingerprints records, and spills each fingerprint with its record's position.
import cores
import masks
import sha256
import ./hashing { HashKey, HashState, hash_block, initial_state }
import ./input { ChunkSize, Input, Window, small_read }
import ./runs { Entry, Run }
import ./spill { Spill }
import ./suspects { Partitions }

pub type FingerprintBits = Int where 0 <= it <= 56

// How fingerprints are made. It affects how much work a run takes, but never its output.
pub data Scheme { seed: u64, bits: FingerprintBits }

fn Scheme.shorten(self, hash: u64) -> Size { Int(hash & ((u64(1) << @bits) - 1)) }

// Adds every record of the input to `partitions`. Segments are read and hashed on all cores.
pub fn scan(
  input: Input,
  spill: Spill,
  scheme: Scheme,
  segment_size: ChunkSize,
  take partitions: Partitions,
) -> Partitions {
  (filled, _) = cores.fold_stream(
    0,
    (edit next) => if next < input.size { replace(edit next, next + segment_size) } else { none },
    :in_order,
    partitions,
    start => scan_segment(input, scheme, start, min(start + segment_size, input.size)),
    (edit filling, take entries) => for entry in entries { filling.add(spill, entry) },
  )

  filled
}

// Returns an entry for each record that starts in the segment, wherever it ends.
fn scan_segment(input: Input, scheme: Scheme, start: Size, end: Size) -> List<Entry> {
  var window = Window(), ends = List<u32>(), entries = List<Entry>()
  position = first_record(input, edit window, start, end) else return entries
  key = HashKey(scheme.seed)
  var record = OpenRecord { position, hashed_to: position, state: initial_state }
  while record.position < end {
    // Past the segment's end, only the rest of one record is wanted, so the reads start small.
    wanted = min((end - record.hashed_to).abs() + small_read, max(input.chunk_size, hash_block))
    window.load(input, record.hashed_to, wanted)
    window.pad(hash_block)
    size = window.bytes_from(record.hashed_to).size
    find_terminators(window.padded(), size, input.terminator, edit ends)
    hash_records(key, scheme, window.padded(), size, ends, edit record, edit entries)
  }

  entries.truncate(entries.partition_point(entry => entry.position < end))
  entries
}

// Returns where the first record starts in a segment, or none if it's all inside an earlier one.
fn first_record(input: Input, edit window: Window, start: Size, end: Size) -> Size? {
  if start == 0 { return 0 }
  var position = start - 1
  while position < end {
    window.load(input, position, input.read_size_after(position + 1 - start))
    bytes = window.bytes_from(position)
    if bytes.find(input.terminator) is some(offset) { return position + offset + 1 }
    position += bytes.size
  }

  none
}

// The record that the next read begins in. Its whole blocks before that read are in `state`.
data OpenRecord { position: Size, hashed_to: Size, state: HashState }

// Sets `ends` to the offsets of the terminators in the first `size` of `bytes`, which are padded.
simd fn find_terminators(bytes: [u8], size: Size, terminator: u8, edit ends: List<u32>) {
  ends.clear()
  for at in 0..size by 64 {
    row = bytes[at..at + 64]
    var found = masks.bitmask_x64(k => row[k] == terminator)
    total = ends.size + found.count_ones()

    // Whether a row has one terminator or none can't be predicted, so one is always stored.
    loop {
      ends.push(u32(at + masks.first_set_bit(found)))
      found = masks.clear_first_set_bit(found)
      if found == 0 { break }
    }

    ends.truncate(total)
  }

  while ends.last() is some(last) and last >= size { ends.pop() }
}

// Adds an entry for each record that ends in one read, and moves `record` on to the one that's
// left.
simd fn hash_records(
  key: HashKey,
  scheme: Scheme,
  bytes: [u8],
  size: Size,
  ends: [u32],
  edit record: OpenRecord,
  edit entries: List<Entry>,
) {
  start = record.hashed_to
  var position = record.position, state = record.state, at: Size = 0
  for end in ends {
    hash = key.finish(state, bytes[at..], end - at)
    entries.push(Entry { position, value: scheme.shorten(hash) })
    at = Int(end) + 1
    (position, state) = (start + at, initial_state)
  }

  hashed_to = start + size - (size - at) % hash_block
  record = OpenRecord { position, hashed_to, state: key.absorb(state, bytes[at..size]) }
}

// Adds the records that `collisions` lists to `partitions`, with new fingerprints. The cost of
// SHA-256 doesn't matter, since collisions are rare.
pub fn rescan(
  input: Input,
  spill: Spill,
  scheme: Scheme,
  take collisions: Run,
  take partitions: Partitions,
) -> Partitions {
  var reader = collisions.into_reader(), window = Window()
  while reader.next(spill) is some(Entry { position, .. }) {
    var hash = sha256.Sha256()
    hash.add(scheme.seed.le_bytes())
    window.each_piece(input, position, piece => hash.add(piece))
    partitions.add(spill, Entry { position, value: scheme.shorten(hash.digest().load_le64(0)) })
  }

  partitions
}
