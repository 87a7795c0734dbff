// Fingerprints records, and spills each fingerprint with its record's position.
part proofs/fingerprints

import cores
import ./hashing { HashKey, HashState, hash_block, initial_state }
import ./input {
  Input, Window, read_has_same_ends, records_start_afresh, repeats_are_equal_records, stays_closed,
}
import ./originals { is_repeated }
import ./quoting { Quoting }
import ./runs { Entry, is_rising }
import ./segments { Segment, cut, reach }
import ./spill { Spill }
import ./suspects { PartitionBits, Partitions, entries_of_all }
import ./terminators { Terminators, lists_terminators }

pub type FingerprintBits = Int where 0 <= it <= 56

// How fingerprints are made. It affects how much work a run takes, but never its output.
pub data Scheme { seed: u64, bits: FingerprintBits }

fn Scheme.shorten(self, hash: u64) -> Size { Int(hash & ((u64(1) << @bits) - 1)) }

// An entry for each record that starts between `start` and `end`, with its fingerprint.
pub spec fn Scheme.entries(self, input: Input, contents: [u8], start: Size, end: Size) -> [Entry] {
  decreases end

  if end <= start { return [] }
  earlier = @entries(input, contents, start, end - 1)
  if input.is_boundary(contents, end - 1) {
    earlier + [@entry_at(input, contents, end - 1)]
  } else {
    earlier
  }
}

spec fn Scheme.entry_at(self, input: Input, contents: [u8], position: Size) -> Entry {
  hash = HashKey(@seed).hash(initial_state, input.record_from(contents, position))
  Entry.with_fingerprint(position, @shorten(hash))
}

// Returns every record of the input, in a set of partitions for each segment. A core has a whole
// segment to itself, since handing its entries to another would cost as much as hashing them.
pub fn scan(
  input: Input,
  spill: Spill,
  scheme: Scheme,
  bits: PartitionBits,
  segment_count: Size,
) -> List<Partitions> {
  claim if succeeds {
    every segment in result { segment.are_intact(bits) }
  }

  claim every contents: List<u8> {
    if succeeds and input.holds(contents) {
      entries_of_all(result) == scheme.entries(input, contents, 0, input.size)
    }
  }

  size = max(input.size.ceil_div(segment_count), input.chunk_size)
  segments = cut(input.size, size)
  scanned = scan_segments(input, spill, scheme, bits, segments)
  proof segments_join(scheme, input, segments, scanned, input.size)
  scanned
}

fn scan_segments(
  input: Input,
  spill: Spill,
  scheme: Scheme,
  bits: PartitionBits,
  segments: [Segment],
) -> List<Partitions> {
  claim if succeeds { result.size == segments.size }
  claim if succeeds {
    every partitions in result { partitions.are_intact(bits) }
  }

  claim every contents: List<u8> {
    if succeeds and input.holds(contents) {
      every index, partitions in result {
        scheme.has_scanned(input, contents, segments[index], partitions)
      }
    }
  }

  cores.map(segments, segment => scan_segment(input, spill, scheme, bits, segment))
}

// Takes each record that starts in the segment, wherever it ends.
fn scan_segment(
  input: Input,
  spill: Spill,
  scheme: Scheme,
  bits: PartitionBits,
  segment: Segment,
) -> Partitions {
  claim if succeeds { result.are_intact(bits) }
  claim every contents: List<u8> {
    if succeeds and input.holds(contents) { scheme.has_scanned(input, contents, segment, result) }
  }

  Segment { start, end } = segment
  proof entries_are_the_records(scheme, input, start, end)
  var window = Window()
  var ends = Terminators()
  var entries = List<Entry>()
  var partitions = Partitions(bits)
  position = first_record(input, start, end) else return partitions
  proof entries_are_the_records(scheme, input, start, min(position, end))
  proof records_start_afresh(input, position)
  key = HashKey(scheme.seed)
  var record = OpenRecord {
    position,
    hashed_to: position,
    state: initial_state,
    quoting: :may_open,
  }

  while record.position < end {
    invariant every contents: List<u8> {
      if input.holds(contents) {
        record.is_from(key, input, contents)
          and partitions.entries
            == scheme.entries(input, contents, start, min(record.position, end))
      }
    }

    spec from = record.position
    size =
      window.load_padded(input, record.hashed_to, max(input.chunk_size, hash_block), hash_block)
    is_last_read = record.hashed_to + size > input.size
    ends.find(window.padded()[..size], input.format, record.quoting)
    hash_records(
      input,
      key,
      scheme,
      window.padded(),
      size,
      ends.offsets(),
      edit record,
      edit entries,
    )

    if record.position >= end {
      proof entries_before(scheme, input, from, end, record.position)
      entries.retain(entry => entry.position < end)
    } else if is_last_read {
      fail input.changed_error()  // A quote that was closed no longer is.
    }

    proof entries_join(scheme, input, start, from, min(record.position, end))
    partitions.add_all(spill, entries)
    entries.clear()
  }

  partitions
}

// Returns where the first record starts in a segment, or none if it's all inside an earlier one.
fn first_record(input: Input, start: Size, end: Size) -> Size? {
  claim if succeeds and result is some(first) { start <= first }
  claim every contents: List<u8> {
    if succeeds and input.holds(contents) {
      has_no_boundary(input, contents, start, result else end)
        and if result is some(first) { input.is_boundary(contents, first) }
    }
  }

  if start == 0 { return 0 }
  var window = Window(), position = start - 1
  var quoting = window.read_quoting(input, position)
  while position < end {
    invariant every contents: List<u8> {
      if input.holds(contents) {
        has_no_boundary(input, contents, start, position + 1)
          and quoting == input.quoting_at(contents, position)
      }
    }

    window.load(input, position, input.read_size_after(position + 1 - start))
    bytes = window.bytes_from(position)
    proof read_has_same_ends(input, position, quoting, bytes)
    if input.format.find_end(edit quoting, bytes) is some(offset) { return position + offset + 1 }
    position += bytes.size
  }

  none
}

// The record that the next read begins in. Its whole blocks before that read are in `state`, and
// `quoting` is as they left it.
data OpenRecord { position: Size, hashed_to: Size, state: HashState, quoting: Quoting }

// Adds an entry for each record that ends in one read, and moves `record` on to the one that's
// left.
simd fn hash_records(
  input: Input,
  key: HashKey,
  scheme: Scheme,
  bytes: [u8],
  size: Size,
  ends: [u32],
  edit record: OpenRecord,
  edit entries: List<Entry>,
) {
  proved require key == HashKey(scheme.seed) and entries.is_empty() and size <= bytes.size
  proved require lists_terminators(ends, bytes[..size], input.format, record.quoting, size)
  proved require record.position <= record.hashed_to
  claim old record.position <= record.position <= record.hashed_to
  claim every contents: List<u8> {
    if (old record).is_from(key, input, contents)
        and input.has_bytes_at(contents, old record.hashed_to, bytes[..size]) {
      record.is_from(key, input, contents)
        and entries == scheme.entries(input, contents, old record.position, record.position)
    }
  }

  start = record.hashed_to
  proof read_has_same_ends(input, start, record.quoting, bytes[..size])
  var position = record.position, state = record.state, quoting = record.quoting, at: Size = 0
  for done, end in ends {
    spec open = OpenRecord { position, hashed_to: start + at, state, quoting }

    invariant at == (if done == 0 { 0 } else { ends[done - 1] + 1 })
      and Size.of(start + at) is not none
    invariant every contents: List<u8> {
      if (old record).is_from(key, input, contents)
          and input.has_bytes_at(contents, old record.hashed_to, bytes[..size]) {
        open.is_from(key, input, contents)
          and entries == scheme.entries(input, contents, record.position, position)
      }
    }

    next: Size = start + end + 1
    prove every contents: List<u8> {
      if (old record).is_from(key, input, contents)
          and input.has_bytes_at(contents, start, bytes[..size]) {
        is_in_one_record(input, contents, start + at, bytes[at..end])
          and input.is_boundary(contents, next)
      }
    }

    proof records_start_afresh(input, next)
    proof record_ends(scheme, input, open, bytes[at..end], next)
    proof entries_join(scheme, input, record.position, position, next)
    hash = key.finish(state, bytes[at..], end - at)
    entries.push(Entry.with_fingerprint(position, scheme.shorten(hash)))
    at = Int(end) + 1
    (position, state, quoting) = (next, initial_state, :may_open)
  }

  hashed_to = start + size - (size - at) % hash_block
  prove every contents: List<u8> {
    if (old record).is_from(key, input, contents)
        and input.has_bytes_at(contents, start, bytes[..size]) {
      is_in_one_record(input, contents, start + at, bytes[at..size])
    }
  }

  proof read_has_same_ends(input, start + at, quoting, bytes[at..hashed_to - start])
  proof record_goes_on(input, start + at, bytes[at..size])
  proof record_goes_on(input, start + at, bytes[at..hashed_to - start])
  record = OpenRecord {
    position,
    hashed_to,
    state: key.absorb(state, bytes[at..size]),
    quoting: input.format.quoting_after(quoting, bytes[at..hashed_to - start]),
  }
}
