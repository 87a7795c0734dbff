// Why it makes no difference where the segments and the reads divide the records.
part of fingerprints

spec fn has_no_boundary(input: Input, contents: [u8], start: Int, end: Int) -> Bool {
  every position in start..end { not input.is_boundary(contents, position) }
}

proof fn entries_are_the_records(scheme: Scheme, input: Input, start: Size, end: Size) {
  decreases end
  claim every contents: List<u8> {
    entries = scheme.entries(input, contents, start, end)
    is_rising(entries)
      and (every entry in entries {
        start <= entry.position < end and input.is_boundary(contents, entry.position)
      })
      and (every position in start..end {
        if input.is_boundary(contents, position) {
          entries.has(scheme.entry_at(input, contents, position))
        }
      })
      and if has_no_boundary(input, contents, start, end) { entries.is_empty() }
  }

  if start < end { entries_are_the_records(scheme, input, start, end - 1) }
}

proof fn entries_join(scheme: Scheme, input: Input, start: Size, middle: Size, end: Size) {
  require start <= middle <= end
  decreases end
  claim every contents: List<u8> {
    scheme.entries(input, contents, start, middle) + scheme.entries(input, contents, middle, end)
      == scheme.entries(input, contents, start, end)
  }

  if middle < end { entries_join(scheme, input, start, middle, end - 1) }
}

proof fn entries_before(scheme: Scheme, input: Input, start: Size, limit: Size, end: Size) {
  require start <= limit <= end
  claim every contents: List<u8> {
    scheme.entries(input, contents, start, end).filter(entry => entry.position < limit)
      == scheme.entries(input, contents, start, limit)
  }

  entries_join(scheme, input, start, limit, end)
  entries_are_the_records(scheme, input, start, limit)
  entries_are_the_records(scheme, input, limit, end)
}

spec fn Scheme.has_scanned(
  self,
  input: Input,
  contents: [u8],
  segment: Segment,
  partitions: Partitions,
) -> Bool {
  partitions.entries == @entries(input, contents, segment.start, segment.end)
}

proof fn segments_join(
  scheme: Scheme,
  input: Input,
  segments: [Segment],
  scanned: [Partitions],
  end: Size,
) {
  require reach(segments, end), scanned.size == segments.size
  claim every contents: List<u8> {
    if every index, partitions in scanned {
      scheme.has_scanned(input, contents, segments[index], partitions)
    } {
      entries_of_all(scanned) == scheme.entries(input, contents, 0, end)
    }
  }

  if segments.last() is some(last) {
    segments_join(
      scheme,
      input,
      segments[..segments.size - 1],
      scanned[..scanned.size - 1],
      last.start,
    )
    entries_join(scheme, input, 0, last.start, end)
  }
}

spec fn OpenRecord.is_from(self, key: HashKey, input: Input, contents: [u8]) -> Bool {
  opaque

  @position <= @hashed_to
    and input.is_end(contents, contents.size)
    and input.is_boundary(contents, @position)
    and has_no_boundary(input, contents, @position + 1, @hashed_to + 1)
    and @quoting == input.quoting_at(contents, @hashed_to)
    and key.hash(initial_state, input.record_from(contents, @position))
      == key.hash(@state, input.record_from(contents, @hashed_to))
}

// Whether the file has these bytes at `position`, and none of them ends a record.
spec fn is_in_one_record(input: Input, contents: [u8], position: Int, bytes: [u8]) -> Bool {
  input.has_bytes_at(contents, position, bytes)
    and input.is_end(contents, contents.size)
    and every at in position..position + bytes.size { not input.is_end(contents, at) }
}

proof fn record_goes_on(input: Input, position: Int, bytes: [u8]) {
  claim every contents: List<u8> {
    if is_in_one_record(input, contents, position, bytes) {
      bytes.is_prefix_of(input.record_from(contents, position))
        and has_no_boundary(input, contents, position + 1, position + bytes.size + 1)
        and input.record_from(contents, position)
          == bytes + input.record_from(contents, position + bytes.size)
    }
  } by {
    prove if is_in_one_record(input, contents, position, bytes) and bytes.size > 0 {
      0 <= position and position + bytes.size <= contents.size
    } by {
      stays_closed(input, contents, position)
    }
  }
}

proof fn record_ends(scheme: Scheme, input: Input, record: OpenRecord, bytes: [u8], end: Size) {
  require end == record.hashed_to + bytes.size + 1
  claim every contents: List<u8> {
    key = HashKey(scheme.seed)
    if record.is_from(key, input, contents)
        and is_in_one_record(input, contents, record.hashed_to, bytes)
        and input.is_boundary(contents, end) {
      scheme.entries(input, contents, record.position, end)
        == [Entry.with_fingerprint(record.position, scheme.shorten(key.hash(record.state, bytes)))]
    }
  }

  record_goes_on(input, record.hashed_to, bytes)
  if record.position < end {
    entries_join(scheme, input, record.position, record.position + 1, end)
    entries_are_the_records(scheme, input, record.position + 1, end)
  }
}

pub proof fn repeats_share_fingerprints(scheme: Scheme, input: Input) {
  claim every contents: List<u8> { is_rising(scheme.entries(input, contents, 0, input.size)) }
  claim every contents: List<u8> {
    entries = scheme.entries(input, contents, 0, input.size)
    every position in 0..min(input.size, contents.size) {
      if input.is_end(contents, contents.size)
          and input.is_boundary(contents, position)
          and input.is_repeat(contents, position) {
        any entry in entries { entry.position == position and is_repeated(entries, entry) }
      }
    }
  }

  entries_are_the_records(scheme, input, 0, input.size)
  repeats_are_equal_records(input)
}
