// The words in which claims describe the records of a file that holds `contents`. None of it runs.
part of input

// Whether all that has been read of the file agrees with its holding `contents`. For CSV, so must
// what was worked out from those reads, and `into_rows` proves that it does.
pub spec fn Input.holds(self, contents: [u8]) -> Bool {
  @reads_as(contents) and @is_surveyed(contents)
}

pub spec fn Input.reads_as(self, contents: [u8]) -> Bool {
  contents.size == @size and io.holds(@file.name, contents)
}

spec fn Input.is_surveyed(self, contents: [u8]) -> Bool {
  @is_end(contents, contents.size)
    and (@format is :lines(_) or are_checkpoints(@checkpoints, @format, contents, @checkpoint_bits))
}

// It's as if there were terminators on both sides of the file.
spec fn Input.byte_at(self, contents: [u8], position: Int) -> u8 {
  contents.get(position) else @terminator()
}

pub spec fn Input.has_bytes_at(self, contents: [u8], position: Int, bytes: [u8]) -> Bool {
  every i in 0..bytes.size { bytes[i] == @byte_at(contents, position + i) }
}

pub spec fn Input.quoting_at(self, contents: [u8], position: Int) -> Quoting {
  @format.quoting_at(:may_open, contents, position)
}

// Whether this byte is a terminator, and isn't in a quoted field.
pub spec fn Input.is_end(self, contents: [u8], position: Int) -> Bool {
  @format.is_end(@quoting_at(contents, position), @byte_at(contents, position))
}

// Whether a record starts here, or the last one has ended.
pub spec fn Input.is_boundary(self, contents: [u8], position: Int) -> Bool {
  @is_end(contents, position - 1)
}

pub proof fn records_start_afresh(input: Input, position: Int) {
  claim every contents: List<u8> {
    if input.is_boundary(contents, position) { input.quoting_at(contents, position) == :may_open }
  }
}

// A search of some bytes from the file finds the file's own record ends.
pub proof fn read_has_same_ends(input: Input, start: Size, first: Quoting, bytes: [u8]) {
  claim every contents: List<u8> {
    if input.has_bytes_at(contents, start, bytes) and first == input.quoting_at(contents, start) {
      input.format.quoting_at(first, bytes, bytes.size)
          == input.quoting_at(contents, start + bytes.size)
        and every position in start..start + bytes.size {
          input.is_end(contents, position) == input.format.ends_at(first, bytes, position - start)
        }
    }
  } by {
    part_has_same_quoting(input.format, contents, start, bytes, bytes.size)
  }
}

// Whether the records at `a` and `b` both have at least `count` bytes, and agree in those.
spec fn Input.agree_for(self, contents: [u8], a: Int, b: Int, count: Int) -> Bool {
  every i in 0..count {
    @byte_at(contents, a + i) == @byte_at(contents, b + i)
      and not @is_end(contents, a + i)
      and not @is_end(contents, b + i)
  }
}

// Whether the records at `a` and `b` have identical bytes, and `size` of them with the terminator.
pub spec fn Input.are_identical(self, contents: [u8], a: Int, b: Int, size: Int) -> Bool {
  size > 0
    and @agree_for(contents, a, b, size - 1)
    and @is_end(contents, a + size - 1)
    and @is_end(contents, b + size - 1)
}

// Whether a whole record before this one is identical to it.
pub spec fn Input.is_repeat(self, contents: [u8], position: Int) -> Bool {
  opaque

  any earlier in 0..position {
    @is_boundary(contents, earlier)
      and any size: Int { @are_identical(contents, earlier, position, size) }
  }
}

// The bytes from here to the end of the record.
pub spec fn Input.record_from(self, contents: [u8], position: Int) -> [u8] {
  if not (0 <= position <= contents.size) { return [] }
  contents[position..@end_from(contents, position)]
}

spec fn Input.end_from(self, contents: [u8], position: Int) -> Int {
  decreases contents.size - position
  claim if position <= contents.size {
    position <= result <= contents.size
      and (result == contents.size or @is_end(contents, result))
      and every at in position..result { not @is_end(contents, at) }
  }

  if position >= contents.size or @is_end(contents, position) { return position }
  @end_from(contents, position + 1)
}

// What `is_repeat` means, said another way, of a file that has no unclosed quote.
pub proof fn repeats_are_equal_records(input: Input) {
  claim every contents: List<u8> {
    if input.is_end(contents, contents.size) {
      every position in 0..contents.size {
        input.is_repeat(contents, position) == any earlier in 0..position {
          input.is_boundary(contents, earlier)
            and input.record_from(contents, earlier) == input.record_from(contents, position)
        }
      }
    }
  }
}

// Whether a record starts here that mustn't be dropped.
pub spec fn Input.is_first_copy(self, contents: [u8], position: Int) -> Bool {
  @is_boundary(contents, position) and not @is_repeat(contents, position)
}

pub spec fn Input.are_whole_records(self, contents: [u8], start: Int, size: Int) -> Bool {
  @is_boundary(contents, start) and @is_boundary(contents, start + size)
}

pub spec fn Input.has_no_first_copy(self, contents: [u8], start: Int, size: Int) -> Bool {
  every position in start..start + size { not @is_first_copy(contents, position) }
}

// Whether the `size` bytes at `position` are the same as those from an earlier record's start.
pub spec fn Input.repeats_bytes(
  self,
  contents: [u8],
  original: Int,
  position: Int,
  size: Int,
) -> Bool {
  0 <= original < position and @is_boundary(contents, original) and every i in 0..size {
    @byte_at(contents, original + i) == @byte_at(contents, position + i)
  }
}

// Bytes that start a record have the same record ends wherever they are.
proof fn same_bytes_have_same_ends(input: Input, contents: [u8], a: Int, b: Int, count: Int) {
  require a >= 0, b >= 0, input.is_boundary(contents, a), input.is_boundary(contents, b)
  require every i in 0..count {
    input.byte_at(contents, a + i) == input.byte_at(contents, b + i)
  }

  require count >= 0
  decreases count
  claim input.quoting_at(contents, a + count) == input.quoting_at(contents, b + count)
  claim every i in 0..count {
    input.is_end(contents, a + i) == input.is_end(contents, b + i)
  }

  if count > 0 { same_bytes_have_same_ends(input, contents, a, b, count - 1) }
}

// Why one comparison can do for many records: each has its own original, at the same distance.
pub proof fn each_record_repeats(
  input: Input,
  contents: [u8],
  original: Int,
  start: Int,
  size: Int,
) {
  require input.repeats_bytes(contents, original, start, size), size <= u32.max_value()
  require input.are_whole_records(contents, start, size)
  claim input.has_no_first_copy(contents, start, size)

  same_bytes_have_same_ends(input, contents, original, start, max(size, 0))
  prove every position in start..start + size {
    if input.is_boundary(contents, position) { input.is_repeat(contents, position) }
  } by {
    earlier = position - start + original
    own_size = input.size_within(contents, position, start + size)

    // The record ends within the bytes that were compared, and so its original does too.
    prove input.are_identical(contents, earlier, position, own_size)
  }
}

// The size of the record at `position`, with its terminator, if it ends by `end`.
spec fn Input.size_within(self, contents: [u8], position: Int, end: Int) -> Int {
  decreases end - position
  claim if position < end and @is_boundary(contents, end) {
    0 < result <= end - position
      and @is_boundary(contents, position + result)
      and every at in position..position + result - 1 { not @is_end(contents, at) }
  }

  if position >= end or @is_end(contents, position) { return 1 }
  1 + @size_within(contents, position + 1, end)
}

// No quote can open past the end of the file.
pub proof fn stays_closed(input: Input, contents: [u8], position: Int) {
  decreases position
  claim if position >= contents.size and input.is_end(contents, contents.size) {
    input.is_end(contents, position)
  }

  if position > contents.size { stays_closed(input, contents, position - 1) }
}
