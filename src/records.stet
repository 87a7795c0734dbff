// The words in which claims describe the records of a file that holds `contents`. None of it runs.
part of input

// Whether all that has been read of the file agrees with its holding `contents`.
pub spec fn Input.holds(self, contents: [u8]) -> Bool {
  contents.size == @size and io.holds(@file.name, contents)
}

// It's as if there were terminators on both sides of the file.
spec fn Input.byte_at(self, contents: [u8], position: Int) -> u8 {
  contents.get(position) else @terminator()
}

pub spec fn Input.has_bytes_at(self, contents: [u8], position: Int, bytes: [u8]) -> Bool {
  every i in 0..bytes.size { bytes[i] == @byte_at(contents, position + i) }
}

// Whether a record starts here, or the last one has ended.
pub spec fn Input.is_boundary(self, contents: [u8], position: Int) -> Bool {
  @byte_at(contents, position - 1) == @terminator()
}

// Whether the records at `a` and `b` both have at least `count` bytes, and agree in those.
spec fn Input.agree_for(self, contents: [u8], a: Int, b: Int, count: Int) -> Bool {
  every i in 0..count {
    @byte_at(contents, a + i) == @byte_at(contents, b + i)
      and @byte_at(contents, b + i) != @terminator()
  }
}

// Whether the records at `a` and `b` have identical bytes, and `size` of them with the terminator.
pub spec fn Input.are_identical(self, contents: [u8], a: Int, b: Int, size: Int) -> Bool {
  size > 0
    and @agree_for(contents, a, b, size - 1)
    and @byte_at(contents, a + size - 1) == @terminator()
    and @byte_at(contents, b + size - 1) == @terminator()
}

// Whether a whole record before this one is identical to it.
pub spec fn Input.is_repeat(self, contents: [u8], position: Int) -> Bool {
  opaque

  any earlier in 0..position {
    @is_boundary(contents, earlier)
      and any size: Int { @are_identical(contents, earlier, position, size) }
  }
}

// The bytes from here to the next terminator.
pub spec fn Input.record_from(self, contents: [u8], position: Int) -> [u8] {
  if not (0 <= position <= contents.size) { return [] }
  rest = contents[position..]
  rest[..rest.find_or_end(@terminator())]
}

// What `is_repeat` means, said another way.
pub proof fn repeats_are_equal_records(input: Input) {
  claim every contents: List<u8> {
    every position in 0..contents.size {
      input.is_repeat(contents, position) == any earlier in 0..position {
        input.is_boundary(contents, earlier)
          and input.record_from(contents, earlier) == input.record_from(contents, position)
      }
    }
  }
}

// Whether a record starts here that mustn't be dropped.
pub spec fn Input.is_first_copy(self, contents: [u8], position: Int) -> Bool {
  @is_boundary(contents, position) and not @is_repeat(contents, position)
}

pub spec fn Input.are_whole_records(self, contents: [u8], start: Int, size: Int) -> Bool {
  @is_boundary(contents, start) and @is_boundary(contents, start + size)
}

pub spec fn Input.has_no_first_copy(self, contents: [u8], start: Int, size: Int) -> Bool {
  every position in start..start + size { not @is_first_copy(contents, position) }
}

// Whether the `size` bytes at `position` are the same as those from an earlier record's start.
pub spec fn Input.repeats_bytes(
  self,
  contents: [u8],
  original: Int,
  position: Int,
  size: Int,
) -> Bool {
  0 <= original < position and @is_boundary(contents, original) and every i in 0..size {
    @byte_at(contents, original + i) == @byte_at(contents, position + i)
  }
}

// Why one comparison can do for many records: each has its own original, at the same distance.
pub proof fn each_record_repeats(
  input: Input,
  contents: [u8],
  original: Int,
  start: Int,
  size: Int,
) {
  require input.repeats_bytes(contents, original, start, size), size <= u32.max_value()
  require input.are_whole_records(contents, start, size)
  claim input.has_no_first_copy(contents, start, size)

  prove every position in start..start + size {
    if input.is_boundary(contents, position) { input.is_repeat(contents, position) }
  } by {
    earlier = position - start + original
    own_size = input.size_within(contents, position, start + size)
    prove input.is_boundary(contents, earlier)
    prove input.are_identical(contents, earlier, position, own_size)
  }
}

// The size of the record at `position`, with its terminator, if it ends by `end`.
spec fn Input.size_within(self, contents: [u8], position: Int, end: Int) -> Int {
  decreases end - position
  claim if position < end and @is_boundary(contents, end) {
    0 < result <= end - position
      and @is_boundary(contents, position + result)
      and every at in position..position + result - 1 { @byte_at(contents, at) != @terminator() }
  }

  if position >= end or @byte_at(contents, position) == @terminator() { return 1 }
  1 + @size_within(contents, position + 1, end)
}
