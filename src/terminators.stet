// Finds all the terminators in a buffer at once, which costs far less than a search for each.
import masks

const row_size = 64

pub const max_buffer_size = 1 << 30

// Where a buffer's terminators are. Use one again for the next buffer, to keep its memory.
pub type Terminators {
  found: List<u32> = [],
  count: Size = 0,
  earlier: List<u32> = [],  // for each row, how many the rows before it have
}
  claim @count <= @found.size

pub fn Terminators.new() -> Terminators { Terminators {} }

pub fn Terminators.offsets(self) -> [u32] { @found[..@count] }

// Whether `offsets` are those of all the terminators before `end`, in order.
pub spec fn lists_terminators(offsets: [u32], bytes: [u8], terminator: u8, end: Int) -> Bool {
  end <= bytes.size
    and (every i in 0..offsets.size { offsets[i] < end and bytes[offsets[i]] == terminator })
    and (every j in 0..offsets.size {
      every i in 0..j { offsets[i] < offsets[j] }
    })
    and every at in 0..end {
      if bytes[at] == terminator {
        any i in 0..offsets.size { offsets[i] == at }
      }
    }
}

pub fn Terminators.find(edit self, bytes: [u8], terminator: u8) {
  require bytes.size <= max_buffer_size
  claim lists_terminators(@offsets(), bytes, terminator, bytes.size)

  whole_rows = bytes.size / row_size
  @earlier.grow_to(whole_rows + 1, 0)
  var row: Size = 0, count: Size = 0
  loop {
    invariant row <= whole_rows and count <= @found.size

    if count + row_size > @found.size { @found.grow_to(2 * (count + row_size), 0) }
    if row == whole_rows { break }
    (row, count) = search(bytes, terminator, row, count, edit @earlier[..whole_rows], edit @found)
  }

  @earlier[whole_rows] = u32(count)
  for offset in whole_rows * row_size..bytes.size {
    @found[count] = u32(offset)
    count += Int(bytes[offset] == terminator)
  }

  @count = count
}

// Searches on from `first_row` until the end, or until `found` may be too short. It returns the
// next row, and the count so far.
simd fn search(
  bytes: [u8],
  terminator: u8,
  first_row: Size,
  first_count: Size,
  edit earlier: [u32],
  edit found: [u32],
) -> (Size, Size) {
  require earlier.size <= max_buffer_size / row_size, earlier.size * row_size <= bytes.size
  require found.size <= u32.max_value()
  proved require first_row <= earlier.size and first_count <= found.size
  proved require lists_terminators(found[..first_count], bytes, terminator, first_row * row_size)
  claim result.0 <= earlier.size and result.1 <= found.size
  claim lists_terminators(found[..result.1], bytes, terminator, result.0 * row_size)

  var count = first_count
  max_count = found.size - row_size
  for row in first_row..earlier.size {
    if count > max_count { return (row, count) }
    at = row * row_size
    mask = masks.bitmask_x64(k => bytes[at + k] == terminator)
    earlier[row] = u32(count)
    count += store_set_bits(mask, at, edit found, count)
  }

  (earlier.size, count)
}

// Stores `at` plus the position of each set bit, from `found[start]` on, and returns their number.
inline fn store_set_bits(bits: u64, at: Size, edit found: [u32], start: Size) -> Size {
  claim start + result <= found.size
  claim every i in 0..start { found[i] == (old found)[i] }
  claim every i in start..start + result { has_bit(bits, found[i] - at) }
  claim every j in start..start + result {
    every i in start..j { found[i] < found[j] }
  }

  claim every offset in at..at + 64 {
    if has_bit(bits, offset - at) {
      any i in start..start + result { found[i] == offset }
    }
  }

  var mask = bits
  count = mask.count_ones()
  proof one_bit_fewer(mask)

  // Whether a row has one terminator or none can't be predicted, so one is always stored.
  found[start] = u32(at + masks.first_set_bit(mask))
  if count > 1 {
    for index in start + 1..start + count {
      invariant mask.count_ones() == start + count + 1 - index and mask != 0
      invariant index <= found.size and found[index - 1] == at + masks.first_set_bit(mask)
      invariant every k in 0..64 {
        has_bit(mask, k) == (has_bit(bits, k) and at + k >= found[index - 1])
      }

      invariant every i in start..index { has_bit(bits, found[i] - at) }
      invariant every j in start..index {
        every i in start..j { found[i] < found[j] }
      }

      invariant every offset in at..=found[index - 1] {
        if has_bit(bits, offset - at) {
          any i in start..index { found[i] == offset }
        }
      }

      proof one_bit_fewer(mask)
      mask = masks.clear_first_set_bit(mask)
      proof one_bit_fewer(mask)
      found[index] = u32(at + masks.first_set_bit(mask))
    }

    proof one_bit_fewer(mask)
  }

  count
}

proof fn one_bit_fewer(mask: u64) {
  claim (mask.count_ones() == 0) == (mask == 0)
  claim (mask.count_ones() <= 1) == (masks.clear_first_set_bit(mask) == 0)
  claim if mask != 0 {
    masks.clear_first_set_bit(mask).count_ones() == mask.count_ones() - 1
  }
}

// Returns which terminator is at this offset, or none if that byte isn't one.
pub inline fn Terminators.index_of(self, offset: Size) -> Size? {
  claim if result is some(index) { @offsets().get(index) is some(found) and found == offset }

  first = Int(@earlier[offset / row_size])
  if first < @count and @found[first] == offset { return first }
  in_row = @offsets()[first..].first_items(row_size)
  index = in_row.partition_point(other => other < offset)
  if in_row.get(index) is some(other) and other == offset { first + index } else { none }
}
