// Finds all the terminators in a buffer at once, which costs far less than a search for each.
import masks

const row_size = 64

pub const max_buffer_size = 1 << 30

// Where a buffer's terminators are. Use one again for the next buffer, to keep its memory.
pub type Terminators {
  found: List<u32> = [],
  count: Size = 0,
  earlier: List<u32> = [],  // for each row, how many the rows before it have
}

pub fn Terminators.new() -> Terminators { Terminators {} }

pub fn Terminators.offsets(self) -> [u32] { @found[..@count] }

pub fn Terminators.find(edit self, bytes: [u8], terminator: u8) {
  require bytes.size <= max_buffer_size

  whole_rows = bytes.size / row_size
  @earlier.grow_to(whole_rows + 1, 0)
  var row: Size = 0, count: Size = 0
  loop {
    if count + row_size > @found.size { @found.grow_to(2 * (count + row_size), 0) }
    if row == whole_rows { break }
    (row, count) = search(bytes, terminator, row, count, edit @earlier[..whole_rows], edit @found)
  }

  @earlier[whole_rows] = u32(count)
  for offset in whole_rows * row_size..bytes.size {
    @found[count] = u32(offset)
    count += Int(bytes[offset] == terminator)
  }

  @count = count
}

// Searches on from `first_row` until the end, or until `found` may be too short. It returns the
// next row, and the count so far.
simd fn search(
  bytes: [u8],
  terminator: u8,
  first_row: Size,
  first_count: Size,
  edit earlier: [u32],
  edit found: [u32],
) -> (Size, Size) {
  require earlier.size <= max_buffer_size / row_size, earlier.size * row_size <= bytes.size
  require found.size <= u32.max_value()

  var count = first_count
  max_count = found.size - row_size
  for row in first_row..earlier.size {
    if count > max_count { return (row, count) }
    at = row * row_size
    var mask = masks.bitmask_x64(k => bytes[at + k] == terminator)
    in_row = mask.count_ones()
    earlier[row] = u32(count)

    // Whether a row has one terminator or none can't be predicted, so one is always stored.
    found[count] = u32(at + masks.first_set_bit(mask))
    if in_row > 1 {
      for index in count + 1..count + in_row {
        mask = masks.clear_first_set_bit(mask)
        found[index] = u32(at + masks.first_set_bit(mask))
      }
    }

    count += in_row
  }

  (earlier.size, count)
}

// Returns which terminator is at this offset, or none if that byte isn't one.
pub inline fn Terminators.index_of(self, offset: Size) -> Size? {
  first = Int(@earlier[offset / row_size])
  if first < @count and @found[first] == offset { return first }
  in_row = @offsets()[first..].first_items(row_size)
  index = in_row.partition_point(other => other < offset)
  if in_row.get(index) is some(other) and other == offset { first + index } else { none }
}
