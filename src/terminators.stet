// Finds all the terminators in a buffer at once, which costs far less than a search for each.
import masks

pub const row_size = 64
pub const max_buffer_size = 1 << 30

// The list of offsets is given room for this many bytes at a time.
const stride = 4096

// Where a buffer's terminators are. Use one again for the next buffer, to keep its memory.
pub type Terminators { found: List<u32> = [], count: Size = 0, rows: List<Row> = [] }

// A bit for each terminator in a row of the buffer, and how many the earlier rows have.
data Row { mask: u64, earlier: Int }

pub fn Terminators.new() -> Terminators { Terminators {} }

pub fn Terminators.offsets(self) -> [u32] { @found[..@count] }

// Searches the first `size` of `bytes`. There has to be a row of padding after those.
pub simd fn Terminators.find(edit self, bytes: [u8], size: Size, terminator: u8) {
  require size <= max_buffer_size, size + row_size <= bytes.size

  @rows.grow_to(size / row_size + 1, Row { mask: 0, earlier: 0 })
  var count: Size = 0
  for start in 0..size by stride {
    @found.grow_to(count + stride + 1, 0)
    edit found = @found[..]
    edit rows = @rows[..size / row_size + 1]
    for index in start / row_size..min(start + stride, size).ceil_div(row_size) {
      at = index * row_size
      row = bytes[at..at + row_size]
      var mask = masks.bitmask_x64(k => row[k] == terminator)
      rows[index] = Row { mask, earlier: count }
      in_row = mask.count_ones()

      // Whether a row has one terminator or none can't be predicted, so one is always stored.
      found[count] = u32(at + masks.first_set_bit(mask))
      if in_row > 1 {
        for next in 1..in_row {
          mask = masks.clear_first_set_bit(mask)
          found[count + next] = u32(at + masks.first_set_bit(mask))
        }
      }

      count += in_row
    }
  }

  @count = @found[..count].partition_point(offset => offset < size)
}

// Returns how many terminators come before this offset, which has to be one that was searched.
pub inline fn Terminators.count_before(self, offset: Size) -> Int {
  row = @rows[offset / row_size]
  row.earlier + (row.mask & ((u64(1) << (offset % row_size)) - 1)).count_ones()
}
