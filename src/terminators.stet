// Finds all the terminators in a buffer at once, which costs far less than a search for each. A
// newline in a quoted field isn't one.
import masks
import ./formats { Format }
import ./quoting { Quoting, Quotings, mask_size }

pub const max_buffer_size = 1 << 30

// Where a buffer's terminators are. Use one again for the next buffer, to keep its memory.
pub type Terminators {
  found: List<u32> = [],
  count: Size = 0,
  earlier: List<u32> = [],  // for each block of 64 bytes, how many the blocks before it have
}
  claim @count <= @found.size

pub fn Terminators.new() -> Terminators { Terminators {} }

pub fn Terminators.offsets(self) -> [u32] { @found[..@count] }

// Whether `offsets` are those of all the terminators before `end`, in order.
pub spec fn lists_terminators(
  offsets: [u32],
  bytes: [u8],
  format: Format,
  first: Quoting,
  end: Int,
) -> Bool {
  end <= bytes.size
    and (every i in 0..offsets.size {
      offsets[i] < end and format.ends_at(first, bytes, offsets[i])
    })
    and (every j in 0..offsets.size {
      every i in 0..j { offsets[i] < offsets[j] }
    })
    and every at in 0..end {
      if format.ends_at(first, bytes, at) {
        any i in 0..offsets.size { offsets[i] == at }
      }
    }
}

// `first` is the quoting before the bytes.
pub simd fn Terminators.find(edit self, bytes: [u8], format: Format, first: Quoting) {
  require bytes.size <= max_buffer_size
  claim lists_terminators(@offsets(), bytes, format, first, bytes.size)

  // Each format gets its own copy of the loop, so that lines pay nothing for quotes.
  match format {
    :lines(terminator) => @find_as(bytes, :lines(terminator), first)
    :csv(delimiter) => @find_as(bytes, :csv(delimiter), first)
  }
}

inline fn Terminators.find_as(edit self, bytes: [u8], format: Format, first: Quoting) {
  require bytes.size <= max_buffer_size
  claim lists_terminators(@offsets(), bytes, format, first, bytes.size)

  whole_blocks = bytes.size / mask_size
  @earlier.grow_to(whole_blocks + 1, 0)
  var block: Size = 0, count: Size = 0, quotings = Quotings.all(first)
  loop {
    invariant block <= whole_blocks and count <= @found.size

    if count + mask_size > @found.size { @found.grow_to(2 * (count + mask_size), 0) }
    if block == whole_blocks { break }
    (block, count, quotings) = search(
      bytes,
      format,
      proof_only(first),
      quotings,
      block,
      count,
      edit @earlier[..whole_blocks],
      edit @found,
    )
  }

  @earlier[whole_blocks] = u32(count)
  var quoting = quotings.last()
  for offset in whole_blocks * mask_size..bytes.size {
    invariant count <= @found.size and quoting == format.quoting_at(first, bytes, offset)
    invariant lists_terminators(@found[..count], bytes, format, first, offset)

    @found[count] = u32(offset)
    count += Int(format.is_end(quoting, bytes[offset]))
    quoting = format.step(quoting, bytes[offset])
  }

  @count = count
}

// Searches on from `first_block` until the end, or until `found` may be too short. It returns the
// next block, and the count and the quotings so far.
inline fn search(
  bytes: [u8],
  format: Format,
  first: ProofOnly<Quoting>,
  quotings: Quotings,
  first_block: Size,
  first_count: Size,
  edit earlier: [u32],
  edit found: [u32],
) -> (Size, Size, Quotings) {
  require earlier.size <= max_buffer_size / mask_size, earlier.size * mask_size <= bytes.size
  require found.size <= u32.max_value()
  proved require first_block <= earlier.size and first_count <= found.size
  proved require quotings.last() == format.quoting_at(first, bytes, first_block * mask_size)
  proved require lists_terminators(
    found[..first_count],
    bytes,
    format,
    first,
    first_block * mask_size,
  )
  claim result.0 <= earlier.size and result.1 <= found.size
  claim result.2.last() == format.quoting_at(first, bytes, result.0 * mask_size)
  claim lists_terminators(found[..result.1], bytes, format, first, result.0 * mask_size)

  var count = first_count, latest = quotings
  max_count = found.size - mask_size
  for block in first_block..earlier.size {
    if count > max_count { return (block, count, latest) }
    at = block * mask_size
    mask = format.next_ends(edit latest, bytes, at)
    earlier[block] = u32(count)
    count += store_set_bits(mask, at, edit found, count)
  }

  (earlier.size, count, latest)
}

// Stores `at` plus the position of each set bit, from `found[start]` on, and returns their number.
inline fn store_set_bits(bits: u64, at: Size, edit found: [u32], start: Size) -> Size {
  claim start + result <= found.size
  claim every i in 0..start { found[i] == (old found)[i] }
  claim every i in start..start + result { has_bit(bits, found[i] - at) }
  claim every j in start..start + result {
    every i in start..j { found[i] < found[j] }
  }

  claim every offset in at..at + 64 {
    if has_bit(bits, offset - at) {
      any i in start..start + result { found[i] == offset }
    }
  }

  var mask = bits
  count = mask.count_ones()
  proof one_bit_fewer(mask)

  // Whether a block has one terminator or none can't be predicted, so one is always stored.
  found[start] = u32(at + masks.first_set_bit(mask))
  if count > 1 {
    for index in start + 1..start + count {
      invariant mask.count_ones() == start + count + 1 - index and mask != 0
      invariant index <= found.size and found[index - 1] == at + masks.first_set_bit(mask)
      invariant every k in 0..64 {
        has_bit(mask, k) == (has_bit(bits, k) and at + k >= found[index - 1])
      }

      invariant every i in start..index { has_bit(bits, found[i] - at) }
      invariant every j in start..index {
        every i in start..j { found[i] < found[j] }
      }

      invariant every offset in at..=found[index - 1] {
        if has_bit(bits, offset - at) {
          any i in start..index { found[i] == offset }
        }
      }

      proof one_bit_fewer(mask)
      mask = masks.clear_first_set_bit(mask)
      proof one_bit_fewer(mask)
      found[index] = u32(at + masks.first_set_bit(mask))
    }

    proof one_bit_fewer(mask)
  }

  count
}

proof fn one_bit_fewer(mask: u64) {
  claim (mask.count_ones() == 0) == (mask == 0)
  claim (mask.count_ones() <= 1) == (masks.clear_first_set_bit(mask) == 0)
  claim if mask != 0 {
    masks.clear_first_set_bit(mask).count_ones() == mask.count_ones() - 1
  }
}

// Returns which terminator is at this offset, or none if that byte isn't one.
pub inline fn Terminators.index_of(self, offset: Size) -> Size? {
  claim if result is some(index) { @offsets().get(index) is some(found) and found == offset }

  first = Int(@earlier[offset / mask_size])
  if first < @count and @found[first] == offset { return first }
  in_block = @offsets()[first..].first_items(mask_size)
  index = in_block.partition_point(other => other < offset)
  if in_block.get(index) is some(other) and other == offset { first + index } else { none }
}
