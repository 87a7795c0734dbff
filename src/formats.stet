// Where records end. In a CSV file, that depends on all the quotes that come before.
import masks
import ./quoting { Quoting, Quotings, mask_size }

pub type Delimiter = u8 where it < 128 and it != '"' and it != '\r' and it != '\n'

pub type Format = lines(terminator: u8) | csv(Delimiter)

pub fn Format.terminator(self) -> u8 {
  match self {
    :lines(terminator) => terminator
    :csv(_) => '\n'
  }
}

// The rules for quotes, a byte at a time.
pub fn Format.step(self, quoting: Quoting, byte: u8) -> Quoting {
  :csv(delimiter) = self else return quoting
  match quoting {
    :quoted if byte == '"' => :may_open
    :quoted => :quoted
    :may_open if byte == '"' => :quoted
    else => if byte == delimiter or byte == '\n' { :may_open } else { :unquoted }
  }
}

pub fn Format.is_end(self, quoting: Quoting, byte: u8) -> Bool {
  byte == @terminator() and (self is :lines(_) or quoting is not :quoted)
}

// The quoting after the first `count` of `bytes`, if it's `first` before them. It's as if
// terminators followed them.
pub spec fn Format.quoting_at(self, first: Quoting, bytes: [u8], count: Int) -> Quoting {
  decreases count
  claim if self is :lines(_) { result == first }

  if count <= 0 { return first }
  @step(@quoting_at(first, bytes, count - 1), bytes.get(count - 1) else @terminator())
}

// Whether the byte at this offset ends a record.
pub spec fn Format.ends_at(self, first: Quoting, bytes: [u8], at: Int) -> Bool {
  0 <= at < bytes.size and @is_end(@quoting_at(first, bytes, at), bytes[at])
}

// Returns a mask of the record ends among the 64 bytes from `at` on, and moves `quotings` on to
// those bytes.
pub inline fn Format.next_ends(self, edit quotings: Quotings, bytes: [u8], at: Size) -> u64 {
  require at + mask_size <= bytes.size
  claim every first: Quoting {
    if (old quotings).last() == @quoting_at(first, bytes, at) {
      quotings.last() == @quoting_at(first, bytes, at + mask_size)
        and every offset in at..at + mask_size {
          has_bit(result, offset - at) == @ends_at(first, bytes, offset)
        }
    }
  }

  terminator = @terminator()
  terminators = masks.bitmask_x64(k => bytes[at + k] == terminator)
  :csv(delimiter) = self else return terminators
  quotes = masks.bitmask_x64(k => bytes[at + k] == '"')
  delimiters = masks.bitmask_x64(k => bytes[at + k] == delimiter)
  spec before = quotings.last()
  quotings = quotings.next(quotes, delimiters | terminators)
  proof masks_follow_the_rules(self, before, quotings, bytes, at)
  terminators & ~quotings.quoted
}

pub simd fn Format.quoting_after(self, first: Quoting, bytes: [u8]) -> Quoting {
  claim result == @quoting_at(first, bytes, bytes.size)

  if self is :lines(_) { return first }
  var quotings = Quotings.all(first), done: Size = 0
  while done + mask_size <= bytes.size {
    invariant done <= bytes.size and quotings.last() == @quoting_at(first, bytes, done)

    _ = @next_ends(edit quotings, bytes, done)
    done += mask_size
  }

  var quoting = quotings.last()
  for at in done..bytes.size {
    invariant quoting == @quoting_at(first, bytes, at)

    quoting = @step(quoting, bytes[at])
  }

  quoting
}

// Returns the offset of the first byte that ends a record. If there's none, it moves `quoting` past
// these bytes, ready for the next ones.
pub simd fn Format.find_end(self, edit quoting: Quoting, bytes: [u8]) -> Size? {
  claim every at in 0..(result else bytes.size) { not @ends_at(old quoting, bytes, at) }
  claim match result {
    some(end) => @ends_at(old quoting, bytes, end)
    none => quoting == @quoting_at(old quoting, bytes, bytes.size)
  }

  var quotings = Quotings.all(quoting), done: Size = 0
  while done + mask_size <= bytes.size {
    invariant done <= bytes.size and quotings.last() == @quoting_at(old quoting, bytes, done)

    ends = @next_ends(edit quotings, bytes, done)
    if ends != 0 { return done + masks.first_set_bit(ends) }
    done += mask_size
  }

  quoting = quotings.last()
  for at in done..bytes.size {
    invariant quoting == @quoting_at(old quoting, bytes, at)

    if @is_end(quoting, bytes[at]) { return at }
    quoting = @step(quoting, bytes[at])
  }

  none
}

proof fn masks_follow_the_rules(
  format: Format,
  before: Quoting,
  quotings: Quotings,
  bytes: [u8],
  at: Size,
) {
  require at + mask_size <= bytes.size
  require every k in 0..mask_size {
    quotings.at(k) == format.step(if k == 0 { before } else { quotings.at(k - 1) }, bytes[at + k])
  }

  claim every first: Quoting {
    if before == format.quoting_at(first, bytes, at) {
      every k in 0..mask_size {
        quotings.at(k) == format.quoting_at(first, bytes, at + k + 1)
      }
    }
  }
}

// Why a file can be read in parts, each of which starts with the quoting that the last one left.
pub proof fn part_has_same_quoting(
  format: Format,
  whole: [u8],
  start: Int,
  part: [u8],
  count: Int,
) {
  require start >= 0, count <= part.size
  require every i in 0..part.size { part[i] == (whole.get(start + i) else format.terminator()) }
  decreases count
  claim every i in 0..=count {
    format.quoting_at(format.quoting_at(:may_open, whole, start), part, i)
      == format.quoting_at(:may_open, whole, start + i)
  }

  if count > 0 { part_has_same_quoting(format, whole, start, part, count - 1) }
}

// A text as an exporter writes it in a field, less the closing quote.
spec fn opened(text: [u8]) -> [u8] {
  last = text.last() else return ['"']
  opened(text[..text.size - 1]) + if last == '"' { [last, last] } else { [last] }
}

// Whatever a note says, no row ends inside it, and the quote after it closes it.
pub proof fn no_row_ends_in_a_note(delimiter: Delimiter, file: [u8], start: Size, note: [u8]) {
  spec format = Format.csv(delimiter)
  spec end = start + opened(note).size

  require format.quoting_at(:may_open, file, start) == :may_open
  require end <= file.size
    and every i in 0..opened(note).size { file[start + i] == opened(note)[i] }
  decreases note.size

  claim every at in start..end { not format.ends_at(:may_open, file, at) }
  claim format.quoting_at(:may_open, file, end) == :quoted
  claim if file.get(end) == '"' and file.get(end + 1) == '\n' {
    format.ends_at(:may_open, file, end + 1)
  }

  if not note.is_empty() {
    no_row_ends_in_a_note(delimiter, file, start, note[..note.size - 1])
  }
}
