// Where records end. In a CSV file, that depends on all the quotes that come before.
import masks
import ./quoting { Quoting, Quotings, mask_size }

pub type Delimiter = u8 where it < 128 and it != '"' and it != '\r' and it != '\n'

pub type Format = lines(terminator: u8) | csv(Delimiter)

pub fn Format.terminator(self) -> u8 {
  match self {
    :lines(terminator) => terminator
    :csv(_) => '\n'
  }
}

// The rules for quotes, a byte at a time.
pub fn Format.step(self, quoting: Quoting, byte: u8) -> Quoting {
  :csv(delimiter) = self else return quoting
  match quoting {
    :quoted if byte == '"' => :may_open
    :quoted => :quoted
    :may_open if byte == '"' => :quoted
    else => if byte == delimiter or byte == '\n' { :may_open } else { :unquoted }
  }
}

pub fn Format.is_end(self, quoting: Quoting, byte: u8) -> Bool {
  byte == @terminator() and (self is :lines(_) or quoting is not :quoted)
}

// The quoting after the first `count` of `bytes`, if it's `first` before them. It's as if
// terminators followed them.
pub spec fn Format.quoting_at(self, first: Quoting, bytes: [u8], count: Int) -> Quoting {
  decreases count

  if count <= 0 { return first }
  @step(@quoting_at(first, bytes, count - 1), bytes.get(count - 1) else @terminator())
}

// Whether the byte at this offset ends a record.
pub spec fn Format.ends_at(self, first: Quoting, bytes: [u8], at: Int) -> Bool {
  0 <= at < bytes.size and @is_end(@quoting_at(first, bytes, at), bytes[at])
}

// Returns a mask of the record ends among the 64 bytes from `at` on, and moves `quotings` on to
// those bytes.
pub inline fn Format.next_ends(self, edit quotings: Quotings, bytes: [u8], at: Size) -> u64 {
  require at + mask_size <= bytes.size

  terminator = @terminator()
  terminators = masks.bitmask_x64(k => bytes[at + k] == terminator)
  :csv(delimiter) = self else return terminators
  quotes = masks.bitmask_x64(k => bytes[at + k] == '"')
  delimiters = masks.bitmask_x64(k => bytes[at + k] == delimiter)
  quotings = quotings.next(quotes, delimiters | terminators)
  terminators & ~quotings.quoted
}

pub simd fn Format.quoting_after(self, first: Quoting, bytes: [u8]) -> Quoting {
  claim result == @quoting_at(first, bytes, bytes.size)

  if self is :lines(_) { return first }
  var quotings = Quotings.all(first), done: Size = 0
  while done + mask_size <= bytes.size {
    _ = @next_ends(edit quotings, bytes, done)
    done += mask_size
  }

  var quoting = quotings.last()
  for at in done..bytes.size { quoting = @step(quoting, bytes[at]) }
  quoting
}

// Returns the offset of the first byte that ends a record. If there's none, it moves `quoting` past
// these bytes, ready for the next ones.
pub simd fn Format.find_end(self, edit quoting: Quoting, bytes: [u8]) -> Size? {
  claim every at in 0..(result else bytes.size) { not @ends_at(old quoting, bytes, at) }
  claim match result {
    some(end) => @ends_at(old quoting, bytes, end)
    none => quoting == @quoting_at(old quoting, bytes, bytes.size)
  }

  var quotings = Quotings.all(quoting), done: Size = 0
  while done + mask_size <= bytes.size {
    ends = @next_ends(edit quotings, bytes, done)
    if ends != 0 { return done + masks.first_set_bit(ends) }
    done += mask_size
  }

  quoting = quotings.last()
  for at in done..bytes.size {
    if @is_end(quoting, bytes[at]) { return at }
    quoting = @step(quoting, bytes[at])
  }

  none
}
