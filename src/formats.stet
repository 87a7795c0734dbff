// Where records end. In a CSV file, that depends on all the quotes that come before.

pub type Delimiter = u8 where it < 128 and it != '"' and it != '\r' and it != '\n'

pub type Format = lines(terminator: u8) | csv(Delimiter)

// All that has to be known of the bytes so far. Every record starts with `may_open`.
pub type Quoting =
  | may_open  // at a field's start, or after a closing quote, so that `""` closes and opens again
  | unquoted  // in ordinary text, where a quote is ordinary too
  | quoted

pub fn Format.terminator(self) -> u8 {
  match self {
    :lines(terminator) => terminator
    :csv(_) => '\n'
  }
}

// The rules for quotes, a byte at a time.
pub fn Format.step(self, quoting: Quoting, byte: u8) -> Quoting {
  :csv(delimiter) = self else return :may_open
  match quoting {
    :quoted if byte == '"' => :may_open
    :quoted => :quoted
    :may_open if byte == '"' => :quoted
    else => if byte == delimiter or byte == '\n' { :may_open } else { :unquoted }
  }
}

pub fn Format.is_end(self, quoting: Quoting, byte: u8) -> Bool {
  byte == @terminator() and @step(quoting, byte) is :may_open
}

// The quoting after the first `count` of `bytes`, if it's `first` before them. It's as if
// terminators followed them.
pub spec fn Format.quoting_at(self, first: Quoting, bytes: [u8], count: Int) -> Quoting {
  decreases count

  if count <= 0 { return first }
  @step(@quoting_at(first, bytes, count - 1), bytes.get(count - 1) else @terminator())
}

// Whether the byte at this offset ends a record.
pub spec fn Format.ends_at(self, first: Quoting, bytes: [u8], at: Int) -> Bool {
  0 <= at < bytes.size and @is_end(@quoting_at(first, bytes, at), bytes[at])
}

pub fn Format.quoting_after(self, first: Quoting, bytes: [u8]) -> Quoting {
  claim result == @quoting_at(first, bytes, bytes.size)

  var quoting = first
  for byte in bytes { quoting = @step(quoting, byte) }
  quoting
}

// Returns the offset of the first byte that ends a record. If there's none, it moves `quoting` past
// these bytes, ready for the next ones.
pub fn Format.find_end(self, edit quoting: Quoting, bytes: [u8]) -> Size? {
  claim every at in 0..(result else bytes.size) { not @ends_at(old quoting, bytes, at) }
  claim match result {
    some(end) => @ends_at(old quoting, bytes, end)
    none => quoting == @quoting_at(old quoting, bytes, bytes.size)
  }

  var done: Size = 0
  while bytes[done..].find(@terminator()) is some(offset) {
    end = done + offset
    quoting = @quoting_after(quoting, bytes[done..=end])
    if quoting is :may_open { return end }
    done = end + 1
  }

  quoting = @quoting_after(quoting, bytes[done..])
  none
}
