// Follows CSV's quotes through 64 bytes at once. In each mask, bit k is for byte k.

pub const mask_size = 64

// All that has to be known of the bytes so far. Every record starts with `may_open`.
pub type Quoting =
  | may_open  // at a field's start, or after a closing quote, so that `""` closes and opens again
  | unquoted  // in ordinary text, where a quote is ordinary too
  | quoted

// The quoting after each byte.
pub type Quotings { unquoted: u64, pub readonly quoted: u64 }
  claim @unquoted & @quoted == 0

pub spec fn Quotings.at(self, k: Int) -> Quoting {
  if has_bit(@quoted, k) { :quoted } else if has_bit(@unquoted, k) { :unquoted } else { :may_open }
}

// As if every byte had left this quoting.
pub inline fn Quotings.all(quoting: Quoting) -> Quotings {
  Quotings { unquoted: fill(quoting is :unquoted), quoted: fill(quoting is :quoted) }
}

pub inline fn Quotings.last(self) -> Quoting {
  if @quoted >> 63 == 1 { :quoted } else if @unquoted >> 63 == 1 { :unquoted } else { :may_open }
}

// Returns the quotings of the next 64 bytes. A separator is a delimiter or a newline.
//
// If every quote opened or closed, the quoted bytes would be those after an odd number of quotes.
// A quote in ordinary text can turn that around from the next field on. So this finds the ordinary
// text both ways, and then works out which way holds in each field.
pub inline fn Quotings.next(self, quotes: u64, separators: u64) -> Quotings {
  proved require quotes & separators == 0
  claim every k in 0..mask_size {
    was_quoted = if k == 0 { has_bit(@quoted, 63) } else { has_bit(result.quoted, k - 1) }
    was_text = if k == 0 { has_bit(@unquoted, 63) } else { has_bit(result.unquoted, k - 1) }
    is_special = has_bit(quotes, k) and not was_text
    has_bit(result.quoted, k) == (was_quoted != is_special)
      and has_bit(result.unquoted, k) == not (was_quoted or is_special or has_bit(separators, k))
  } by bits

  odd = running_parity(quotes) ^ fill(@quoted >> 63 == 1)
  others = ~(quotes | separators)
  was_unquoted = @unquoted >> 63
  text = others & ~odd

  // Most exports have no quote in ordinary text.
  if quotes & ((text <<% 1) | was_unquoted) == 0 { return Quotings { unquoted: text, quoted: odd } }
  text_if_straight = extend(text, ~separators, was_unquoted)
  text_if_turned = extend(others & odd, ~separators, 0)

  // A separator that follows ordinary text isn't quoted, whatever the count is.
  turns = separators & odd & ((text_if_straight <<% 1) | was_unquoted)
  turns_back = separators & ~odd & (text_if_turned <<% 1)
  turned = extend(turns, ~turns_back, 0)
  unquoted = (text_if_straight & ~turned) | (text_if_turned & turned)
  Quotings { unquoted, quoted: (odd ^ turned) & ~unquoted }
}

inline fn fill(is_set: Bool) -> u64 {
  if is_set { u64.max_value() } else { 0 }
}

// Each bit of the result says whether an odd number of bits are set, up to and including it.
inline fn running_parity(bits: u64) -> u64 {
  var parity = bits
  for level in 0..6 { parity ^= parity <<% (1 << level) }
  parity
}

// Extends each of `starts` up to the end of its run of `runs`, as a sum's carry does. `carry` is 1
// for a start below the lowest bit.
inline fn extend(starts: u64, runs: u64, carry: u64) -> u64 {
  starts | (runs & ~(runs +% starts +% carry))
}
