// A run is a stream of entries in rising order of position, and is all that's ever spilled. An
// entry is one word of 8 bytes, lowest byte first:
//
//   low 24 bits   its gap, which is its position less that of the entry before it
//   high 40 bits  its value
//
// If either doesn't fit, that word is all ones, and the gap and the value follow as a word each.
part proofs/encoding

import ./costs { cache_line }
import ./spill { Block, Spill, blocks_read_back }

pub const max_entry_size = 24

const gap_bits = 24
const gap_mask: u64 = (1 << gap_bits) - 1
pub const word_value_bits = 64 - gap_bits
const value_limit = 1 << word_value_bits
const escape = u64.max_value()

// Where a record starts, and one number about it. The first pass gives every record an entry with
// its fingerprint, and the second gives each suspect one with its distance. They share a type
// because runs store both alike, and the hash table turns one into the other in place. Only code
// that stores entries says `value`, and the rest uses the names below.
pub data Entry { position: Size, value: Size }

pub inline fn Entry.with_fingerprint(position: Size, fingerprint: Size) -> Entry {
  Entry { position, value: fingerprint }
}

pub inline fn Entry.with_distance(position: Size, distance: Size) -> Entry {
  Entry { position, value: distance }
}

// In a partition, this lacks the bits that chose the partition.
pub inline fn Entry.fingerprint(self) -> Size { @value }

// How far before a suspect its original starts.
pub inline fn Entry.distance(self) -> Size { @value }

// No entry crosses from one block to the next. The last, unfilled block stays in memory as `tail`,
// so a short run never touches the disk. Reading a run frees its blocks, so don't read a copy too.
pub type Run {
  blocks: List<Block> = [],
  tail: List<u8> = [],
  last_position: Size = 0,
  pub readonly count: Size = 0,
  pub readonly entries: ProofOnly<List<Entry>> = proof_only([]),
}
  claim bytes_of(@blocks) + @tail == encoded(@entries)
  claim is_rising(@entries)
    and @count == @entries.size
    and @last_position == last_position(@entries)

pub fn Run.new() -> Run { Run {} }

pub inline fn Run.push(edit self, spill: Spill, entry: Entry) {
  require entry.position > @last_position or @count == 0
  claim if succeeds { @entries == old @entries + [entry] }

  gap = entry.position - @last_position
  if gap < gap_mask and entry.value < value_limit {
    if @tail.size + 8 > spill.block_size { @store_tail(spill) }
    @tail.put_le64((u64(entry.value) << gap_bits) | u64(gap))
    @tail.prefetch(@tail.size + cache_line)  // Hundreds of runs are written in turn.
  } else {
    if @tail.size + max_entry_size > spill.block_size { @store_tail(spill) }
    put_escaped(edit @tail, gap, entry.value)
  }

  @last_position = entry.position
  @count += 1
  @entries = proof_only(@entries + [entry])
}

// Like a `push` of each, but faster.
pub fn Run.push_all(edit self, spill: Spill, entries: [Entry]) {
  claim if succeeds { @entries == old @entries + entries }

  var done: Size = 0
  while done < entries.size {
    @push(spill, entries[done])
    done += 1
    done += @push_words(entries[done..].first_items((spill.block_size - @tail.size) / 8))
  }
}

// Pushes entries up to the first that isn't one word, and returns how many those are.
fn Run.push_words(edit self, entries: [Entry]) -> Size {
  claim result <= entries.size and @entries == old @entries + entries[..result]

  start = @tail.size
  @tail.grow_by(8 * entries.size, 0)
  edit words = @tail[start..]
  var last = @last_position, count: Size = 0
  for done, entry in entries {
    spec pushed = old @entries + entries[..done]

    invariant count == done and last == last_position(pushed) and is_rising(pushed)
    invariant encoded(old @entries) + words[..8 * done] == encoded(pushed)

    gap = entry.position - last
    if not (0 < gap < gap_mask and entry.value < value_limit) { break }
    words.store_le64(8 * count, (u64(entry.value) << gap_bits) | u64(gap))
    prove words[8 * count..8 * count + 8] == entry_bytes(gap, entry.value)
    (last, count) = (entry.position, count + 1)
  }

  @tail.truncate(start + 8 * count)
  (@last_position, @count) = (last, @count + count)
  @entries = proof_only(@entries + entries[..count])
  count
}

fn put_escaped(edit bytes: List<u8>, gap: Size, value: Size) {
  bytes.put_le64(escape)
  bytes.put_le64(u64(gap))
  bytes.put_le64(u64(value))
}

fn Run.store_tail(edit self, spill: Spill) {
  @blocks.push(spill.store(@tail))
  @tail.clear()
}

// Returns the gap and the value at `at`, and where the next entry is.
inline fn decode(bytes: [u8], at: Size) -> (Size, Size, Size) {
  claim at < result.2 <= bytes.size
  claim first_fields(bytes[at..]) is some((gap, value, size))
    and gap == result.0
    and value == result.1
    and at + size == result.2

  word = bytes.load_le64(at)
  if word != escape { return (Int(word & gap_mask), Int(word >> gap_bits), at + 8) }
  (Int(bytes.load_le64(at + 8)), Int(bytes.load_le64(at + 16)), at + max_entry_size)
}

pub type Reader {
  blocks_left: List<Block>,  // in reverse order
  tail: List<u8>,
  bytes: List<u8> = [],
  at: Size = 0,
  position: Size = 0,
}

spec fn Reader.later_bytes(self) -> [u8] { bytes_of(@blocks_left.reversed()) + @tail }

// The entries that are still to be read.
pub spec fn Reader.remaining(self) -> [Entry] {
  opaque

  decoded(@bytes[min(@at, @bytes.size)..] + @later_bytes(), @position)
}

pub fn Run.into_reader(take self) -> Reader {
  // What's read is what was pushed.
  claim result.remaining() == @entries

  proof entries_read_back(@entries, [])
  Reader { blocks_left: @blocks.reversed(), tail: @tail }
}

pub inline fn Reader.next(edit self, spill: Spill) -> Entry? {
  claim if succeeds and blocks_read_back() {
    match result {
      some(entry) => (old self).remaining() == [entry] + @remaining()
      none => (old self).remaining().is_empty() and @remaining().is_empty()
    }
  }

  if @at == @bytes.size and not @refill(spill) { return none }
  (gap, value, next) = decode(@bytes, @at)
  (@position, @at) = (@position + gap, next)
  Entry { position: @position, value }
}

// Replaces `entries` with the next block's, or returns false at the end of the run.
pub fn Reader.next_block(edit self, spill: Spill, edit entries: List<Entry>) -> Bool {
  claim if succeeds and blocks_read_back() {
    if result {
      (old self).remaining() == entries + @remaining()
    } else {
      (old self).remaining().is_empty()
    }
  }

  if @at == @bytes.size and not @refill(spill) { return false }
  bytes = @bytes[@at..]
  entries.grow_to(bytes.size / 8, Entry { position: 0, value: 0 })
  edit places = entries[..]
  var position = @position, at: Size = 0, count: Size = 0
  while at < bytes.size {
    invariant places[..count] + decoded(bytes[at..] + @later_bytes(), position) == @remaining()

    (gap, value, next) = decode(bytes, at)
    (position, at) = (position + gap, next)
    places[count] = Entry { position, value }
    count += 1
  }

  entries.truncate(count)
  (@position, @at) = (position, @bytes.size)
  true
}

// Starts to fetch the next few entries into the cache.
pub inline fn Reader.prefetch(self) {
  for line in 0..3 { @bytes.prefetch(@at + cache_line * line) }
}

// Reads the entries whose positions are below `end`, and adds them to `entries`.
pub inline fn Reader.read_below(edit self, spill: Spill, end: Int, edit entries: List<Entry>) {
  claim (old entries).is_prefix_of(entries)
  claim every entry in entries[old entries.size..] { entry.position < end }
  claim if succeeds and blocks_read_back() {
    old entries + (old self).remaining() == entries + @remaining()
      and if @remaining().first() is some(unread) { unread.position >= end }
  }

  var position = @position, at = @at
  loop {
    invariant (old entries).is_prefix_of(entries)
    invariant every entry in entries[old entries.size..] { entry.position < end }
    invariant if blocks_read_back() {
      old entries + (old self).remaining()
        == entries + decoded(@bytes[min(at, @bytes.size)..] + @later_bytes(), position)
    }

    if at == @bytes.size {
      at = 0
      if not @refill(spill) { break }
    }

    (gap, value, next) = decode(@bytes, at)
    proof more_bytes_follow(@bytes[at..], @later_bytes())
    if position + gap >= end { break }
    (position, at) = (position + gap, next)
    entries.push(Entry { position, value })
  }

  (@position, @at) = (position, at)
}

// Returns false at the end of the run.
fn Reader.refill(edit self, spill: Spill) -> Bool {
  claim if succeeds { @at == 0 and result == (@bytes.size > 0) }
  claim if succeeds and blocks_read_back() {
    @bytes + @later_bytes() == (old self).later_bytes() and (result or @later_bytes().is_empty())
  }

  @bytes = if @blocks_left.pop() is some(block) { spill.withdraw(block) } else { @tail.take() }
  @at = 0
  not @bytes.is_empty()
}
