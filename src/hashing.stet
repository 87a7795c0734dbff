// A keyed hash that's built for vectors. It takes a record in blocks, and pads the last with zeros,
// so a short record is one block, and has no loop whose length could be mispredicted.
//
// A block is summed as in UMAC's NH. Records that are much alike can have the same sum for about
// one key in 2^32, which is far more often than a fingerprint should, so there are two sums.
import splitmix

pub const hash_block = 256

const lanes = 8
const block_words = hash_block / 8

// A block of ones and then one of zeros, from which a mask of any length can be sliced.
const ones_then_zeros: List<u8> = List.filled(hash_block, u8(255)) + List.filled(hash_block, u8(0))

pub type HashKey { first: SumKey, second: SumKey }

data SumKey { words: [u64; block_words], for_sum: u64 }

// What's known of a record after some whole blocks.
pub type HashState = u64

pub const initial_state: HashState = 0

pub fn HashKey.new(seed: u64) -> HashKey {
  var generator = seed
  first = SumKey.draw(edit generator)
  HashKey { first, second: SumKey.draw(edit generator) }
}

fn SumKey.draw(edit generator: u64) -> SumKey {
  var words = [u64(0); block_words]
  for edit word in words { word = splitmix.next(edit generator) }
  SumKey { words, for_sum: splitmix.next(edit generator) }
}

// The hash of a record that goes on with `bytes`. It depends on nothing else, such as where the
// reads divide the record, or what follows it.
pub spec fn HashKey.hash(self, state: HashState, bytes: [u8]) -> u64 {
  decreases bytes.size

  if bytes.size < hash_block { return @step(state +% u64(bytes.size), bytes) }
  @hash(@step(state, bytes[..hash_block]), bytes[hash_block..])
}

spec fn HashKey.step(self, state: HashState, block: [u8]) -> HashState {
  @mix(state, words_of((block + repeated_byte(0, hash_block))[..hash_block]))
}

// Takes in each whole block of `bytes`, and ignores the rest.
pub inline fn HashKey.absorb(self, state: HashState, bytes: [u8]) -> HashState {
  claim every record: List<u8> {
    if bytes.is_prefix_of(record) {
      @hash(state, record) == @hash(result, record[bytes.size - bytes.size % hash_block..])
    }
  }

  var absorbed = state, at: Size = 0
  while at + hash_block <= bytes.size {
    invariant at <= bytes.size and at % hash_block == 0
    invariant every record: List<u8> {
      if bytes.is_prefix_of(record) { @hash(state, record) == @hash(absorbed, record[at..]) }
    }

    absorbed = @mix(absorbed, words_of(bytes[at..at + hash_block]))
    at += hash_block
  }

  absorbed
}

// Returns the hash of a record that ends with the first `size` of `bytes`. There has to be a block
// of padding after those, which can hold anything.
pub inline fn HashKey.finish(self, state: HashState, bytes: [u8], size: Size) -> u64 {
  claim size <= bytes.size and result == @hash(state, bytes[..size])

  rest = size % hash_block
  block = bytes[size - rest..size - rest + hash_block]
  absorbed = @absorb(state, bytes[..size])
  @mix(absorbed +% u64(rest), first_words(block, rest))
}

inline fn words_by(word_at: fn(Size) -> u64) -> [u64; block_words] {
  var words = [u64(0); block_words]
  for index in 0..block_words { words[index] = word_at(index) }
  words
}

inline fn words_of(block: [u8]) -> [u64; block_words] {
  require block.size == hash_block

  words_by(index => block.load_le64(8 * index))
}

// The words of a block, with zeros in place of all but its first `size` bytes.
inline fn first_words(block: [u8], size: Size) -> [u64; block_words] {
  require block.size == hash_block, size < hash_block
  spec padded = (block[..size] + repeated_byte(0, hash_block))[..hash_block]
  claim result == words_of(padded)

  mask = ones_then_zeros[hash_block - size..2 * hash_block - size]
  prove every at in 0..hash_block { padded[at] == block[at] & mask[at] }
  prove every index in 0..block_words {
    padded.load_le64(8 * index) == block.load_le64(8 * index) & mask.load_le64(8 * index)
  } by {
    words_mask_as_bytes_do(block, mask, padded, 8 * index)
  }

  words_by(index => block.load_le64(8 * index) & mask.load_le64(8 * index))
}

proof fn words_mask_as_bytes_do(bytes: [u8], mask: [u8], masked: [u8], at: Size) {
  require at + 8 <= bytes.size, mask.size == bytes.size, masked.size == bytes.size
  require every k in 0..8 { masked[at + k] == bytes[at + k] & mask[at + k] }
  claim masked.load_le64(at) == bytes.load_le64(at) & mask.load_le64(at)
}

inline fn HashKey.mix(self, state: HashState, words: [u64; block_words]) -> HashState {
  (a, b) = (state ^ @first.sum(words), @second.sum(words))
  (a *% b) ^ a.mul_high(b)
}

inline fn SumKey.sum(self, words: [u64; block_words]) -> u64 {
  var sums = [u64(0); lanes]
  for row in 0..block_words / lanes {
    for lane in 0..lanes {
      keyed = words[row * lanes + lane] ^ @words[row * lanes + lane]
      sums[lane] = sums[lane] +% (keyed & 0xffff_ffff) * (keyed >> 32)
    }
  }

  var sum: u64 = 0
  for lane in 0..lanes { sum = sum +% sums[lane] }
  sum ^ @for_sum
}
