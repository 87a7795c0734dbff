// A keyed hash that's built for vectors. It takes a record in blocks, and pads the last with zeros,
// so a short record is one block, and has no loop whose length could be mispredicted.
//
// A block is summed as in UMAC's NH, so records can't be crafted to collide whatever the key.
import splitmix

pub const hash_block = 256

const lanes = 8
const block_words = hash_block / 8

// A block of ones and then one of zeros, from which a mask of any length can be sliced.
const ones_then_zeros: List<u8> = List.filled(hash_block, u8(255)) + List.filled(hash_block, u8(0))

pub type HashKey { words: [u64; block_words], for_state: u64, for_sum: u64 }

// What's known of a record after some whole blocks.
pub type HashState = u64

pub const initial_state: HashState = 0

pub fn HashKey.new(seed: u64) -> HashKey {
  var generator = seed, words = [u64(0); block_words]
  for edit word in words { word = splitmix.next(edit generator) }
  for_state = splitmix.next(edit generator)
  HashKey { words, for_state, for_sum: splitmix.next(edit generator) }
}

// Takes in each whole block of `bytes`, and ignores the rest.
pub inline fn HashKey.absorb(self, state: HashState, bytes: [u8]) -> HashState {
  var absorbed = state, at: Size = 0
  while at + hash_block <= bytes.size {
    block = bytes[at..at + hash_block]
    absorbed = @mix(absorbed, offset => block.load_le64(offset))
    at += hash_block
  }

  absorbed
}

// Returns the hash of a record that ends with the first `size` of `bytes`. There has to be a block
// of padding after those, which can hold anything.
pub inline fn HashKey.finish(self, state: HashState, bytes: [u8], size: Size) -> u64 {
  rest = size % hash_block
  block = bytes[size - rest..size - rest + hash_block]
  mask = ones_then_zeros[hash_block - rest..2 * hash_block - rest]
  absorbed = @absorb(state, bytes[..size])
  @mix(absorbed +% u64(rest), offset => block.load_le64(offset) & mask.load_le64(offset))
}

inline fn HashKey.mix(self, state: HashState, word_at: fn(Size) -> u64) -> HashState {
  var sums = [u64(0); lanes]
  for row in 0..block_words / lanes {
    for lane in 0..lanes {
      keyed = word_at(8 * (row * lanes + lane)) ^ @words[row * lanes + lane]
      sums[lane] = sums[lane] +% (keyed & 0xffff_ffff) * (keyed >> 32)
    }
  }

  var sum: u64 = 0
  for lane in 0..lanes { sum = sum +% sums[lane] }
  (a, b) = (state ^ @for_state, sum ^ @for_sum)
  (a *% b) ^ a.mul_high(b)
}
