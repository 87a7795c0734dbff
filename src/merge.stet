// Merges rising runs into one rising stream.
import ./runs { Entry, Reader, Run }
import ./spill { Spill, blocks_read_back }

// A tournament tree. Each run has a leaf, in the second half of `keys`, and each node above holds
// the lesser key of its two children. A key is a position with its run's index in the low bits, so
// a match is one `min`, and has no branch to mispredict.
pub type Merge {
  readers: List<Reader>,
  heads: List<Entry>,  // each run's next entry
  keys: List<u64>,
  index_bits: IndexBits,
}
  claim @keys.size == 2 << @index_bits and @heads.size < 1 << @index_bits
  claim is_tournament(@keys)
  claim every index in 0..@keys.size / 2 {
    key = @keys[@keys.size / 2 + index]
    key == ended or index_of(key, @index_bits) == index
  }

type IndexBits = Int where 0 <= it <= 56

const ended = u64.max_value()
const root = 1

spec fn is_tournament(keys: [u64]) -> Bool {
  every node in root..keys.size / 2 { keys[node] == min(keys[2 * node], keys[2 * node + 1]) }
}

proof fn winner_is_a_leaf(keys: [u64], node: Int) {
  require is_tournament(keys), root <= node < keys.size
  decreases keys.size - node
  claim any index in 0..keys.size - keys.size / 2 { keys[keys.size / 2 + index] == keys[node] }

  if node < keys.size / 2 {
    winner_is_a_leaf(keys, 2 * node)
    winner_is_a_leaf(keys, 2 * node + 1)
  }
}

inline fn key_of(position: Size, index: Size, bits: IndexBits) -> u64 {
  claim if index < (1 << bits) - 1 { result != ended and index_of(result, bits) == index }

  (u64(position) << bits) | u64(index)
}

inline fn index_of(key: u64, bits: IndexBits) -> Size { Int(key & ((u64(1) << bits) - 1)) }

// What's still to come of one run.
spec fn Merge.pending(self, index: Int) -> [Entry] {
  head = @heads.get(index) else return []
  reader = @readers.get(index) else return []
  if @keys.get(@keys.size / 2 + index) == ended { [] } else { [head] + reader.remaining() }
}

pub spec fn Merge.has(self, entry: Entry) -> Bool {
  any index in 0..@heads.size { @pending(index).has(entry) }
}

pub fn Merge.new(spill: Spill, take sources: List<Run>) -> Merge {
  claim if succeeds and blocks_read_back() {
    every entry: Entry {
      result.has(entry) == any run in sources { run.entries.has(entry) }
    }
  }

  // No index is all ones, so no entry's key is `ended`.
  index_bits = u64(sources.size).bit_width()
  var merge = Merge {
    readers: [],
    heads: List.filled(sources.size, Entry { position: 0, value: 0 }),
    keys: List.filled(2 << index_bits, ended),
    index_bits,
  }

  spec given = sources
  for index, run in take sources {
    invariant merge.readers.size == index and merge.heads.size == given.size
    invariant if blocks_read_back() {
      every done in 0..index { merge.pending(done) == given[done].entries }
    }

    merge.readers.push(run.into_reader())
    merge.advance(spill, index)
  }

  merge
}

pub inline fn Merge.next(edit self, spill: Spill) -> Entry? {
  claim if succeeds and blocks_read_back() {
    every entry: Entry { (old self).has(entry) == (result == entry or @has(entry)) }
  }

  claim if succeeds and result is none {
    every entry: Entry { not @has(entry) }
  }

  prove every node in root..@keys.size { @keys[root] <= @keys[node] }
  if @keys[root] == ended { return none }
  proof winner_is_a_leaf(@keys, root)
  index = index_of(@keys[root], @index_bits)
  entry = @heads[index]
  @advance(spill, index)
  entry
}

// Reads a run's next entry.
fn Merge.advance(edit self, spill: Spill, index: Size) {
  claim @heads.size == old @heads.size and @readers.size == old @readers.size
  claim if succeeds and blocks_read_back() {
    @pending(index) == (old @readers)[index].remaining() and every other in 0..@heads.size {
      other == index or @pending(other) == (old self).pending(other)
    }
  }

  var key = ended
  if @readers[index].next(spill) is some(entry) {
    @heads[index] = entry
    key = key_of(entry.position, index, @index_bits)
  }

  set_leaf(edit @keys, index, key)
}

// Replays the matches from a leaf to the root.
inline fn set_leaf(edit keys: [u64], index: Size, key: u64) {
  proved require is_tournament(keys) and keys.size % 2 == 0
  claim is_tournament(keys)
  claim every leaf in keys.size / 2..keys.size {
    keys[leaf] == if leaf == keys.size / 2 + index { key } else { (old keys)[leaf] }
  }

  var node = keys.size / 2 + index, winner = key
  keys[node] = key
  while node > root {
    invariant root <= node < keys.size and keys[node] == winner
    invariant every other in root..keys.size / 2 {
      other == node / 2 or keys[other] == min(keys[2 * other], keys[2 * other + 1])
    }

    winner = min(winner, keys[node ^ 1])
    node /= 2
    keys[node] = winner
  }
}

pub fn merge_into_run(spill: Spill, take sources: List<Run>) -> Run {
  // No entry is lost, changed or made up. They're in order, as any run's are.
  claim if succeeds and blocks_read_back() {
    every entry: Entry {
      result.entries.has(entry) == any run in sources { run.entries.has(entry) }
    }
  }

  var merge = Merge(spill, sources), merged = Run()
  spec all = merge
  while merge.next(spill) is some(next) {
    invariant if blocks_read_back() {
      every entry: Entry {
        all.has(entry) == (merged.entries.has(entry) or merge.has(entry))
      }
    }

    merged.push(spill, next)
  }

  merged
}
