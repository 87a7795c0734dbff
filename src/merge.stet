// Merges rising runs into one rising stream.
import ./runs { Entry, Reader, Run }
import ./spill { Spill }

// A tournament tree. Each run has a leaf, in the second half of `keys`, and each node above holds
// the lesser key of its two children. A key is a position with its run's index in the low bits, so
// a match is one `min`, and has no branch to mispredict.
pub type Merge {
  readers: List<Reader>,
  heads: List<Entry>,  // each run's next entry
  keys: List<u64>,
  index_bits: IndexBits,
}

type IndexBits = Int where 0 <= it <= 56

const ended = u64.max_value()
const root = 1

pub fn Merge.new(spill: Spill, take sources: List<Run>) -> Merge {
  index_bits = u64(max(sources.size, 1) - 1).bit_width()
  var merge = Merge {
    readers: [],
    heads: List.filled(sources.size, Entry { position: 0, value: 0 }),
    keys: List.filled(2 << index_bits, ended),
    index_bits,
  }

  for index, run in take sources {
    merge.readers.push(run.into_reader())
    merge.advance(spill, index)
  }

  merge
}

pub inline fn Merge.next(edit self, spill: Spill) -> Entry? {
  if @keys[root] == ended { return none }
  index = Int(@keys[root] & ((u64(1) << @index_bits) - 1))
  entry = @heads[index]
  @advance(spill, index)
  entry
}

// Reads a run's next entry, and replays the matches from its leaf to the root.
fn Merge.advance(edit self, spill: Spill, index: Size) {
  var key = ended
  if @readers[index].next(spill) is some(entry) {
    @heads[index] = entry
    key = (u64(entry.position) << @index_bits) | u64(index)
  }

  var node = @keys.size / 2 + index
  @keys[node] = key
  while node > root {
    key = min(key, @keys[node ^ 1])
    node /= 2
    @keys[node] = key
  }
}

pub fn merge_into_run(spill: Spill, take sources: List<Run>) -> Run {
  var merge = Merge(spill, sources), merged = Run()
  while merge.next(spill) is some(entry) { merged.push(spill, entry) }
  merged
}
