// Fingerprints records, and spills each fingerprint with its record's position.
import cores
import sha256
import xxh
import ./input { Input, Window, small_read }
import ./runs { Entry, Run }
import ./spill { Spill }
import ./suspects { Partitions }

pub type FingerprintBits = Int where 0 <= it <= 56

// How fingerprints are made. It affects how much work a run takes, but never its output.
pub data Scheme { seed: u64, bits: FingerprintBits }

fn Scheme.shorten(self, hash: u64) -> Size { Int(hash & ((u64(1) << @bits) - 1)) }

// Adds every record of the input to `partitions`. Chunks are read and hashed on all cores.
pub fn scan(input: Input, spill: Spill, scheme: Scheme, take partitions: Partitions) -> Partitions {
  (filled, _) = cores.fold_stream(
    0,
    (edit next) => if next < input.size {
      replace(edit next, next + input.chunk_size)
    } else {
      none
    },
    :in_order,
    partitions,
    start => scan_chunk(input, scheme, start),
    (edit filling, take entries) => for entry in entries { filling.add(spill, entry) },
  )

  filled
}

// Returns an entry for each record that starts in the chunk, wherever it ends.
fn scan_chunk(input: Input, scheme: Scheme, start: Size) -> List<Entry> {
  end = min(start + input.chunk_size, input.size)

  // The byte before the chunk says whether a record starts at its first byte.
  before = max(start - 1, 0)
  var window = Window(), entries = List<Entry>()
  window.load(input, before, end - before + min(small_read, input.chunk_size))
  var position: Size = 0
  if start > 0 {
    position = start + window.bytes_from(before).find_or_end(input.terminator)
  }

  while position < end {
    bytes = window.bytes_from(position)
    size = bytes.find(input.terminator) else break
    entries.push(Entry { position, value: scheme.shorten(xxh.xxh64(bytes[..size], scheme.seed)) })
    position += size + 1
  }

  // The last record may run on past the window, for any distance.
  if position < end {
    var hash = xxh.Xxh64(scheme.seed)
    window.each_piece(input, position, piece => hash.add(piece))
    entries.push(Entry { position, value: scheme.shorten(hash.digest()) })
  }

  entries
}

// Adds the records that `collisions` lists to `partitions`, with new fingerprints. Records can be
// crafted to collide under XXH64 whatever its seed, and would then take a round each, so this uses
// SHA-256. Its cost doesn't matter, since collisions are otherwise rare.
pub fn rescan(
  input: Input,
  spill: Spill,
  scheme: Scheme,
  take collisions: Run,
  take partitions: Partitions,
) -> Partitions {
  var reader = collisions.into_reader(), window = Window()
  while reader.next(spill) is some(Entry { position, .. }) {
    var hash = sha256.Sha256()
    hash.add(scheme.seed.le_bytes())
    window.each_piece(input, position, piece => hash.add(piece))
    partitions.add(spill, Entry { position, value: scheme.shorten(hash.digest().load_le64(0)) })
  }

  partitions
}
