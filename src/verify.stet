// Checks the suspects' real bytes against their originals'. Nothing else decides to drop a record.
//
// Suspects are taken in position order, in batches. One read brings in a batch's suspects, and then
// its originals are visited in position order too, so both move forward through the file.
import cores
import ./input { Input, Window, small_read }
import ./merge { Merge }
import ./runs { Entry, Run }
import ./spill { Spill }

// Reading through a gap of this many bytes costs about as much as another system call.
const cheap_gap = 4096

// In the order of their originals, suspects are scattered in memory, so each is fetched early.
const prefetch_distance = 4

// The most suspects in a batch, and the most bytes from its first to its last.
pub data BatchLimits { count: Size, span: Size }

pub data Verdicts {
  // The stretches of the input to leave out, each of one or more whole records. Values are sizes.
  drops: Run = Run(),
  dropped_records: Size = 0,
  // The suspects that differ from their originals. They may still repeat each other.
  collisions: Run = Run(),
}

data BatchVerdicts {
  drops: List<Entry> = [],
  dropped_records: Size = 0,
  collisions: List<Size> = [],
}

// `size_hint` is as much of the suspect as has been seen. It's only for planning reads.
data Suspect { position: Size, original: Size, size_hint: Size } where original < position

// Checks runs that came from `suspects.find`, on all cores.
pub fn check(
  input: Input,
  spill: Spill,
  take suspects: List<Run>,
  limits: BatchLimits,
) -> Verdicts {
  (verdicts, _) = cores.fold_stream(
    Merge(spill, suspects),
    (edit rising) => next_batch(edit rising, spill, limits, input.chunk_size),
    :in_order,
    Verdicts {},
    batch => check_batch(input, batch),
    (edit total, take part) => total.add(spill, part),
  )

  verdicts
}

fn Verdicts.add(edit self, spill: Spill, batch: BatchVerdicts) {
  for drop in batch.drops { @drops.push(spill, drop) }
  for position in batch.collisions { @collisions.push(spill, Entry { position, value: 0 }) }
  @dropped_records += batch.dropped_records
}

// A batch also ends at a long gap, so that a stretch with no suspects isn't read.
fn next_batch(
  edit rising: Merge,
  spill: Spill,
  limits: BatchLimits,
  max_gap: Size,
) -> List<Entry>? {
  var last = try rising.next(spill)
  var batch: List<Entry> = [last]
  end = last.position + limits.span
  while batch.size < limits.count and rising.next_position() is some(position) {
    if position > min(end, last.position + max_gap) { break }
    last = rising.next(spill) else panic("a merge with a next position has a next entry")
    batch.push(last)
  }

  batch
}

fn check_batch(input: Input, batch: [Entry]) -> BatchVerdicts {
  require not batch.is_empty()

  var held = Window()
  (first, last) = (batch[0].position, batch[batch.size - 1].position)
  held.load(input, first, last - first + min(small_read, input.chunk_size))
  var suspects = batch.map(entry => Suspect {
    position: entry.position,
    original: entry.position - entry.value,
    size_hint: held.bytes_from(entry.position).find_or_end(input.terminator) + 1,
  })

  // The last suspect stays last, since it may run on past the window, and so move it.
  suspects[..batch.size - 1].sort_by_int(suspect => suspect.original)
  var verdicts = compare_all(input, suspects, edit held)
  verdicts.drops.sort_by_int(drop => drop.position)
  verdicts.collisions.sort()
  verdicts
}

fn compare_all(input: Input, suspects: [Suspect], edit held: Window) -> BatchVerdicts {
  // Whatever the suspects are, one is dropped only if its bytes come earlier in the file too.
  claim never uses files except [files.read]
  claim before BatchVerdicts.drop(_, position, size) {
    every contents: List<u8> {
      if input.holds(contents) and (old held).shows(input, contents) {
        any earlier in 0..position { input.are_identical(contents, earlier, position, size) }
      }
    }
  }

  var originals = Window(), verdicts = BatchVerdicts {}
  for index, suspect in suspects {
    invariant every contents: List<u8> {
      if input.holds(contents) and (old held).shows(input, contents) {
        originals.shows(input, contents) and held.shows(input, contents)
      }
    }

    if suspects.get(index + prefetch_distance) is some(soon) { held.prefetch(soon.position) }

    // Load afresh if the original is only partly there. The comparison would get the rest by small
    // reads, which would end inside the next original, and so on for the whole batch.
    last_byte = suspect.original + min(suspect.size_hint, input.chunk_size) - 1
    if not originals.has(suspect.original) or not originals.has(last_byte) {
      originals.load(input, suspect.original, read_size(suspects[index..], input.chunk_size))
    }

    match input.size_if_identical(suspect.original, edit originals, suspect.position, edit held) {
      some(size) => verdicts.drop(suspect.position, size)
      none => verdicts.collisions.push(suspect.position)
    }
  }

  verdicts
}

// Returns how much to read for the first suspect's original, and those that follow it closely.
fn read_size(suspects: [Suspect], limit: Size) -> Int {
  start = suspects[0].original
  var end: Int = start
  for suspect in suspects {
    if suspect.original > end + cheap_gap or suspect.original - start >= limit { break }
    end = max(end, suspect.original + suspect.size_hint)
  }

  min(end - start, limit)
}

// Where one export overlaps another, the drops come one after another, and are kept as one.
fn BatchVerdicts.drop(edit self, position: Size, size: Size) {
  @dropped_records += 1
  if edit @drops.last() is some(last) and last.position + last.value == position {
    last.value += size
  } else {
    @drops.push(Entry { position, value: size })
  }
}
