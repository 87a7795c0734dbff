// Cuts the input into pieces, and works out which stretches of each should repeat earlier bytes.
import ./input { Input, Suspect, Window }
import ./runs { Entry, Reader, Run }
import ./spill { Spill }
import ./terminators { Terminators }

// How many readers ahead their entries are prefetched.
const lookahead = 6

// A piece has 2 to the power of this many bytes, unless it's the last.
pub type PieceBits = Int where 0 <= it <= 30

// A piece that hasn't been read yet. It has the suspects that start in it, in no order, and their
// values are the distances back to their originals.
pub data Span { start: Size, end: Size, suspects: List<Entry> }

// Merges the partitions' suspects into position order, a piece at a time.
pub type Spans { readers: List<Reader>, start: Size = 0, last_count: Size = 0 }

pub fn Spans.new(take suspects: List<Run>) -> Spans {
  var readers = List<Reader>()
  for run in take suspects {
    if run.count > 0 { readers.push(run.into_reader()) }
  }

  Spans { readers }
}

pub fn Spans.next(edit self, input: Input, spill: Spill, bits: PieceBits) -> Span? {
  if @start == input.size { return none }
  end = min(@start + (1 << bits), input.size)
  var suspects = List<Entry>()
  suspects.reserve(@last_count + @last_count / 8)
  for index in 0..@readers.size {
    // Another core may have used each reader last.
    @readers.prefetch(index + 2 * lookahead)
    if @readers.get(index + lookahead) is some(soon) { soon.prefetch() }
    @readers[index].each_below(spill, end, entry => suspects.push(entry))
  }

  @last_count = suspects.size
  Span { start: replace(edit @start, end), end, suspects }
}

// Suspects that are next to each other, and whose originals are too. `offset` is within a piece.
pub data Stretch { original: Size, offset: u32, size: u32 }

pub data Piece {
  start: Size,
  end: Size,
  window: Window,
  suspect_count: Size,
  stretches: List<Stretch> = [],  // in position order
  overhang: Suspect? = none,  // a suspect that doesn't end in the piece, and so isn't in a stretch
}

// Memory that's only needed while a piece is read.
pub type Workspace { terminators: Terminators = Terminators(), distances: List<Size> = [] }

pub fn Workspace.new() -> Workspace { Workspace {} }

pub fn Piece.read(input: Input, span: Span, take window: Window, edit space: Workspace) -> Piece {
  (start, end) = (span.start, span.end)
  var piece = Piece { start, end, window, suspect_count: span.suspects.size }
  piece.window.load(input, start, end - start)
  if span.suspects.is_empty() { return piece }

  space.terminators.find(piece.window.bytes_from(start), input.terminator)
  if not place_suspects(span, space.terminators, edit space.distances) {
    fail input.changed_error()
  }

  ends = space.terminators.offsets()
  piece.stretches = join_stretches(start, ends, space.distances[..ends.size], span.suspects.size)
  if space.distances[ends.size] > 0 {
    position = if ends.last() is some(last) { start + last + 1 } else { start }
    piece.overhang = Suspect { position, original: position - space.distances[ends.size] }
  }

  piece
}

// Gives each record of a piece its distance, or 0 if it's no suspect, which takes the place of a
// sort. Returns false if a suspect isn't where a record starts.
fn place_suspects(span: Span, terminators: Terminators, edit distances: List<Size>) -> Bool {
  distances.clear()
  distances.grow_to(terminators.offsets().size + 1, 0)
  edit places = distances[..]
  for suspect in span.suspects {
    offset = suspect.position - span.start
    index = if offset == 0 { 0 } else { (terminators.index_of(offset - 1) else return false) + 1 }
    places[index] = suspect.value
  }

  true
}

// Which records start a stretch can't be predicted, so this is written to need no branch.
fn join_stretches(start: Size, ends: [u32], distances: [Size], most: Size) -> List<Stretch> {
  require distances.size == ends.size

  // First, the index of each stretch's first and last record.
  var firsts = List.filled(most + 1, u32(0)), lasts = List.filled(most + 1, u32(0))
  var opened = 0, closed = 0, previous: Size = 0
  for index, distance in distances {
    firsts[opened] = u32(index)
    lasts[closed] = u32(index)
    opened += Int((distance != previous) & (distance != 0))
    closed += Int((distance != previous) & (previous != 0))
    previous = distance
  }

  lasts[closed] = u32(distances.size)
  List.filled_by(opened, number => {
    first = Int(firsts[number])
    offset: u32 = if first == 0 { 0 } else { ends[first - 1] + 1 }
    end = ends[Int(lasts[number]) - 1] + 1
    Stretch { original: start + offset - distances[first], offset, size: end - offset }
  })
}
