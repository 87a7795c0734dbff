// Cuts the input into pieces, and works out which stretches of each should repeat earlier bytes.
import ./input { Input, Suspect, Window, read_has_same_ends }
import ./layout { PieceBits }
import ./runs { Entry, Reader, Run }
import ./spill { Spill, blocks_read_back }
import ./terminators { Terminators }

// How many readers ahead their entries are prefetched.
const lookahead = 6

// A piece that hasn't been read yet. It has the suspects that start in it, in no order, each
// with its distance.
pub data Span { start: Size, end: Size, suspects: List<Entry> }

spec fn are_distinct(suspects: [Entry]) -> Bool {
  every a in suspects {
    every b in suspects {
      if a.position == b.position { a.distance() == b.distance() }
    }
  }
}

// Merges the partitions' suspects into position order, a piece at a time.
pub type Spans { readers: List<Reader>, start: Size = 0, last_count: Size = 0 }

// Whether a suspect is still to come.
pub spec fn Spans.has(self, suspect: Entry) -> Bool { is_unread(@readers, suspect) }

spec fn is_unread(readers: [Reader], suspect: Entry) -> Bool {
  any reader in readers { reader.remaining().has(suspect) }
}

pub fn Spans.new(take suspects: List<Run>) -> Spans {
  claim every suspect: Entry {
    result.has(suspect) == any run in suspects { run.entries.has(suspect) }
  }

  var readers = List<Reader>()
  for run in take suspects {
    if run.count > 0 { readers.push(run.into_reader()) }
  }

  Spans { readers }
}

pub fn Spans.next(edit self, input: Input, spill: Spill, bits: PieceBits) -> Span? {
  // A suspect is either handed on or still to come, so none is lost or made up.
  claim if succeeds and blocks_read_back() and result is some(span) {
    every suspect: Entry {
      (old self).has(suspect) == (span.suspects.has(suspect) or @has(suspect))
    }
  }

  if @start == input.size { return none }
  end = min(@start + (1 << bits), input.size)
  var suspects = List<Entry>()
  suspects.reserve(@last_count + @last_count / 8)
  for index in 0..@readers.size {
    invariant if blocks_read_back() {
      every suspect: Entry {
        (old self).has(suspect) == (suspects.has(suspect) or @has(suspect))
      }
    }

    // Another core may have used each reader last.
    @readers.prefetch(index + 2 * lookahead)
    if @readers.get(index + lookahead) is some(soon) { soon.prefetch() }
    @readers[index].read_below(spill, end, edit suspects)
  }

  @last_count = suspects.size
  Span { start: replace(edit @start, end), end, suspects }
}

// Suspects that are next to each other, and whose originals are too. `offset` is within a piece.
pub data Stretch { original: Size, offset: u32, size: u32 }

// Whether this can be a stretch of the piece from `start` to `end`. Above all, its original comes
// first, since bytes that were compared with themselves would be dropped.
pub spec fn Stretch.fits(self, start: Int, end: Int) -> Bool {
  @original < start + @offset and @size > 0 and start + @offset + @size <= end
}

pub spec fn Stretch.has(self, offset: Int) -> Bool { @offset <= offset < @offset + @size }

spec fn are_in_order(stretches: [Stretch]) -> Bool {
  every j in 0..stretches.size {
    every i in 0..j {
      stretches[i].offset + stretches[i].size <= stretches[j].offset
    }
  }
}

pub type Piece {
  pub readonly start: Size,
  pub readonly end: Size,
  pub window: Window,
  pub readonly suspect_count: Size,
  pub readonly stretches: List<Stretch> = [],
  // A suspect that doesn't end in the piece, and so isn't in a stretch.
  pub readonly overhang: Suspect? = none,
}
  claim every stretch in @stretches { stretch.fits(@start, @end) }
  claim are_in_order(@stretches)

// Whether the piece has the file's bytes, and its stretches are whole records.
pub spec fn Piece.is_from(self, input: Input, contents: [u8]) -> Bool {
  @window.shows_part(input, contents, @start, @end) and every stretch in @stretches {
    input.are_whole_records(contents, @start + stretch.offset, stretch.size)
  }
}

// Whether the record at `position` is to be compared with the one that's `distance` before it.
pub spec fn Piece.pairs(self, position: Int, distance: Int) -> Bool {
  (@overhang is some(last) and last.position == position and last.original == position - distance)
    or any stretch in @stretches {
      stretch.has(position - @start) and @start + stretch.offset - stretch.original == distance
    }
}

// Memory that's only needed while a piece is read.
pub type Workspace { terminators: Terminators = Terminators(), distances: List<Size> = [] }

pub fn Workspace.new() -> Workspace { Workspace {} }

pub fn Piece.read(input: Input, span: Span, take window: Window, edit space: Workspace) -> Piece {
  require span.end <= input.size
  claim never uses files except [files.read]
  claim if succeeds { result.start == span.start and result.end == span.end }
  claim every contents: List<u8> {
    if succeeds and input.holds(contents) { result.is_from(input, contents) }
  }

  // No suspect is left out, or given another original.
  claim if succeeds and are_distinct(span.suspects) {
    every suspect in span.suspects {
      if suspect.distance() > 0 { result.pairs(suspect.position, suspect.distance()) }
    }
  }

  (start, end) = (span.start, span.end)
  var piece = Piece { start, end, window, suspect_count: span.suspects.size }
  piece.window.load(input, start, end - start)
  if span.suspects.is_empty() { return piece }

  var edge = Window()
  quoting = edge.read_quoting(input, start)
  proof read_has_same_ends(input, start, quoting, piece.window.bytes_from(start))
  space.terminators.find(piece.window.bytes_from(start), input.format, quoting)
  if not place_suspects(span, space.terminators, edit space.distances) {
    fail input.changed_error()
  }

  // Only the byte before the piece can show that a record starts with it. That has a read of its
  // own, since a window just over a power of two would take much more memory.
  if space.distances[0] > 0 { edge.check_record_start(input, start) }

  ends = space.terminators.offsets()
  piece.stretches = join_stretches(start, ends, space.distances[..ends.size], span.suspects.size)
  if space.distances[ends.size] > 0 {
    position = if ends.last() is some(last) { start + last + 1 } else { start }
    piece.overhang = Suspect { position, original: position - space.distances[ends.size] }
  }

  piece
}

// Where a piece's record starts, given where they all end.
spec fn record_offset(ends: [u32], index: Int) -> Int {
  if ends.get(index - 1) is some(end) { end + 1 } else { 0 }
}

spec fn is_placed(suspect: Entry, start: Int, ends: [u32], distances: [Size]) -> Bool {
  any index in 0..distances.size {
    start + record_offset(ends, index) == suspect.position
      and distances[index] == suspect.distance()
  }
}

// Gives each record of a piece its distance, or 0 if it's no suspect, which takes the place of a
// sort. Returns false if a suspect isn't where a record starts.
fn place_suspects(span: Span, terminators: Terminators, edit distances: List<Size>) -> Bool {
  spec ends = terminators.offsets()
  claim distances.size == ends.size + 1
  claim if result and are_distinct(span.suspects) {
    every suspect in span.suspects { is_placed(suspect, span.start, ends, distances) }
  }

  distances.clear()
  distances.grow_to(terminators.offsets().size + 1, 0)
  edit places = distances[..]
  for suspect in span.suspects {
    offset = suspect.position - span.start
    index = if offset == 0 { 0 } else { (terminators.index_of(offset - 1) else return false) + 1 }
    places[index] = suspect.distance()
  }

  true
}

fn join_stretches(start: Size, ends: [u32], distances: [Size], most: Size) -> List<Stretch> {
  require distances.size == ends.size
  proved require every j in 0..ends.size {
    every i in 0..j { ends[i] < ends[j] }
  }

  claim are_in_order(result)
  claim every stretch in result {
    stretch.original < start + stretch.offset
      and stretch.size > 0
      and (any end in ends { end + 1 == stretch.offset + stretch.size })
      and if stretch.offset == 0 {
        distances[0] > 0
      } else {
        any end in ends { end + 1 == stretch.offset }
      }
  }

  claim every index, distance in distances {
    if distance > 0 {
      any stretch in result {
        stretch.has(record_offset(ends, index))
          and start + stretch.offset - stretch.original == distance
      }
    }
  }

  ranges = Ranges.of_equal(distances, most)
  List.filled_by(ranges.count, number => {
    first = Int(ranges.firsts[number])
    offset: u32 = if first == 0 { 0 } else { ends[first - 1] + 1 }
    end = ends[Int(ranges.limits[number]) - 1] + 1
    Stretch { original: start + offset - distances[first], offset, size: end - offset }
  })
}

// Ranges of records. Each has the index of its first, and of the one after its last.
data Ranges { firsts: List<u32>, limits: List<u32>, count: Size }

// Whether the first `count` ranges are in order, and have just the suspects before `end`, with one
// distance to a range.
spec fn divide(firsts: [u32], limits: [u32], count: Int, distances: [Size], end: Int) -> Bool {
  0 <= count <= min(firsts.size, limits.size)
    and end <= distances.size
    and (every n in 0..count {
      firsts[n] < limits[n] <= end
        and distances[firsts[n]] > 0
        and (every i in Int(firsts[n])..Int(limits[n]) { distances[i] == distances[firsts[n]] })
        and every earlier in 0..n { limits[earlier] <= firsts[n] }
    })
    and every i in 0..end {
      if distances[i] > 0 {
        any n in 0..count { firsts[n] <= i < limits[n] }
      }
    }
}

// Which records start a range can't be predicted, so this is written to need no branch.
inline fn Ranges.of_equal(distances: [Size], most: Size) -> Ranges {
  claim divide(result.firsts, result.limits, result.count, distances, distances.size)

  var firsts = List.filled(most + 1, u32(0)), limits = List.filled(most + 1, u32(0))
  var opened = 0, closed = 0, previous: Size = 0
  for index, distance in distances {
    invariant 0 <= closed and opened == closed + Int(previous != 0) and opened <= firsts.size

    // The closed ranges account for all that's before the open one, if there is one.
    invariant if previous == 0 {
      divide(firsts, limits, closed, distances, index)
    } else {
      firsts[closed] < index
        and (every i in Int(firsts[closed])..index { distances[i] == previous })
        and divide(firsts, limits, closed, distances, firsts[closed])
    }

    firsts[opened] = u32(index)
    limits[closed] = u32(index)
    opened += Int((distance != previous) & (distance != 0))
    closed += Int((distance != previous) & (previous != 0))
    previous = distance
  }

  limits[closed] = u32(distances.size)
  Ranges { firsts, limits, count: opened }
}
