// Makes a file's records its CSV rows. No part of such a file shows by itself whether it's inside a
// quoted field, so one pass notes the quoting at even steps, and later reads start from those.
part of input

import cores

// Checkpoints are 2 to the power of this many bytes apart.
pub type CheckpointBits = Int where 0 <= it <= 56

// A position whose quoting is known.
pub data Checkpoint { position: Size, quoting: Quoting }

// The file ends inside a quoted field, which was opened on this line.
pub data UnclosedQuote { line: Size }

// Reads the whole file, in segments that are spread over the cores.
pub fn Input.into_rows(
  take self,
  delimiter: Delimiter,
  bits: CheckpointBits,
  segment_count: Size,
) -> Input {
  claim never uses files except [files.read]

  format = Format.csv(delimiter)
  steps = @size >> bits
  segments = cut(steps, max(steps.ceil_div(segment_count), 1))
  var checkpoints: List<Quoting> = [:may_open]
  checkpoints.reserve_exact(steps)
  for surveyed in cores.map(segments, segment => @survey(format, bits, segment)) {
    first = checkpoints[checkpoints.size - 1]
    for guesses in surveyed { checkpoints.push(guesses.given(first)) }
  }

  var window = Window()
  if window.follow(self, format, checkpoints[steps], steps << bits, @size, @chunk_size) is :quoted {
    line = @line_at(@unclosed_quote())
    @check_unchanged()
    fail UnclosedQuote { line }
  }

  Input { ..self, format, checkpoints, checkpoint_bits: bits }
}

// The quoting at some position, for each quoting that its segment may have started with.
data Guesses { if_may_open: Quoting, if_unquoted: Quoting, if_quoted: Quoting }

fn Guesses.given(self, first: Quoting) -> Quoting {
  match first {
    :may_open => @if_may_open
    :unquoted => @if_unquoted
    :quoted => @if_quoted
  }
}

// Returns the guesses at the end of each step in the segment. A step goes from one checkpoint to
// the next.
fn Input.survey(self, format: Format, bits: CheckpointBits, steps: Segment) -> List<Guesses> {
  var surveyed = List<Guesses>(), window = Window()
  surveyed.reserve_exact(steps.end - steps.start)
  var guesses = Guesses { if_may_open: :may_open, if_unquoted: :unquoted, if_quoted: :quoted }
  for step in steps.start..steps.end {
    guesses = window.follow_guesses(self, format, guesses, step << bits, (step + 1) << bits)
    surveyed.push(guesses)
  }

  surveyed
}

// In most files the guesses soon agree, and from then on they share the work.
fn Window.follow_guesses(
  edit self,
  input: Input,
  format: Format,
  first: Guesses,
  start: Size,
  end: Size,
) -> Guesses {
  size = input.chunk_size
  usual = @follow(input, format, first.if_may_open, start, end, size)
  var last = Guesses { if_may_open: usual, if_unquoted: usual, if_quoted: usual }
  if first.if_unquoted != first.if_may_open {
    last.if_unquoted = @follow(input, format, first.if_unquoted, start, end, size)
  }

  if first.if_quoted != first.if_may_open {
    last.if_quoted = @follow(input, format, first.if_quoted, start, end, size)
  }

  last
}

// Returns the quoting at `end`, if it's `first` at `start`.
fn Window.follow(
  edit self,
  input: Input,
  format: Format,
  first: Quoting,
  start: Size,
  end: Size,
  read_size: ChunkSize,
) -> Quoting {
  var quoting = first, position = start
  while position < end {
    @reach(input, position, read_size)
    bytes = @bytes_from(position).first_items(end - position)
    quoting = format.quoting_after(quoting, bytes)
    position += bytes.size
  }

  quoting
}

// Returns the last checkpoint at or before `position`. Among lines, every position is one.
pub fn Input.checkpoint_for(self, position: Size) -> Checkpoint {
  if @format is :lines(_) { return Checkpoint { position, quoting: :may_open } }
  index = position >> @checkpoint_bits
  Checkpoint { position: index << @checkpoint_bits, quoting: @checkpoints[index] }
}

// Returns the quoting at `position`, for which it reads on from a checkpoint.
pub fn Window.read_quoting(edit self, input: Input, position: Size) -> Quoting {
  from = input.checkpoint_for(position)
  read_size = min(position - from.position + small_read, input.chunk_size)
  @follow(input, input.format, from.quoting, from.position, position, read_size)
}

// Returns where the field starts that's still open at the end of the file. The quotes inside it are
// all doubled, so that's at the last run of an odd number of quotes.
fn Input.unclosed_quote(self) -> Size {
  var window = Window(), end = @size, is_odd = false
  while end > 0 {
    start = max(end - @chunk_size, 0)
    window.load(self, start, end - start)
    for offset, byte in reverse window.bytes_from(start) {
      if byte == '"' { is_odd = not is_odd } else if is_odd { return start + offset + 1 }
    }

    end = start
  }

  0
}

fn Input.line_at(self, position: Size) -> Size {
  var window = Window(), line: Size = 1
  for start in 0..position by @chunk_size {
    window.load(self, start, min(position - start, @chunk_size))
    line += window.bytes_from(start).count(byte => byte == '\n')
  }

  line
}
