// Makes a file's records its CSV rows. No part of such a file shows by itself whether it's inside a
// quoted field, so one pass notes the quoting at even steps, and later reads start from those.
part of input

import cores

// Checkpoints are 2 to the power of this many bytes apart.
pub type CheckpointBits = Int where 0 <= it <= 56

// A position whose quoting is known.
pub data Checkpoint { position: Size, quoting: Quoting }

// The file ends inside a quoted field, which was opened on this line.
pub data UnclosedQuote { line: Size }

// Reads the whole file, in segments that are spread over the cores.
pub fn Input.into_rows(
  take self,
  delimiter: Delimiter,
  bits: CheckpointBits,
  segment_count: Size,
) -> Input {
  require @format is :lines(_)
  claim never uses files except [files.read]
  claim if succeeds { result.format == :csv(delimiter) and result.size == @size }

  // The checkpoints are right, however the file is divided, and no quote is left open.
  claim every contents: List<u8> {
    if succeeds and result.reads_as(contents) { result.holds(contents) }
  }

  // No other file is said to have an unclosed quote.
  claim every contents: List<u8> {
    if fails UnclosedQuote and @reads_as(contents) {
      Format.csv(delimiter).quoting_at(:may_open, contents, contents.size) == :quoted
    }
  }

  format = Format.csv(delimiter)
  checkpoints = @find_checkpoints(format, bits, segment_count)
  steps = @size >> bits
  var window = Window()
  if window.follow(self, format, checkpoints[steps], steps << bits, @size, @chunk_size) is :quoted {
    line = @line_at(@unclosed_quote())
    @check_unchanged()
    fail UnclosedQuote { line }
  }

  Input { ..self, format, checkpoints, checkpoint_bits: bits }
}

spec fn are_checkpoints(
  quotings: [Quoting],
  format: Format,
  contents: [u8],
  bits: CheckpointBits,
) -> Bool {
  every index, quoting in quotings { quoting == quoting_at_step(format, contents, bits, index) }
}

spec fn quoting_at_step(
  format: Format,
  contents: [u8],
  bits: CheckpointBits,
  step: Int,
) -> Quoting {
  format.quoting_at(:may_open, contents, step * (1 << bits))
}

fn Input.find_checkpoints(
  self,
  format: Format,
  bits: CheckpointBits,
  segment_count: Size,
) -> List<Quoting> {
  claim every contents: List<u8> {
    if succeeds and @holds(contents) { are_checkpoints(result, format, contents, bits) }
  }

  steps = @size >> bits
  segments = cut(steps, max(steps.ceil_div(segment_count), 1))
  surveys = @survey_all(format, bits, segments)
  var checkpoints: List<Quoting> = [:may_open]
  checkpoints.reserve_exact(steps)
  for index, surveyed in surveys {
    invariant checkpoints.size == 1 + (segments.get(index - 1)?.end else 0)
    invariant every contents: List<u8> {
      if @holds(contents) { are_checkpoints(checkpoints, format, contents, bits) }
    }

    first = checkpoints[checkpoints.size - 1]
    for guesses in surveyed { checkpoints.push(guesses.given(first)) }
  }

  checkpoints
}

// The quoting at some position, for each quoting that its segment may have started with.
data Guesses { if_may_open: Quoting, if_unquoted: Quoting, if_quoted: Quoting }

fn Guesses.given(self, first: Quoting) -> Quoting {
  match first {
    :may_open => @if_may_open
    :unquoted => @if_unquoted
    :quoted => @if_quoted
  }
}

spec fn are_guessed(
  surveyed: [Guesses],
  format: Format,
  contents: [u8],
  bits: CheckpointBits,
  start: Int,
) -> Bool {
  every index, guesses in surveyed {
    guesses.given(quoting_at_step(format, contents, bits, start))
      == quoting_at_step(format, contents, bits, start + index + 1)
  }
}

fn Input.survey_all(
  self,
  format: Format,
  bits: CheckpointBits,
  segments: [Segment],
) -> List<List<Guesses>> {
  claim if succeeds {
    result.size == segments.size and every index, surveyed in result {
      surveyed.size == segments[index].end - segments[index].start
    }
  }

  claim every contents: List<u8> {
    if succeeds and @holds(contents) {
      every index, surveyed in result {
        are_guessed(surveyed, format, contents, bits, segments[index].start)
      }
    }
  }

  cores.map(segments, segment => @survey(format, bits, segment))
}

// Returns the guesses at the end of each step in the segment. A step goes from one checkpoint to
// the next.
fn Input.survey(self, format: Format, bits: CheckpointBits, steps: Segment) -> List<Guesses> {
  claim if succeeds { result.size == steps.end - steps.start }
  claim every contents: List<u8> {
    if succeeds and @holds(contents) { are_guessed(result, format, contents, bits, steps.start) }
  }

  var surveyed = List<Guesses>(), window = Window()
  surveyed.reserve_exact(steps.end - steps.start)
  var guesses = Guesses { if_may_open: :may_open, if_unquoted: :unquoted, if_quoted: :quoted }
  for step in steps.start..steps.end {
    invariant surveyed.size == step - steps.start
    invariant every contents: List<u8> {
      if @holds(contents) {
        window.shows(self, contents)
          and are_guessed(surveyed, format, contents, bits, steps.start)
          and guesses.given(quoting_at_step(format, contents, bits, steps.start))
            == quoting_at_step(format, contents, bits, step)
      }
    }

    guesses = window.follow_guesses(self, format, guesses, step << bits, (step + 1) << bits)
    surveyed.push(guesses)
  }

  surveyed
}

// In most files the guesses soon agree, and from then on they share the work.
fn Window.follow_guesses(
  edit self,
  input: Input,
  format: Format,
  first: Guesses,
  start: Size,
  end: Size,
) -> Guesses {
  claim every contents: List<u8> {
    if succeeds and input.holds(contents) and (old self).shows(input, contents) {
      @shows(input, contents) and every guess: Quoting {
        if first.given(guess) == format.quoting_at(:may_open, contents, start) {
          result.given(guess) == format.quoting_at(:may_open, contents, end)
        }
      }
    }
  }

  size = input.chunk_size
  usual = @follow(input, format, first.if_may_open, start, end, size)
  var last = Guesses { if_may_open: usual, if_unquoted: usual, if_quoted: usual }
  if first.if_unquoted != first.if_may_open {
    last.if_unquoted = @follow(input, format, first.if_unquoted, start, end, size)
  }

  if first.if_quoted != first.if_may_open {
    last.if_quoted = @follow(input, format, first.if_quoted, start, end, size)
  }

  last
}

// Returns the quoting at `end`, if it's `first` at `start`.
fn Window.follow(
  edit self,
  input: Input,
  format: Format,
  first: Quoting,
  start: Size,
  end: Size,
  read_size: ChunkSize,
) -> Quoting {
  require start <= end <= input.size
  claim every contents: List<u8> {
    if succeeds and input.holds(contents) and (old self).shows(input, contents) {
      @shows(input, contents)
        and if first == format.quoting_at(:may_open, contents, start) {
          result == format.quoting_at(:may_open, contents, end)
        }
    }
  }

  var quoting = first, position = start
  while position < end {
    invariant every contents: List<u8> {
      if input.holds(contents) and (old self).shows(input, contents) {
        @shows(input, contents)
          and if first == format.quoting_at(:may_open, contents, start) {
            quoting == format.quoting_at(:may_open, contents, position)
          }
      }
    }

    @reach(input, position, read_size)
    bytes = @bytes_from(position).first_items(end - position)
    prove every contents: List<u8> {
      if input.holds(contents)
          and @shows(input, contents)
          and quoting == format.quoting_at(:may_open, contents, position) {
        format.quoting_at(quoting, bytes, bytes.size)
          == format.quoting_at(:may_open, contents, position + bytes.size)
      }
    } by {
      part_has_same_quoting(format, contents, position, bytes, bytes.size)
    }

    quoting = format.quoting_after(quoting, bytes)
    position += bytes.size
  }

  quoting
}

// Returns the last checkpoint at or before `position`. Among lines, every position is one.
pub fn Input.checkpoint_for(self, position: Size) -> Checkpoint {
  claim result.position <= position
  claim every contents: List<u8> {
    if @holds(contents) { result.quoting == @quoting_at(contents, result.position) }
  }

  if @format is :lines(_) { return Checkpoint { position, quoting: :may_open } }
  index = position >> @checkpoint_bits
  Checkpoint { position: index << @checkpoint_bits, quoting: @checkpoints[index] }
}

// Returns the quoting at `position`, for which it reads on from a checkpoint.
pub fn Window.read_quoting(edit self, input: Input, position: Size) -> Quoting {
  claim every contents: List<u8> {
    if succeeds and input.holds(contents) and (old self).shows(input, contents) {
      @shows(input, contents) and result == input.quoting_at(contents, position)
    }
  }

  from = input.checkpoint_for(position)
  read_size = min(position - from.position + small_read, input.chunk_size)
  @follow(input, input.format, from.quoting, from.position, position, read_size)
}

// Returns where the field starts that's still open at the end of the file. The quotes inside it are
// all doubled, so that's at the last run of an odd number of quotes.
fn Input.unclosed_quote(self) -> Size {
  var window = Window(), end = @size, is_odd = false
  while end > 0 {
    start = max(end - @chunk_size, 0)
    window.load(self, start, end - start)
    for offset, byte in reverse window.bytes_from(start) {
      if byte == '"' { is_odd = not is_odd } else if is_odd { return start + offset + 1 }
    }

    end = start
  }

  0
}

fn Input.line_at(self, position: Size) -> Size {
  var window = Window(), line: Size = 1
  for start in 0..position by @chunk_size {
    window.load(self, start, min(position - start, @chunk_size))
    line += window.bytes_from(start).count(byte => byte == '\n')
  }

  line
}
