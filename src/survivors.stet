// The last pass: a sequential copy of everything that isn't dropped.
import io
import ./input { Input, Window }
import ./merge { Merge }
import ./runs { Run }
import ./spill { Spill }

// Passes the input to `add`, less the stretches in `drops`, whose values are their sizes.
pub fn write(input: Input, spill: Spill, take drops: List<Run>, add: fn([u8]) fails io.Error) {
  var rising = Merge(spill, drops), window = Window(), position: Size = 0
  while rising.next(spill) is some(drop) {
    // Drops are whole records, so they overlap only if the records moved between two reads.
    if drop.position < position { fail input.changed_error() }
    write_range(input, edit window, position, drop.position, add)
    position = drop.position + drop.value
  }

  write_range(input, edit window, position, input.size, add)
}

fn write_range(
  input: Input,
  edit window: Window,
  start: Size,
  end: Size,
  add: fn([u8]) fails io.Error,
) {
  var position = start
  while position < end {
    window.reach(input, position, input.chunk_size)
    bytes = window.bytes_from(position).first_items(end - position)
    add(bytes)
    position += bytes.size
  }
}
