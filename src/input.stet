// Reads the records of the input file by position, without ever holding a whole one.
part proofs/records, rows

import io
import ./formats { Delimiter, Format, part_has_same_quoting }
import ./quoting { Quoting }
import ./segments { Segment, cut, reach }

// The least that's worth asking the system for. A smaller read costs about as much.
const small_read = 2048

pub type ChunkSize = Size where it > 0

// A file of records. Reads see one more terminator just past its end, so that every record has
// one, even if the file's last doesn't.
pub type Input {
  file: io.File,
  pub readonly opened_as: io.Stat,
  pub readonly size: Size,
  pub readonly format: Format,
  pub readonly chunk_size: ChunkSize,  // how much to read at a time when reading in order
  checkpoints: List<Quoting> = [],     // only for CSV
  pub readonly checkpoint_bits: CheckpointBits = 0,
}

pub fn Input.open(path: Path, terminator: u8, chunk_size: ChunkSize) -> Input {
  file = io.open(path)
  opened_as = file.stat()
  if opened_as.kind is :folder { fail file.error(:is_folder) }
  if opened_as.kind is not :file { fail file.error(:not_file) }
  Input { file, size: opened_as.size, opened_as, format: :lines(terminator), chunk_size }
}

pub fn Input.terminator(self) -> u8 { @format.terminator() }

pub fn Input.changed_error(self) -> io.Error { @file.error(:changed) }

// Whether the file starts with UTF-16's byte-order mark, in either order.
pub fn Input.has_utf16_mark(self) -> Bool {
  claim every contents: List<u8> {
    if succeeds and @reads_as(contents) { result == (contents.be16(0) is some(0xfffe | 0xfeff)) }
  }

  @file.read_exact(0, 2) is some([0xff, 0xfe] | [0xfe, 0xff])
}

// Each pass relies on what the earlier ones saw, so a result only counts if this succeeds after it.
pub fn Input.check_unchanged(self) {
  now = @file.stat()
  if now.size != @size or now.modified != @opened_as.modified { fail @changed_error() }

  // A file in /proc says that it's empty, whatever it holds.
  if @file.read_exact(@size, 1) is not none { fail @changed_error() }
}

// The part of an Input that was read last. Use each Window with just one Input.
pub type Window { buffer: List<u8> = [], start: Size = 0, filled: Size = 0 }

pub fn Window.new() -> Window { Window {} }

pub fn Window.has(self, position: Size) -> Bool { @start <= position < @start + @filled }

// Whether the window has the bytes that `contents` has at its position.
pub spec fn Window.shows(self, input: Input, contents: [u8]) -> Bool {
  @filled <= @buffer.size
    and every i in 0..@filled { @buffer[i] == input.byte_at(contents, @start + i) }
}

// The same, of a window that ends with this part of the file.
pub spec fn Window.shows_part(self, input: Input, contents: [u8], start: Int, end: Int) -> Bool {
  @shows(input, contents) and @start <= start and @start + @filled == end and end <= input.size
}

// Moves the window to `position`, and reads `wanted` bytes, or as many as there are.
pub fn Window.load(edit self, input: Input, position: Size, wanted: Int) {
  require wanted > 0
  claim every contents: List<u8> {
    if succeeds and input.holds(contents) { @shows(input, contents) }
  }

  // Only a row whose quote was closed at first, and no longer is, leads past the last terminator.
  if position > input.size { fail input.changed_error() }
  count = min(wanted, input.size + 1 - position)
  in_file = min(wanted, input.size - position)
  @filled = 0
  @buffer.grow_to(count, 0)
  if input.file.read_at(position, edit @buffer[..in_file]) < in_file { fail input.changed_error() }
  if in_file < count { @buffer[in_file] = input.terminator() }
  (@start, @filled) = (position, count)
}

// Like `load`, but reads nothing if the window has the byte at `position` already.
pub inline fn Window.reach(edit self, input: Input, position: Size, wanted: Int) {
  if not @has(position) { @load(input, position, wanted) }
}

pub fn Window.bytes_from(self, position: Size) -> [u8] {
  require @has(position)

  @buffer[position - @start..@filled]
}

// Like `load`, and makes sure that `padded` has at least `padding` bytes after those that are read.
// It returns how many it has read.
pub fn Window.load_padded(
  edit self,
  input: Input,
  position: Size,
  wanted: Int,
  padding: Size,
) -> Size {
  claim if succeeds { result <= @padded().size }
  claim every contents: List<u8> {
    if succeeds and input.holds(contents) {
      input.has_bytes_at(contents, position, @padded()[..result])
    }
  }

  @buffer.grow_to(min(wanted, input.size + 1 - position) + padding, 0)
  @load(input, position, wanted)
  @filled
}

// The bytes that were read, and then padding, so that vector code can read past their end.
pub fn Window.padded(self) -> [u8] { @buffer }

// Passes the record at `start` to `visit` a part at a time, without its terminator.
pub fn Window.each_record_part(edit self, input: Input, start: Size, visit: fn([u8])) {
  var done: Size = 0, quoting = Quoting.may_open
  loop {
    @reach(input, start + done, input.read_size_after(done))
    bytes = @bytes_from(start + done)
    end = input.format.find_end(edit quoting, bytes) else bytes.size
    visit(bytes[..end])
    if end < bytes.size { return }
    done += end
  }
}

// Returns the size of the record at `start`, with its terminator.
pub fn Window.record_size(edit self, input: Input, start: Size) -> Size {
  claim every contents: List<u8> {
    if succeeds and input.holds(contents) and (old self).shows(input, contents) {
      @shows(input, contents)
        and if input.quoting_at(contents, start) == :may_open {
          input.is_boundary(contents, start + result)
            and every inside in start + 1..start + result {
              not input.is_boundary(contents, inside)
            }
        }
    }
  }

  var done: Size = 0, quoting = Quoting.may_open
  loop {
    invariant every contents: List<u8> {
      if input.holds(contents) and (old self).shows(input, contents) {
        @shows(input, contents)
          and if input.quoting_at(contents, start) == :may_open {
            quoting == input.quoting_at(contents, start + done)
              and every inside in start + 1..=start + done {
                not input.is_boundary(contents, inside)
              }
          }
      }
    }

    @reach(input, start + done, input.read_size_after(done))
    bytes = @bytes_from(start + done)
    proof read_has_same_ends(input, start + done, quoting, bytes)
    if input.format.find_end(edit quoting, bytes) is some(end) { return done + end + 1 }
    done += bytes.size
  }
}

// A record's length isn't known until it ends, so its reads start small, and then double.
pub fn Input.read_size_after(self, done: Size) -> ChunkSize {
  min(max(done, small_read), @chunk_size)
}

// A record, and the earlier one that it may repeat. Compared with itself, it would be dropped.
pub data Suspect { position: Size, original: Size } where original < position

// Fails unless a record starts at `position`. Positions come back from the temporary file, and one
// that's inside a record could lose a first copy. This reads on from the byte before, so the window
// is ready for the record itself.
pub fn Window.check_record_start(edit self, input: Input, position: Size) {
  claim every contents: List<u8> {
    if succeeds and input.holds(contents) and (old self).shows(input, contents) {
      @shows(input, contents) and input.is_boundary(contents, position)
    }
  }

  if position == 0 { return }
  quoting = @read_quoting(input, position - 1)
  @reach(input, position - 1, input.read_size_after(0))
  if not input.format.is_end(quoting, @bytes_from(position - 1)[0]) { fail input.changed_error() }
}

// Compares single records, however long they are.
pub type Comparer { earlier: Window = Window(), later: Window = Window() }

pub fn Comparer.new() -> Comparer { Comparer {} }

pub spec fn Comparer.shows(self, input: Input, contents: [u8]) -> Bool {
  @earlier.shows(input, contents) and @later.shows(input, contents)
}

// Returns a suspect's size, with its terminator, if it's identical to its original. It fails unless
// both are whole records.
pub fn Comparer.size_if_repeat(edit self, input: Input, suspect: Suspect) -> Size? {
  claim every contents: List<u8> {
    if succeeds and input.holds(contents) and (old self).shows(input, contents) {
      @shows(input, contents)
        and input.is_boundary(contents, suspect.original)
        and input.is_boundary(contents, suspect.position)
        and match result {
          some(size) => input.are_identical(contents, suspect.original, suspect.position, size)
            and input.are_whole_records(contents, suspect.position, size)
            and input.has_no_first_copy(contents, suspect.position, size)
          none => every size: Int {
            not input.are_identical(contents, suspect.original, suspect.position, size)
          }
        }
    }
  }

  @earlier.check_record_start(input, suspect.original)
  @later.check_record_start(input, suspect.position)
  proof records_start_afresh(input, suspect.original)
  proof records_start_afresh(input, suspect.position)
  input.size_if_identical(suspect.original, edit @earlier, suspect.position, edit @later)
}

// Compares the records at `earlier` and `later`, each through its own window. If their bytes are
// identical, it returns the size of one, with its terminator.
fn Input.size_if_identical(
  self,
  earlier: Size,
  edit earlier_window: Window,
  later: Size,
  edit later_window: Window,
) -> Size? {
  claim never uses files except [files.read]
  claim every contents: List<u8> {
    if succeeds
        and @holds(contents)
        and @quoting_at(contents, earlier) == :may_open
        and @quoting_at(contents, later) == :may_open
        and (old earlier_window).shows(self, contents)
        and (old later_window).shows(self, contents) {
      earlier_window.shows(self, contents) and later_window.shows(self, contents) and match result {
        some(size) => @are_identical(contents, earlier, later, size)
        none => every size: Int { not @are_identical(contents, earlier, later, size) }
      }
    }
  }

  var done: Size = 0, quoting = Quoting.may_open
  loop {
    invariant every contents: List<u8> {
      if @holds(contents)
          and @quoting_at(contents, earlier) == :may_open
          and @quoting_at(contents, later) == :may_open
          and (old earlier_window).shows(self, contents)
          and (old later_window).shows(self, contents) {
        earlier_window.shows(self, contents)
          and later_window.shows(self, contents)
          and @agree_for(contents, earlier, later, done)
          and quoting == @quoting_at(contents, earlier + done)
          and quoting == @quoting_at(contents, later + done)
      }
    }

    earlier_window.reach(self, earlier + done, @read_size_after(done))
    later_window.reach(self, later + done, @read_size_after(done))
    expected = earlier_window.bytes_from(earlier + done)
    actual = later_window.bytes_from(later + done).first_items(expected.size)
    spec first = quoting
    proof read_has_same_ends(self, later + done, first, actual)
    if @format.find_end(edit quoting, actual) is some(end) {
      proof read_has_same_ends(self, later + done, first, actual[..end + 1])
      proof read_has_same_ends(self, earlier + done, first, actual[..end + 1])
      return if actual[..end + 1] == expected[..end + 1] { done + end + 1 } else { none }
    }

    if actual != expected[..actual.size] { return none }
    proof read_has_same_ends(self, earlier + done, first, actual)
    done += actual.size
  }
}
