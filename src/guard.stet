// The rule against writing into the input: a run changes it only if --out names it, and never with
// --dropped. Files are compared by what they are, and not by their names, so no link gets past it.
import io
import ./copying { Selection }
import ./input { Input }
import ./output { Destination }

pub table Refusal           | message: LogLine {
  result_printed_into_input | "standard output is the input. To replace the input, use --out"
  list_written_into_input   | "the output is the input. With --dropped, it has to be another file"
}

// Ask this before anything is reported. If it's true, the run has to end without a word, since any
// message would change the input. If either file can't be looked up, the run goes on, and says
// what's wrong with the input.
pub fn is_standard_error(input_path: Path) -> Bool {
  stat = io.stat(input_path) catch _ { none }
  stat?.kind == :file and are_same_file(stat, io.stat("/dev/stderr") catch _ { none })
}

// Returns the input and where to write, or fails with a Refusal. It calls `open_input` itself,
// since the files have to be looked at in this order. A failure of that comes before any refusal.
pub fn open<E>(
  out: Path?,
  selection: Selection,
  open_input: fn() -> Input fails E,
) -> (Input, Destination) {
  // OUT is looked at first, or a file that then took the input's name would pass for another one.
  old_output = if out is some(path) { io.stat(path) } else { none }
  input = open_input()

  // The system can hand a program a stream that it may write to, but not look up. The limits in
  // package.stet mustn't deny this, or the input would pass for another file.
  stdout = io.stat("/dev/stdout") catch io.Error { reason: :denied, .. } { none }
  destination = choose_destination(out, old_output, stdout, input.opened_as)
  check_destination(destination, selection, stdout, input.opened_as)
  (input, destination)
}

// An OUT such as /dev/stdout that leads to the input counts as in place. Its save then fails, since
// a stream can't be replaced.
fn choose_destination(
  out: Path?,
  old_output: io.Stat?,
  stdout: io.Stat?,
  source: io.Stat,
) -> Destination {
  match out {
    none => :standard_output
    some(path) if are_same_file(old_output, source) => :in_place(path, source)
    some(_) if are_same_file(old_output, stdout) and stdout?.kind != :file => :standard_output
    some(path) => :named(path)
  }
}

fn check_destination(
  destination: Destination,
  selection: Selection,
  stdout: io.Stat?,
  source: io.Stat,
) {
  match (selection, destination) {
    (:survivors, :standard_output) if are_same_file(stdout, source) =>
      fail Refusal.result_printed_into_input
    (:drops, :standard_output) if are_same_file(stdout, source) =>
      fail Refusal.list_written_into_input

    // A list that replaced the input would lose every record that has no repeat.
    (:drops, :in_place(_, _)) => fail Refusal.list_written_into_input

    // OUT is looked at again, in case a new file took both its name and the input's just before the
    // input was opened.
    (:drops, :named(path)) if are_same_file(io.stat(path), source) =>
      fail Refusal.list_written_into_input
    else => {}
  }
}

fn are_same_file(first: io.Stat?, second: io.Stat?) -> Bool {
  first is some(a) and second is some(b) and a.is_same_file(b)
}
