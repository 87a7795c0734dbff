// The command line: keepfirst [OPTIONS] FILE
import cli
import cores
import io
import settings
import sockets
import ./copying { Selection }
import ./formats { Delimiter }
import ./guard
import ./input { Input, UnclosedQuote }
import ./output { Outbox }
import ./passes { Summary }
import ./plan { Budget, Plan, checkpoint_bits, chunk_size, memory_per_core }

// All of the output comes from the function whose claims say what it is.
claim never uses output.send except [passes.keep_first]

// What a shell reports of a program that SIGPIPE has ended.
const closed_pipe_code: u8 = 141

// Prints each record of FILE once, where it first appears. A record is a line, unless you say
// otherwise.
data Options {
  file: cli.File,  // a regular file, since it's read more than once
  out: cli.File?,  // save the result there, all or nothing. It may be FILE, without --dropped
  dropped: Bool,  // list the records that would be dropped, in place of the result
  zero_terminated: Bool,  // records end with NUL, and not with a newline
  csv: Bool,  // records are CSV rows, whose quoted fields may have line breaks
  // what separates CSV fields, in place of a comma: a character, or tab
  delimiter: DelimiterOption?,
  memory: Memory = Memory { bytes: 256 << 20 },  // about how much memory to use
  temp_dir: cli.File?,                           // where to spill, in place of $TMPDIR or /tmp
  stats: Bool,                                   // print counts to standard error
}
  where not (csv and zero_terminated), "--csv can't be used with -z",
    csv or delimiter is none, "--delimiter needs --csv"

Options is cli.Cli {
  file as "FILE",
  out as "-o --out OUT",
  zero_terminated as "-z --zero-terminated",
  delimiter as "-d --delimiter CHAR",
  memory as "-m --memory SIZE",
  temp_dir as "-T --temp-dir DIR"
}

data Memory { bytes: Budget }

Memory is Shown {
  fn text(self) -> Text {
    if @bytes % (1 << 20) == 0 { "{@bytes >> 20}M" } else { "{@bytes}" }
  }
}

Memory is FromText {
  misfit = "must be a size of at least 16M, such as 64M or 2G"

  fn read(text: Str) -> Memory? {
    Memory { bytes: try Budget.of(try settings.SizeBase.binary.parse_size(text)) }
  }
}

data DelimiterOption { byte: Delimiter }

DelimiterOption is Shown {
  fn text(self) -> Text {
    if @byte == '\t' { "tab" } else { "{Char(@byte)}" }
  }
}

DelimiterOption is FromText {
  misfit = "must be tab, or one ASCII character other than a quote, a CR or a newline"

  fn read(text: Str) -> DelimiterOption? {
    if text == "tab" { return DelimiterOption { byte: '\t' } }
    [byte] = text.bytes else return none
    DelimiterOption { byte: try Delimiter.of(byte) }
  }
}

data IsUtf16 {}

fn open_input(options: Options) -> Input {
  claim if succeeds { result.format is :lines(_) }

  terminator: u8 = if options.zero_terminated { 0 } else { '\n' }
  input = Input.open(options.file.path(), terminator, chunk_size)
  if not options.zero_terminated and input.has_utf16_mark() { fail IsUtf16 {} }
  input
}

fn run(options: Options) -> Summary {
  // The passes' claims are for an input whose checkpoints are right, and whose quotes are closed.
  claim before passes.keep_first(input, _, _, _, _) {
    every contents: List<u8> {
      if input.reads_as(contents) { input.holds(contents) }
    }
  }

  // In UTF-16 a newline's byte can be half of a character, so part of a line would pass for a
  // record.
  claim before passes.keep_first(input, _, _, _, _) {
    every contents: List<u8> {
      if input.reads_as(contents) and contents is [0xff, 0xfe, ..] | [0xfe, 0xff, ..] {
        options.zero_terminated
      }
    }
  }

  // The list is given just when it's asked for, and is never saved as a run in place would be.
  claim before passes.keep_first(_, selected, _, _, _) { (selected == :drops) == options.dropped }
  claim before output.write(to, _, _) { not (options.dropped and to is :in_place(_, _)) }

  cores.at_most(options.memory.bytes / memory_per_core)
  selection: Selection = if options.dropped { :drops } else { :survivors }
  (file, destination) = guard.open(options.out?.path(), selection, () => open_input(options))
  plan = Plan.within_memory(options.memory.bytes, cores.count(), file.size)
  input = if options.csv {
    bits = checkpoint_bits(options.memory.bytes, file.size)
    file.into_rows(options.delimiter?.byte else ',', bits, plan.segment_count)
  } else {
    file
  }

  temp_folder = options.temp_dir?.path() else io.temp_folder()

  // With a known seed, a file could be crafted to crowd one part of a hash table.
  seed = Random.bytes(8).load_le64(0)
  with Outbox = output.new_outbox() {
    output.write(
      destination,
      plan.sync_every,
      () => passes.keep_first(input, selection, temp_folder, plan, seed),
    )
  }
}

fn print_stats(summary: Summary) {
  io.print_error("records: {summary.records}")
  io.print_error("dropped: {summary.dropped}")
  io.print_error("collisions: {summary.collisions}")
  io.print_error("temporary bytes: {summary.temporary_bytes}")
}

fn run_and_report(options: Options) -> u8 {
  if guard.is_standard_error(options.file.path()) { return 1 }

  summary = run(options) catch failure {
    return match failure {
      guard.Refusal(refusal) => io.report(1, "keepfirst: {refusal.message}")
      IsUtf16(_) =>
        io.report(1, "keepfirst: the input is UTF-16. Convert it to UTF-8 first, as iconv does")
      UnclosedQuote(e) => io.report(1, "keepfirst: unclosed quote on line {e.line}")

      // Neither Ctrl-C nor `| head` needs a message.
      io.Error(e) if e.reason is :canceled => 1
      io.Error(e) if e.reason is :closed and options.out is none => closed_pipe_code
      io.Error(e) => io.report(1, "keepfirst: {e}")
    }
  }

  if options.stats { print_stats(summary) }
  0
}

fn main() -> u8 {
  options = cli.read<Options>("keepfirst") catch e { return cli.report(e) }

  // A signal cancels the work first, so that a half-saved output, which may be huge, is removed.
  (exit_code, received) =
    sockets.until_signal([:int, :term, :hup], 30s, () => run_and_report(options))
  if received is some(signal) { Signals.exit_with_signal(signal) }
  exit_code
}
