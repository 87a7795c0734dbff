import io
import queue
import ./extents { Extent }
import ./hashing { HashKey, hash_block, initial_state }
import ./input { CheckpointBits, ChunkSize, Input, Window }
import ./output { Message }
import ./pieces { Piece, Span, Workspace }
import ./runs { Entry, Run }
import ./spill { Spill }

// With so few letters, generated text has many repeated and empty lines.
pub table Letter | byte: u8 {
  a              | 'a'
  b              | 'b'
  newline        | '\n'
}

pub fn spell(letters: [Letter]) -> List<u8> { letters.map(letter => letter.byte) }

// The same for CSV, where any mix of these has quotes of every kind.
pub table CsvLetter | byte: u8 {
  a                 | 'a'
  comma             | ','
  quote             | '"'
  newline           | '\n'
}

pub fn spell_csv(letters: [CsvLetter]) -> List<u8> { letters.map(letter => letter.byte) }

pub fn input_of(contents: [u8], chunk_size: ChunkSize) -> Input {
  io.save("in", contents, durable: false)
  Input.open("in", '\n', chunk_size)
}

pub fn rows_of(contents: [u8], chunk_size: ChunkSize, bits: CheckpointBits = 2) -> Input {
  input_of(contents, chunk_size).into_rows(',', bits, 3)
}

pub fn hash_of(record: [u8], seed: u64) -> u64 {
  HashKey(seed).finish(initial_state, concat([record, [u8(0); hash_block]]), record.size)
}

// With this, a test needs no writer, and can look at the output afterward.
pub fn roomy_outbox() -> queue.Queue<Message> { queue.Queue<Message>.new(1 << 20) }

// Takes all that has been sent to the output.
pub fn sent_bytes() -> List<u8> {
  var bytes = List<u8>()
  for message in queue.drain<Message>(request => output.Outbox.handle(request)) {
    if message is :block(block) { bytes.extend(block) }
  }

  bytes
}

pub fn suspect_of(position: Size, original: Size) -> Entry {
  Entry.with_distance(position, position - original)
}

pub fn extents_of(pairs: [(Size, Size)]) -> List<Extent> {
  pairs.map(((start, size)) => Extent { start, size })
}

pub fn piece_of(input: Input, start: Size, end: Size, suspects: [Entry]) -> Piece {
  var space = Workspace()
  Piece.read(input, Span { start, end, suspects }, Window(), edit space)
}

pub fn run_of(spill: Spill, entries: [Entry]) -> Run {
  var run = Run()
  for entry in entries { run.push(spill, entry) }
  run
}

pub fn entries_of(spill: Spill, take run: Run) -> List<Entry> {
  var reader = run.into_reader(), entries = List<Entry>()
  while reader.next(spill) is some(entry) { entries.push(entry) }
  entries
}

// The spec, in the slow and obvious way. It calls nothing of the program's.
pub fn plain_keep_first(contents: [u8], terminator: u8 = '\n') -> List<u8> {
  var seen = Set<List<u8>>(), output = List<u8>()
  for line in contents.split_inclusive(terminator) {
    (record, _) = line.cut(terminator)
    if not seen.has(record) { output.extend(line) }
    seen.add(record)
  }

  output
}

// The rows have their newlines. If a quote is never closed, the last row is all that's left.
pub data PlainCsv { rows: List<List<u8>> = [], unclosed_line: Int? = none }

// The rules for rows, a field at a time. This too calls nothing of the program's.
pub fn plain_csv(contents: [u8], delimiter: u8 = ',') -> PlainCsv {
  var csv = PlainCsv {}, row_start = 0, at = 0
  while at < contents.size {
    if contents[at] == '"' {
      at = plain_closing_quote(contents, at) else {
        csv.unclosed_line = 1 + contents[..at].count(byte => byte == '\n')
        break
      }
    }

    while at < contents.size and contents[at] != delimiter and contents[at] != '\n' { at += 1 }
    if contents.get(at) == '\n' {
      csv.rows.push(contents[row_start..=at])
      row_start = at + 1
    }

    at += 1
  }

  if row_start < contents.size { csv.rows.push(contents[row_start..]) }
  csv
}

fn plain_closing_quote(contents: [u8], opening: Int) -> Int? {
  var at = opening + 1
  while at < contents.size {
    if contents[at..].starts_with(`""`) {
      at += 2
    } else if contents[at] == '"' {
      return at
    } else {
      at += 1
    }
  }

  none
}

// Adds a quote at the end, if one is missing.
pub fn closed(contents: [u8]) -> List<u8> {
  concat([contents, if plain_csv(contents).unclosed_line is none { "" } else { "\"" }])
}

pub fn plain_keep_first_rows(contents: [u8], delimiter: u8 = ',') -> List<u8> {
  var seen = Set<List<u8>>(), output = List<u8>()
  for row in plain_csv(contents, delimiter).rows {
    record = row.strip_suffix("\n") else row[..]
    if not seen.has(record) { output.extend(row) }
    seen.add(record)
  }

  output
}

// What --dropped lists: every copy but the first. The records are given with their terminators.
pub fn plain_repeats(records: [List<u8>], terminator: u8 = '\n') -> List<u8> {
  var copies = Map<List<u8>, Int>(), list = List<u8>()
  for whole in records {
    record = whole.strip_suffix([terminator]) else whole[..]
    copies.increment(record)
    if copies[record] > 1 { list.extend(whole) }
  }

  list
}

pub fn plain_lines(contents: [u8], terminator: u8 = '\n') -> List<List<u8>> {
  contents.split_inclusive(terminator).map(line => copy line)
}
