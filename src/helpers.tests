import io
import queue
import ./extents { Extent }
import ./hashing { HashKey, hash_block, initial_state }
import ./input { CheckpointBits, ChunkSize, Input, Window }
import ./output { Message }
import ./pieces { Piece, Span, Workspace }
import ./plain { plain_csv }
import ./runs { Entry, Run }
import ./spill { Spill }

// With so few letters, generated text has many repeated and empty lines.
pub table Letter | byte: u8 {
  a              | 'a'
  b              | 'b'
  newline        | '\n'
}

pub fn spell(letters: [Letter]) -> List<u8> { letters.map(letter => letter.byte) }

// The same for CSV, where any mix of these has quotes of every kind.
pub table CsvLetter | byte: u8 {
  a                 | 'a'
  comma             | ','
  quote             | '"'
  newline           | '\n'
}

pub fn spell_csv(letters: [CsvLetter]) -> List<u8> { letters.map(letter => letter.byte) }

// Adds a quote at the end, if one is missing.
pub fn closed(contents: [u8]) -> List<u8> {
  concat([contents, if plain_csv(contents).unclosed_line is none { "" } else { "\"" }])
}

pub fn input_of(contents: [u8], chunk_size: ChunkSize) -> Input {
  io.save("in", contents, durable: false)
  Input.open("in", '\n', chunk_size)
}

pub fn rows_of(contents: [u8], chunk_size: ChunkSize, bits: CheckpointBits = 2) -> Input {
  input_of(contents, chunk_size).into_rows(',', bits, 3)
}

pub fn hash_of(record: [u8], seed: u64) -> u64 {
  HashKey(seed).finish(initial_state, concat([record, [u8(0); hash_block]]), record.size)
}

// With this, a test needs no writer, and can look at the output afterward.
pub fn roomy_outbox() -> queue.Queue<Message> { queue.Queue<Message>.new(1 << 20) }

// Takes all that has been sent to the output.
pub fn sent_bytes() -> List<u8> {
  var bytes = List<u8>()
  for message in queue.drain<Message>(request => output.Outbox.handle(request)) {
    if message is :block(block) { bytes.extend(block) }
  }

  bytes
}

pub fn suspect_of(position: Size, original: Size) -> Entry {
  Entry.with_distance(position, position - original)
}

pub fn extents_of(pairs: [(Size, Size)]) -> List<Extent> {
  pairs.map(((start, size)) => Extent { start, size })
}

pub fn piece_of(input: Input, start: Size, end: Size, suspects: [Entry]) -> Piece {
  var space = Workspace()
  Piece.read(input, Span { start, end, suspects }, Window(), edit space)
}

pub fn run_of(spill: Spill, entries: [Entry]) -> Run {
  var run = Run()
  for entry in entries { run.push(spill, entry) }
  run
}

pub fn entries_of(spill: Spill, take run: Run) -> List<Entry> {
  var reader = run.into_reader(), entries = List<Entry>()
  while reader.next(spill) is some(entry) { entries.push(entry) }
  entries
}
