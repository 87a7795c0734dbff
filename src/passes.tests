import io
import random
import system { FakeDisk }
import ./fingerprints { FingerprintBits }
import ./helpers {
  CsvLetter, Letter, closed, input_of, roomy_outbox, rows_of, run_of, sent_bytes, spell, spell_csv,
  suspect_of,
}
import ./input { CheckpointBits, ChunkSize }
import ./output { Outbox }
import ./plain { plain_csv, plain_keep_first, plain_lines, plain_repeats }
import ./runs { Entry }

with Outbox = roomy_outbox(), Fs, Disk, FileInfo, FileControl = FakeDisk.new()

// What kind of records a test's file has, and in what sizes it's read.
type Reading = lines(ChunkSize) | rows(ChunkSize, CheckpointBits)

fn Reading.plain_records(self, contents: [u8]) -> List<List<u8>> {
  match self {
    :lines(_) => plain_lines(contents)
    :rows(_, _) => plain_csv(contents).rows
  }
}

// So small that a few records cross chunks, fill blocks, overflow tables and cross pieces.
fn tiny_plan(fingerprint_bits: FingerprintBits) -> Plan {
  Plan {
    fingerprint_bits,
    partition_bits: 1,
    segment_count: 3,
    block_size: 24,
    table_slots: 3,
    layout: Layout { piece_bits: 3, region_bits: 2, batch_memory: 300 },
    output_block_size: 4,
    sync_every: 8,
  }
}

fn random_plan(edit rng: random.Rng) -> Plan {
  Plan {
    fingerprint_bits: [3, 6, 48][rng.below(3)],
    partition_bits: rng.below(4),
    segment_count: 1 + rng.below(6),
    block_size: 24 + rng.below(50),
    table_slots: 2 + rng.below(20),
    layout: Layout {
      piece_bits: 3 + rng.below(10),
      region_bits: rng.below(12),
      batch_memory: rng.below(10_000),
    },
    output_block_size: 1 + rng.below(2000),
    sync_every: 0,
  }
}

fn shuffled_repeats(edit rng: random.Rng) -> Text {
  records = List.filled_by(30, i => "x".repeat(rng.below(2 << (i % 10))) + "{i % 3}")
  List.filled_by(80, _ => records[rng.below(30)][..]).join("\n")
}

// What can follow each row of an export, and repeats something close by.
type Filler = blank | dashes | same_row | earlier_row | common_word

type Fillers = List<Filler> where it.size <= 4

// Three exports of the same rows, of which `shuffled` in each four are in a new order each time.
fn filled_exports(fillers: [Filler], shuffled: Int, seed: u32) -> Text {
  var rng = random.new(seed), contents = ""
  for _ in 0..3 {
    var order = List.filled_by(1024, i => i).filter(i => i % 4 < shuffled)
    rng.shuffle(edit order)
    rows = List.filled_by(1024, i => {
      (if i % 4 < shuffled { order[i / 4 * shuffled + i % 4] } else { i }).zero_pad(15)
    })

    for index, row in rows {
      contents.add("{row}\n")
      for filler in fillers {
        contents.add(match filler {
          :blank => "\n"
          :dashes => "--\n"
          :same_row => "{row}\n"
          :earlier_row => "{rows[max(index - 20, 0)]}\n"
          :common_word => "w{rng.below(30)}\n"
        })
      }
    }
  }

  contents
}

fn run_passes(
  contents: [u8],
  plan: Plan,
  reading: Reading = :lines(5),
  seed: u64 = 0,
  selection: Selection = :survivors,
) -> (List<u8>, Summary) {
  input = match reading {
    :lines(chunk_size) => input_of(contents, chunk_size)
    :rows(chunk_size, bits) => rows_of(contents, chunk_size, bits)
  }

  summary = keep_first_of(input, contents, plan, seed, selection)
  (sent_bytes(), summary)
}

fn keep_first_of(
  input: Input,
  contents: [u8],
  plan: Plan,
  seed: u64,
  selection: Selection,
) -> Summary {
  // The proofs have this as their condition, and would say nothing if real runs didn't meet it.
  // Tests report a part that no run reaches, which is about kinds of read that aren't used here.
  tested claim if succeeds { input.holds(contents) }

  keep_first(input, selection, ".", plan, seed)
}

// Returns what the last passes make of these suspects, or none if they refuse them.
fn copy_with(input: Input, made_up: [Entry], layout: Layout) -> List<u8>? {
  with Blocks = BlockPool(), Spares = SparePool {} {
    spill = Spill.create(".", 4096)
    plan = Plan { ..tiny_plan(0), layout }
    copier = check_and_copy(
      input,
      :survivors,
      spill,
      [run_of(spill, made_up)],
      plan,
    ) catch io.Error { reason: :changed, .. } {
      return none
    }

    _ = copier.finish(input)
    sent_bytes()
  }
}

fn expect_first_copies(contents: [u8], plan: Plan, reading: Reading, seed: u64) {
  records = reading.plain_records(contents)
  (output, summary) = run_passes(contents, plan, reading, seed)
  expect output == plain_keep_first(records)
  expect summary.records == records.size
  expect summary.records - summary.dropped == reading.plain_records(output).size

  // A second run removes nothing.
  expect run_passes(output, plan, reading, seed +% 99).0 == output
}

fn expect_repeats_listed(contents: [u8], plan: Plan, reading: Reading, seed: u64) {
  (list, listing) = run_passes(contents, plan, reading, seed, :drops)
  expect list == plain_repeats(reading.plain_records(contents))

  // The two runs have different seeds, as real ones do.
  (output, ordinary) = run_passes(contents, plan, reading, seed +% 99)
  expect list.size + output.size == contents.size
  expect (listing.records, listing.dropped) == (ordinary.records, ordinary.dropped)
}

// --- The result ---

test "it matches the plain version, however weak the fingerprints" (
  letters: List<Letter>,
  seed: u64,
) {
  expect_first_copies(spell(letters), tiny_plan(each(0, 2, 48)), :lines(5), seed)
}

test "rows match the plain version, however weak the fingerprints" (
  letters: List<CsvLetter>,
  seed: u64,
) {
  contents = closed(spell_csv(letters + letters))
  expect_first_copies(contents, tiny_plan(each(0, 2, 48)), :rows(5, 2), seed)
}

test "it matches the plain version on shuffled repeats, under any plan" (seed: u32) {
  var rng = random.new(seed)
  plan = random_plan(edit rng)
  contents = shuffled_repeats(edit rng)
  expect_first_copies(contents, plan, :lines(8 + rng.below(700)), seed)
}

test "shuffled rows that are also quoted in notes match the plain version, under any plan" (
  seed: u32,
) {
  var rng = random.new(seed)
  plan = random_plan(edit rng)
  lines = ["", "a", "a,b", "5\"\" disk", "x".repeat(40)[..]]
  notes = List.filled_by(20, i => List.filled_by(i, _ => lines[rng.below(5)]).join("\n"))
  rows = notes.flat_map(note => [note, "1,\"{note}\"", "\"{note}\"a\"b"])
  contents = List.filled_by(40, _ => rows[rng.below(rows.size)][..]).join("\n")
  expect_first_copies(contents, plan, :rows(8 + rng.below(700), 3 + rng.below(7)), seed)
}

// --- The list ---

test "the list matches the plain version, however weak the fingerprints" (
  letters: List<Letter>,
  seed: u64,
) {
  expect_repeats_listed(spell(letters), tiny_plan(each(0, 2, 48)), :lines(5), seed)
}

test "the list of rows matches the plain version, however weak the fingerprints" (
  letters: List<CsvLetter>,
  seed: u64,
) {
  contents = closed(spell_csv(letters + letters))
  expect_repeats_listed(contents, tiny_plan(each(0, 2, 48)), :rows(5, 2), seed)
}

test "the list of shuffled repeats matches the plain version, under any plan" (seed: u32) {
  var rng = random.new(seed)
  plan = random_plan(edit rng)
  contents = shuffled_repeats(edit rng)
  expect_repeats_listed(contents, plan, :lines(8 + rng.below(700)), seed)
}

// --- Collisions ---

test "records that collide with an earlier one still lose their own repeats" {
  (output, summary) = run_passes("a\nb\nc\nb\na\nc", tiny_plan(0))
  expect output == "a\nb\nc\n".bytes

  // Each differs from the one before it.
  expect summary.collisions == 5
}

test "every order of five records that all collide loses just its repeats" {
  set_time_limit(120s)
  contents = List.filled_by(5, _ => each("", "a", "ba")).join("\n")
  expect run_passes(contents, tiny_plan(0)).0 == plain_keep_first(plain_lines(contents))
}

// --- Wrong positions from the temporary file ---

test "a suspect with wrong positions is refused or kept, and only a true one is dropped" {
  set_time_limit(120s)
  contents = "ab\nb\nab\nb"
  position = each(1..contents.size)
  original = each(0..position)

  // The records run past their pieces or don't, and are checked alone or in a batch.
  layout = Layout { piece_bits: each(0, 2, 4), region_bits: 0, batch_memory: each(0, 1000) }
  copied = copy_with(input_of(contents, 5), [suspect_of(position, original)], layout)
  match (position, original) {
    (5, 0) => expect copied == "ab\nb\nb".bytes
    (8, 3) => expect copied == "ab\nb\nab\n".bytes
    (3 | 5 | 8, 0 | 3 | 5) => expect copied == contents.bytes
    else => expect copied is none
  }
}

test "a line in a quoted field passes for neither a suspect nor an original" {
  set_time_limit(120s)
  contents = "\"\nb\n\"\nb\nb\n\"\nb\n\""
  position = each(2, 4, 6, 8, 10, 12, 14)
  original = each(0..position)
  layout = Layout { piece_bits: each(0, 2, 4), region_bits: 0, batch_memory: each(0, 1000) }
  copied = copy_with(rows_of(contents, 5, each(0, 3)), [suspect_of(position, original)], layout)
  match (position, original) {
    (8, 6) => expect copied == "\"\nb\n\"\nb\n\"\nb\n\"".bytes
    (10, 0) => expect copied == "\"\nb\n\"\nb\nb\n".bytes
    (6 | 8 | 10, 0 | 6 | 8) => expect copied == contents.bytes
    else => expect copied is none
  }
}

// --- A disk that fails, and an input that changes ---

test "a full temporary disk is a failure" {
  input = input_of("a\nb\n".repeat(50), 5)
  Fs.free_bytes = 0
  expect keep_first(input, :survivors, ".", tiny_plan(48), 0) fails io.Error { reason: :full, .. }
}

test "when the disk fails, so does the run, or else its output is right" {
  contents = "a\nb\nc\nb\na\nd\nc\ne\na\ne\nf\nb"
  input = input_of(contents, 16)
  simulate(() => {
    _ = keep_first(input, :survivors, ".", tiny_plan(2), 0) catch _ { return }
    expect sent_bytes() == "a\nb\nc\nd\ne\nf\n".bytes
  })
}

test "a quote that comes or goes after the checkpoints were noted is a change" {
  contents = "a\n\"b\n\"\na\n\"b\n\"\n" + "c".repeat(each(1, 255))
  input = rows_of(contents, 5)
  Fs.time += 1_000_000_000
  io.open_to_write("in").write_at(each(0..15), each("\"", "x"))
  expect keep_first(input, :survivors, ".", tiny_plan(48), 0) fails io.Error {
    reason: :changed,
    ..,
  }
}

// --- Temporary space and reads ---

test "long records spill a few bytes each, and not their contents" {
  contents = List.filled_by(300, i => "{(i % 200).zero_pad(999)}\n").join("")

  // As in a real plan, 40 bits are left to spill once the partition has been chosen.
  plan = Plan {
    ..tiny_plan(41),
    block_size: 128,
    table_slots: each(20, 1000),
    layout: Layout { piece_bits: 13, region_bits: 17, batch_memory: 0 },
    output_block_size: 4096,
  }

  (output, summary) = run_passes(contents, plan, :lines(4096))
  expect output == contents.bytes[..200_000]
  expect 0 < summary.temporary_bytes <= 12 * 300
}

test "whatever repeats close by, shuffled exports take a few sweeps, and not a read for each row" (
  fillers: Fillers,
  seed: u32,
) {
  set_time_limit(120s)
  contents = filled_exports(fillers, each(2, 4), seed)
  layout = Layout { piece_bits: 11, region_bits: 8, batch_memory: 1 << 20 }
  plan = Plan {
    ..tiny_plan(41),
    block_size: 8192,
    table_slots: 4096,
    layout,
    output_block_size: 4096,
  }

  expect run_passes(contents, plan, :lines(4096)).0 == plain_keep_first(plain_lines(contents))

  // A sweep reads each region once. The passes, the far originals and the close ones get one each.
  expect Disk.read_at_yielding.calls.size <= 3 * (contents.size >> layout.region_bits)
}
