import io
import system { FakeDisk }
import ./helpers { input_of, roomy_outbox, run_of, sent_bytes }
import ./output { Outbox }
import ./runs { Entry }
import ./spill { BlockPool, Blocks }

with Outbox = roomy_outbox(), Blocks = BlockPool(), Fs, Disk, FileInfo, FileControl = FakeDisk.new()

// Each drop is a position and a size, and gets a run of its own.
fn without(input: Input, drops: [(Size, Size)]) -> Text {
  spill = Spill.create(".", 24)
  sources = drops.map(((position, value)) => run_of(spill, [Entry { position, value }]))
  write(input, spill, sources, 3)
  sent_bytes().into_text_lossy()
}

test "everything but the drops is copied, in order" {
  input = input_of("a\nbb\nccc\nd", each(1..12))
  expect without(input, []) == "a\nbb\nccc\nd"
  expect without(input, [(2, 3)]) == "a\nccc\nd"
  expect without(input, [(5, 4), (2, 3)]) == "a\nd"
  expect without(input, [(9, 2), (2, 3)]) == "a\nccc\n"
}

test "drops that overlap mean that the file changed" {
  expect without(input_of("a\nbb\nccc\n", 4), [(2, 4), (5, 4)]) fails io.Error {
    reason: :changed,
    ..,
  }
}
