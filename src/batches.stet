// Decides which pieces to check together.
//
// If a piece's originals are close together, it's checked by itself, while it's in the cache. If
// they're scattered, as in shuffled exports, it would need a read for each. So it's held in memory
// with the pieces after it, and one sweep over their originals serves them all.
import ./input { Input }
import ./pieces { PieceBits, Span, Spans }
import ./spill { Spill }
import ./verify { RegionBits, cheap_gap }

const sample_size = 32

// A held suspect can have a stretch and an extent, and has another stretch while it's compared.
const memory_per_suspect = 40

// Offsets within a batch have 32 bits.
pub type BatchMemory = Size where it <= 1 << 31

pub data Layout { piece_bits: PieceBits, region_bits: RegionBits, batch_memory: BatchMemory }

pub data Job { span: Span, is_held: Bool }

// Deals out the spans, and pauses at the end of each batch.
pub type Schedule { spans: Spans, layout: Layout, upcoming: Span? = none, batch: Batch? = none }

// The originals of a batch's first span are roughly between `low` and `high`.
data Batch { low: Size, high: Size, memory: Int }

pub fn Schedule.new(take spans: Spans, layout: Layout) -> Schedule { Schedule { spans, layout } }

// Returns none after a batch's last span, and after the input's.
pub fn Schedule.next(edit self, input: Input, spill: Spill) -> Job? {
  span = try (@upcoming.take() else @spans.next(input, spill, @layout.piece_bits))
  originals = sample_originals(span)
  memory = span.end - span.start + memory_per_suspect * span.suspects.size
  if edit @batch is some(batch) {
    batch.memory += memory
    if batch.memory <= @layout.batch_memory and batch.is_near(originals) {
      return Job { span, is_held: true }
    }

    (@upcoming, @batch) = (span, none)
    return none
  }

  if memory > @layout.batch_memory or not is_scattered(span, originals, @layout.region_bits) {
    return Job { span, is_held: false }
  }

  @batch = Batch { low: originals[0], high: originals[originals.size - 1], memory }
  Job { span, is_held: true }
}

// Once the originals have moved on, as they do at the next export, there's no sweep to share.
fn Batch.is_near(self, originals: [Size]) -> Bool {
  originals.is_empty() or @low <= originals[originals.size / 2] <= @high
}

// Returns the positions of a few of the span's originals, in order.
fn sample_originals(span: Span) -> List<Size> {
  count = min(sample_size, span.suspects.size)
  List<Size>
    .filled_by(count, index => {
      suspect = span.suspects[index * span.suspects.size / count]
      suspect.position - suspect.value
    })
    .sorted()
}

// A span that has few suspects can afford a read for each.
fn is_scattered(span: Span, originals: [Size], region_bits: RegionBits) -> Bool {
  regions = originals.chunks_by(original => original >> region_bits).size
  2 * regions > originals.size and span.suspects.size * cheap_gap > 2 * (span.end - span.start)
}
