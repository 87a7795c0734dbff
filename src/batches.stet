// Decides which pieces to check together.
//
// If a piece's originals are close together, it's checked by itself, while it's in the cache. If
// they're scattered, as in shuffled exports, it would need a read for each. So it's held in memory
// with the pieces after it, and one sweep over their originals serves them all.
//
// That goes by the regions that the originals are in, and not by where most of them are. However
// many share a read, as those of blank lines do, they don't make the rest any cheaper.
import ./costs { cheap_gap }
import ./input { Input }
import ./layout { Layout, RegionBits }
import ./pieces { Span, Spans }
import ./spill { Spill }

const sample_size = 1024
const tally_count = 64

// The next five are rough estimates, which affect only speed and memory.

// A piece that's checked by itself can afford to read this many whole regions.
const cheap_regions = 16

// It can also afford a read for each suspect, if those cost no more than this many reads of the
// piece. A piece that repeats in order costs that much: one read for itself, one for its originals.
const cheap_piece_reads = 2

// It takes this many originals to share a read, so if regions average fewer, some have only one.
const least_to_share = 2

// Regions share the tallies, so a count of them levels off. Regions that are picked at random fill
// three quarters of the tallies only once there are more regions than tallies.
const crowded_tallies = tally_count * 3 / 4

// A batch goes on while one in this many of a span's regions is in its range. That's low because
// ending too soon costs another sweep, but above none so that a few strays can't prolong it.
const near_one_in = 8

// A held suspect can have a stretch and an extent, and has another stretch while it's compared.
const memory_per_suspect = 40

pub data Job { span: Span, is_held: Bool }

// Deals out the spans, and pauses at the end of each batch.
pub type Schedule { spans: Spans, layout: Layout, upcoming: Span? = none, batch: Batch? = none }

// The originals of a batch's first span are roughly between `low` and `high`.
data Batch { low: Size, high: Size, memory: Int }

pub fn Schedule.new(take spans: Spans, layout: Layout) -> Schedule { Schedule { spans, layout } }

// Returns none after a batch's last span, and after the input's.
pub fn Schedule.next(edit self, input: Input, spill: Spill) -> Job? {
  span = try (@upcoming.take() else @spans.next(input, spill, @layout.piece_bits))
  tallies = tally_originals(span, @layout.region_bits)
  memory = span.end - span.start + memory_per_suspect * span.suspects.size
  if edit @batch is some(batch) {
    batch.memory += memory
    if batch.memory <= @layout.batch_memory and batch.is_near(tallies) {
      return Job { span, is_held: true }
    }

    (@upcoming, @batch) = (span, none)
    return none
  }

  if memory > @layout.batch_memory or not is_scattered(span, tallies, @layout.region_bits) {
    return Job { span, is_held: false }
  }

  originals = tallies.map(tally => tally.original).sorted()
  @batch = Batch { low: originals[0], high: originals[originals.size - 1], memory }
  Job { span, is_held: true }
}

// Once nearly all the originals have moved on, as at the next export, there's no sweep to share.
fn Batch.is_near(self, tallies: [Tally]) -> Bool {
  near_one_in * tallies.count(tally => @low <= tally.original <= @high) >= tallies.size
}

// About how many of a span's originals are in one region, and where one of them is. Regions share
// the tallies in turn, which only matters once there are plenty.
data Tally { count: Size = 0, original: Size = 0 }

// Leaves out the originals that are just behind their suspects, since those move along with the
// span and take hardly any reads.
fn tally_originals(span: Span, region_bits: RegionBits) -> List<Tally> {
  var tallies = [Tally {}; tally_count]
  step = span.suspects.size / sample_size + 1
  for index in 0..span.suspects.size by step {
    suspect = span.suspects[index]
    if suspect.distance() < 1 << region_bits { continue }
    original = suspect.position - suspect.distance()
    edit tally = tallies[(original >> region_bits) % tally_count]
    tally = Tally { count: tally.count + step, original }
  }

  tallies.filter(tally => tally.count > 0)
}

fn is_scattered(span: Span, tallies: [Tally], region_bits: RegionBits) -> Bool {
  // A span that has few suspects can afford a read for each.
  count = tallies.sum(tally => tally.count)
  if count * cheap_gap <= cheap_piece_reads * (span.end - span.start) { return false }

  // Either many originals have a region to themselves, or many regions would be read whole.
  region_size = 1 << region_bits
  tallies.size > min(count / least_to_share, crowded_tallies)
    or tallies.sum(tally => min(tally.count * cheap_gap, region_size)) > cheap_regions * region_size
}
