// Runs the passes in order: fingerprint, find suspects, and then check their bytes and copy.
import cores
import ./fingerprints { Scheme }
import ./input { Input, Window }
import ./pieces { Piece, Span, Spans, Workspace }
import ./plan { Plan }
import ./runs { Run }
import ./spill { BlockPool, Blocks, Spill }
import ./survivors { Copier }
import ./suspects { Partitions }
import ./verify { Checked }

pub data Summary {
  records: Int,
  dropped: Int,
  collisions: Int,  // the suspects that differed from their originals
  temporary_bytes: Int,
}

// Sends the first copy of each record to the output. If it fails, discard what it has sent.
pub fn keep_first(input: Input, temp_folder: Path, plan: Plan, seed: u64) -> Summary {
  with Blocks = BlockPool(), Spares = SparePool {} {
    spill = Spill.create(temp_folder, plan.block_size)
    scheme = Scheme { seed, bits: plan.fingerprint_bits }
    segments = fingerprints.scan(input, spill, scheme, plan.partition_bits, plan.segment_count)
    records = segments.sum(Partitions.count)
    found = suspects.find_all(spill, segments, plan.table_slots)
    input.check_unchanged()  // This early look saves printing what would have to be discarded.
    copier = check_and_copy(input, spill, found, plan)
    (dropped, collisions) = (copier.dropped, copier.collisions.count)
    copier.finish()
    input.check_unchanged()
    Summary { records, dropped, collisions, temporary_bytes: spill.peak_bytes() }
  }
}

// The copy follows close behind the check, so it uses the bytes that were read for that.
fn check_and_copy(input: Input, spill: Spill, take found: List<Run>, plan: Plan) -> Copier {
  (copier, _) = cores.fold_stream(
    Spans(found),
    (edit spans) => spans.next(input, spill, plan.piece_bits),
    :in_order,
    Copier(plan.output_block_size),
    span => check_span(input, span),
    (edit copying, take piece) => {
      copying.add(input, piece)
      Spares.return_window(piece.window)
    },
  )

  copier
}

fn check_span(input: Input, span: Span) -> Checked {
  var scratch = Spares.take_scratch()
  piece = Piece.read(input, span, Spares.take_window(), edit scratch.workspace)
  checked = verify.check(input, piece, edit scratch.originals)
  Spares.return_scratch(scratch)
  checked
}

data Scratch { workspace: Workspace = Workspace(), originals: Window = Window() }

// Buffers that are used again, since a new one has to be cleared, and is cold.
locked type SparePool { windows: List<Window> = [], scratches: List<Scratch> = [] }

fn SparePool.take_window(edit self) -> Window { @windows.pop() else Window() }
fn SparePool.return_window(edit self, take window: Window) { @windows.push(window) }
fn SparePool.take_scratch(edit self) -> Scratch { @scratches.pop() else Scratch {} }
fn SparePool.return_scratch(edit self, take scratch: Scratch) { @scratches.push(scratch) }

locked port Spares = SparePool { take_window, return_window, take_scratch, return_scratch }
