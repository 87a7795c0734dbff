// Runs the passes in order: fingerprint, find suspects, and then check their bytes and copy.
import cores
import ./batches { Job, Schedule }
import ./copying { Copier, Selection, Transcript }
import ./fingerprints { Scheme }
import ./input { Input, Window }
import ./lanes { Held, are_ready }
import ./layout { Layout }
import ./output
import ./pieces { Piece, Spans, Workspace }
import ./plan { Plan }
import ./runs { Run }
import ./spill { BlockPool, Blocks, Spill, blocks_read_back }
import ./suspects { Partitions, all_entries }
import ./verify { Checked, are_sound }

pub data Summary {
  records: Int,
  dropped: Int,
  collisions: Int,  // the suspects that differed from their originals
  temporary_bytes: Int,
  transcript: ProofOnly<Transcript>,
}

// Sends the first copy of each record to the output, or else all the other copies. If it fails,
// discard what it has sent.
pub fn keep_first(
  input: Input,
  selection: Selection,
  temp_folder: Path,
  plan: Plan,
  seed: u64,
) -> Summary {
  // A record is dropped only if an earlier one is identical, and the rest keep their order and
  // their bytes. That holds whatever the fingerprints are, and whatever the temporary file gives
  // back.
  claim every contents: List<u8> {
    if succeeds and input.holds(contents) and selection == :survivors {
      result.transcript.only_drops_repeats(input, contents)
    }
  }

  // In the same way, a record is listed only if an earlier one is identical, and then just once,
  // whole and in its order.
  claim every contents: List<u8> {
    if succeeds and input.holds(contents) and selection == :drops {
      result.transcript.only_lists_repeats(input, contents)
    }
  }

  // Nothing goes to the output but what's in the transcript, and only the temporary file is
  // written.
  claim Copier.new.calls.size <= 1
  claim never uses output.Outbox except [copying.BlockSender.flush]
  claim never uses files except [files.read, Spill.create, Spill.store]

  with Blocks = BlockPool(), Spares = SparePool {} {
    spill = Spill.create(temp_folder, plan.block_size)
    (found, records) = find_suspects(input, spill, plan, seed)
    input.check_unchanged()  // This early look saves printing what would have to be discarded.
    copier = check_and_copy(input, selection, spill, found, plan)
    (dropped, collisions) = (copier.dropped, copier.collisions.count)
    transcript = copier.finish(input)
    input.check_unchanged()
    Summary { records, dropped, collisions, temporary_bytes: spill.peak_bytes(), transcript }
  }
}

// Returns the suspects, and the number of records.
fn find_suspects(input: Input, spill: Spill, plan: Plan, seed: u64) -> (List<Run>, Int) {
  // Every repeat becomes a suspect, whatever the plan and the seed are.
  claim every contents: List<u8> {
    if succeeds and input.holds(contents) and blocks_read_back() {
      every position in 0..input.size {
        if input.is_boundary(contents, position) and input.is_repeat(contents, position) {
          any suspect in all_entries(result.0) {
            suspect.position == position and suspect.distance() > 0
          }
        }
      }
    }
  }

  scheme = Scheme { seed, bits: plan.fingerprint_bits }
  segments = fingerprints.scan(input, spill, scheme, plan.partition_bits, plan.segment_count)
  proof fingerprints.repeats_share_fingerprints(scheme, input)
  records = segments.sum(Partitions.count)
  (suspects.find_all(spill, segments, plan.partition_bits, plan.table_slots), records)
}

// The copy follows close behind the check, so it uses the bytes that were read for that.
fn check_and_copy(
  input: Input,
  selection: Selection,
  spill: Spill,
  take found: List<Run>,
  plan: Plan,
) -> Copier {
  claim Copier.new.calls.size <= 1
  claim never uses files except [files.read]
  claim if succeeds { result.selection == selection }
  claim every contents: List<u8> {
    if succeeds and input.holds(contents) { result.is_sound(input, contents) }
  }

  var schedule = Schedule(Spans(found), plan.layout)
  var progress = Progress { copier: Copier(selection, plan.output_block_size) }
  loop {
    invariant every contents: List<u8> {
      if input.holds(contents) { progress.is_sound(input, contents) }
    }

    (progress, schedule) = run_to_pause(input, spill, schedule, progress, plan.layout)
    progress.copy_waiting(input, progress.waiting.size)
    if progress.held.is_empty() { return progress.copier }
    progress.waiting = lanes.check_batch(input, progress.held.take(), plan.layout)
    progress.waiting.reverse()
  }
}

// Runs jobs on all cores, until the end of a batch or of the input.
fn run_to_pause(
  input: Input,
  spill: Spill,
  take schedule: Schedule,
  take progress: Progress,
  layout: Layout,
) -> (Progress, Schedule) {
  claim if succeeds { result.0.copier.selection == progress.copier.selection }
  claim every contents: List<u8> {
    if succeeds and input.holds(contents) and progress.is_sound(input, contents) {
      result.0.is_sound(input, contents)
    }
  }

  cores.fold_stream(
    schedule,
    (edit dealing) => dealing.next(input, spill),
    :in_order,
    progress,
    job => run_job(input, job, layout),
    (edit so_far, take outcome) => so_far.add(input, outcome),
  )
}

type Outcome = checked(Checked) | held(Held)

spec fn Outcome.is_sound(self, input: Input, contents: [u8]) -> Bool {
  match self {
    :checked(piece) => piece.is_sound(input, contents)
    :held(held) => held.is_ready(input, contents)
  }
}

fn run_job(input: Input, job: Job, layout: Layout) -> Outcome {
  claim every contents: List<u8> {
    if succeeds and input.holds(contents) { result.is_sound(input, contents) }
  }

  // A batch is read at random, which is quicker in huge pages. Elsewhere they only cost memory.
  if job.is_held { cores.use_huge_pages() }
  var scratch = Spares.take_scratch()
  piece = Piece.read(input, job.span, Spares.take_window(), edit scratch.workspace)
  outcome: Outcome = if job.is_held {
    :held(lanes.hold(input, piece, layout))
  } else {
    :checked(verify.check_alone(input, piece, layout, edit scratch.originals))
  }

  Spares.return_scratch(scratch)
  outcome
}

data Progress {
  copier: Copier,
  waiting: List<Checked> = [],  // what's left to copy of the last batch, in reverse order
  held: List<Held> = [],        // the next batch, so far
}

spec fn Progress.is_sound(self, input: Input, contents: [u8]) -> Bool {
  @copier.is_sound(input, contents)
    and are_sound(input, contents, @waiting)
    and are_ready(input, contents, @held)
}

// A batch is copied while the next is read, which takes over its memory a piece at a time.
fn Progress.add(edit self, input: Input, take outcome: Outcome) {
  claim every contents: List<u8> {
    if succeeds
        and input.holds(contents)
        and (old self).is_sound(input, contents)
        and outcome.is_sound(input, contents) {
      @is_sound(input, contents)
    }
  }

  match take outcome {
    :held(held) => {
      @copy_waiting(input, min(1, @waiting.size))
      @held.push(held)
    }
    :checked(piece) => {
      @copy_waiting(input, @waiting.size)
      @copy_piece(input, piece)
    }
  }
}

fn Progress.copy_waiting(edit self, input: Input, count: Size) {
  claim every contents: List<u8> {
    if succeeds and input.holds(contents) and (old self).is_sound(input, contents) {
      @is_sound(input, contents)
    }
  }

  for _ in 0..count { @copy_piece(input, @waiting.remove(@waiting.size - 1)) }
}

fn Progress.copy_piece(edit self, input: Input, take piece: Checked) {
  claim every contents: List<u8> {
    if succeeds
        and input.holds(contents)
        and (old self).is_sound(input, contents)
        and piece.is_sound(input, contents) {
      @is_sound(input, contents)
    }
  }

  @copier.add(input, piece)
  Spares.return_window(piece.window)
}

data Scratch { workspace: Workspace = Workspace(), originals: Window = Window() }

// Buffers that are used again, since a new one has to be cleared, and is cold.
locked type SparePool { windows: List<Window> = [], scratches: List<Scratch> = [] }

fn SparePool.take_window(edit self) -> Window { @windows.pop() else Window() }
fn SparePool.return_window(edit self, take window: Window) { @windows.push(window) }
fn SparePool.take_scratch(edit self) -> Scratch { @scratches.pop() else Scratch {} }
fn SparePool.return_scratch(edit self, take scratch: Scratch) { @scratches.push(scratch) }

locked port Spares = SparePool { take_window, return_window, take_scratch, return_scratch }
