import system { FakeDisk }
import ./helpers { input_of, run_of, suspect_of }
import ./layout { BatchMemory }
import ./spill { BlockPool, Blocks }

with Blocks = BlockPool(), Fs, Disk, FileInfo, FileControl = FakeDisk.new()

// The input is three exports, of four pieces each. Each later one repeats the bytes of the one
// before, every `step`th in turn. Returns a letter for each job, and a dot for each pause.
fn jobs(step: Size, batch_memory: BatchMemory) -> Text {
  spill = Spill.create(".", 4096)
  input = input_of("x".repeat(3 * 64), 64)
  suspects = List.filled_by(128, i => suspect_of(64 + i, i / 64 * 64 + i * step % 64))
  layout = Layout { piece_bits: 4, region_bits: 2, batch_memory }
  var schedule = Schedule(Spans([run_of(spill, suspects)]), layout), letters = "", end = 0
  while end < input.size {
    if schedule.next(input, spill) is some(job) {
      expect job.span.start == end
      end = job.span.end
      letters.add(if job.is_held { "H" } else { "a" })
    } else {
      letters.add(".")
    }
  }

  letters
}

test "exports in the same order are checked a piece at a time" {
  expect jobs(1, 1 << 20) == "aaaaaaaaaaaa"
}

test "a shuffled export is one batch, or as many as it takes to fit" {
  expect jobs(5, 1 << 20) == "aaaaHHHH.HHHH"
  expect jobs(5, 2000) == "aaaaHHH.H.HHH.H"
  expect jobs(5, 700) == "aaaaH.H.H.H.H.H.H.H"
  expect jobs(5, 0) == "aaaaaaaaaaaa"
}
