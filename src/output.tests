import sim
import system { FakeDisk }

with Outbox = new_outbox(), Fs, Disk, FileInfo, FileControl = FakeDisk.new()

const blocks = ["ab", "c", "def", "g", "hi", "j", "k"]

fn send_blocks() {
  for block in blocks { send(block.bytes) }
}

test "the blocks are saved in order, and synced on the way" {
  write(:named("out"), 3, send_blocks)
  expect io.read_text("out") == blocks.join("")
  expect Disk.sync_yielding.calls.size >= 4
}

test "if the producer fails, the old file stays" {
  io.save("out", "old")
  expect write(:named("out"), 3, () => {
    send_blocks()
    fail io.error("in", :changed)
  }) fails io.Error { reason: :changed, .. }

  expect io.read_text("out") == "old"
}

test "if the disk is full, the producer is stopped" {
  Fs.free_bytes = 0
  expect write(:named("out"), 1, () => loop { send("x".bytes) }) fails io.Error {
    reason: :full,
    ..,
  }
}

test "a save that succeeds outlasts a power cut, whichever of its syncs go wrong" {
  io.save("out", "old")
  var is_saved = false
  simulate(() => {
    write(:named("out"), 3, send_blocks) catch _ { return }
    is_saved = true
  })

  Disk.restart(Sim.below(9))
  expect io.read_text("out") == blocks.join("") or (not is_saved and io.read_text("out") == "old")
}
