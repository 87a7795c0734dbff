import cores
import system { FakeDisk }

with Blocks = BlockPool(), Fs, Disk, FileInfo, FileControl = FakeDisk.new()

type Step = store | withdraw(u8)

test "blocks read back, and take no more room than were ever held at once" (steps: List<Step>) {
  spill = Spill.create(".", 8)
  var held = List<(Block, Text)>(), most_held = 0
  for index, step in steps {
    match step {
      :store => held.push((spill.store("{index}"), "{index}"))
      :withdraw(choice) => if not held.is_empty() {
        (block, text) = held.remove(Int(choice) % held.size)
        expect spill.withdraw(block) == text.bytes
      }
    }

    most_held = max(most_held, held.size)
    expect spill.peak_bytes() == 8 * most_held and spill.file.size() <= 8 * most_held
  }
}

test "cores that share the file get their own bytes back" {
  spill = Spill.create(".", 8)
  simulate(only: [], () => {
    read_back = cores.map(["a", "b", "c"], name => {
      first = spill.store("{name}1")
      second = spill.store("{name}2")
      early = spill.withdraw(first)
      third = spill.store("{name}3")
      early + spill.withdraw(second) + spill.withdraw(third)
    })

    expect read_back.flatten() == "a1a2a3b1b2b3c1c2c3".bytes
  })
}
