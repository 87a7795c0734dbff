// Writes the result from a task of its own, so that the cores go on working while it's written.
import exec
import file_changes { Writer }
import file_details
import io
import queue
import tasks

// A few blocks keep the writer busy, and more would only take memory.
const max_waiting = 6

// The writer saves nothing unless it gets `end`.
pub type Message = block(List<u8>) | end

pub locked port Outbox = queue.Queue<Message> { handle }

fn outbox(take request: queue.Request<Message>) -> queue.Response<Message> {
  Outbox.handle(request)
}

// Hands a block to the writer, from any core.
pub fn send(take block: List<u8>) { post(:block(block)) }

fn post(take message: Message) {
  if not queue.put(outbox, message) { fail canceled() }
}

fn canceled() -> io.Error { io.Error { path: "", reason: :canceled } }

pub fn new_outbox() -> queue.Queue<Message> { queue.Queue<Message>.new(max_waiting) }

pub type Destination =
  | standard_output
  | named(Path)
  | in_place(path: Path, read_as: io.Stat)  // the input itself, by any of its names

// Saves or prints the blocks that `produce` sends, as `io.save_or_print` would. A save is sent on
// to the disk each time that it has grown by `sync_every` bytes.
pub fn write<R: Owned>(to: Destination, sync_every: Size, produce: fn() -> R fails io.Error) -> R {
  (result, _) = tasks.all(
    () => {
      produced = produce()
      post(:end)
      produced
    },
    () => write_all(to, sync_every),
  )

  result
}

// A plain print would block every task while its reader paused, even the one that handles signals.
fn write_all(to: Destination, sync_every: Size) {
  match to {
    :standard_output => each_block(io.write_stdout)
    :named(path) if is_plain_file(path) =>
      file_changes.save_by_writer(path, writer => save_all(edit writer, sync_every))
    :named(path) if is_pipe(path) =>
      exec.output_to(file_details.resolve_link(path), add => each_block(add))
    :named(path) => io.save_or_print(path, add => each_block(add))
    :in_place(path, read_as) => file_changes.save_by_writer(path, writer => {
      save_all(edit writer, sync_every)
      prepare_to_replace(path, read_as, edit writer)
    })
  }
}

fn each_block(add: fn([u8]) fails io.Error) {
  while receive() is some(block) { add(block) }
}

// Returns the next block, or none after the last.
pub fn receive() -> List<u8>? {
  match take queue.pop(outbox) {
    :ok(:block(block)) => block
    :ok(:end) => none
    :not_yet | :done => fail canceled()
  }
}

fn is_pipe(path: Path) -> Bool { io.stat(path)?.kind == :pipe }

// A link may lead to a standard stream, so links are left to `io.save_or_print`.
fn is_plain_file(path: Path) -> Bool {
  stat = io.stat_no_follow(path) else return true
  stat.kind is :file
}

// Left to itself, the system would start on the disk only at the save's last sync, which would then
// take as long as all the rest.
fn save_all(edit writer: Writer, sync_every: Size) {
  var synced_to: Size = 0
  while receive() is some(block) {
    writer.add(block)
    if writer.position() - synced_to >= sync_every {
      start_sync(edit writer)
      synced_to = writer.position()
    }
  }
}

// Whatever has been written to the input since it was read would be lost with it.
fn prepare_to_replace(path: Path, read_as: io.Stat, edit writer: Writer) {
  claim if succeeds {
    any io.stat(_) returned now { now == read_as }
  }

  // A sync can take seconds, so a look before it would be out of date by the rename.
  claim before io.stat(_) { Writer.sync returned _ }

  writer.sync()
  if io.stat(path) != read_as { fail io.error(path, :changed) }
}

// A sync goes on after its wait is canceled. If it then fails, so does the save's own.
fn start_sync(edit writer: Writer) {
  writer.flush()
  tasks.cancel_when(() => writer.sync(), () => { _ = tasks.sleep(0s) }) catch io.Error {
    reason: :canceled | :busy,
    ..,
  } {}
}
