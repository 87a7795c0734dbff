// The last pass: a sequential copy of everything that isn't dropped, or else of all that is.
import ./collisions { Collisions }
import ./costs { cache_line }
import ./extents { Extent, are_whole, covers, without }
import ./input { ChunkSize, Input }
import ./output
import ./verify { Checked }

// A piece has left this core's cache, if it was ever there, so what's copied is fetched early.
const prefetch_distance = 8
const prefetch_size = 256

// Which records go to the output.
pub type Selection = survivors | drops

// What a copy has done, as proofs see it.
pub spec data Transcript { drops: List<Extent>, output: List<u8> }

// Whether the output is all of the file, in order, less whole records that repeat earlier ones.
pub spec fn Transcript.only_drops_repeats(self, input: Input, contents: [u8]) -> Bool {
  @output == kept(contents, @drops, contents.size + 1)
    and rise_to(@drops, contents.size + 1)
    and can_drop(input, contents, @drops)
}

// Whether the output is nothing but whole records that repeat earlier ones, in the file's order.
pub spec fn Transcript.only_lists_repeats(self, input: Input, contents: [u8]) -> Bool {
  @output == listed(contents, @drops, contents.size + 1)
    and rise_to(@drops, contents.size + 1)
    and can_drop(input, contents, @drops)
}

pub spec fn Transcript.is_sound(self, input: Input, selection: Selection, contents: [u8]) -> Bool {
  match selection {
    :survivors => @only_drops_repeats(input, contents)
    :drops => @only_lists_repeats(input, contents)
  }
}

// The bytes before `end` that are between the drops.
spec fn kept(contents: [u8], drops: [Extent], end: Int) -> [u8] {
  last = drops.last() else return between(contents, 0, end)
  kept(contents, drops[..drops.size - 1], last.start) + between(contents, last.end(), end)
}

// The bytes before `end` that are in the drops, if none starts after it.
spec fn listed(contents: [u8], drops: [Extent], end: Int) -> [u8] {
  last = drops.last() else return []
  listed(contents, drops[..drops.size - 1], last.start)
    + between(contents, last.start, min(last.end(), end))
}

// With the same drops, the ordinary result and the list add up to the file.
pub proof fn sizes_add_up(contents: [u8], drops: [Extent], end: Size) {
  require rise_to(drops, end)
  decreases drops.size
  claim kept(contents, drops, end).size + listed(contents, drops, end).size
    == min(end, contents.size)

  if drops.last() is some(last) { sizes_add_up(contents, drops[..drops.size - 1], last.start) }
}

// The last record can end just past the file, if it has no terminator.
spec fn between(contents: [u8], start: Int, end: Int) -> [u8] {
  limit = min(end, contents.size)
  if 0 <= start <= limit { contents[start..limit] } else { [] }
}

// Whether each drop ends before the next begins, and the last by `end`.
spec fn rise_to(drops: [Extent], end: Int) -> Bool {
  every index, drop in drops { drop.end() <= (drops.get(index + 1)?.start else end) }
}

spec fn can_drop(input: Input, contents: [u8], drops: [Extent]) -> Bool {
  are_whole(input, contents, drops)
    and every drop in drops { input.has_no_first_copy(contents, drop.start, drop.size) }
}

// Takes the pieces in position order, so that their drops make one rising stream.
pub type Copier {
  pub readonly selection: Selection,
  position: Size = 0,  // each byte before this is known to survive or to be dropped
  reached: Size = 0,   // where the last piece ended. A drop can take `position` past that
  pub readonly dropped: Int = 0,
  pub readonly collisions: Collisions = Collisions(),
  blocks: BlockSender,
  drops: ProofOnly<List<Extent>> = proof_only([]),
}

pub spec fn Copier.is_sound(self, input: Input, contents: [u8]) -> Bool {
  opaque

  rise_to(@drops, @position) and can_drop(input, contents, @drops) and match @selection {
    :survivors => @blocks.added() == kept(contents, @drops, @position)
    :drops => @blocks.added() == listed(contents, @drops, @reached)
      and is_listed_to(@drops, @reached, @position)
  }
}

// Whether all that's left to list of the drops is the end of the last, from `reached` to
// `position`.
spec fn is_listed_to(drops: [Extent], reached: Int, position: Int) -> Bool {
  last = drops.last() else return position == reached
  last.start <= reached and position == max(last.end(), reached)
}

pub fn Copier.new(selection: Selection, block_size: ChunkSize) -> Copier {
  Copier { selection, blocks: BlockSender { block_size } }
}

pub fn Copier.add(edit self, input: Input, piece: Checked) {
  claim every contents: List<u8> {
    if succeeds
        and input.holds(contents)
        and (old self).is_sound(input, contents)
        and piece.is_sound(input, contents) {
      @is_sound(input, contents)
    }
  }

  // Without a collision, every suspect is dropped.
  claim if succeeds and piece.mismatches.is_empty() { @drops == old @drops + piece.suspect_extents }

  first_copies = @collisions.first_copies(input, piece.mismatches)
  @dropped += piece.suspect_count - first_copies.size
  if first_copies.is_empty() {
    @copy_selected(input, piece, piece.suspect_extents)
  } else {
    @copy_selected(input, piece, without(piece.suspect_extents, first_copies))
  }
}

pub fn Copier.finish(take self, input: Input) -> ProofOnly<Transcript> {
  require input.size <= @position <= input.size + 1, @reached == input.size
  claim every contents: List<u8> {
    if succeeds and contents.size == input.size and @is_sound(input, contents) {
      result.is_sound(input, @selection, contents)
    }
  }

  @blocks.flush()
  proof_only(Transcript { drops: @drops, output: @blocks.sent })
}

fn Copier.copy_selected(edit self, input: Input, piece: Checked, drops: [Extent]) {
  match @selection {
    :survivors => @copy_survivors(input, piece, drops)
    :drops => @copy_drops(input, piece, drops)
  }
}

// Copies what's between the drops, and `copy_drops` copies the rest.
fn Copier.copy_survivors(edit self, input: Input, piece: Checked, drops: [Extent]) {
  proved require @selection == :survivors
  claim if succeeds { @drops == old @drops + drops }
  claim every contents: List<u8> {
    if succeeds
        and (old self).is_sound(input, contents)
        and contents.size == input.size
        and piece.window.shows_part(input, contents, piece.start, piece.end)
        and can_drop(input, contents, drops) {
      @is_sound(input, contents)
    }
  }

  bytes = piece.bytes()
  var position = @position
  for index, drop in drops {
    invariant @drops == old @drops + drops[..index]
    invariant every contents: List<u8> {
      if (old self).is_sound(input, contents)
          and contents.size == input.size
          and piece.window.shows_part(input, contents, piece.start, piece.end) {
        @blocks.added() == kept(contents, @drops, position) and rise_to(@drops, position)
      }
    }

    if drops.get(index + prefetch_distance) is some(soon) {
      after = soon.end() - piece.start
      for at in 0..prefetch_size by cache_line { bytes.prefetch(after + at) }
    }

    // Drops are whole records, so they overlap only if the records moved between two reads.
    if drop.start < position { fail input.changed_error() }
    @blocks.add(bytes[position - piece.start..drop.start - piece.start])
    @drops = proof_only(@drops + [drop])
    position = drop.end()
  }

  if position < piece.end { @blocks.add(bytes[position - piece.start..]) }
  (@position, @reached) = (max(position, piece.end), piece.end)
}

// A drop that runs past its piece is copied a piece at a time, so it needn't fit in memory.
fn Copier.copy_drops(edit self, input: Input, piece: Checked, drops: [Extent]) {
  proved require @selection == :drops
  claim if succeeds { @drops == old @drops + drops }
  claim every contents: List<u8> {
    if succeeds
        and (old self).is_sound(input, contents)
        and contents.size == input.size
        and piece.window.shows_part(input, contents, piece.start, piece.end)
        and can_drop(input, contents, drops) {
      @is_sound(input, contents)
    }
  }

  bytes = piece.bytes()
  var position = @position
  @blocks.add(bytes[@reached - piece.start..min(position, piece.end) - piece.start])
  for index, drop in drops {
    invariant every contents: List<u8> {
      if (old self).is_sound(input, contents)
          and contents.size == input.size
          and piece.window.shows_part(input, contents, piece.start, piece.end) {
        @blocks.added() == listed(contents, @drops, piece.end)
          and rise_to(@drops, position)
          and is_listed_to(@drops, piece.end, max(position, piece.end))
      }
    }

    if drops.get(index + prefetch_distance) is some(soon) {
      for at in 0..prefetch_size by cache_line { bytes.prefetch(soon.start - piece.start + at) }
    }

    if drop.start < position { fail input.changed_error() }
    position = drop.end()
    @blocks.add(bytes[drop.start - piece.start..min(position, piece.end) - piece.start])
    @drops = proof_only(@drops + [drop])
  }

  (@position, @reached) = (max(position, piece.end), piece.end)
}

// Gathers the output into whole blocks, since the system writes fastest at round offsets. It's
// unique because what a copy of it sent would be missing from the transcript.
unique type BlockSender {
  block_size: ChunkSize,
  block: List<u8> = [],
  sent: ProofOnly<List<u8>> = proof_only([]),  // only `flush` changes this
}

spec fn BlockSender.added(self) -> [u8] { @sent + @block }

inline fn BlockSender.add(edit self, bytes: [u8]) {
  claim if succeeds { @added() == (old self).added() + bytes }

  var rest = bytes
  while @block.size + rest.size >= @block_size {
    invariant @added() + rest == (old self).added() + bytes

    room = @block_size - @block.size
    @block.extend(rest[..room])
    @flush()
    @block.reserve_exact(@block_size)
    rest = rest[room..]
  }

  @block.extend(rest)
}

fn BlockSender.flush(edit self) {
  // What proofs take to have been sent really is, once.
  claim output.send.calls.size <= 1
  claim if succeeds {
    @block.is_empty()
      and @sent == (old self).added()
      and any output.send(block) returned _ { @sent == old @sent + block }
  }

  @sent = proof_only(@sent + @block)
  output.send(@block.take())
}
