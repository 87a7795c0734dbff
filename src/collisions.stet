// Settles the suspects that differ from their originals, which happens if fingerprints collide.
//
// Such a suspect may still repeat another record with its fingerprint. Each of those is either
// identical to its own original, or was a collision too. So it's enough to remember the position of
// every record that a collision has involved, as the suspect or as the original.
import sha256
import ./compare { Mismatch }
import ./extents { Extent, are_whole, covers }
import ./input { Comparer, Input, Suspect, Window }

pub type Collisions {
  by_digest: Map<u64, List<Size>> = Map(),
  pub readonly count: Size = 0,  // the suspects that differed from their originals
}

pub fn Collisions.new() -> Collisions { Collisions {} }

// Returns the records in these mismatches that are first copies after all, in position order. It
// has to be given all of a file's mismatches, each piece's in turn.
pub fn Collisions.first_copies(edit self, input: Input, mismatches: [Mismatch]) -> List<Extent> {
  claim never uses files except [files.read]
  claim if succeeds and mismatches.is_empty() { result.is_empty() }

  // It returns whole records, and leaves out no first copy.
  claim every contents: List<u8> {
    if succeeds and input.holds(contents) {
      are_whole(input, contents, result) and every mismatch in mismatches {
        lists_first_copies(input, contents, result, mismatch.position, mismatch.size)
      }
    }
  }

  var found = List<Extent>(), comparer = Comparer()
  sorted = mismatches.sorted_by(mismatch => mismatch.position)
  for index, mismatch in sorted {
    invariant every contents: List<u8> {
      if input.holds(contents) {
        comparer.shows(input, contents)
          and are_whole(input, contents, found)
          and every done in sorted[..index] {
            lists_first_copies(input, contents, found, done.position, done.size)
          }
      }
    }

    @settle(input, mismatch, edit comparer, edit found)
  }

  found
}

// Whether `found` has each first copy that starts in this part of the file.
pub spec fn lists_first_copies(
  input: Input,
  contents: [u8],
  found: [Extent],
  start: Int,
  size: Int,
) -> Bool {
  every position in start..start + size {
    if input.is_first_copy(contents, position) { covers(found, position) }
  }
}

// Adds the first copies in one mismatch to `found`.
fn Collisions.settle(
  edit self,
  input: Input,
  mismatch: Mismatch,
  edit comparer: Comparer,
  edit found: List<Extent>,
) {
  claim (old found).is_prefix_of(found)
  claim every contents: List<u8> {
    if succeeds
        and input.holds(contents)
        and (old comparer).shows(input, contents)
        and are_whole(input, contents, old found) {
      comparer.shows(input, contents)
        and are_whole(input, contents, found)
        and lists_first_copies(input, contents, found, mismatch.position, mismatch.size)
    }
  }

  var window = Window(), done: Size = 0
  while done < mismatch.size {
    invariant every contents: List<u8> {
      if input.holds(contents)
          and (old comparer).shows(input, contents)
          and are_whole(input, contents, old found) {
        comparer.shows(input, contents)
          and window.shows(input, contents)
          and are_whole(input, contents, found)
          and lists_first_copies(input, contents, found, mismatch.position, done)
      }
    }

    position = mismatch.position + done
    size = window.record_size(input, position)
    if done + size > mismatch.size { fail input.changed_error() }
    suspect = Suspect { position, original: mismatch.original + done }
    if not @is_repeat(input, suspect, edit comparer) {
      found.push(Extent { start: position, size })
    }

    done += size
  }
}

fn Collisions.is_repeat(
  edit self,
  input: Input,
  suspect: Suspect,
  edit comparer: Comparer,
) -> Bool {
  claim every contents: List<u8> {
    if succeeds and input.holds(contents) and (old comparer).shows(input, contents) {
      comparer.shows(input, contents)
        and input.is_boundary(contents, suspect.position)
        and if result {
          input.is_repeat(contents, suspect.position)
        } else {
          every size: Int {
            not input.are_identical(contents, suspect.original, suspect.position, size)
          }
        }
    }
  }

  if comparer.size_if_repeat(input, suspect) is not none { return true }
  @count += 1
  _ = @find_or_add(input, suspect.original, edit comparer)
  @find_or_add(input, suspect.position, edit comparer)
}

// Returns whether an earlier record that's remembered is identical to this one, and otherwise
// remembers it.
fn Collisions.find_or_add(
  edit self,
  input: Input,
  position: Size,
  edit comparer: Comparer,
) -> Bool {
  claim every contents: List<u8> {
    if succeeds and input.holds(contents) and (old comparer).shows(input, contents) {
      comparer.shows(input, contents) and if result { input.is_repeat(contents, position) }
    }
  }

  edit known = @by_digest.get_or_insert(digest_of(input, position), [])
  for original in known {
    if original < position
        and comparer.size_if_repeat(input, Suspect { position, original }) is not none {
      return true
    }
  }

  known.push_unique(position)
  false
}

// The digest only narrows the search, and its cost doesn't matter.
fn digest_of(input: Input, position: Size) -> u64 {
  var hash = sha256.Sha256(), window = Window()
  window.each_record_part(input, position, bytes => hash.add(bytes))
  hash.digest().load_le64(0)
}
