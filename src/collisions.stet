// Settles the suspects that differ from their originals, which happens if fingerprints collide.
//
// Such a suspect may still repeat another record with its fingerprint. Each of those is either
// identical to its own original, or was a collision too. So it's enough to remember the position of
// every record that a collision has involved, as the suspect or as the original.
import sha256
import ./input { Input, Window }
import ./runs { Entry }
import ./verify { Mismatch }

pub type Collisions {
  by_digest: Map<u64, List<Size>> = Map(),
  pub readonly count: Size = 0,  // the suspects that differed from their originals
  earlier: Window = Window(),
  later: Window = Window(),
}

pub fn Collisions.new() -> Collisions { Collisions {} }

// Returns the records in these mismatches that are first copies after all, in position order and
// with their sizes. It has to be given all of a file's mismatches, each piece's in turn.
pub fn Collisions.first_copies(edit self, input: Input, mismatches: [Mismatch]) -> List<Entry> {
  var found = List<Entry>()
  for mismatch in mismatches.sorted_by(each_one => each_one.position) {
    var done: Size = 0
    while done < mismatch.size {
      position = mismatch.position + done
      size = @later.record_size(input, position)
      if done + size > mismatch.size { fail input.changed_error() }
      if not @is_repeat(input, position, mismatch.original + done) {
        found.push(Entry { position, value: size })
      }

      done += size
    }
  }

  found
}

fn Collisions.is_repeat(edit self, input: Input, position: Size, original: Size) -> Bool {
  if input.size_if_identical(original, edit @earlier, position, edit @later) is not none {
    return true
  }

  @count += 1
  _ = @find_or_add(input, original)
  @find_or_add(input, position)
}

// Returns whether an earlier record that's remembered is identical to this one, and otherwise
// remembers it. The digest only narrows the search, and its cost doesn't matter.
fn Collisions.find_or_add(edit self, input: Input, position: Size) -> Bool {
  var hash = sha256.Sha256()
  @later.each_piece(input, position, bytes => hash.add(bytes))
  edit known = @by_digest.get_or_insert(hash.digest().load_le64(0), [])
  for other in known {
    if other < position
        and input.size_if_identical(other, edit @earlier, position, edit @later) is not none {
      return true
    }
  }

  known.push_unique(position)
  false
}
