// An extent is a part of the input, given as an entry whose value is its size.
import ./input { Input }
import ./pieces { Piece, Stretch }
import ./runs { Entry }

pub spec fn covers(extents: [Entry], position: Int) -> Bool {
  any extent in extents { extent.position <= position < extent.position + extent.value }
}

pub spec fn are_whole(input: Input, contents: [u8], extents: [Entry]) -> Bool {
  every extent in extents {
    input.are_whole_records(contents, extent.position, extent.value)
  }
}

// Whether the extents cover just the bytes that the stretches do, and begin and end where some do.
spec fn join(extents: [Entry], stretches: [Stretch], start: Int) -> Bool {
  (every position: Int {
    covers(extents, position) == any stretch in stretches { stretch.has(position - start) }
  })
    and every extent in extents {
      (any first in stretches { start + first.offset == extent.position })
        and any last in stretches {
          start + last.offset + last.size == extent.position + extent.value
        }
    }
}

// Returns where the stretches are, with those that touch joined into one.
pub fn of_piece(piece: Piece) -> List<Entry> {
  claim join(result, piece.stretches, piece.start)

  var joined = List.filled(piece.stretches.size + 1, Entry { position: 0, value: 0 })
  var count: Size = 0, start = 0, end = -1
  for done, stretch in piece.stretches {
    invariant count <= done and join(joined[..count], piece.stretches[..done], piece.start)
    invariant if count == 0 {
      end == -1
    } else {
      joined[count - 1].position == piece.start + start and joined[count - 1].value == end - start
    }

    is_apart = stretch.offset != end
    count += Int(is_apart)
    start = if is_apart { stretch.offset } else { start }
    end = stretch.offset + stretch.size
    joined[count - 1] = Entry { position: piece.start + start, value: end - start }
  }

  copy joined[..count]
}

// Whether each extent ends before the next begins.
fn are_in_order(extents: [Entry]) -> Bool {
  claim if result {
    every j in 0..extents.size {
      every i in 0..j {
        extents[i].position + extents[i].value <= extents[j].position
      }
    }
  }

  every i in 1..extents.size {
    extents[i - 1].position + extents[i - 1].value <= extents[i].position
  }
}

spec fn is_edge(extents: [Entry], position: Int) -> Bool {
  any extent in extents {
    position == extent.position or position == extent.position + extent.value
  }
}

// Whether each of `parts` begins and ends where an extent or a hole does.
spec fn share_edges(parts: [Entry], extents: [Entry], holes: [Entry]) -> Bool {
  every part in parts {
    (is_edge(extents, part.position) or is_edge(holes, part.position))
      and (is_edge(extents, part.position + part.value)
        or is_edge(holes, part.position + part.value))
  }
}

// Cuts `holes` out of `extents`.
pub fn without(extents: [Entry], holes: [Entry]) -> List<Entry> {
  require are_in_order(extents), are_in_order(holes)
  claim every position: Int {
    covers(result, position) == (covers(extents, position) and not covers(holes, position))
  }

  claim share_edges(result, extents, holes)

  var left = List<Entry>(), next: Size = 0, start = 0
  for done, extent in extents {
    invariant if extents.get(done) is some(coming) {
      every position in coming.position..start { covers(holes, position) }
    }

    start = max(start, extent.position)
    end = extent.position + extent.value
    while holes.get(next) is some(hole) and hole.position < end {
      invariant next <= holes.size
        and share_edges(left, extents, holes)
        and start >= extent.position
      invariant every position: Int {
        covers(left, position)
          == (covers(extents[..=done], position)
            and position < start
            and not covers(holes, position))
      }

      invariant every passed in holes[..next] { passed.position + passed.value <= start }
      invariant is_edge(extents, start) or is_edge(holes, start)

      if start < hole.position {
        left.push(Entry { position: start, value: hole.position - start })
      }

      start = max(start, hole.position + hole.value)
      next += 1
    }

    if start < end { left.push(Entry { position: start, value: end - start }) }
  }

  left
}
