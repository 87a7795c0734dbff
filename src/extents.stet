// Says which parts of the input are to be dropped or kept. Extents are never spilled.
import ./input { Input }
import ./pieces { Piece, Stretch }

// A part of the input, which may have many records.
pub data Extent { start: Size, size: Size }

pub inline fn Extent.end(self) -> Int { @start + @size }

pub spec fn covers(extents: [Extent], position: Int) -> Bool {
  any extent in extents { extent.start <= position < extent.end() }
}

pub spec fn are_whole(input: Input, contents: [u8], extents: [Extent]) -> Bool {
  every extent in extents { input.are_whole_records(contents, extent.start, extent.size) }
}

// Whether the extents cover just the bytes that the stretches do, and begin and end where some do.
spec fn join(extents: [Extent], stretches: [Stretch], start: Int) -> Bool {
  (every position: Int {
    covers(extents, position) == any stretch in stretches { stretch.has(position - start) }
  })
    and every extent in extents {
      (any first in stretches { start + first.offset == extent.start })
        and any last in stretches { start + last.offset + last.size == extent.end() }
    }
}

// Returns where the stretches are, with those that touch joined into one.
pub fn of_piece(piece: Piece) -> List<Extent> {
  claim join(result, piece.stretches, piece.start)

  var joined = List.filled(piece.stretches.size + 1, Extent { start: 0, size: 0 })
  var count: Size = 0, start = 0, end = -1
  for done, stretch in piece.stretches {
    invariant count <= done and join(joined[..count], piece.stretches[..done], piece.start)
    invariant if count == 0 {
      end == -1
    } else {
      joined[count - 1].start == piece.start + start and joined[count - 1].size == end - start
    }

    is_apart = stretch.offset != end
    count += Int(is_apart)
    start = if is_apart { stretch.offset } else { start }
    end = stretch.offset + stretch.size
    joined[count - 1] = Extent { start: piece.start + start, size: end - start }
  }

  copy joined[..count]
}

// Whether each extent ends before the next begins.
fn are_in_order(extents: [Extent]) -> Bool {
  claim if result {
    every j in 0..extents.size {
      every i in 0..j { extents[i].end() <= extents[j].start }
    }
  }

  every i in 1..extents.size { extents[i - 1].end() <= extents[i].start }
}

spec fn is_edge(extents: [Extent], position: Int) -> Bool {
  any extent in extents { position == extent.start or position == extent.end() }
}

// Whether each of `parts` begins and ends where an extent or a hole does.
spec fn share_edges(parts: [Extent], extents: [Extent], holes: [Extent]) -> Bool {
  every part in parts {
    (is_edge(extents, part.start) or is_edge(holes, part.start))
      and (is_edge(extents, part.end()) or is_edge(holes, part.end()))
  }
}

// Cuts `holes` out of `extents`.
pub fn without(extents: [Extent], holes: [Extent]) -> List<Extent> {
  require are_in_order(extents), are_in_order(holes)
  claim every position: Int {
    covers(result, position) == (covers(extents, position) and not covers(holes, position))
  }

  claim share_edges(result, extents, holes)

  var left = List<Extent>(), next: Size = 0, start = 0
  for done, extent in extents {
    invariant if extents.get(done) is some(coming) {
      every position in coming.start..start { covers(holes, position) }
    }

    start = max(start, extent.start)
    end = extent.end()
    while holes.get(next) is some(hole) and hole.start < end {
      invariant next <= holes.size and share_edges(left, extents, holes) and start >= extent.start
      invariant every position: Int {
        covers(left, position)
          == (covers(extents[..=done], position)
            and position < start
            and not covers(holes, position))
      }

      invariant every passed in holes[..next] { passed.end() <= start }
      invariant is_edge(extents, start) or is_edge(holes, start)

      if start < hole.start { left.push(Extent { start, size: hole.start - start }) }

      start = max(start, hole.end())
      next += 1
    }

    if start < end { left.push(Extent { start, size: end - start }) }
  }

  left
}
