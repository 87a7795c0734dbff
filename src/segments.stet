// Divides a range into segments, for a core each.

pub data Segment { start: Size, end: Size } where start <= end

// Whether the segments follow one another from 0 to `end`.
pub spec fn reach(segments: [Segment], end: Int) -> Bool {
  (segments.last()?.end else 0) == end
    and every index, segment in segments { segment.start == (segments.get(index - 1)?.end else 0) }
}

pub fn cut(total: Size, size: Size) -> List<Segment> {
  require size > 0
  claim reach(result, total)

  List.filled_by(total.ceil_div(size), index => Segment {
    start: index * size,
    end: min(index * size + size, total),
  })
}
