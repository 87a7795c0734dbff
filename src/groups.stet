// Sorts stretches by a small key, by counting them.
import ./pieces { Stretch }

// It has the index at which each key's stretches end.
pub type Groups { stretches: List<Stretch>, ends: List<Size> }

// The stretches that have this key.
pub spec fn Groups.members(self, key: Int) -> [Stretch] {
  start = @ends.get(key - 1) else 0
  end = @ends.get(key) else 0
  if start <= end <= @stretches.size { @stretches[start..end] } else { [] }
}

pub inline fn Groups.of(stretches: [Stretch], count: Size, key: fn(Stretch) -> Int) -> Groups {
  // No stretch is lost, which would leave it uncompared.
  claim every stretch in stretches {
    0 <= key(stretch) < count and result.members(key(stretch)).has(stretch)
  }

  var next = List<Size>.filled(count, 0)
  for done, stretch in stretches {
    invariant every k in 0..count { next[k] == stretches[..done].count(each => key(each) == k) }

    next[key(stretch)] += 1
  }

  spec sizes = next
  sizes_to_starts(edit next)
  spec starts = next
  var sorted = List.filled(stretches.size, Stretch { original: 0, offset: 0, size: 0 })
  for done, stretch in stretches {
    invariant every k in 0..count {
      next[k] == starts[k] + stretches[..done].count(each => key(each) == k)
    }

    invariant every k in 0..count { starts[k] <= next[k] <= starts[k] + sizes[k] }
    invariant every placed in stretches[..done] {
      0 <= key(placed) < count
        and next[key(placed)] <= sorted.size
        and any at in starts[key(placed)]..next[key(placed)] { sorted[at] == placed }
    }

    edit slot = next[key(stretch)]
    sorted[slot] = stretch
    slot += 1
  }

  Groups { stretches: sorted, ends: next }
}

// Lays the groups end to end.
inline fn sizes_to_starts(edit slots: [Size]) {
  spec sizes = old slots
  claim every k in 0..slots.size {
    slots[k] == if k == 0 { 0 } else { slots[k - 1] + sizes[k - 1] }
  }

  claim every k in 0..slots.size {
    every j in 0..k { slots[j] + sizes[j] <= slots[k] }
  }

  var total: Size = 0
  for done in 0..slots.size { total += replace(edit slots[done], total) }
}

pub fn Groups.group(self, key: Size) -> [Stretch] {
  claim result == @members(key)

  @stretches[(if key == 0 { 0 } else { @ends[key - 1] })..@ends[key]]
}
