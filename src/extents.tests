import ./helpers { extents_of }

test "a hole can be at either end of an extent, in its middle, or all of it" {
  expect without(
    extents_of([(0, 9), (10, 2), (20, 1)]),
    extents_of([(0, 1), (4, 2), (8, 1), (10, 2)]),
  ) == extents_of([(1, 3), (6, 2), (20, 1)])
}

test "a hole can be between extents, or reach across several" {
  expect without(extents_of([(2, 2), (4, 2), (9, 3)]), extents_of([(0, 1), (3, 7)]))
    == extents_of([(2, 1), (10, 2)])
}
