test "a difference in any byte of any length is seen" {
  for size in 0..=short_size + 2 {
    var changed = List.filled(size, u8(7))
    same = copy changed
    expect are_equal(same, changed)
    for at in 0..size {
      changed[at] = 6
      expect not are_equal(same, changed)
      changed[at] = 7
    }
  }
}
