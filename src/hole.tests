// Fills parts of a hole of 30 numbers, and returns its gaps' first numbers and counts.
fn gaps_after(first: u32, fills: [(u32, Size)]) -> List<(u32, u32)> {
  var hole = Hole.new(Gap { first, count: 30, from: 1, to: 2 }, Clock.monotonic())
  for (start, count) in fills { hole.fill(start, count) }
  hole.gaps().map(gap => (gap.first, gap.count))
}

test gaps_after {
  10, []                              => [(10, 30)]
  10, [(10, 30)]                      => []
  10, [(20, 10)]                      => [(10, 10), (30, 10)]
  10, [(39, 1), (10, 1)]              => [(11, 28)]
  10, [(25, 5), (20, 5), (31, 2)]     => [(10, 10), (30, 1), (33, 7)]
  10, [(15, 20), (20, 2), (15, 20)]   => [(10, 5), (35, 5)]
  4_294_967_286, [(4_294_967_295, 2)] => [(4_294_967_286, 9), (1, 19)]
}

test "a hole only holds what lies wholly inside it" {
  hole = Hole.new(Gap { first: 10, count: 30, from: 1, to: 2 }, Clock.monotonic())
  expect hole.holds(10, 30) and hole.holds(39, 1)
  expect not hole.holds(9, 2) and not hole.holds(39, 2) and not hole.holds(40, 1)
}
