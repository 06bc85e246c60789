// The regions are in a row, and `times` says when the border after each one cracked. Returns the
// members of each clump.
fn gathered(areas: [F64], times: [F64], smallest: F64) -> List<List<Int>> {
  var borders = List.filled(areas.size, List<Border>())
  for crack, cracked_at in times {
    borders[crack].push(Border { neighbor: crack + 1, cracked_at, crack, along: 0.0 })
    borders[crack + 1].push(Border { neighbor: crack, cracked_at, crack, along: 0.0 })
  }

  gather(areas, borders, smallest).map(clump => clump.members.map(member => Int(member)).sorted())
}

test "a crumb stays attached across its last border to crack, or in a tie, the later crack" {
  expect gathered([10.0, 1.0, 20.0], [2.0, 1.0], 5.0) == [[0, 1], [2]]
  expect gathered([20.0, 1.0, 10.0], [2.0, each(2.0, 3.0)], 5.0) == [[0], [1, 2]]
}

test "crumbs that are big enough together need no other neighbor" {
  expect gathered([2.0, 3.0, 10.0], [1.0, 2.0], 5.0) == [[0, 1], [2]]
  expect gathered([2.0, 3.0, 10.0], [1.0, 2.0], 5.1) == [[0, 1, 2]]
}

test "the smallest crumb goes first" {
  expect gathered([3.0, 2.0, 10.0], [1.0, 2.0], 5.0) == [[0, 1, 2]]
}

test "an area that's exactly the smallest is big enough, even if it was rounded down" {
  expect gathered([each(5.0, F64(5).nextafter(0.0)), 9.0], [1.0], 5.0) == [[0], [1]]
  expect gathered([5.0 - 1e-9, 9.0], [1.0], 5.0) == [[0, 1]]
}

test "a region with no area is a crumb unless the smallest area is 0" {
  expect gathered([0.0, 0.0, 9.0], [1.0, 2.0], 0.0) == [[0], [1], [2]]
  expect gathered([0.0, 0.0, 9.0], [1.0, 2.0], F64(0).nextafter(1.0)) == [[0, 1, 2]]
}

test "if everything together is too small, it's the only clump" {
  expect gathered([1.0], [], 9.0) == [[0]]
  expect gathered([1.0, 2.0, 3.0], [1.0, 2.0], 9.0) == [[0, 1, 2]]
}

test "a long row of crumbs with no area is gathered quickly" {
  direction = each(1.0, -1.0)
  times = List.filled_by(99_999, index => F64(index) * direction)
  expect gathered(List.filled(100_000, 0.0), times, 1.0).size == 1
}
