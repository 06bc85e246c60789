fn loop_through(corners: [(F64, F64)]) -> List<Side> {
  points = corners.map(((x, y)) => Point { x, y })
  List.filled_by(points.size, i => Side { from: points[i], to: points[(i + 1) % points.size] })
}

test "a hole takes its area away, and pushes the center from it" {
  square = loop_through([(0.0, 0.0), (4.0, 0.0), (4.0, 4.0), (0.0, 4.0)])
  hole = loop_through([(1.0, 1.0), (1.0, 3.0), (2.0, 3.0), (2.0, 1.0)])
  mass = Mass.of(square + hole)
  expect mass.area == 14.0 and mass.center.y == 2.0 and mass.center.x.is_near(29.0 / 14.0, 1e-15)
}

test "a small triangle far from the origin keeps its area" {
  expect Mass.of(loop_through([(1e12, 1e12), (1e12 + 1.0, 1e12), (1e12, 1e12 + 1.0)])).area == 0.5
}

type Tenths = Int where 0 <= it <= 10
type Stops = List<Tenths> where 3 <= it.size <= 8

// Its corners are on one line, but for their rounding.
test "a sliver's center is between its ends" (stops: Stops) {
  corners = stops.map(stop => (0.1 + 0.05 * F64(stop), 0.9 - 0.07 * F64(stop)))
  center = Mass.of(loop_through(corners)).center
  expect corners.any(((x, y)) => x <= center.x and y >= center.y)
  expect corners.any(((x, y)) => x >= center.x and y <= center.y)
}

test "a line through a notch has a chord on each side of it" {
  notched = loop_through([(0.0, 0.0), (8.0, 0.0), (8.0, 4.0), (4.0, 0.0), (0.0, 4.0)])
  found = chords(notched, Point { x: 1.0, y: 2.0 }, Point { x: 1.0, y: 0.0 })
  expect found.map(chord => (chord.from.x, chord.to.x)) == [(0.0, 2.0), (6.0, 8.0)]
}

test "a point's distance from a side is to its nearest part, even if it has no length" {
  side = Side { from: Point { x: 1.0, y: 1.0 }, to: Point { x: 5.0, y: 1.0 } }
  (x, y, distance) = each((2.0, 3.0, 2.0), (2.0, -2.0, 3.0), (-2.0, 5.0, 5.0), (8.0, 5.0, 5.0))
  expect side.distance_to(Point { x, y }) == distance
  expect Side { ..side, to: side.from }.distance_to(side.to) == 4.0
}
