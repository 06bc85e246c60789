import ./geometry/exact { Lattice, Point }
import ./geometry/plane { Mass }
import ./growth { Growth }
import ./outline { Outline }
import ./shapes { point, rectangle }

// Each cut is (x, y, dx, dy). It runs both ways, and ends before the next begins. Returns each
// piece's area and its number of holes, from the smallest up.
fn pieces(holes: [List<Point>], cuts: [(Int, Int, Int, Int)]) -> List<(F64, Int)> {
  outline = Outline(rectangle(0, 0, 20, 20), holes)
  var growth = Growth(outline, 10.0)
  for (x, y, dx, dy) in cuts {
    direction = Lattice { x: dx, y: dy }
    _ = growth.start(Lattice.nearest(point(x, y) / outline.step), 0.0, [
      direction,
      direction.reversed(),
    ])
    growth.run(F64.infinity())
  }

  all(growth.mesh)
    .map(face => face.without_slits(growth.mesh))
    .map(face => (Mass.of(face.sides(growth.mesh)).area * outline.step.powi(2), face.holes.size))
    .sorted()
}

test "an outline with no cracks is one piece" {
  expect pieces([], []) == [(400.0, 0)]
  expect pieces([rectangle(1, 1, 3, 3), rectangle(5, 5, 6, 6)], []) == [(395.0, 2)]
}

test "a hole goes to the piece that it's in" {
  expect pieces([rectangle(1, 1, 3, 3)], [(5, 5, 0, 1)]) == [(96.0, 1), (300.0, 0)]
}

test "one crack to a hole frees nothing, and a second does" {
  hole = rectangle(8, 8, 12, 12)
  expect pieces([hole], [(4, 10, 1, 0)]) == [(384.0, 1)]
  expect pieces([hole], [(4, 10, 1, 0), (10, 4, 0, 1)]) == [(96.0, 0), (288.0, 0)]
}

test "a piece can lie wholly within another, and have a hole of its own" {
  holes = [rectangle(9, 9, 11, 11), rectangle(2, 2, 4, 18), rectangle(16, 2, 18, 18)]
  cuts = [(10, 5, 1, 0), (10, 15, 1, 0)]
  expect pieces(each(holes, holes.reversed()), cuts) == [(116.0, 1), (216.0, 1)]
}

test "a hole goes to the inner of two pieces, even if the outer one is found later" {
  holes = [rectangle(9, 9, 11, 11), rectangle(2, 2, 4, 18), rectangle(16, 2, 18, 18)]
  frame = [(1, 10, 0, 1), (19, 10, 0, 1), (10, 1, 1, 0), (10, 19, 1, 0)]
  found = pieces(holes, [(10, 5, 1, 0), (10, 15, 1, 0)].list() + frame)
  expect found.last_items(2) == [(116.0, 1), (140.0, 1)]
}
