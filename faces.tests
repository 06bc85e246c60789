import ./geometry/exact { Lattice, Point }
import ./geometry/plane { Mass }
import ./growth { Growth }
import ./outline { Outline }
import ./shapes { point, rectangle }

// Each cut is (x, y, dx, dy). It runs both ways, and ends before the next begins.
fn cut_up(outline: Outline, cuts: [(Int, Int, Int, Int)]) -> Mesh {
  var growth = Growth(outline, 10.0)
  for (x, y, dx, dy) in cuts {
    direction = Lattice { x: dx, y: dy }
    _ = growth.start(Lattice.nearest(point(x, y) / outline.step), 0.0, [
      direction,
      direction.reversed(),
    ])
    growth.run(F64.infinity())
  }

  growth.mesh
}

// Each face's area and its number of holes, from the smallest up.
fn face_sizes(holes: [List<Point>], cuts: [(Int, Int, Int, Int)]) -> List<(F64, Int)> {
  outline = Outline(rectangle(0, 0, 20, 20), holes)
  mesh = cut_up(outline, cuts)
  all(mesh)
    .map(face => face.without_slits(mesh))
    .map(face => (Mass.of(face.sides(mesh)).area * outline.step.powi(2), face.holes.size))
    .sorted()
}

test "an outline with no cracks is one face" {
  expect face_sizes([], []) == [(400.0, 0)]
  expect face_sizes([rectangle(1, 1, 3, 3), rectangle(5, 5, 6, 6)], []) == [(395.0, 2)]
}

test "a hole goes to the face that it's in" {
  expect face_sizes([rectangle(1, 1, 3, 3)], [(5, 5, 0, 1)]) == [(96.0, 1), (300.0, 0)]
}

test "one crack to a hole frees nothing, and a second does" {
  hole = rectangle(8, 8, 12, 12)
  expect face_sizes([hole], [(4, 10, 1, 0)]) == [(384.0, 1)]
  expect face_sizes([hole], [(4, 10, 1, 0), (10, 4, 0, 1)]) == [(96.0, 0), (288.0, 0)]
}

test "a face can lie wholly within another, and have a hole of its own" {
  holes = [rectangle(9, 9, 11, 11), rectangle(2, 2, 4, 18), rectangle(16, 2, 18, 18)]
  cuts = [(10, 5, 1, 0), (10, 15, 1, 0)]
  expect face_sizes(each(holes, holes.reversed()), cuts) == [(116.0, 1), (216.0, 1)]
}

test "a hole goes to the inner of two faces, even if the outer one is found later" {
  holes = [rectangle(9, 9, 11, 11), rectangle(2, 2, 4, 18), rectangle(16, 2, 18, 18)]
  frame = [(1, 10, 0, 1), (19, 10, 0, 1), (10, 1, 1, 0), (10, 19, 1, 0)]
  found = face_sizes(holes, [(10, 5, 1, 0), (10, 15, 1, 0)].list() + frame)
  expect found.last_items(2) == [(116.0, 1), (140.0, 1)]
}

// Cuts a square into three rows of three, and joins the cells with these numbers. Returns each
// loop's length, with the outer one first.
fn joined_cells(cells: [Int], holes: [List<Point>] = []) -> List<F64> {
  outline = Outline(rectangle(0, 0, 30, 30), holes)
  uprights = [(10, 5, 0, 1), (20, 5, 0, 1)].list()
  levels = [5, 15, 25].flat_map(x => [(x, 10, 1, 0), (x, 20, 1, 0)].list())
  slits = holes.map(_ => (5, 1, 0, 1))
  mesh = cut_up(outline, uprights + levels + slits)
  chosen = all(mesh).map(face => face.without_slits(mesh)).filter(face => {
    center = Mass.of(face.sides(mesh)).center * outline.step
    cells.any(cell => (center - point(5 + cell % 3 * 10, 5 + cell / 3 * 10)).length() < 1.0)
  })

  face = joined(mesh, chosen.flat_map(cell => cell.halves()))
  ([face.outer] + face.holes).map(
    found => found.sum(half => mesh.side(half).length()) * outline.step
  )
}

test "joined faces lose the edges between them" {
  expect joined_cells([4]) == [40.0]
  expect joined_cells([0, 1]) == [60.0]
  expect joined_cells([0, 1, 3, 4]) == [80.0]
  expect joined_cells([0, 1, 2, 3, 4, 5, 6, 7, 8]) == [120.0]
}

test "faces that are joined around another have it as a hole" {
  expect joined_cells([0, 1, 2, 3, 5, 6, 7, 8]) == [120.0, 40.0]
}

test "joined faces that only close at a point have one loop, which passes it twice" {
  expect joined_cells([0, 1, 2, 3, 5, 6, 7]) == [160.0]
}

test "a joined face keeps a hole that a crack only reaches" {
  expect joined_cells([0, 1], [rectangle(4, 4, 6, 6)]) == [60.0, 8.0]
}
