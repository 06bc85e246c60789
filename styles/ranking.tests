import ../geometry/exact { Lattice }
import ../growth { Growth }
import ../outline { Outline }
import ../shapes { point, rectangle }

type Spot = Int where 1 <= it <= 11
type Way = Int where 0 <= it <= 3

// Cracks that start together, and each run one way.
type Round = List<(Spot, Spot, Way)> where it.size <= 4

const ways = [(1, 0), (0, 1), (-1, 0), (0, -1)]

// After each round, the ranking has to agree with a fresh look at the whole mesh.
fn agrees_throughout(rounds: [Round]) -> Bool {
  outline = Outline(rectangle(0, 0, 14, 14), [rectangle(12, 5, 13, 6), rectangle(5, 12, 6, 13)])
  var growth = Growth(outline, 10.0), ranking = Ranking()
  ranking.catch_up(growth.mesh)
  for round in rounds {
    time = growth.at_rest_since() else panic("the last round has ended")
    for (x, y, way) in round {
      direction = Lattice { x: ways[way].0, y: ways[way].1 }
      _ = growth.start(Lattice.nearest(point(x, y) / outline.step), time, [direction])
    }

    growth.run(F64.infinity())
    ranking.catch_up(growth.mesh)
    areas = faces.all(growth.mesh).map(face => area_of(face, growth.mesh)).sorted().reversed()
    var drained = copy ranking
    ranked =
      List.filled_by(ranking.count, _ => area_of(drained.take_largest(growth.mesh), growth.mesh))
    if ranked != areas { return false }
  }

  true
}

// It's a whole number of the outline's unit squares.
fn area_of(face: Face, mesh: Mesh) -> F64 { (Mass.of(face.sides(mesh)).area.ldexp(-108)).round() }

test "the ranking keeps up with any cracks" (rounds: List<Round>) {
  expect agrees_throughout(rounds)
}

test "the ranking finds a pinwheel of cracks that only touch each other" {
  pinwheel: Round = [(3, 4, 0), (8, 3, 1), (9, 8, 2), (4, 9, 3)]
  expect agrees_throughout([[(1, 1, 2), (11, 11, 0)], pinwheel, [(6, 6, 0), (6, 1, 1)]])
}
