// Grows large patterns, and checks the rules that can be checked without comparing every pair.

import math { tau }
import random
import vectors { vec2 }

import cracks { Impact, Outline, Pattern, Point, Scatter, Shard, Split, Style }

pub data Plate { corners: List<Point>, holes: List<List<Point>> = [] }

pub data Broken { rule: Text }

pub fn square(center: Point, half: F64) -> List<Point> {
  [vec2(-half, -half), vec2(half, -half), vec2(half, half), vec2(-half, half)].map(
    corner => center + corner
  )
}

fn flower(corners: Size) -> Plate {
  Plate {
    corners: List.filled_by(corners, i => {
      angle = tau * F64(i) / F64(corners)
      vec2(angle.cos(), angle.sin()) * (100.0 + 40.0 * (25.0 * angle).sin())
    }),
  }
}

// Its area is a sum of equal terms, whose roundings all lean the same way.
fn ruler(marks: Size) -> Plate {
  top = List.filled_by(marks, i => vec2(100.3 - 200.0 * F64(i) / F64(marks), 100.3))
  Plate { corners: [vec2(-99.7, -99.7), vec2(100.3, -99.7)] + top }
}

fn sieve(rows: Size) -> Plate {
  gap = 200.0 / F64(rows)
  Plate {
    corners: square(vec2(0.0, 0.0), 100.0),
    holes: List.filled_by(rows * rows, i => {
      square((vec2(F64(i % rows), F64(i / rows)) + 0.5) * gap - 100.0, gap / 5.0)
    }),
  }
}

fn area_within(corners: [Point]) -> F64 {
  List.filled_by(corners.size, i => corners[i].cross(corners[(i + 1) % corners.size])).sum() / 2.0
}

fn is_convex(shard: Shard) -> Bool {
  corners = shard.corners()
  shard.outline.all(
    edge => corners.all(corner => (edge.to - edge.from).cross(corner - edge.from) > -1e-10)
  )
}

pub fn check(plate: Plate, pattern: Pattern) {
  check_areas(plate, pattern)
  check_edges(pattern)

  // On a square, every shard is convex. One with cracks that crossed inside it wouldn't be.
  if plate.corners.size == 4
      and plate.holes.is_empty()
      and not pattern.shards.all(shard => is_convex(shard)) {
    fail Broken { rule: "cracks never cross" }
  }
}

pub fn check_areas(plate: Plate, pattern: Pattern) {
  area = area_within(plate.corners) - plate.holes.sum(hole => area_within(hole))
  if not pattern.shards.sum(shard => shard.area).is_near(area, 1e-11 * area) {
    fail Broken { rule: "the areas add up" }
  }
}

pub fn check_edges(pattern: Pattern) {
  // Each shared edge has to cancel out with the same edge, run the other way by the neighbor.
  var unmatched = Map<(Int, Int, u64, u64, u64, u64), Int>()
  for index, shard in pattern.shards {
    for edge in shard.outline + shard.holes.flatten() {
      neighbor = edge.neighbor else continue
      (from, to) = if index < neighbor { (edge.from, edge.to) } else { (edge.to, edge.from) }
      key = (
        min(index, neighbor),
        max(index, neighbor),
        from.x.bits(),
        from.y.bits(),
        to.x.bits(),
        to.y.bits(),
      )
      unmatched.get_or_insert(key, 0) += if index < neighbor { 1 } else { -1 }
    }
  }

  if unmatched.any((_, count) => count != 0) { fail Broken { rule: "both shards list an edge" } }
}

pub fn run(name: Str, plate: Plate, style: Style) {
  var rng = random.new(1)
  began = Clock.monotonic()
  pattern = cracks.grow(Outline(plate.corners, plate.holes), style, edit rng)
  Console.print("{name}: {pattern.shards.size} shards in {Clock.monotonic() - began}")
  check(plate, pattern)
}

fn main() {
  at = vec2(0.0, 0.0)
  pane = Plate { corners: square(at, 100.0) }
  run("scatter", pane, :scatter(Scatter { starts: 15_000 }))
  run("impact", pane, :impact(Impact { at, rays: 300, rings: 300 }))
  run("split", pane, :split(Split { pieces: 100_000 }))
  run("1,000 rays", pane, :impact(Impact { at, rays: 1_000 }))

  run("200,000 corners in a row", ruler(200_000), :split(Split { pieces: 2 }))

  for (name, plate) in [("50,000 corners", flower(50_000)), ("1,600 holes", sieve(40))] {
    run("scatter on {name}", plate, :scatter(Scatter {}))
    run("impact on {name}", plate, :impact(Impact { at }))
    run("split on {name}", plate, :split(Split { pieces: 1_000 }))
  }
}
