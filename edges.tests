// Impacts on edges, corners and cracks.

import random

import ./cracks { Blow, Crack, Impact, Outline, Pattern, Point }
import ./rules { Plate, broken_rule }
import ./shapes { point, rectangle }

fn pane() -> Plate { Plate { corners: rectangle(0, 0, 400, 300) } }

fn grown(plate: Plate, blows: [Blow], seed: Int = 1) -> Pattern {
  var rng = random.new(seed)
  pattern = cracks.grow_blows(Outline(plate.corners, plate.holes), blows, edit rng, 100.0)
  if broken_rule(plate, pattern) is some(rule) { panic("{rule}") }
  pattern
}

fn plain(at: Point, rays: Int = 4, rings: Int = 0, time: F64 = 0.0) -> Blow {
  Blow {
    style: :impact(Impact { at, rays, rings, jitter: 0.0, branching: cracks.no_branching }),
    time,
  }
}

fn rounded(at: Point) -> (F64, F64) { (at.x.round_to(3), at.y.round_to(3)) }

fn ends(all: [Crack]) -> List<(F64, F64)> { all.map(crack => rounded(crack.to)) }

fn areas(pattern: Pattern, places: Size = 2) -> List<F64> {
  pattern.shards.map(shard => shard.area.round_to(places)).sorted()
}

fn are_free_at(pattern: Pattern, time: F64) -> Bool {
  pattern.shards.all(shard => shard.freed_at.round_to(3) == time)
}

test "an impact on an edge has rings on both sides" {
  pattern = grown(pane(), [plain(point(200, 0), rings: 1)])
  expect ends(pattern.cracks) == [(200.0, 300.0), (72.525, 0.0), (327.475, 0.0)]
  expect pattern.cracks[1..].all(ring => rounded(ring.from) == (200.0, 127.475))
  expect areas(pattern) == [8_125.0, 8_125.0, 51_875.0, 51_875.0] and are_free_at(pattern, 4.88)
  expect pattern.shards.sum(shard => shard.neighbors.size) == 2 * 4
}

test "the halves beside an impact on an edge are mirror images" {
  pattern = grown(pane(), [plain(point(200, 0), rings: 7)])
  expect pattern.cracks.size == 15 and pattern.shards.size == 16
  for shard in pattern.shards {
    expect pattern.shards.any(other => {
      rounded(other.center) == rounded(Point { x: 400.0 - shard.center.x, y: shard.center.y })
        and other.area.is_near(shard.area, 1e-6)
        and other.freed_at.is_near(shard.freed_at, 1e-9)
    })
  }
}

test "an impact on a corner has rings on both sides" {
  pattern = grown(pane(), [plain(point(0, 0), rays: 8, rings: 1)])
  expect ends(pattern.cracks) == [(300.0, 300.0), (0.0, 176.777), (176.777, 0.0)]
  expect pattern.cracks[1..].all(ring => rounded(ring.from) == (125.0, 125.0))
  expect areas(pattern) == [11_048.54, 11_048.54, 33_951.46, 63_951.46]
  expect are_free_at(pattern, 4.474)
}
