import random

import ./rules { Plate, broken_rule }
import ./shapes { point, polygon, rectangle }

type Shape = square | comb | sieve | splinter | speck | distant

// Each has the point (1, 1) inside it, before it's scaled or moved.
fn Shape.place(self, given: Point) -> Point {
  match self {
    :square | :comb | :sieve => given
    :splinter => Point { x: given.x, y: given.x + given.y * 1e-5 }
    :speck => given * 1e-90
    :distant => given * 0.1 + Point { x: 3e6, y: -7e6 }
  }
}

fn Shape.plate(self) -> Plate {
  comb = polygon([(0, 0), (0, 9), (2, 8), (3, 2), (4, 9), (6, 9), (6, 2), (8, 2), (8, 9), (9, 0)])
  plate = match self {
    :square | :splinter => Plate { corners: rectangle(0, 0, 12, 12) }
    :comb | :speck | :distant => Plate { corners: comb }
    :sieve => Plate {
      corners: rectangle(0, 0, 12, 12),
      holes: [rectangle(2, 2, 4, 4), rectangle(5, 5, 7, 7), polygon([(8, 1), (11, 2), (9, 11)])],
    }
  }

  Plate {
    corners: plate.corners.map(corner => @place(corner)),
    holes: plate.holes.map(hole => hole.map(corner => @place(corner))),
  }
}

fn grown(shape: Shape, style: Style, seed: Int = 1, speed: F64 = 1.0) -> Pattern {
  var rng = random.new(seed)
  grow(Outline(shape.plate().corners, shape.plate().holes), style, edit rng, speed)
}

type Jitter = Int where 0 <= it <= 4
type Few = Int where 0 <= it <= 12

test "an impact keeps the rules" (shape: Shape, seed: Int, rays: Few, jitter: Jitter) {
  style = Impact { at: shape.place(point(1, 1)), rays: 3 + rays, jitter: F64(jitter) / 4.0 }
  expect broken_rule(shape.plate(), grown(shape, :impact(style), seed)) is none
}

test "eight even rays from the middle of a square hit its corners exactly" {
  pattern = grown(:square, :impact(Impact { at: point(6, 6), rays: 8, jitter: 0.0 }))
  expect pattern.cracks[1].to == point(12, 12) and pattern.shards.size == 8
  expect pattern.shards.all(shard => shard.area == 18.0 and shard.neighbors.size == 2)
}

test "an impact on an edge or a corner sends rays inward only" {
  (at, rays) = each((point(6, 0), 3), (point(0, 0), 1), (point(12, 12), 1))
  pattern = grown(:square, :impact(Impact { at, rays: 8, jitter: 0.0 }))
  expect pattern.cracks.size == rays and pattern.shards.size == rays + 1
  expect broken_rule(Shape.square.plate(), pattern) is none
}

test "an impact that misses the material is refused" {
  at = each(point(3, 3), point(13, 1), Point { x: 1e300, y: 0.0 })
  expect grown(:sieve, :impact(Impact { at })) fails :impact_outside
}

test "an impact's settings are checked" {
  good = Impact { at: point(1, 1) }
  (style, name) = each(
    (Impact { at: Point { x: F64.nan(), y: 1.0 } }, "at"),
    (Impact { ..good, rays: 2 }, "rays"),
    (Impact { ..good, jitter: 1.5 }, "jitter"),
  )

  expect grown(:square, :impact(style)) fails :bad_setting(wrong) and wrong == name
}

test "speed scales the times, and nothing else" {
  style = Style.impact(Impact { at: point(1, 1) })
  (slow, fast) = (grown(:comb, style), grown(:comb, style, speed: 4.0))
  expect fast.duration == slow.duration / 4.0
  expect fast.cracks
    == slow.cracks.map(c => Crack { ..c, starts: c.starts / 4.0, stops: c.stops / 4.0 })
  expect fast.shards == slow.shards.map(shard => Shard { ..shard, freed_at: shard.freed_at / 4.0 })
}

test "a speed that gives no usable times is refused" {
  speed = each(0.0, -1.0, F64.nan(), F64.infinity(), 1e-320)
  expect grown(:square, :impact(Impact { at: point(1, 1) }), speed: speed) fails :bad_setting(
    "speed"
  )
}

test "the outline's corners come back exactly as they were given" {
  corners = [Point { x: 0.001, y: 0.1 }, Point { x: 1000.7, y: 0.3 }, Point { x: 1e-9, y: 700.1 }]
  var rng = random.new(1)
  pattern = grow(Outline(corners), :impact(Impact { at: point(100, 100) }), edit rng)
  expect corners.all(corner => pattern.shards.any(shard => shard.corners().has(corner)))
}
