import random

import ./growing { grown, grown_in_style, plain }
import ./rules { Plate, broken_rule }
import ./shapes { pane, point, polygon, rectangle, steep_triangle, wide_triangle }

type Shape = square | comb | sieve | splinter | speck | distant

// Each has the point (1, 1) inside it, before it's scaled or moved.
fn Shape.place(self, given: Point) -> Point {
  match self {
    :square | :comb | :sieve => given
    :splinter => Point { x: given.x, y: given.x + given.y * 1e-5 }
    :speck => given * 1e-90
    :distant => given * 0.1 + Point { x: 3e6, y: -7e6 }
  }
}

fn Shape.plate(self) -> Plate {
  comb = polygon([(0, 0), (0, 9), (2, 8), (3, 2), (4, 9), (6, 9), (6, 2), (8, 2), (8, 9), (9, 0)])
  plate = match self {
    :square | :splinter => Plate { corners: rectangle(0, 0, 12, 12) }
    :comb | :speck | :distant => Plate { corners: comb }
    :sieve => Plate {
      corners: rectangle(0, 0, 12, 12),
      holes: [rectangle(2, 2, 4, 4), rectangle(5, 5, 7, 7), polygon([(8, 1), (11, 2), (9, 11)])],
    }
  }

  Plate {
    corners: plate.corners.map(corner => @place(corner)),
    holes: plate.holes.map(hole => hole.map(corner => @place(corner))),
  }
}

// Like `grown_in_style`, but at a speed that suits these shapes' size.
fn grown_on(
  shape: Shape,
  style: Style,
  seed: Int = 1,
  speed: F64 = 1.0,
  smallest_area: F64 = 0.0,
) -> Pattern {
  grown_in_style(shape.plate(), style, seed, speed, smallest_area)
}

type Jitter = Int where 0 <= it <= 4
type Few = Int where 0 <= it <= 12

test "an impact keeps the rules" (shape: Shape, seed: Int, rays: Few, rings: Few, jitter: Jitter) {
  style = Impact {
    at: shape.place(point(1, 1)),
    rays: 3 + rays,
    rings: rings / 2,
    jitter: F64(jitter) / 4.0,
  }

  expect broken_rule(shape.plate(), grown_on(shape, :impact(style), seed)) is none
}

test "eight even rays from the middle of a square hit its corners exactly" {
  pattern = grown_on(:square, plain(point(6, 6), rays: 8).style)
  expect pattern.cracks[1].to == point(12, 12) and pattern.shards.size == 8
  expect pattern.shards.all(shard => shard.area == 18.0 and shard.neighbors.size == 2)
}

test "without jitter, a ring joins each ray to the next at the same radius" {
  center = point(6, 6)
  pattern = grown_on(:square, plain(center, rays: 6, rings: 3).style)
  expect broken_rule(Shape.square.plate(), pattern) is none

  // The third ring's radius is 5.5, so all three fit in the square.
  rings = pattern.cracks.filter(crack => crack.kind == :ring)
  expect rings.size == 18 and pattern.shards.size == 24
  for ring in rings {
    expect ring.parent is some(ray) and ring.stopped_by == (ray + 1) % 6
    expect (ring.from - center).length().is_near((ring.to - center).length(), 1e-7)
  }

  // The pieces around the impact come free first.
  expect pattern.shards[..6].all(shard => shard.corners().has(center))
}

test "an impact on an edge or a corner sends rays inward only" {
  (at, rays) = each((point(6, 0), 3), (point(0, 0), 1), (point(12, 12), 1))
  pattern = grown_on(:square, plain(at, rays: 8).style)
  expect pattern.cracks.size == rays and pattern.shards.size == rays + 1
  expect broken_rule(Shape.square.plate(), pattern) is none
}

test "an impact that misses an edge or a corner by a rounding error is taken to be on it" {
  x = 12.0 + each(-2e-15, 2e-15)
  (y, rays) = each((6.0, 4), (12.0, 2))
  expect x != 12.0 and grown_on(:square, plain(Point { x, y }, rays: 7).style).cracks.size == rays
}

test "an impact on a slanted edge is accepted, and sends rays inward only" {
  // Doubling is exact, so each of these is right on the edge from (100, 200) to (0, 0).
  x = each(0.1, 0.2, 0.3, 0.7)
  at = Point { x, y: 2.0 * x }
  pattern = grown(steep_triangle(), [plain(at, rays: 8)], speed: 1.0)
  expect pattern.cracks.size == 4 and pattern.shards.size == 5
  expect pattern.cracks.all(crack => (crack.from - at).length() < 1e-13)
}

type Percent = Int where 0 <= it <= 100

test "an impact anywhere along an edge keeps the rules, and no ray heads outward" (
  shape: Shape,
  edge: Few,
  percent: Percent,
  seed: Int,
) {
  plate = shape.plate()
  ring = if each(true, false) { plate.corners } else { plate.holes.last() else plate.corners }
  at = ring[edge % ring.size].mix(ring[(edge + 1) % ring.size], F64(percent) / 100.0)
  pattern = grown_on(shape, :impact(Impact { at, rings: 2 }), seed)
  expect broken_rule(plate, pattern) is none

  // A ray that headed outward would stop within rounding of its start.
  rounding = 1e-14 * (plate.corners.map(corner => corner.max_abs_component()).max() else 0.0)
  rays = pattern.cracks.filter(crack => crack.kind == :primary)
  expect rays.all(ray => (ray.from - at).length() < rounding < (ray.to - at).length())
  expect percent == 0 or percent == 100 or rays.size >= 5
}

test "a sliver beside the outline has its center on it" {
  // The impact just misses the edge to (0.6, 0.4), and one ray runs all the way beside it.
  corners = polygon([(1, 9), (6, 4), (7, 9)]).map(corner => corner / 10.0)
  at = Point { x: 0.1 + 1.6e-15, y: 0.9 }
  shards = grown(Plate { corners }, [plain(at, rays: 8, rings: 7)], speed: 1.0).shards
  expect shards.any(shard => shard.area < 1e-15 and shard.corners().any(corner => corner.y < 0.41))
  for shard in shards {
    expect 0.1 <= shard.center.x <= 0.7 and 0.4 <= shard.center.y <= 0.9
  }
}

test "an impact that misses the material is refused" {
  barely = each(Point { x: 12.0 + 1e-13, y: 1.0 }, Point { x: 2.0 + 1e-13, y: 3.0 })
  at = each(point(3, 3), point(13, 1), Point { x: 1e300, y: 0.0 }, barely)
  expect grown_on(:sieve, :impact(Impact { at })) fails :impact_outside
}

test "an impact's settings are checked" {
  good = Impact { at: point(1, 1) }
  (style, name) = each(
    (Impact { at: Point { x: F64.nan(), y: 1.0 } }, "at"),
    (Impact { ..good, rays: 2 }, "rays"),
    (Impact { ..good, rings: -1 }, "rings"),
    (Impact { ..good, jitter: 1.5 }, "jitter"),
  )

  expect grown_on(:square, :impact(style)) fails :bad_setting(wrong) and wrong == name
}

test "speed scales the times, and nothing else" {
  style = Style.impact(Impact { at: point(1, 1) })
  (slow, fast) = (grown_on(:comb, style), grown_on(:comb, style, speed: 4.0))
  expect fast.duration == slow.duration / 4.0
  expect fast.cracks
    == slow.cracks.map(c => Crack { ..c, starts: c.starts / 4.0, stops: c.stops / 4.0 })
  expect fast.shards == slow.shards.map(shard => Shard { ..shard, freed_at: shard.freed_at / 4.0 })
}

test "a speed that gives no usable times is refused" {
  speed = each(0.0, -1.0, F64.nan(), F64.infinity(), 1e-320, 1e308)
  expect grown_on(:square, :impact(Impact { at: point(1, 1) }), speed: speed) fails :bad_setting(
    "speed"
  )
}

test "the outline's corners come back exactly as they were given" {
  corners = [Point { x: 0.001, y: 0.1 }, Point { x: 1000.7, y: 0.3 }, Point { x: 1e-9, y: 700.1 }]
  var rng = random.new(1)
  pattern = grow(Outline(corners), :impact(Impact { at: point(100, 100) }), edit rng)
  expect corners.all(corner => pattern.shards.any(shard => shard.corners().has(corner)))
}

test "scattered starts keep the rules" (
  shape: Shape,
  seed: Int,
  starts: Few,
  stagger: Few,
  jitter: Jitter,
) {
  style = Scatter { starts: 2 * starts, stagger: F64(stagger), jitter: F64(jitter) / 4.0 }
  pattern = grown_on(shape, :scatter(style), seed)
  expect broken_rule(shape.plate(), pattern) is none
  expect pattern.cracks.count(crack => crack.kind == :primary) == 4 * starts
}

test "without jitter, scattered cracks follow the grain, and each start adds a shard" {
  pattern = grown_on(:square, :scatter(Scatter {
    starts: 20,
    grain: F64(45).to_radians(),
    jitter: 0.0,
    branching: no_branching,
  }))

  slopes = pattern.cracks.map(c => ((c.to.y - c.from.y) / (c.to.x - c.from.x)).round_to(9))
  expect slopes.all(slope => slope.abs() == 1.0) and slopes.has(1.0) and slopes.has(-1.0)
  expect pattern.shards.size == 21
}

test "stagger spreads the starts over time" {
  // Four starts on an area of 144 have a spacing of 6.
  pattern =
    grown_on(:square, :scatter(Scatter { starts: 4, stagger: 2.0, branching: no_branching }))
  expect pattern.cracks.map(crack => crack.starts) == [0.0, 0.0, 3.0, 3.0, 6.0, 6.0, 9.0, 9.0]
}

test "with no starts, the outline is one shard that's free from the beginning" {
  pattern = grown_on(:sieve, :scatter(Scatter { starts: 0 }))
  expect pattern.cracks.is_empty() and pattern.duration == 0.0
  expect pattern.shards is [whole] and whole.holes.size == 3 and whole.freed_at == 0.0
}

fn strip(thickness: F64) -> Outline {
  Outline(rectangle(0, 0, 1, 1).map(corner => Point { x: corner.x, y: corner.y * thickness }))
}

test "a scatter whose grain runs along a hair doesn't fork without end" {
  var rng = random.new(1)
  expect grow(strip(1e-7), :scatter(Scatter { jitter: 0.0 }), edit rng).shards.size < 2000
}

test "a scatter's starts limit its shards, however thin the outline" (
  digits: Few,
  starts: Few,
  stagger: Few,
  jitter: Jitter,
  seed: Int,
) {
  style = Scatter { starts, stagger: F64(stagger), jitter: (F64(jitter) / 4.0).powi(20) }
  var rng = random.new(seed)
  expect grow(strip(F64(10).powi(-digits)), :scatter(style), edit rng).shards.size
    <= 1 + 200 * starts
}

test "a scatter blames the outline, and not its own defaults, if there's no room to start" {
  // These corners are in line, but for their rounding.
  flat = polygon([(6, 0), (8, 2), (12, 6)]).map(corner => corner * (1.0 / 3.0))
  var rng = random.new(1)
  expect grow(Outline(flat), :scatter(Scatter {}), edit rng) fails :too_thin
}

test "a scatter's settings are checked" {
  (style, name) = each(
    (Scatter { starts: -1 }, "starts"),
    (Scatter { stagger: -1.0 }, "stagger"),
    (Scatter { stagger: 1e300 }, "stagger"),
    (Scatter { grain: F64.infinity() }, "grain"),
    (Scatter { jitter: F64.nan() }, "jitter"),
  )

  expect grown_on(:square, :scatter(style)) fails :bad_setting(wrong) and wrong == name
}

test "the same random numbers give the same pattern, and others don't" {
  style = Style.scatter(Scatter { starts: 10 })
  expect grown_on(:comb, style, 5) == grown_on(:comb, style, 5)
  expect grown_on(:comb, style, 5) != grown_on(:comb, style, 6)
}

test "without jitter, the seed only changes an impact through its forks" {
  forking = Impact { at: point(150, 120), jitter: 0.0 }
  (impact, are_same) = each((Impact { ..forking, branching: no_branching }, true), (forking, false))
  patterns = [1, 2].map(seed => grown_in_style(pane(), :impact(impact), seed))
  expect (patterns[0] == patterns[1]) == are_same
}

test "splitting keeps the rules, and gives just the pieces asked for" (
  shape: Shape,
  seed: Int,
  pieces: Few,
  jitter: Jitter,
) {
  pattern =
    grown_on(shape, :split(Split { pieces: 1 + 3 * pieces, jitter: F64(jitter) / 4.0 }), seed)
  expect broken_rule(shape.plate(), pattern) is none and pattern.shards.size == 1 + 3 * pieces
}

test "one more piece comes from splitting the largest" (shape: Shape, seed: Int, pieces: Few) {
  areas =
    grown_on(shape, :split(Split { pieces: 1 + pieces }), seed).shards.map(s => s.area).sorted()
  after = grown_on(shape, :split(Split { pieces: 2 + pieces }), seed).shards.map(s => s.area)

  // A piece gets new corners from its neighbor's crack, so its area is rounded differently.
  total = areas.sum()
  is_kept = areas.map(area => after.any(kept => (kept - area).abs() <= 1e-8 * total))
  expect is_kept == List.filled(pieces, true) + [false]
}

test "without jitter, a square splits into a checkerboard" {
  shards = grown_on(:square, :split(Split { pieces: 16, jitter: 0.0 })).shards
  expect shards.all(shard => shard.area == 9.0)
  expect shards.sum(shard => shard.neighbors.size) == 2 * 24
}

test "each split starts when the one before it has stopped" {
  cracks = grown_on(:comb, :split(Split { pieces: 9 })).cracks
  for i in 2..cracks.size by 2 {
    expect cracks[i].starts == max(cracks[i - 2].stops, cracks[i - 1].stops)
  }
}

test "a piece is split even if no cut through its center is clear of its holes" {
  specks = [rectangle(9_000, 9_000, 9_001, 9_001), rectangle(-9_001, -9_001, -9_000, -9_000)]
  outline = Outline(rectangle(-100_000, -100_000, 100_000, 100_000), specks)
  var rng = random.new(1)
  expect grow(outline, :split(Split { pieces: 2, jitter: 0.0 }), edit rng).shards.size == 2
}

test "a split's settings are checked" {
  expect grown_on(:square, :split(Split { pieces: 0 })) fails :bad_setting("pieces")
  expect grown_on(:square, :split(Split { jitter: -0.1 })) fails :bad_setting("jitter")
}

test "splitting gives up on pieces that are too small for floats" {
  // Floats are an eighth apart out here.
  far = 1_000_000_000_000_000
  outline = Outline(rectangle(far, far, far + 1, far + 1))
  var rng = random.new(1)
  expect grow(outline, :split(Split { pieces: 5000 }), edit rng) fails :too_thin
}

type Generations = Int where 0 <= it <= 4
type Degrees = Int where 1 <= it <= 179

test "forks keep the rules at any angle" (
  shape: Shape,
  seed: Int,
  degrees: Degrees,
  generations: Generations,
) {
  branching = Branching { rate: 2.0, angle: F64(degrees).to_radians(), generations }
  style = each(
    Style.scatter(Scatter { starts: 3, branching }),
    Style.impact(Impact { at: shape.place(point(1, 1)), rays: 5, rings: 2, branching }),
  )

  pattern = grown_on(shape, style, seed)
  expect broken_rule(shape.plate(), pattern) is none
  expect pattern.cracks.all(crack => crack.kind != :fork or crack.generation <= generations)
}

test "forks come at the rate and the angle that were asked for, on both sides" {
  branching = Branching { rate: 40.0, angle: 0.5, generations: 1 }
  cracks = grown_on(:square, :scatter(Scatter { starts: 1, jitter: 0.0, branching })).cracks

  // The one start's two cracks cross the square, which is one spacing.
  turns = cracks.filter_map(fork => {
    parent = cracks[try fork.parent]
    (before, after) = (parent.to - parent.from, fork.to - fork.from)
    before.cross(after).atan2(before.dot(after)).round_to(6)
  })

  expect 32 <= turns.size <= 48
  expect turns.all(turn => turn.abs() == 0.5) and turns.has(0.5) and turns.has(-0.5)
}

test "branching's settings are checked" {
  good = Branching { rate: 1.0, angle: 1.0 }
  (branching, name) = each(
    (Branching { ..good, rate: -1.0 }, "branching.rate"),
    (Branching { ..good, rate: 1e300 }, "branching.rate"),
    (Branching { ..good, angle: 0.0 }, "branching.angle"),
    (Branching { ..good, angle: 4.0 }, "branching.angle"),
    (Branching { ..good, generations: -1 }, "branching.generations"),
  )

  expect grown_on(:square, :scatter(Scatter { branching })) fails :bad_setting(wrong)
    and wrong == name
}

test "a smallest area keeps the rules at any scale" (
  shape: Shape,
  seed: Int,
  rank: Percent,
  jitter: Jitter,
) {
  style = each(
    Style.scatter(Scatter { starts: 6, jitter: F64(jitter) / 4.0 }),
    Style.impact(Impact {
      at: shape.place(point(1, 1)),
      rays: 8,
      rings: 3,
      jitter: F64(jitter) / 4.0,
    }),
    Style.split(Split { pieces: 20, jitter: F64(jitter) / 4.0 }),
  )

  without = grown_on(shape, style, seed)
  areas = without.shards.map(shard => shard.area).sorted()
  smallest_area = areas[rank * (areas.size - 1) / 100]
  pattern = grown_on(shape, style, seed, 1.0, smallest_area)
  expect rules.broken_with_smallest(shape.plate(), pattern, without, smallest_area) is none
}

type Spot = Int where 0 <= it <= 8
type Spots = List<(Spot, Spot)> where 3 <= it.size <= 9

// With no jitter and so few places for a corner, cracks keep hitting corners and lining up with
// edges.
test "any small outline that's accepted keeps the rules" (
  spots: Spots,
  hole: (Spot, Spot)?,
  at: (Spot, Spot),
  seed: Int,
) {
  // Putting the corners in order around a point makes most of these outlines simple.
  corners =
    polygon(spots.map(((x, y)) => (2 * x, 2 * y))).sorted_by(c => (c.y - 8.3).atan2(c.x - 7.9))
  holes = if hole is some((x, y)) { [rectangle(x + 4, y + 4, x + 5, y + 5)].list() } else { [] }
  outline = Outline(corners, holes) catch _ { return }
  style = each(
    Style.scatter(Scatter { starts: 3, jitter: 0.0, stagger: 0.0 }),
    Style.impact(Impact { at: point(at.0 + 4, at.1 + 4), rays: 8, rings: 2, jitter: 0.0 }),
    Style.split(Split { pieces: 12, jitter: 0.0 }),
  )

  var rng = random.new(seed)
  pattern = grow(outline, style, edit rng) catch :impact_outside { return }
  expect broken_rule(Plate { corners, holes }, pattern) is none
}

fn fingerprint(pattern: Pattern) -> u64 {
  var numbers = List<F64>()
  for crack in pattern.cracks {
    numbers.extend([crack.from.x, crack.from.y, crack.to.x, crack.to.y, crack.starts, crack.stops])
  }

  for shard in pattern.shards {
    numbers.extend([shard.area, shard.center.x, shard.center.y, shard.freed_at])
    numbers.extend(shard.corners().map(corner => corner.x))
  }

  var hash: u64 = 0
  for number in numbers { hash = hash *% 1_000_003 +% number.bits() }
  hash
}

test "the default styles give the patterns and the neighbors that they always have" {
  (style, expected) = each(
    (Style.scatter(Scatter {}), u64(2756057633007021962)),
    (Style.impact(Impact { at: point(150, 120) }), u64(6770638225390329525)),
    (Style.split(Split {}), u64(8390999125344377035)),
  )

  var hash: u64 = 0
  for seed in 1..=100 {
    pattern = grown_in_style(pane(), style, seed)
    hash = hash *% 1_000_003 +% fingerprint(pattern)
    for shard in pattern.shards {
      for neighbor in shard.neighbors { hash = hash *% 1_000_003 +% u64(neighbor) }
    }
  }

  expect hash == expected
}

test "impacts on a slanted edge and on a crack's end give the same patterns, to the last digit" {
  (smallest_area, shard_count, expected) =
    each((0.0, 1_934, u64(3408894840574957586)), (10.0, 1_721, u64(7105508369170991343)))
  blows = [
    Blow { style: :impact(Impact { at: Point { x: 132.4, y: 200.7 } }) },
    Blow { style: :impact(Impact { at: Point { x: 300.4, y: 74.7 } }), time: 10.0 },
  ].list()

  var patterns = List<Pattern>(), hash: u64 = 0
  for seed in 1..=20 {
    earlier = grown(wide_triangle(), blows, seed).cracks
    third = Blow { style: :impact(Impact { at: earlier[earlier.size - 1].to }), time: 20.0 }
    pattern = grown(wide_triangle(), blows + [third], seed, smallest_area: smallest_area)
    hash = hash *% 1_000_003 +% fingerprint(pattern)
    patterns.push(pattern)
  }

  expect patterns.sum(pattern => pattern.cracks.size) == 1_914
  expect patterns.sum(pattern => pattern.shards.size) == shard_count
  expect hash == expected
}
