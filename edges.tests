// Impacts on edges, corners and cracks.

import math { tau }

import ./cracks { Blow, Crack, Impact, Point, Scatter }
import ./geometry/plane
import ./growing { are_free_at, checked, even_split, plain, sorted_areas, sorted_piece_areas }
import ./rules { Plate }
import ./shapes { pane, point, polygon, rectangle, wide_triangle }

fn rounded(at: Point) -> (F64, F64) { (at.x.round_to(3), at.y.round_to(3)) }

fn ends(all: [Crack]) -> List<(F64, F64)> { all.map(crack => rounded(crack.to)) }

test "an impact on a hole's edge cracks the pane to the outline, and frees nothing" {
  plate = Plate { ..pane(), holes: [rectangle(100, 100, 200, 200)] }
  pattern = checked(plate, [plain(point(200, 150))])
  expect ends(pattern.cracks) == [(400.0, 150.0)] and pattern.duration == 2.0
  expect pattern.shards is [whole]
    and (whole.area, whole.holes.size, whole.freed_at) == (110_000.0, 1, 0.0)
  expect pattern.seams.is_empty()
}

test "an impact on a hole's corner frees the shard between its two rays" {
  plate = Plate { ..pane(), holes: [rectangle(100, 100, 200, 200)] }
  pattern = checked(plate, [plain(point(200, 200))])
  expect ends(pattern.cracks) == [(400.0, 200.0), (200.0, 300.0)]
  expect sorted_areas(pattern, places: 2) == [20_000.0, 90_000.0]
    and are_free_at(pattern, 2.0, tolerance: 5e-4)
  expect pattern.shards.map(shard => shard.neighbors) == [[1], [0]]
}

test "an impact on an edge has rings on both sides" {
  pattern = checked(pane(), [plain(point(200, 0), rings: 1)])
  expect ends(pattern.cracks) == [(200.0, 300.0), (72.525, 0.0), (327.475, 0.0)]
  expect pattern.cracks[1..].all(ring => rounded(ring.from) == (200.0, 127.475))
  expect sorted_areas(pattern, places: 2) == [8_125.0, 8_125.0, 51_875.0, 51_875.0]
    and are_free_at(pattern, 4.88, tolerance: 5e-4)
  expect pattern.shards.sum(shard => shard.neighbors.size) == 2 * 4
}

test "the halves beside an impact on an edge are mirror images" {
  pattern = checked(pane(), [plain(point(200, 0), rings: 7)])
  expect pattern.cracks.size == 15 and pattern.shards.size == 16
  for shard in pattern.shards {
    expect pattern.shards.any(other => {
      rounded(other.center) == rounded(Point { x: 400.0 - shard.center.x, y: shard.center.y })
        and other.area.is_near(shard.area, 1e-6)
        and other.freed_at.is_near(shard.freed_at, 1e-9)
    })
  }
}

test "an impact on a corner has rings on both sides" {
  pattern = checked(pane(), [plain(point(0, 0), rays: 8, rings: 1)])
  expect ends(pattern.cracks) == [(300.0, 300.0), (0.0, 176.777), (176.777, 0.0)]
  expect pattern.cracks[1..].all(ring => rounded(ring.from) == (125.0, 125.0))
  expect sorted_areas(pattern, places: 2) == [11_048.54, 11_048.54, 33_951.46, 63_951.46]
  expect are_free_at(pattern, 4.474, tolerance: 5e-4)
}

type Few = Int where 0 <= it <= 12

// A place on the outline or on a hole. It's a corner if `sevenths` is a multiple of 7.
data Place { ring: Few, edge: Few, sevenths: Few }

fn Place.on(self, plate: Plate) -> Point {
  ring = ([plate.corners].list() + plate.holes)[@ring % (1 + plate.holes.size)]
  ring[@edge % ring.size].mix(ring[(@edge + 1) % ring.size], F64(@sevenths % 7) / 7.0)
}

// It has level, upright and slanted edges, and corners that turn both ways.
fn ragged() -> Plate {
  Plate {
    corners: polygon([(0, 0), (400, 0), (400, 290), (230, 210), (170, 330), (-20, 270)]),
    holes: [rectangle(70, 70, 140, 140), polygon([(230, 60), (330, 80), (270, 150)])],
  }
}

// An impact is placed differently once there's been another blow, even this one that does nothing.
fn first_or_later(blow: Blow, is_later: Bool) -> List<Blow> {
  if is_later { [even_split(1), blow] } else { [blow] }
}

fn first_ring_closes(at: Point, rays: Int, is_later: Bool) -> Bool {
  pattern = checked(ragged(), first_or_later(plain(at, rays, rings: 15), is_later))

  // The first of 15 rings is at a 64th of the reach.
  radius = (ragged().corners.map(corner => (corner - at).length()).max() else 0.0) / 64.0
  pattern.cracks.is_empty() or pattern.shards.all(shard => {
    distances = shard.corners().map(corner => (corner - at).length())
    distances.all(distance => distance >= 1e-9)
      or distances.all(distance => distance < radius + 1e-6)
  })
}

test "the first ring closes every wedge around an impact on the outline" (
  place: Place,
  rays: Few,
  is_later: Bool,
) {
  expect first_ring_closes(place.on(ragged()), 3 + rays, is_later)
}

expect first_ring_closes(point(330, 80), 3, false)

test "a hole that fits between two rays has rings on both sides, and just one beyond it" {
  // The inner rings meet the hole, and the outer ones pass behind it. Some of them are level or
  // upright.
  (rays, quarters) = (each(3..=12), each(0..4))
  (at, turn) = (point(200, 150), plane.heading(tau * F64(quarters) / 4.0))
  hole = polygon([(0, 0), (33, 5), (33, 9)]).map(corner => at + corner.rotate(turn))
  plate = Plate { ..pane(), holes: [hole] }
  rings = checked(plate, [plain(at, rays, rings: 15)]).cracks.filter(crack => crack.kind == :ring)
  for ring in rings {
    expect rings.count(other => rules.distance_from(other, ring.from.mix(ring.to, 0.5)) < 1e-3) == 1
  }

  // The first ring is at a 64th of the reach, which is 250.
  first = rings.filter(ring => (ring.from - at).length() < 4.0)
  expect first.count(ring => plate.depth_of(ring.to).abs() < 1e-9) == 2
}

// How far a ring crack turns from the way out from the impact. A turn to the right is negative.
fn turn_of(ring: Crack, at: Point) -> F64 {
  (outward, run) = (ring.from - at, ring.to - ring.from)
  outward.cross(run).atan2(outward.dot(run))
}

test "with jitter, the ring cracks to the right mirror those that their ray sends left" (
  place: Place,
  is_later: Bool,
  seed: Int,
) {
  at = place.on(ragged())
  all = checked(
    ragged(),
    first_or_later(Blow { style: :impact(Impact { at }) }, is_later),
    seed,
  ).cracks
  rings = all.filter(crack => crack.kind == :ring)
  rightward = rings.filter(ring => turn_of(ring, at) < 0.0)
  ray = rightward.first()?.parent else return
  leftward = rings.filter(ring => ring.parent == ray and turn_of(ring, at) > 0.0)
  expect all[ray].kind == :primary and rightward.size == leftward.size
  for i, ring in rightward {
    expect ring.parent == ray and (ring.from - leftward[i].from).length() < 1e-9
    expect turn_of(ring, at).is_near(-turn_of(leftward[i], at), 1e-6)
    expect ((ring.stops - ring.starts) * 50.0).is_near((ring.to - ring.from).length(), 1e-9)
  }
}

test "an impact that's on a crack, or just off the outline, sends ring cracks only to the left" {
  at = each(point(200, 150), Point { x: 100.0, y: 1e-9 })
  all = checked(pane(), [plain(point(50, 150)), plain(at, rays: 7, rings: 3, time: 9.0)]).cracks
  turns = all.filter(crack => crack.kind == :ring).map(ring => turn_of(ring, at))
  expect turns.size >= 3 and turns.all(turn => turn > 0.0)
}

fn regular(sides: Size) -> Plate {
  Plate {
    corners: List.filled_by(sides, i => {
      angle = tau * F64(i) / F64(sides)
      Point { x: angle.cos(), y: angle.sin() } * 200.0
    }),
  }
}

test "an equilateral triangle stays whole when its only rays would run along the edges" {
  plate = Plate { corners: [point(0, 0), point(400, 0), Point { x: 200.0, y: 346.41016151377545 }] }
  pattern = checked(plate, [plain(each(plate.corners), rays: 6, rings: each(0, 7))])
  expect pattern.cracks.is_empty() and pattern.duration == 0.0
  expect pattern.shards is [whole] and whole.freed_at == 0.0
}

test "an impact on a corner of a regular hexagon only cracks it across" {
  at = each(regular(6).corners)
  pattern = checked(regular(6), [plain(at, rays: 6)])
  expect pattern.cracks is [crack] and (crack.to + at).length() < 1e-6
  expect sorted_areas(pattern, places: 2) == [51_961.52, 51_961.52]
    and are_free_at(pattern, 4.0, tolerance: 5e-4)
}

test "a first impact on a diagonal edge sends no ray along it" {
  plate = Plate { corners: polygon([(0, 0), (400, 0), (0, 400)]) }
  pattern = checked(plate, [plain(Point { x: 100.1, y: 299.9 }, rays: 8)])
  expect ends(pattern.cracks) == [(0.0, 299.9), (0.0, 199.8), (100.1, 0.0)]
  expect pattern.shards.map(shard => (shard.area.round_to(3), shard.freed_at.round_to(3)))
    == [(5_010.005, 1.001), (5_010.005, 1.416), (25_009.985, 2.999), (44_970.005, 2.999)]
  expect pattern.duration.round_to(3) == 2.999
}

test "a first impact that's a rounding below a level edge sends no ray along it" {
  plate = Plate { corners: rectangle(0, 0, 4, 3).map(corner => corner / 10.0) }
  pattern = checked(plate, [plain(Point { x: 0.2, y: 0.29999999999999993 })])
  expect pattern.cracks.size == 1 and sorted_areas(pattern, places: 12) == [0.06, 0.06]
}

// The rays of a plain impact, by how many gaps each is from the x axis.
fn gaps_of(all: [Crack], rays: Int) -> List<Int> {
  all.map(crack => {
    run = crack.to - crack.from
    (run.y.atan2(run.x) / tau * F64(rays)).round().to_int_clamped(-rays, rays).floor_mod(rays)
  })
}

type Nudge = Int where -1 <= it <= 1

fn nudged(at: Point, by: (Nudge, Nudge)) -> Point {
  Point { x: at.x.nextafter(at.x + F64(by.0)), y: at.y.nextafter(at.y + F64(by.1)) }
}

// The rays that head into the material from a spot, and not along a crack that the spot is on.
fn free_rays(plate: Plate, earlier: [Crack], at: Point, rays: Size) -> List<Int> {
  under = earlier.filter(crack => rules.distance_from(crack, at) < 1e-12)
  List.filled_by(rays, ray => Int(ray)).filter(ray => {
    ahead = at + plane.heading(tau * F64(ray) / F64(rays)) * 1e-3
    plate.depth_of(ahead) > 1e-9 and under.all(crack => rules.distance_from(crack, ahead) > 1e-9)
  })
}

// With these counts of rays, most edges of a regular polygon have one that's parallel to them.
test "an impact on the outline sends just the rays that head inward" (
  shape: Few,
  place: Place,
  nudge: (Nudge, Nudge),
  is_later: Bool,
) {
  plate = if shape < 3 { ragged() } else { regular(shape) }
  (at, rays) = (nudged(place.on(plate), nudge), 4 * max(shape, 2))
  pattern = checked(plate, first_or_later(plain(at, rays), is_later))
  expect gaps_of(pattern.cracks, rays) == free_rays(plate, [], at, rays)
}

test "a ray runs along an edge if it's within a millionth of a radian of it" {
  (tilt, scale) = (each(0.99e-6, 1.01e-6), each(1.0, 1e-90, 3e90))
  corners = [point(0, 0), Point { x: 400.0, y: -400.0 * tilt }, point(200, 300)]
  (share, is_later) = (each(0.0, 0.3), each(false, true))
  plate = Plate { corners: corners.map(corner => corner * scale) }
  blows = first_or_later(plain(plate.corners[0].mix(plate.corners[1], share)), is_later)
  expect gaps_of(checked(plate, blows).cracks, 4).has(0) == (tilt > 1e-6)
}

test "an impact that's on two edges but not on their corner sends no ray along either" {
  plate = Plate { corners: polygon([(1, 9), (6, 4), (7, 9)]).map(corner => corner / 10.0) }
  at = Point { x: 0.1 + 1e-15, y: 0.9 }
  pattern = checked(plate, first_or_later(plain(at, rays: 8), each(false, true)))
  expect pattern.cracks.all(crack => (crack.to - at).length() < 1e-14)
}

test "an impact where a crack meets the outline sends rays along neither" {
  pattern = checked(pane(), [plain(point(100, 100)), plain(point(100, 0), rays: 8, time: 10.0)])
  expect ends(pattern.cracks[4..]) == [(200.0, 100.0), (0.0, 100.0)]
  expect pattern.shards.map(shard => shard.area) == [2e4, 6e4, 5e3, 5e3, 5e3, 25e3]
  expect pattern.shards.map(shard => shard.freed_at.round_to(3))
    == [2.0, 3.0] + List.filled(4, 11.414)
  expect sorted_piece_areas(pattern, 9.0) == [1e4, 2e4, 3e4, 6e4]
}

test "an impact on a level ray from a slanted edge breaks both sides" {
  pattern = checked(wide_triangle(), [
    plain(point(390, 2)),
    plain(Point { x: 132.4, y: 200.7 }, time: 10.0),
    plain(Point { x: 50.0, y: 200.7 }, time: 20.0),
  ])

  expect (pattern.cracks[4].from.y, pattern.cracks[4].to.y) == (200.7, 200.7)
  expect ends(pattern.cracks[6..]) == [(50.0, 262.5), (50.0, 2.0)] and pattern.shards.size == 8
  above = pattern.shards.filter(shard => shard.center.y > 200.7)
  expect above.map(shard => (shard.area.round_to(2), shard.freed_at.round_to(3)))
    == [(2_546.16, 20.618), (4_027.5, 20.618)]
}

// A crack's ends are on it, and so is any point between them if it's level or upright.
fn spots_on(crack: Crack) -> List<Point> {
  run = crack.to - crack.from
  [crack.from, crack.to] + if run.x == 0.0 or run.y == 0.0 { [crack.from + run * 0.3] } else { [] }
}

test "an impact on a returned crack sends every ray that's free, and each gets somewhere" (
  place: Place,
  is_later: Bool,
  is_regular: Bool,
  pick: Size,
  quarters: Few,
) {
  origin = place.on(ragged())
  first = if is_regular {
    plain(origin, 12, 1)
  } else {
    Blow { style: :impact(Impact { at: origin, rings: 1 }) }
  }

  blows = first_or_later(first, is_later)
  earlier = checked(ragged(), blows).cracks
  spots = earlier.flat_map(crack => spots_on(crack))
  if spots.is_empty() { return }

  (at, rays) = (spots[pick % spots.size], 4 * (1 + quarters))
  added = checked(ragged(), blows + [plain(at, rays, time: 99.0)]).cracks[earlier.size..]
  expect gaps_of(added, rays) == free_rays(ragged(), earlier, at, rays)
  expect added.all(ray => starts_at(ray, at, earlier) and (ray.to - at).length() > 1e-9)
}

// A ray at a shallow angle to a crack takes longer to get clear of it, and starts where it does.
fn starts_at(ray: Crack, at: Point, earlier: [Crack]) -> Bool {
  (ray.from - at).length() < 1e-9 or earlier.any(crack => {
    sine =
      (ray.to - ray.from).normalize_or_zero().cross((crack.to - crack.from).normalize_or_zero())
    [at, ray.from].all(spot => rules.distance_from(crack, spot) < 1e-12)
      and (ray.from - at).length() * sine.abs() < 1e-12
  })
}

test "a ray that's all but along a crack still grows, from where it's clear of that" {
  first = Blow {
    style: :impact(Impact { at: point(330, 80).mix(point(270, 150), 4.0 / 7.0), rings: 1 }),
  }

  (blows, at) = (first_or_later(first, true), Point { x: 390.4975680586708, y: 51.04333765924048 })
  earlier = checked(ragged(), blows).cracks
  added = checked(ragged(), blows + [plain(at, rays: 44, time: 99.0)]).cracks[earlier.size..]
  expect earlier.any(crack => spots_on(crack).has(at)) and added.size == 44
  expect added.all(ray => starts_at(ray, at, earlier) and (ray.to - at).length() > 1e-9)
}

fn flipped(at: Point, does_flip: Bool) -> Point {
  if does_flip { Point { x: at.y, y: at.x } } else { at }
}

test "an impact on a ray from a slanted edge is the same wherever the ray's tip has got to" {
  // The ray is 200 to 400 long. Its tip is far from the impact, near it, past it or at rest.
  (x, is_upright) = (F64(each(0..30)) * 6.7 + 200.1, each(false, true))
  (gap, wait) = (each(10.0, 190.0), each(0.0, 0.99, 1.01, 30.0))
  plate = Plate { corners: wide_triangle().corners.map(corner => flipped(corner, is_upright)) }
  origin = Point { x, y: 300.0 - 0.75 * x }
  blows = first_or_later(plain(flipped(origin, is_upright)), is_later: true)
  at = flipped(Point { ..origin, x: x - gap }, is_upright)
  earlier = checked(plate, blows).cracks
  if not earlier.any(ray => [ray.from, ray.to].all(end => flipped(end, is_upright).y == origin.y)) {
    return
  }

  added = checked(plate, blows + [plain(at, time: wait * gap / 100.0)]).cracks[earlier.size..]
  expect gaps_of(added, 4) == if is_upright { [0, 2] } else { [1, 3] }
  expect added.all(ray => (ray.to - at).length() > 0.1)
}

test "an impact on a tip that has just branched keeps the rules, however their times round" {
  plate = Plate { corners: polygon([(200, 0), (400, 170), (200, 400), (0, 230)]) }
  first = Impact {
    at: Point { x: 136.58561555310143, y: 346.0977732201362 },
    rays: 8,
    rings: 2,
    jitter: 0.0,
  }

  tip = Point { x: 306.5308027014067, y: 176.15258607183097 }
  blows = [Blow { style: :impact(first), time: 1.0 }, plain(tip, time: 3.403387885251671)]
  expect checked(plate, blows, seed: 29_059).cracks.count(crack => crack.blow == 1) == 4
}

test "a ray from a slanted edge takes no rays from an impact that it can't get to" {
  // The first impact's upright ray is in the way.
  blows = [plain(point(90, 2)), plain(Point { x: 132.4, y: 200.7 }, time: 10.0)]
  pattern = checked(wide_triangle(), blows + [plain(Point { x: 50.0, y: 200.7 }, time: 10.0)])
  expect pattern.cracks.count(crack => crack.blow == 2) == 4
}

test "a ray from beside an edge that's left out for a crack still puts a corner on that edge" {
  // The first impact's level ray is headed for the second, until the third cuts it off.
  blows = first_or_later(plain(Point { x: 132.4, y: 200.7 }), is_later: true)
  pattern =
    checked(wide_triangle(), blows + [plain(Point { x: 4e-14, y: 200.7 }), plain(point(20, 190))])
  expect pattern.cracks.all(crack => crack.blow != 2 and rounded(crack.to) != (0.0, 200.7))
  expect pattern.shards.any(shard => shard.corners().any(corner => rounded(corner) == (0.0, 200.7)))
}

test "a ray runs along a crack if it's within a millionth of a radian of it" {
  (tilt, time) = (each(0.99e-6, 1.01e-6), each(0.0, 0.1, 99.0))
  scatter = Scatter { starts: 1, grain: tilt, jitter: 0.0, branching: cracks.no_branching }
  first = Blow { style: :scatter(scatter) }
  at = checked(pane(), [first]).cracks[0].from
  expect checked(pane(), [first, plain(at, time: time)]).cracks.size
    == if tilt > 1e-6 { 6 } else { 4 }
}

test "an impact on a crack's end sends no ray along it, even if that counts as on a corner" {
  (plate, at) = (regular(each(6, 8)), each(0..6))
  first = plain(plate.corners[at], rays: 8)
  earlier = checked(plate, [first]).cracks
  for crack in earlier {
    added = checked(plate, [first, plain(crack.to, rays: 24, time: 9.0)]).cracks[earlier.size..]
    expect gaps_of(added, 24) == free_rays(plate, earlier, crack.to, 24)
  }
}
