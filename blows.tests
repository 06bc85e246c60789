import random

import ./cracks {
  Blow, BlowError, Branching, GrowError, Impact, Pattern, Point, Scatter, Split, Style,
}
import ./growing {
  are_free_at, checked, even_split, grown, grown_in_style, have_same_pieces, plain, sorted_areas,
}
import ./rules { Plate, broken_rule }
import ./shapes { pane, point, polygon, rectangle, steep_triangle }

fn end_of(pattern: Pattern, index: Size) -> (Point, F64) {
  (pattern.cracks[index].to, pattern.cracks[index].stops.round_to(9))
}

fn blows_of(pattern: Pattern) -> List<Int> { pattern.cracks.map(crack => Int(crack.blow)) }

test "a second impact's rays stop on the first one's" {
  pattern = checked(pane(), [plain(point(100, 100)), plain(point(300, 200), time: 10.0)])
  expect blows_of(pattern) == [0, 0, 0, 0, 1, 1, 1, 1]
  expect end_of(pattern, 6) == (point(100, 200), 12.0) and pattern.cracks[6].stopped_by == 1
  expect end_of(pattern, 7) == (point(300, 100), 11.0) and pattern.cracks[7].stopped_by == 0
  expect sorted_areas(pattern) == [1e4, 1e4, 1e4, 2e4, 2e4, 2e4, 3e4] and pattern.duration == 12.0
}

test "a piece that one blow frees is broken by the next" {
  pattern = checked(pane(), [plain(point(100, 100)), plain(point(300, 200), time: 10.0)])
  expect [0.5, 5.0, 11.5, 13.0].map(time => pattern.pieces_at(time).size) == [1, 4, 6, 7]
  pieces = pattern.pieces_at(5.0)
  expect pieces.map(piece => piece.area) == [1e4, 2e4, 3e4, 6e4]
  expect pieces[3].shards.size == 4 and (pieces[3].center - point(250, 200)).length() < 1e-12
}

test "the tip that arrives later stops, whichever blow it's from" {
  together = checked(pane(), [plain(point(100, 100)), plain(point(300, 200))])
  expect end_of(together, 7) == (point(300, 0), 2.0)
  expect end_of(together, 0) == (point(300, 100), 2.0)
  expect end_of(together, 6) == (point(100, 200), 2.0)
  expect sorted_areas(together) == [1e4, 1e4, 2e4, 2e4, 2e4, 2e4, 2e4] and together.duration == 2.0

  later = checked(pane(), [plain(point(100, 100)), plain(point(300, 200), time: 1.5)])
  apart = checked(pane(), [plain(point(100, 100)), plain(point(300, 200), time: 10.0)])
  expect later.cracks.map(crack => crack.to) == apart.cracks.map(crack => crack.to)
  expect sorted_areas(later) == sorted_areas(apart) and later.duration == 3.5
}

test "in a dead heat the earlier blow's tip goes on, and speed decides the race" {
  // At speed 100, both tips get to (300, 100) at time 2.
  blows = [plain(point(100, 100)), plain(point(300, 200), time: 1.0)]
  expect checked(pane(), blows).cracks[0].to == point(400, 100)
  expect grown(pane(), blows, speed: 99.0).cracks[0].to == point(300, 100)
}

test "an impact on the spot of an earlier one sends out the rays that are new" {
  pattern = checked(pane(), [plain(point(200, 150)), plain(point(200, 150), rays: 8, time: 10.0)])
  expect blows_of(pattern) == [0, 0, 0, 0, 1, 1, 1, 1]
  expect sorted_areas(pattern) == List.filled(4, 11_250.0) + List.filled(4, 18_750.0)
  expect are_free_at(pattern, 10.0 + 1.5 * F64(2).sqrt())

  // It's the same while the first one's rays are growing, or have yet to move.
  sooner =
    checked(pane(), [plain(point(200, 150)), plain(point(200, 150), rays: 8, time: each(0.0, 0.5))])
  expect blows_of(sooner) == blows_of(pattern) and sorted_areas(sooner) == sorted_areas(pattern)
}

test "an impact in a growing crack's path stops it, and sends no ray along its line" {
  pattern = checked(pane(), [plain(point(100, 150)), plain(point(300, 150), time: each(0.0, 1.99))])
  expect blows_of(pattern) == [0, 0, 0, 0, 1, 1]
  expect end_of(pattern, 0) == (point(300, 150), 2.0) and pattern.cracks[0].stopped_by == 4
  expect sorted_areas(pattern) == [15e3, 15e3, 3e4, 3e4, 3e4]
}

test "an impact on a crack breaks both sides, and doesn't stop a tip that has got there" {
  // The tip is just there, a little further, or at the outline.
  pattern =
    checked(pane(), [plain(point(100, 150)), plain(point(300, 150), time: each(2.0, 2.01, 10.0))])
  expect blows_of(pattern) == [0, 0, 0, 0, 1, 1] and end_of(pattern, 0) == (point(400, 150), 3.0)
  expect sorted_areas(pattern) == [15e3, 15e3, 15e3, 15e3, 3e4, 3e4]
}

test "an impact where a crack has stopped sends a ray on along its line" {
  pattern = checked(pane(), [
    plain(point(100, 100)),
    plain(point(300, 200), time: 10.0),
    plain(point(100, 200), time: 20.0),
  ])
  expect pattern.cracks[8..].map(crack => crack.to) == [point(0, 200)]
}

test "an impact that misses a crack by the least amount breaks only its own side" {
  (side, time) = (each(0.0, 300.0), each(2.5, 10.0))
  near = Point { x: 300.0, y: F64(150).nextafter(side) }
  rays = checked(pane(), [plain(point(100, 150)), plain(near, time: time)]).cracks[4..]
    .map(crack => crack.to.y)
  expect rays.size == 4 and rays.has(side) and rays.has(150.0) and not rays.has(300.0 - side)
}

test "no crack runs along a ray that set out alone" {
  // Impacts on the lines of the lone one's two slanted rays, a lattice direction's length away.
  lone = point(200, 150)
  up = Point { x: -536_870_912.0, y: 929_887_697.0 } / F64(1 << 23)
  down = Point { x: up.x, y: -up.y }
  first = [lone + up, lone + down, lone].map(at => plain(at, rays: 3))
  expect checked(pane(), first).cracks[6..].map(crack => (crack.from, crack.to.y))
    == [(lone, 150.0)]

  behind = checked(pane(), first + [plain(point(190, 150), time: 0.5)])
  after = checked(pane(), first + [plain(point(190, 150), time: 50.0), even_split(30, time: 60.0)])
  expect behind.cracks.count(c => c.blow == 3) == 2 and after.cracks.count(c => c.blow == 3) == 2
}

test "a later impact on a slanted edge sends rays inward only, and frees the shards between them" {
  x = each(0.1, 0.7, 33.3, 77.7)
  at = Point { x, y: (2.0 * x).nextafter(each(0.0, 2.0 * x, 200.0)) }
  blows = [
    even_split(1),
    plain(at, rays: 8, time: 1.0),
    plain(at, rays: 16, time: each(1.0, 500.0)),
  ]
  pattern = checked(steep_triangle(), blows, speed: 1.0)
  expect blows_of(pattern) == [1, 1, 1, 1, 2, 2, 2, 2] and pattern.shards.size == 9
  expect pattern.cracks.all(crack => (crack.from - at).length() < 1e-12)
  expect pattern.shards.all(shard => shard.neighbors.size <= 2)
}

test "an impact where a crack meets a slanted edge breaks both sides" {
  // The first impact's level ray ends at (y / 2, y), or is on its way there.
  y = each(0.3, 1.1, 33.3, 77.7)
  at = Point { x: (y / 2.0).nextafter(each(0.0, y / 2.0, 100.0)), y }
  blows = [plain(Point { x: 90.0, y }), plain(at, rays: 8, time: each(1.0, 500.0))]
  pattern = checked(steep_triangle(), blows, speed: 1.0)
  rays = pattern.cracks[4..]
  expect rays.size == 3 and rays.all(ray => (ray.to - ray.from).length() > 0.1)
}

test "a later impact sends no ray along an edge that's diagonal but for rounding" {
  plate = Plate { corners: polygon([(1, 9), (6, 4), (7, 9)]).map(corner => corner / 10.0) }
  at = plate.corners[0].mix(plate.corners[1], F64(each(1..10)) / 10.0)
  pattern = checked(plate, [even_split(1), plain(at, rays: 8, time: 1.0)], speed: 1.0)
  expect pattern.cracks.size >= 3
    and pattern.cracks.all(crack => (crack.from - at).length() < 1e-14)
}

type Percent = Int where 1 <= it <= 99

// Strikes one edge of a triangle twice, and compares that with each impact by itself.
fn a_bend_changes_nothing(seed: Int, percents: (Percent, Percent)) -> Bool {
  var rng = random.new(seed)
  corners = polygon([(-9, -9), (9, -9), (0, 9)])
    .map(corner => { (corner + Point { x: rng.float(), y: rng.float() }) * 1.55 })

  // Each spot is off the edge by as much as a few roundings.
  spots = [percents.0, percents.1].map(percent => {
    corners[1].mix(corners[2], F64(percent) / 100.0) + point(1, 0) * (rng.float() - 0.5) * 2e-14
  })

  plate = Plate { corners }
  blows = spots.map(at => plain(at, rays: 7))
  alone = blows.map(blow => grown(plate, [blow], speed: 1.0).cracks.size) catch _ { return true }
  both = grown(plate, [blows[0], Blow { ..blows[1], time: 99.0 }], speed: 1.0)
  broken_rule(plate, both) is none and (percents.0 == percents.1 or both.cracks.size == alone.sum())
}

test "a spot that counts as on an edge still does once the first blow has bent it" (
  seed: Int,
  percents: (Percent, Percent),
) {
  expect a_bend_changes_nothing(seed, percents)
}

expect a_bend_changes_nothing(10, (31, 32))

// Whether the same cracks have started by a time, at the same indexes, and have got just as far.
fn has_same_past(before: Pattern, after: Pattern, time: F64) -> Bool {
  was = before.cracks.filter(crack => crack.starts <= time)
  was.size == after.cracks.count(crack => crack.starts <= time) and every i, crack in was {
    now = after.cracks[i]
    (now.from, now.starts, now.blow, now.parent)
        == (crack.from, crack.starts, crack.blow, crack.parent)
      and now.tip_at(time) is some(tip)
      and crack.tip_at(time) is some(old_tip)
      and (tip - old_tip).length() < 1e-12
  }
}

test "an impact on a slanted edge doesn't move an earlier scatter" {
  (triangle, seed) = (Plate { corners: polygon([(0, 0), (1, 0), (1, 2)]) }, each(1..=100))
  first = Blow { style: :scatter(Scatter {}) }

  // The first of these is right on the edge, and the second is a rounding error away.
  second = Blow {
    style: :impact(Impact { at: Point { x: 0.1, y: each(0.2, 0.3 - 0.1) } }),
    time: 1.0,
  }

  (alone, both) =
    (grown(triangle, [first], seed, speed: 1.0), grown(triangle, [first, second], seed, speed: 1.0))
  expect [0.0, 0.3, 0.7, F64(1).nextafter(0.0)].all(time => has_same_past(alone, both, time))
}

test "a split waits until no tip is moving, and cuts the largest piece" {
  pattern = checked(pane(), [plain(point(100, 100)), even_split(5, time: 1.0)])
  expect pattern.cracks[4..].map(crack => (crack.blow, crack.from, crack.starts))
    == List.filled(2, (1, point(250, 200), 3.0))
  expect [4, 5].map(cut => end_of(pattern, cut)).sorted_by(((to, _)) => to.y)
    == [(point(250, 100), 4.0), (point(250, 300), 4.0)]
  expect sorted_areas(pattern) == [1e4, 2e4, 3e4, 3e4, 3e4]
}

test "a split adds nothing if there are enough pieces" {
  pattern = checked(pane(), [plain(point(100, 100)), even_split(each(3, 4), time: each(1.0, 50.0))])
  expect pattern.cracks.size == 4 and pattern.duration == 3.0
}

test "starts that are due together go in list order" {
  expect blows_of(checked(pane(), [even_split(2), plain(point(50, 50))])) == [0, 0, 1, 1, 1, 1]
  expect blows_of(checked(pane(), [plain(point(50, 50)), even_split(2)])) == [0, 0, 0, 0]

  // The first cut stops at 1.5, and the split's second is then due with the impact.
  expect blows_of(checked(pane(), [even_split(3), plain(point(50, 50), time: 1.5)]))
    == [0, 0, 0, 0, 1, 1, 1, 1]
  expect blows_of(checked(pane(), [even_split(3), plain(point(50, 50), time: 1.4)]))
    == [0, 0, 1, 1, 1, 1]
  expect blows_of(checked(pane(), [even_split(3), even_split(4)])) == [0, 0, 0, 0, 1, 1]

  at_once = Scatter { starts: 2, stagger: 0.0, branching: cracks.no_branching }
  blows = [Blow { style: :scatter(at_once) }, plain(point(50, 50), rays: 3)]
  expect blows_of(checked(pane(), blows)) == [0, 0, 0, 0, 1, 1, 1]
}

test "a split cuts in the lulls between a scatter's starts" {
  slow = Scatter { starts: 2, stagger: 100.0, branching: cracks.no_branching }
  pattern = checked(pane(), [Blow { style: :scatter(slow) }, even_split(4)])
  expect blows_of(pattern) == [0, 0, 1, 1, 1, 1, 0, 0] and pattern.shards.size == 5
}

test "a later scatter begins at its time, and takes its spacing from the whole outline" {
  // Three starts on an area of 120,000 have a spacing of 200.
  scatter = Scatter { starts: 3, stagger: 1.5, branching: cracks.no_branching }
  pattern = checked(pane(), [plain(point(100, 100)), Blow { style: :scatter(scatter), time: 7.0 }])
  expect pattern.cracks[4..].map(crack => crack.starts) == [7.0, 7.0, 8.0, 8.0, 9.0, 9.0]
}

test "a later impact takes its reach from the whole outline" {
  // The reach is 400, and its first ring of 3 is at an eighth of that.
  impact = Impact {
    at: point(80, 60),
    rays: 4,
    rings: 3,
    jitter: 0.0,
    branching: cracks.no_branching,
  }

  pattern = checked(pane(), [plain(point(200, 150)), Blow { style: :impact(impact), time: 5.0 }])
  expect (pattern.cracks[8].from - impact.at).length().round_to(9) == 50.0
}

test "forks and rings follow their own blow's settings" {
  forking = Branching { rate: 9.0, angle: 0.5, generations: 1 }
  pattern = checked(pane(), [
    Blow { style: :impact(Impact { at: point(100, 100), branching: cracks.no_branching }) },
    Blow { style: :impact(Impact { at: point(300, 200), rings: 0, branching: forking }) },
    Blow { style: :scatter(Scatter { starts: 5, branching: cracks.no_branching }), time: 0.1 },
  ])

  expect Set.of(pattern.cracks.map(crack => "{crack.blow} {crack.kind}")).keys().sorted()
    == ["0 primary", "0 ring", "1 fork", "1 primary", "2 primary"]
}

test "a lone blow gives its style's pattern, from its own time on" (seed: Int) {
  style = each(Style.scatter(Scatter {}), :impact(Impact { at: point(150, 120) }), :split(Split {}))
  single = grown_in_style(pane(), style, seed)
  expect grown(pane(), [Blow { style }], seed) == single
  expect single.cracks.all(crack => crack.blow == 0)

  later = grown(pane(), [Blow { style, time: 2.0 }], seed)
  expect later.cracks.size == single.cracks.size
    and later.duration.is_near(single.duration + 2.0, 1e-12)
  for i, crack in single.cracks {
    moved = later.cracks[i]
    expect (moved.from, moved.to, moved.stopped_by) == (crack.from, crack.to, crack.stopped_by)
    expect moved.starts.is_near(crack.starts + 2.0, 1e-12)
      and moved.stops.is_near(crack.stops + 2.0, 1e-12)
  }

  expect sorted_areas(later) == sorted_areas(single)
}

test "no blows leave one uncracked shard" {
  pattern = checked(pane(), [])
  expect pattern.cracks.is_empty() and pattern.duration == 0.0
  expect pattern.shards is [whole] and (whole.area, whole.freed_at) == (120_000.0, 0.0)
  expect pattern.pieces_at(each(-1.0, 0.0, 9.0)) is [piece]
    and (piece.shards, piece.area, piece.center) == ([0], 120_000.0, point(200, 150))
}

test "no crack starts before its blow, however the times round" {
  (time, speed) = (F64(each(0..40)) * each(0.1, 1e-320, 1e250), each(49.0, 0.3, 1e-300))
  starts = grown(pane(), [plain(point(100, 100), time: time)], speed: speed).cracks[0].starts
  expect time <= starts <= time * (1.0 + 1e-15) + 1e-30 / speed
}

test "blows keep the rules so late that every tip takes no time at all" {
  time = each(1.7e9, 1e18, 1e280)
  impact = Blow { style: :impact(Impact { at: point(150, 120) }), time }
  scatter = Blow { style: :scatter(Scatter { starts: 5 }), time }
  pattern =
    checked(pane(), [plain(point(100, 100)), impact, impact, scatter, even_split(400, time)])
  expect pattern.shards.size >= 400 and pattern.pieces_at(time / 2.0).size == 4
}

test "a time that's out of order, negative or not finite is refused" {
  expect checked(pane(), [
    plain(point(1, 1)),
    plain(point(2, 2), time: 2.0),
    plain(point(3, 3), time: 1.0),
  ]) fails BlowError { blow: 2, problem: :bad_setting("time") }

  // The last of these is finite, but not once it's measured in the lattice's steps.
  time = each(-1.0, F64.nan(), F64.infinity(), 1e300)
  expect checked(pane(), [plain(point(1, 1), time: time)]) fails BlowError {
    blow: 0,
    problem: :bad_setting("time"),
  }
}

test "a refusal names the blow that caused it" {
  good = plain(point(100, 100))
  expect checked(pane(), [good, plain(point(500, 100), time: 1.0)]) fails BlowError {
    blow: 1,
    problem: :impact_outside,
  }

  expect checked(pane(), [good, plain(point(50, 50), rays: 2, time: 1.0)]) fails BlowError {
    blow: 1,
    problem: :bad_setting("rays"),
  }

  expect checked(pane(), [good, good, even_split(0, time: 1.0)]) fails BlowError {
    blow: 2,
    problem: :bad_setting("pieces"),
  }

  // These corners are in line, but for their rounding.
  flat = Plate { corners: polygon([(6, 0), (8, 2), (12, 6)]).map(corner => corner * (1.0 / 3.0)) }
  blows = [even_split(1), Blow { style: :scatter(Scatter {}) }]
  expect grown(flat, blows, speed: 1.0) fails BlowError { blow: 1, problem: :too_thin }

  expect "{BlowError { blow: 1, problem: :bad_setting("rays") }}"
    == "blow 1: the setting rays is outside its range"
}

test "a bad speed is no blow's fault" {
  expect grown(pane(), [plain(point(1, 1))], speed: 0.0) fails GrowError.bad_setting("speed")
}

test "of several faults, a bad setting of the pattern is named first, and then the earliest blow" {
  blows = [
    plain(point(100, 100)),
    plain(point(500, 100), time: 1.0),
    plain(point(50, 50), rays: 2, time: 2.0),
  ]
  expect checked(pane(), blows) fails BlowError { blow: 1, problem: :impact_outside }
  expect grown(pane(), blows, speed: 0.0) fails GrowError.bad_setting("speed")
  expect grown(pane(), blows, smallest_area: -1.0) fails GrowError.bad_setting("smallest_area")
}

type Few = Int where 0 <= it <= 6

type Shot =
  | even_impact(Few, Few, Few)
  | rough_impact(Few, Few)
  | edge_impact(Few, Few)
  | scatter(Few, Few)
  | split(Few)

data Step { shot: Shot, wait: Few, is_regular: Bool }

type Steps = List<Step> where it.size <= 5

type Shape = square | sieve | kite

// The points (x, y) with both from 1 to 7 are in the material, or on its edge.
fn Shape.plate(self) -> Plate {
  match self {
    :square => Plate { corners: rectangle(0, 0, 8, 8) }
    :sieve => Plate {
      corners: polygon([(0, 0), (9, 0), (9, 7), (7, 7), (7, 9), (0, 9)]),
      holes: [rectangle(2, 2, 3, 3), polygon([(5, 4), (6, 5), (5, 5)])],
    }
    :kite => Plate { corners: polygon([(3, -7), (91, 4), (83, 97), (-9, 77)]).map(c => c / 10.0) }
  }
}

fn Step.style(self, plate: Plate) -> Style {
  jitter = if @is_regular { 0.0 } else { 0.7 }
  match @shot {
    :even_impact(x, y, rays) => plain(point(1 + x, 1 + y), rays: [3, 4, 4, 6, 8, 8, 16][rays]).style
    :rough_impact(x, y) => :impact(Impact { at: point(1 + x, 1 + y), rays: 4, rings: 2, jitter })
    :edge_impact(edge, along) => {
      (from, to) = (edge % plate.corners.size, (edge + 1) % plate.corners.size)
      at = plate.corners[from].mix(plate.corners[to], F64(along) / 7.0)
      :impact(Impact { at, rays: 8, rings: 1, jitter })
    }
    :scatter(starts, stagger) => :scatter(Scatter { starts, stagger: F64(stagger), jitter })
    :split(pieces) => :split(Split { pieces: 1 + 4 * pieces, jitter })
  }
}

// With so few spots and times, blows keep landing on cracks, on tips and on each other.
fn blows_for(steps: [Step], plate: Plate) -> List<Blow> {
  var blows = List<Blow>(), time = 0.0
  for step in steps {
    time += [0.0, 0.0, 1.0, 2.0, 3.0, 5.0, 40.0][step.wait]
    blows.push(Blow { style: step.style(plate), time })
  }

  blows
}

test "mixed blows keep every rule" (shape: Shape, steps: Steps, seed: Int) {
  blows = blows_for(steps, shape.plate())
  pattern = checked(shape.plate(), blows, seed, speed: 1.0)
  expect pattern.cracks.all(crack => crack.starts >= blows[crack.blow].time)
  for blow in blows {
    if blow.style is :split(split) { expect pattern.shards.size >= split.pieces }
  }
}

test "mixed blows keep every rule with a smallest area" (
  shape: Shape,
  steps: Steps,
  seed: Int,
  size: Few,
) {
  (plate, blows) = (shape.plate(), blows_for(steps, shape.plate()))
  smallest_area = [1e-300, 0.01, 0.5, 1.0, 4.0, 20.0, 100.0][size]
  (pattern, without) = (
    grown(plate, blows, seed, speed: 1.0, smallest_area: smallest_area),
    grown(plate, blows, seed, speed: 1.0),
  )
  expect rules.broken_with_smallest(plate, pattern, without, smallest_area) is none

  // No crumb holds two pieces together that have come apart and are each big enough.
  for time in blows.map(blow => blow.time) + [pattern.duration / 2.0] {
    expect pattern.pieces_at(time).size
      >= without.pieces_at(time).count(piece => piece.area >= smallest_area)
  }
}

test "a blow never changes the past" (shape: Shape, steps: Steps, last: Step, seed: Int) {
  blows = blows_for(steps + [last], shape.plate())
  before = grown(shape.plate(), blows[..steps.size], seed, speed: 1.0)
  after = grown(shape.plate(), blows, seed, speed: 1.0)

  // No crack stops within rounding of this time, as one may of a whole number.
  time = blows[steps.size].time - 1e-5 / 3.0
  expect has_same_past(before, after, time)
  expect have_same_pieces(before, after, time, tolerance: 1e-10)
}

test "each cut is across the largest piece, at the first moment when no tip is moving" (
  shape: Shape,
  steps: Steps,
  seed: Int,
) {
  blows = blows_for(steps, shape.plate())
  pattern = grown(shape.plate(), blows, seed, speed: 1.0)
  cuts = List
    .filled_by(pattern.cracks.size, index => index)
    .filter(index => blows[pattern.cracks[index].blow].style is :split(_))
  for pair in cuts.chunks(2) {
    (cut, earlier) = (pattern.cracks[pair[0]], pattern.cracks[..pair[0]])
    expect earlier.all(crack => crack.stops <= cut.starts)
    expect cut.starts == blows[cut.blow].time or earlier.any(crack => crack.stops == cut.starts)

    // Some tip was moving whenever another crack started while the split was waiting.
    for index, other in earlier {
      if blows[cut.blow].time < other.starts and other.blow > cut.blow {
        expect earlier[..index].any(crack => crack.stops > other.starts)
      }
    }

    pieces = pattern.pieces_at(cut.starts + 1e-12)
    expect blows[cut.blow].style is :split(split)
      and pattern.pieces_at(cut.starts - 1e-12).size < split.pieces
    for piece in pieces {
      edges = piece.shards.flat_map(index => pattern.shards[index].outline)
      if edges.any(edge => edge.crack == pair[0]) {
        expect pieces.all(other => other.area <= piece.area + 1e-10)
      }
    }
  }
}
