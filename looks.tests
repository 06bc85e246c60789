// Measures what each setting does to a pattern, since a pattern can keep every rule and still
// ignore its settings. The seeds are fixed, and a count is allowed about four standard deviations.

import math { pi, tau }
import random

import ./cracks { Branching, Crack, Impact, Outline, Pattern, Point, Scatter, Split, Style }
import ./growing { grown_in_style }
import ./rules { Plate }
import ./shapes { point, polygon, rectangle }

const center = Point { x: 6.0, y: 6.0 }

fn on_square(style: Style, seed: Int = 1, speed: F64 = 1.0) -> Pattern {
  grown_in_style(Plate { corners: rectangle(0, 0, 12, 12) }, style, seed, speed)
}

fn run_of(crack: Crack) -> Point { crack.to - crack.from }

fn turn(from: Point, to: Point) -> F64 { from.cross(to).atan2(from.dot(to)) }

fn direction_of(crack: Crack) -> F64 { turn(point(1, 0), run_of(crack)) }

// Whether the values stay between the limits, and come within a tenth of the range of each.
fn fill(values: [F64], low: F64, high: F64) -> Bool {
  margin = (high - low) / 10.0
  values.all(value => low - 1e-6 <= value <= high + 1e-6)
    and values.any(value => value < low + margin)
    and values.any(value => value > high - margin)
}

test "the defaults are those in the README" {
  (scatter, impact, split) = (Scatter {}, Impact { at: center }, Split {})
  expect (scatter.starts, scatter.stagger, scatter.grain, scatter.jitter) == (30, 12.0, 0.0, 1.0)
  expect (impact.rays, impact.rings, impact.jitter) == (14, 7, 0.7)
  expect (split.pieces, split.jitter) == (60, 0.6)
}

test "primary cracks grow at the given speed, forks at 0.9 of it, and rings at 0.5" (seed: Int) {
  speed = each(1.0, 7.0)
  style =
    each(Style.scatter(Scatter { starts: 5 }), :impact(Impact { at: center }), :split(Split {}))
  for crack in on_square(style, seed, speed).cracks {
    share = match crack.kind {
      :primary => 1.0
      :fork => 0.9
      :ring => 0.5
    }

    expect ((crack.stops - crack.starts) * share * speed - run_of(crack).length()).abs() < 1e-11
  }
}

test "forks go on for just as many generations as were asked for" {
  generations = each(0..5)
  branching = Branching { rate: 8.0, angle: 1.0, generations }
  style = each(
    Style.scatter(Scatter { starts: 1, branching }),
    Style.impact(Impact { at: center, rays: 3, rings: 0, branching }),
  )

  expect on_square(style).cracks.map(crack => crack.generation).max() == generations
}

test "a fork forks as often as a primary crack, per spacing or per reach" {
  (style, length) = each(
    (Style.scatter(Scatter { starts: 4, branching: Branching { rate: 60.0, angle: 1.0 } }), 6.0),
    (
      Style.impact(Impact {
        at: center,
        rings: 0,
        branching: Branching { rate: 60.0, angle: 1.0 },
      }),
      center.length(),
    ),
  )

  // It measures the gap before each crack's first fork, on cracks that are at least two gaps long.
  all = on_square(style).cracks
  generation = each(0, 1)
  var gaps = Map<Size, F64>()
  for fork in all {
    parent = fork.parent else continue
    if all[parent].generation == generation and run_of(all[parent]).length() > length / 30.0 {
      _ = gaps.get_or_insert(parent, (fork.from - all[parent].from).length() / length * 60.0)
    }
  }

  mean = gaps.values().sum() / F64(gaps.size)
  expect (mean - 1.0).abs() < 2.0 / F64(gaps.size).sqrt()
  expect gaps.size
    == all.count(crack => crack.generation == generation and run_of(crack).length() > length / 30.0)
}

test "a crack goes on forking, at uneven gaps, for as far as it runs" {
  // The one ray that heads inward runs along the diagonal, which is the reach.
  branching = Branching { rate: 40.0, angle: 1.0 }
  all = on_square(:impact(Impact {
    at: point(0, 0),
    rays: 8,
    rings: 0,
    jitter: 0.0,
    branching,
  })).cracks

  mean_gap = point(12, 12).length() / 40.0
  var gaps = List<F64>()
  for index, crack in all {
    if crack.generation == 2 { continue }
    var last = crack.from
    for fork in all.filter(other => other.parent == index) {
      gaps.push((fork.from - last).length() / mean_gap)
      last = fork.from
    }

    expect (crack.to - last).length() / mean_gap <= 1.8
  }

  expect fill(gaps, 0.2, 1.8)
}

test "jitter varies a fork's angle, to either side" {
  jitter = each(0.5, 1.0)
  (angle, leeway) = each((1.0, 1.0), (pi - 0.5, 0.5))
  branching = Branching { rate: 20.0, angle, generations: 1 }
  all = on_square(
    each(
      Style.scatter(Scatter { starts: 5, jitter, branching }),
      Style.impact(Impact { at: center, rings: 0, jitter, branching }),
    )
  ).cracks

  turns = all.filter_map(fork => turn(run_of(all[try fork.parent]), run_of(fork)))
  expect fill(turns.map(turned => (turned.abs() - angle) / leeway), -0.3 * jitter, 0.3 * jitter)
  expect F64(turns.sum(turned => if turned > 0.0 { 1 } else { -1 })).abs()
    < 4.0 * F64(turns.size).sqrt()
}

// The direction of one of each start's two cracks.
fn scattered_directions(grain: F64, jitter: F64) -> List<F64> {
  all = on_square(:scatter(Scatter {
    starts: 1200,
    grain,
    jitter,
    branching: cracks.no_branching,
  })).cracks

  List.filled_by(1200, start => direction_of(all[2 * start]))
}

test "at full jitter, a scatter's directions are all equally likely" {
  var counts = List.filled(12, 0)
  for angle in scattered_directions(each(0.0, 0.3), 1.0) {
    counts[(angle / pi * 12.0).floor().to_int_clamped(-12, 12).floor_mod(12)] += 1
  }

  expect counts.all(count => 62 <= count <= 138)
}

test "at half jitter, a scatter's cracks stray half as far from the grain" {
  quarters = scattered_directions(0.3, 0.5).map(angle => (angle - 0.3) / (pi / 2.0))
  expect fill(quarters.map(quarter => quarter - quarter.round()), -0.25, 0.25)
}

test "jitter turns an impact, and makes the gaps between its rays uneven" {
  jitter = each(0.5, 1.0)
  impact = Impact { at: center, rays: 400, rings: 0, jitter, branching: cracks.no_branching }
  rays = on_square(:impact(impact)).cracks
  gaps = List.filled_by(399, i => turn(run_of(rays[i]), run_of(rays[i + 1])) / tau * 400.0)
  expect fill(gaps, 1.0 - 0.9 * jitter, 1.0 + 0.9 * jitter)

  firsts = List.filled_by(400, seed => {
    direction_of(on_square(:impact(Impact { ..impact, rays: 8 }), seed).cracks[0]) / tau * 8.0
  })

  expect fill(firsts, -0.45 * jitter, 1.45 * jitter)
}

test "rings are closer together near the impact" {
  impact = Impact { at: center, rays: 8, rings: 5, jitter: 0.0, branching: cracks.no_branching }
  rings = on_square(:impact(impact)).cracks.filter(crack => crack.parent == 1)
  radii = [0.0] + rings.map(ring => (ring.from - center).length())
  gaps = List.filled_by(5, i => radii[i + 1] - radii[i])
  expect rings.size == 5 and every i in 1..5 { gaps[i] > 1.05 * gaps[i - 1] }
}

test "jitter leaves out some ring cracks, and moves and tilts the rest" {
  jitter = each(0.5, 1.0)
  impact = Impact { at: center, rays: 400, rings: 1, jitter, branching: cracks.no_branching }
  rings = on_square(:impact(impact)).cracks.filter(crack => crack.kind == :ring)
  expect (F64(400 - rings.size) - 120.0 * jitter).abs() < 36.0

  places = rings.map(ring => 2.0 * ((ring.from - center).length() / center.length()).pow(2.0 / 3.0))
  tilts = rings.map(ring => turn(ring.from - center, run_of(ring)) - pi / 2.0 - pi / 400.0)
  expect fill(places, 1.0 - 0.4 * jitter, 1.0 + 0.4 * jitter)
  expect fill(tilts, -0.2 * jitter, 0.2 * jitter)
}

test "forks send out rings too, and nothing leaves a ring" {
  all = on_square(:impact(Impact { at: center })).cracks
  links = Set.of(all.filter_map(crack => "{all[try crack.parent].kind} to {crack.kind}"))
  expect links.keys().sorted()
    == ["fork to fork", "fork to ring", "primary to fork", "primary to ring"]
}

test "without jitter, forks send out their ring cracks at the same radii as rays" {
  all = on_square(:impact(Impact { at: center, rings: 4, jitter: 0.0 })).cracks
  rings = all.filter(crack => crack.kind == :ring)
  expect rings.any(ring => ring.generation > 1)
  expect Set.of(rings.map(ring => (ring.from - center).length().to_fixed(5))).size == 4
}

test "a split cuts the short way, and jitter moves and tilts the cut" {
  jitter = each(0.5, 1.0)
  outline = Outline(rectangle(0, 0, 20, 2))
  cuts = List.filled_by(100, seed => {
    var rng = random.new(seed)
    cracks.grow(outline, :split(Split { pieces: 2, jitter }), edit rng).cracks[0]
  })

  expect fill(cuts.map(cut => cut.from.x), 10.0 - 4.0 * jitter, 10.0 + 4.0 * jitter)
  tilts = cuts.map(cut => (run_of(cut).x / run_of(cut).y).atan())
  expect fill(tilts, -0.35 * jitter, 0.35 * jitter)
}

test "a split whose line crosses two arms cuts the wider one" {
  u = polygon([(0, 0), (10, 0), (10, 14), (6, 14), (6, 2), (3, 2), (3, 14), (0, 14)])
  mirror = each(1.0, -1.0)
  outline = Outline(u.map(corner => Point { x: corner.x * mirror, y: corner.y }))
  var rng = random.new(1)
  cut = cracks.grow(outline, :split(Split { pieces: 2, jitter: 0.0 }), edit rng).cracks
  expect cut.map(crack => crack.to.x * mirror).sorted() == [6.0, 10.0]
}

// The smallest shard's area, as a share of the largest's.
fn evenness(pattern: Pattern) -> F64 {
  areas = pattern.shards.map(shard => shard.area).sorted()
  areas[0] / areas[areas.size - 1]
}

test "without jitter, splitting a U doesn't shave slice after slice off one arm" {
  u = polygon([(0, 0), (10, 0), (10, 14), (6, 14), (6, 2), (3, 2), (3, 14), (0, 14)])
  var rng = random.new(1)
  expect evenness(cracks.grow(Outline(u), :split(Split { pieces: 8, jitter: 0.0 }), edit rng))
    > 0.01
}

type Length = Int where 1 <= it <= 14
type Towers = List<(Length, Length)> where 1 <= it.size <= 6

// Towers with these widths and heights, side by side on a base that has room for a hole.
fn skyline(towers: Towers, hole_at: Length?) -> Outline {
  var corners = List<Point>(), x = 0
  for (width, height) in towers {
    corners.extend([point(x, height), point(x + width, height)])
    x += width
  }

  corners.extend([point(x, -5), point(0, -5)])
  holes = if hole_at is some(at) and at + 1 < x {
    [rectangle(at, -3, at + 1, -1)].list()
  } else {
    []
  }

  Outline(corners, holes)
}

test "splitting leaves no shard that's too small to see" (
  towers: Towers,
  hole_at: Length?,
  seed: Int,
) {
  split = Split { pieces: 24, jitter: each(0.0, 1e-9, 0.6) }
  var rng = random.new(seed)
  expect evenness(cracks.grow(skyline(towers, hole_at), :split(split), edit rng)) > 1e-6
}

test "no setting depends on the outline's size" {
  scale = each(0.003, 700.0)
  (style, scaled_style) = each(
    (Style.scatter(Scatter {}), Style.scatter(Scatter {})),
    (Style.impact(Impact { at: point(4, 5) }), Style.impact(Impact { at: point(4, 5) * scale })),
  )

  var rng = random.new(1)
  outline = Outline(rectangle(0, 0, 12, 12).map(corner => corner * scale))
  (plain, scaled) = (on_square(style).cracks, cracks.grow(outline, scaled_style, edit rng).cracks)
  expect plain.size == scaled.size
  for i, crack in plain { expect (scaled[i].to / scale - crack.to).length() < 1e-6 }
}
