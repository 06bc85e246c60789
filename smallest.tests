import random

import ./cracks { Blow, GrowError, Impact, Outline, Pattern, Scatter, Seam, Split, Style }
import ./rules { Plate, broken_rule }
import ./shapes { point, rectangle }

fn pane() -> Plate { Plate { corners: rectangle(0, 0, 400, 300) } }

fn grown(style: Style, smallest_area: F64, seed: Int = 1, plate: Plate = pane()) -> Pattern {
  var rng = random.new(seed)
  cracks.grow(Outline(plate.corners, plate.holes), style, edit rng, 100.0, smallest_area)
}

fn checked(style: Style, smallest_area: F64, plate: Plate = pane()) -> Pattern {
  pattern = grown(style, smallest_area, plate: plate)
  if broken_rule(plate, pattern) is some(rule) { panic("{rule}") }
  pattern
}

fn grown_from(blows: [Blow], smallest_area: F64, seed: Int = 1) -> Pattern {
  var rng = random.new(seed)
  cracks.grow_blows(Outline(pane().corners), blows, edit rng, 100.0, smallest_area)
}

fn plain(x: Int, y: Int, rays: Int = 4) -> Style {
  :impact(Impact { at: point(x, y), rays, rings: 0, jitter: 0.0, branching: cracks.no_branching })
}

fn default_styles() -> List<Style> {
  [:scatter(Scatter {}), :impact(Impact { at: point(150, 120) }), :split(Split {})]
}

fn areas(pattern: Pattern) -> List<F64> { pattern.shards.map(shard => shard.area.round_to(6)) }

fn are_free_at(pattern: Pattern, time: F64) -> Bool {
  pattern.shards.all(shard => shard.freed_at.is_near(time, 1e-12))
}

test "a shard of exactly the smallest area is big enough" {
  pattern = checked(plain(10, 0), 3_000.0)
  expect areas(pattern) == [3_000.0, 117_000.0] and are_free_at(pattern, 3.0)

  // This corner's area is 420.5, but it's rounded down.
  corner = checked(plain(29, 0, rays: 8), 420.5).shards[0]
  expect 420.4 < corner.area < 420.5
}

test "a shard that's too small stays attached, and its crack is still listed" {
  pattern = checked(plain(10, 0), 3_001.0)
  expect areas(pattern) == [120_000.0] and are_free_at(pattern, 0.0)
  expect pattern.shards[0].neighbors.is_empty() and pattern.shards[0].center == point(200, 150)
  expect pattern.cracks.map(crack => crack.to) == [point(10, 300)] and pattern.duration == 3.0
}

test "a crack within a shard is none of its edges, and frees no piece" {
  expect areas(checked(plain(10, 0, rays: 8), 0.0)) == [50.0, 2_950.0, 45_000.0, 72_000.0]

  pattern = checked(plain(10, 0, rays: 8), 100.0)
  first = pattern.shards[0]
  expect areas(pattern) == [3_000.0, 45_000.0, 72_000.0]
  expect (first.center, first.freed_at, first.neighbors) == (point(5, 150), 3.0, [1])
  expect pattern.cracks.size == 3 and pattern.cracks[2].to == point(0, 10)
  expect pattern.shards.all(shard => shard.outline.all(edge => edge.crack != 2))
  expect [1.0, 3.5, 5.0].map(time => pattern.pieces_at(time).size) == [1, 2, 3]
}

test "shards that are too small together stay attached to another" {
  pattern = checked(plain(10, 0, rays: 8), 5_000.0)
  expect areas(pattern) == [48_000.0, 72_000.0] and are_free_at(pattern, 3.0 * F64(2).sqrt())
  expect checked(plain(10, 0, rays: 8), 48_000.0) == pattern
  expect areas(checked(plain(10, 0, rays: 8), 50_000.0)) == [120_000.0]
}

test "a crumb with two neighbors stays with just one" {
  expect areas(checked(plain(10, 10), 0.0)) == [100.0, 2_900.0, 3_900.0, 113_100.0]

  // Both of its edges finish together, and the downward ray is the later crack.
  expect areas(checked(plain(10, 10), 200.0)) == [2_900.0, 4_000.0, 113_100.0]

  // Here the ray to the left finishes last.
  expect areas(checked(plain(11, 10), 200.0)) == [3_300.0, 3_890.0, 112_810.0]
}

test "an outline that's too small is the only shard, and keeps its hole" {
  plate = Plate { ..pane(), holes: [rectangle(100, 100, 200, 200)] }
  pattern = checked(plain(150, 50), each(200_000.0, F64.max_value()), plate)
  expect pattern.cracks.size == 4 and areas(pattern) == [110_000.0]
  expect pattern.shards[0].holes is [hole]
    and plate.holes[0].all(corner => hole.any(edge => edge.from == corner))
}

test "a list of blows takes a smallest area too" {
  blows = [Blow { style: plain(10, 0) }, Blow { style: plain(200, 0), time: 10.0 }]
  pattern = grown_from(blows, 5_000.0)
  expect areas(pattern) == [60_000.0, 60_000.0] and are_free_at(pattern, 13.0)
  expect broken_rule(pane(), pattern) is none
  expect grown_from([], 200_000.0) == grown_from([], 0.0)
}

test "a split may return fewer shards than it was asked for" {
  style = Style.split(Split { pieces: 16, jitter: 0.0 })
  expect areas(checked(style, 7_500.0)) == List.filled(16, 7_500.0)
  expect areas(checked(style, 7_501.0)) == List.filled(8, 15_000.0)
}

test "the default styles keep their cracks and their big shards, and lose their crumbs" {
  (style, seed) = (each(default_styles()), each(1..=100))
  var rng = random.new(seed)
  without = cracks.grow(Outline(pane().corners), style, edit rng, 100.0)
  expect grown(style, 0.0, seed) == without

  pattern = grown(style, 10.0, seed)
  expect pattern.shards.all(shard => shard.area >= 10.0)
  expect pattern.cracks == without.cracks and pattern.duration == without.duration
  expect pattern.shards.size >= without.shards.count(shard => shard.area >= 10.0)
}

test "a smallest area that's negative or not finite is refused, and is no blow's fault" {
  area = each(-1.0, -1e-320, F64.infinity(), -F64.infinity(), F64.nan())
  expect grown(plain(10, 0), area) fails GrowError.bad_setting("smallest_area")
  expect grown_from([Blow { style: plain(10, 0) }], area) fails GrowError.bad_setting(
    "smallest_area"
  )
  expect grown_from([], area) fails GrowError.bad_setting("smallest_area")
}

// README.md's rule, followed slowly on a pattern that has no smallest area. Returns the areas that
// are left, from the smallest up.
fn areas_by_the_rule(without: Pattern, smallest_area: F64) -> List<F64> {
  var groups = List.filled_by(without.shards.size, index => [Int(index)].list())
  loop {
    groups.sort_by(group => group.sum(index => without.shards[index].area))
    totals = groups.map(group => group.sum(index => without.shards[index].area))
    if groups.size == 1 or totals[0] >= smallest_area { return totals }

    crumb = groups.remove(0)
    edges = without.seams.filter(seam => crumb.has(seam.lower) != crumb.has(seam.higher))
    last = edges.max_by(seam => (seam.cracked_at, crack_along(without, seam)))
      else panic("it has a neighbor")
    for edit group in groups {
      if group.has(last.lower) or group.has(last.higher) { group.extend(crumb) }
    }
  }
}

// On the pane, shards are convex, so two only meet along one line.
fn crack_along(pattern: Pattern, seam: Seam) -> Size {
  edge = pattern.shards[seam.lower].outline.first_where(edge => edge.neighbor == seam.higher)
  edge?.crack else panic("a seam is an edge")
}

test "each crumb stays with the neighbor that README.md says" {
  (style, seed) = (each(default_styles()), each(1..=10))
  smallest_area = each(10.0, 500.0, 3_000.0, 25_000.0)
  expected = areas_by_the_rule(grown(style, 0.0, seed), smallest_area)
  expect areas(grown(style, smallest_area, seed)).sorted() == expected.map(area => area.round_to(6))
}

test "a later blow's crumbs don't change the pieces that came before it" {
  first = Blow { style: each(default_styles()) }
  second = Blow { style: :impact(Impact { at: point(300, 200) }), time: each(2.0, 200.0) }
  (seed, smallest_area) = (each(1..=10), each(10.0, 2_000.0))
  (before, after) =
    (grown_from([first], smallest_area, seed), grown_from([first, second], smallest_area, seed))
  expect piece_areas(before, 0.99 * second.time) == piece_areas(after, 0.99 * second.time)
}

test "nor do they when it's so late that each crack's edges all finish together" {
  first = Blow { style: :scatter(Scatter { starts: 3 }), time: 1e18 }
  second = Blow { style: :scatter(Scatter { starts: 4 }), time: 3e18 }
  (before, after) = (grown_from([first], 15_000.0), grown_from([first, second], 15_000.0))
  expect piece_areas(before, 2e18) == piece_areas(after, 2e18)
}

type Share = Int where 1 <= it <= 30

// With jitter, no two areas are the same, and none is the smallest but for rounding.
fn rough(pick: Size, count: Share) -> Style {
  at = point(13 * count, 290 - 9 * count)
  match pick % 3 {
    0 => :scatter(Scatter { starts: 1 + count / 6 })
    1 => :impact(Impact { at, rays: 3 + count % 5, rings: 2 })
    _ => :split(Split { pieces: count })
  }
}

test "with a smallest area, a blow never changes the pieces before its time" (
  first: (Size, Share),
  second: (Size, Share),
  size: Share,
  seed: Int,
) {
  // The second blow comes while the first is growing, or after. Late times round to many ties.
  (began, wait) = each((0.0, 1.5), (0.0, 99.0), (1e15, 2.0), (1e18, 1e18))
  blows = [
    Blow { style: rough(first.0, first.1), time: began },
    Blow { style: rough(second.0, second.1), time: began + wait },
  ]

  smallest_area = 30.0 * F64(size * size)
  (before, after) =
    (grown_from(blows[..1], smallest_area, seed), grown_from(blows, smallest_area, seed))
  time = began + 0.75 * wait
  (was, now) = (piece_areas(before, time), piece_areas(after, time))
  expect was.size == now.size and every i, area in was { now[i].is_near(area, 1e-5) }
}

fn piece_areas(pattern: Pattern, time: F64) -> List<F64> {
  pattern.pieces_at(time).map(piece => piece.area.round_to(6)).sorted()
}

test "speed doesn't change which shards stay together, even where edges all but tie" {
  style = Style.impact(Impact {
    at: point(200, 150),
    rays: each(3..=20),
    jitter: 0.0,
    branching: cracks.no_branching,
  })

  var rng = random.new(1)
  other = cracks.grow(Outline(pane().corners), style, edit rng, each(0.3, 1.0, 49.0), 900.0)
  expect centers(other) == centers(grown(style, 900.0))
}

fn centers(pattern: Pattern) -> List<(F64, F64)> {
  pattern.shards.map(shard => (shard.center.x, shard.center.y)).sorted()
}

test "the check of the rules notices a crumb that's left, or big shards that are joined" {
  without = grown(plain(10, 10), 0.0)
  (pattern, rule) = each(
    (without, "a shard is too small"),
    (grown(plain(10, 10), 3_000.0), "two shards that were big enough are one"),
    (grown(plain(10, 11), 200.0), "the cracks have changed"),
  )

  expect rules.broken_with_smallest(pane(), pattern, without, 200.0) == rule
}
