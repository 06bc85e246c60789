import random

import ./cracks { Blow, GrowError, Impact, Outline, Pattern, Scatter, Seam, Split, Style }
import ./growing {
  are_free_at, checked, even_split, grown, grown_in_style, have_same_pieces, listed_areas, plain,
  sorted_areas,
}
import ./rules { Plate }
import ./shapes { pane, point, rectangle }

fn default_styles() -> List<Style> {
  [:scatter(Scatter {}), :impact(Impact { at: point(150, 120) }), :split(Split {})]
}

test "a shard of exactly the smallest area is big enough" {
  pattern = checked(pane(), [plain(point(10, 0))], smallest_area: 3_000.0)
  expect listed_areas(pattern) == [3_000.0, 117_000.0] and are_free_at(pattern, 3.0)

  // This corner's area is 420.5, but it's rounded down.
  corner = checked(pane(), [plain(point(29, 0), rays: 8)], smallest_area: 420.5).shards[0]
  expect 420.4 < corner.area < 420.5
}

test "a shard that's too small stays attached, and its crack is still listed" {
  pattern = checked(pane(), [plain(point(10, 0))], smallest_area: 3_001.0)
  expect listed_areas(pattern) == [120_000.0] and are_free_at(pattern, 0.0)
  expect pattern.shards[0].neighbors.is_empty() and pattern.shards[0].center == point(200, 150)
  expect pattern.cracks.map(crack => crack.to) == [point(10, 300)] and pattern.duration == 3.0
}

test "a crack within a shard is none of its edges, and frees no piece" {
  expect listed_areas(checked(pane(), [plain(point(10, 0), rays: 8)]))
    == [50.0, 2_950.0, 45_000.0, 72_000.0]

  pattern = checked(pane(), [plain(point(10, 0), rays: 8)], smallest_area: 100.0)
  first = pattern.shards[0]
  expect listed_areas(pattern) == [3_000.0, 45_000.0, 72_000.0]
  expect (first.center, first.freed_at, first.neighbors) == (point(5, 150), 3.0, [1])
  expect pattern.cracks.size == 3 and pattern.cracks[2].to == point(0, 10)
  expect pattern.shards.all(shard => shard.outline.all(edge => edge.crack != 2))
  expect [1.0, 3.5, 5.0].map(time => pattern.pieces_at(time).size) == [1, 2, 3]
}

test "shards that are too small together stay attached to another" {
  blows = [plain(point(10, 0), rays: 8)]
  pattern = checked(pane(), blows, smallest_area: 5_000.0)
  expect listed_areas(pattern) == [48_000.0, 72_000.0] and are_free_at(pattern, 3.0 * F64(2).sqrt())
  expect checked(pane(), blows, smallest_area: 48_000.0) == pattern
  expect listed_areas(checked(pane(), blows, smallest_area: 50_000.0)) == [120_000.0]
}

test "a crumb with two neighbors stays with just one" {
  (at, smallest, areas) = each(
    (point(10, 10), 0.0, [100.0, 2_900.0, 3_900.0, 113_100.0].list()),
    // Both of its edges finish together, and the downward ray is the later crack.
    (point(10, 10), 200.0, [2_900.0, 4_000.0, 113_100.0].list()),
    // Here the ray to the left finishes last.
    (point(11, 10), 200.0, [3_300.0, 3_890.0, 112_810.0].list()),
  )

  expect listed_areas(checked(pane(), [plain(at)], smallest_area: smallest)) == areas
}

test "an outline that's too small is the only shard, and keeps its hole" {
  plate = Plate { ..pane(), holes: [rectangle(100, 100, 200, 200)] }
  pattern = checked(plate, [plain(point(150, 50))], smallest_area: each(200_000.0, F64.max_value()))
  expect pattern.cracks.size == 4 and listed_areas(pattern) == [110_000.0]
  expect pattern.shards[0].holes is [hole]
    and plate.holes[0].all(corner => hole.any(edge => edge.from == corner))
}

test "a list of blows takes a smallest area too" {
  blows = [plain(point(10, 0)), plain(point(200, 0), time: 10.0)]
  pattern = checked(pane(), blows, smallest_area: 5_000.0)
  expect listed_areas(pattern) == [60_000.0, 60_000.0] and are_free_at(pattern, 13.0)
  expect grown(pane(), [], smallest_area: 200_000.0) == grown(pane(), [])
}

test "a split may return fewer shards than it was asked for" {
  split = even_split(16)
  expect listed_areas(checked(pane(), [split], smallest_area: 7_500.0)) == List.filled(16, 7_500.0)
  expect listed_areas(checked(pane(), [split], smallest_area: 7_501.0)) == List.filled(8, 15_000.0)
}

test "the default styles keep their cracks and their big shards, and lose their crumbs" {
  (style, seed) = (each(default_styles()), each(1..=100))
  var rng = random.new(seed)
  without = cracks.grow(Outline(pane().corners), style, edit rng, 100.0)
  expect grown_in_style(pane(), style, seed, smallest_area: 0.0) == without

  pattern = grown_in_style(pane(), style, seed, smallest_area: 10.0)
  expect pattern.shards.all(shard => shard.area >= 10.0)
  expect pattern.cracks == without.cracks and pattern.duration == without.duration
  expect pattern.shards.size >= without.shards.count(shard => shard.area >= 10.0)
}

test "a smallest area that's negative or not finite is refused, and is no blow's fault" {
  area = each(-1.0, -1e-320, F64.infinity(), -F64.infinity(), F64.nan())
  (blow, refusal) = (plain(point(10, 0)), GrowError.bad_setting("smallest_area"))
  expect grown_in_style(pane(), blow.style, smallest_area: area) fails GrowError(e) and e == refusal
  expect grown(pane(), [blow], smallest_area: area) fails GrowError(e) and e == refusal
  expect grown(pane(), [], smallest_area: area) fails GrowError(e) and e == refusal
}

// README.md's rule, followed slowly on a pattern that has no smallest area. Returns the areas that
// are left, from the smallest up.
fn areas_by_the_rule(without: Pattern, smallest_area: F64) -> List<F64> {
  var groups = List.filled_by(without.shards.size, index => [Int(index)].list())
  loop {
    groups.sort_by(group => group.sum(index => without.shards[index].area))
    totals = groups.map(group => group.sum(index => without.shards[index].area))
    if groups.size == 1 or totals[0] >= smallest_area { return totals }

    crumb = groups.remove(0)
    edges = without.seams.filter(seam => crumb.has(seam.lower) != crumb.has(seam.higher))
    last = edges.max_by(seam => (seam.cracked_at, crack_along(without, seam)))
      else panic("it has a neighbor")
    for edit group in groups {
      if group.has(last.lower) or group.has(last.higher) { group.extend(crumb) }
    }
  }
}

// On the pane, shards are convex, so two only meet along one line.
fn crack_along(pattern: Pattern, seam: Seam) -> Size {
  edge = pattern.shards[seam.lower].outline.first_where(edge => edge.neighbor == seam.higher)
  edge?.crack else panic("a seam is an edge")
}

test "each crumb stays with the neighbor that README.md says" {
  (style, seed) = (each(default_styles()), each(1..=10))
  smallest_area = each(10.0, 500.0, 3_000.0, 25_000.0)
  expected = areas_by_the_rule(grown_in_style(pane(), style, seed), smallest_area)
  expect sorted_areas(grown_in_style(pane(), style, seed, smallest_area: smallest_area))
    == expected.map(area => area.round_to(6))
}

test "a later blow's crumbs don't change the pieces that came before it" {
  first = Blow { style: each(default_styles()) }
  second = Blow { style: :impact(Impact { at: point(300, 200) }), time: each(2.0, 200.0) }
  (seed, smallest_area) = (each(1..=10), each(10.0, 2_000.0))
  (before, after) = (
    grown(pane(), [first], seed, smallest_area: smallest_area),
    grown(pane(), [first, second], seed, smallest_area: smallest_area),
  )
  expect have_same_pieces(before, after, 0.99 * second.time, tolerance: 1e-8)
}

test "nor do they when it's so late that each crack's edges all finish together" {
  first = Blow { style: :scatter(Scatter { starts: 3 }), time: 1e18 }
  second = Blow { style: :scatter(Scatter { starts: 4 }), time: 3e18 }
  (before, after) = (
    grown(pane(), [first], smallest_area: 15_000.0),
    grown(pane(), [first, second], smallest_area: 15_000.0),
  )
  expect have_same_pieces(before, after, 2e18, tolerance: 1e-8)
}

type Share = Int where 1 <= it <= 30

// With jitter, no two areas are the same, and none is the smallest but for rounding.
fn rough(pick: Size, count: Share) -> Style {
  at = point(13 * count, 290 - 9 * count)
  match pick % 3 {
    0 => :scatter(Scatter { starts: 1 + count / 6 })
    1 => :impact(Impact { at, rays: 3 + count % 5, rings: 2 })
    _ => :split(Split { pieces: count })
  }
}

test "with a smallest area, a blow never changes the pieces before its time" (
  first: (Size, Share),
  second: (Size, Share),
  size: Share,
  seed: Int,
) {
  // The second blow comes while the first is growing, or after. Late times round to many ties.
  (began, wait) = each((0.0, 1.5), (0.0, 99.0), (1e15, 2.0), (1e18, 1e18))
  blows = [
    Blow { style: rough(first.0, first.1), time: began },
    Blow { style: rough(second.0, second.1), time: began + wait },
  ]

  smallest_area = 30.0 * F64(size * size)
  (before, after) = (
    grown(pane(), blows[..1], seed, smallest_area: smallest_area),
    grown(pane(), blows, seed, smallest_area: smallest_area),
  )
  expect have_same_pieces(before, after, began + 0.75 * wait, tolerance: 1e-5)
}

test "speed doesn't change which shards stay together, even where edges all but tie" {
  blows = [plain(point(200, 150), rays: each(3..=20), rings: 7)]
  other = grown(pane(), blows, speed: each(0.3, 1.0, 49.0), smallest_area: 900.0)
  expect centers(other) == centers(grown(pane(), blows, smallest_area: 900.0))
}

fn centers(pattern: Pattern) -> List<(F64, F64)> {
  pattern.shards.map(shard => (shard.center.x, shard.center.y)).sorted()
}

test "the check of the rules notices a crumb that's left, or big shards that are joined" {
  without = grown(pane(), [plain(point(10, 10))])
  (pattern, rule) = each(
    (without, "a shard is too small"),
    (
      grown(pane(), [plain(point(10, 10))], smallest_area: 3_000.0),
      "two shards that were big enough are one",
    ),
    (grown(pane(), [plain(point(10, 11))], smallest_area: 200.0), "the cracks have changed"),
  )

  expect rules.broken_with_smallest(pane(), pattern, without, 200.0) == rule
}
