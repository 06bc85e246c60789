import random

import ./cracks { Impact, Outline, Pattern, Point, Split, Style }
import ./rules { Plate, broken_rule }
import ./shapes { point, rectangle }

fn grown(corners: List<Point>, style: Style) -> Pattern {
  var rng = random.new(1)
  pattern = cracks.grow(Outline(corners), style, edit rng)
  if broken_rule(Plate { corners }, pattern) is some(rule) { panic("{rule}") }
  pattern
}

fn sized(width: F64, height: F64) -> List<Point> {
  rectangle(0, 0, 1, 1).map(corner => Point { x: corner.x * width, y: corner.y * height })
}

fn web(at: Point, rays: Int, rings: Int) -> Style {
  :impact(Impact { at, rays, rings, jitter: 0.0, branching: cracks.no_branching })
}

fn even_split(pieces: Int) -> Style { :split(Split { pieces, jitter: 0.0 }) }

fn pairs(pattern: Pattern) -> Int { pattern.shards.sum(shard => shard.neighbors.size) / 2 }

test "shards of a regular web that meet corner to corner aren't neighbors" {
  scale = each(1.0, 1e3, 1e-3)
  (pane, at) = (sized(400.0 * scale, 300.0 * scale), point(200, 150) * scale)
  expect grown(pane, web(at, 8, 1)).shards.map(shard => shard.neighbors.size) == List.filled(16, 3)

  pattern = grown(pane, web(at, 14, 7))
  expect pattern.shards.size == 98 and pairs(pattern) == 182
}

test "a checkerboard's neighbors don't depend on how its corners round" {
  expect pairs(grown(sized(0.3, 0.3), even_split(64))) == 112
}

test "the shards of a thin strip are neighbors" {
  expect pairs(grown(sized(400.0, 0.001), even_split(4))) == 3
}

test "shards that share too little to be neighbors are still one piece until that has cracked" {
  var rng = random.new(1)
  pattern = cracks.grow(Outline(sized(400.0, 0.000001)), even_split(4), edit rng, 100.0)
  expect pattern.shards.size == 4 and pairs(pattern) == 0
  expect [0.0, 1.0].map(time => pattern.pieces_at(time).size) == [1, 4]
}

type Few = Int where 0 <= it <= 12
type Percent = Int where 30 <= it <= 70

test "no shard of a regular web has more neighbors than sides" (
  rays: Few,
  rings: Few,
  at: (Percent, Percent),
  digits: Few,
) {
  scale = F64(10).powi(digits - 6)
  pattern =
    grown(sized(100.0 * scale, 100.0 * scale), web(point(at.0, at.1) * scale, 3 + rays, rings))
  for shard in pattern.shards {
    sides = shard.outline.filter(edge => (edge.to - edge.from).length() > 1e-6 * scale)
    expect shard.neighbors.size <= sides.count(edge => edge.crack is not none)
  }
}

test "the limit is a hundred-millionth of the diagonal, in any units" {
  // Each cut is two cracks, whose edges only pass the limit together.
  scale = each(1.0, 0.7, 1e-100, 3e100)
  (thickness, count) = each((1.01e-8, 3), (0.99e-8, 0))
  pattern = grown(sized(scale, thickness * scale), even_split(4))
  expect pairs(pattern) == count and pattern.seams.size == 6
}
