import ./cracks { Pattern, Point }
import ./growing { checked, even_split, plain }
import ./rules { Plate }
import ./shapes { point, rectangle }

fn sized(width: F64, height: F64) -> Plate {
  Plate {
    corners: rectangle(0, 0, 1, 1)
      .map(corner => Point { x: corner.x * width, y: corner.y * height }),
  }
}

fn pairs(pattern: Pattern) -> Int { pattern.shards.sum(shard => shard.neighbors.size) / 2 }

test "shards of a regular web that meet corner to corner aren't neighbors" {
  scale = each(1.0, 1e3, 1e-3)
  (pane, at) = (sized(400.0 * scale, 300.0 * scale), point(200, 150) * scale)
  octagon = checked(pane, [plain(at, rays: 8, rings: 1)], speed: 1.0)
  expect octagon.shards.map(shard => shard.neighbors.size) == List.filled(16, 3)

  pattern = checked(pane, [plain(at, rays: 14, rings: 7)], speed: 1.0)
  expect pattern.shards.size == 98 and pairs(pattern) == 182
}

test "a checkerboard's neighbors don't depend on how its corners round" {
  expect pairs(checked(sized(0.3, 0.3), [even_split(64)], speed: 1.0)) == 112
}

test "the shards of a thin strip are neighbors" {
  expect pairs(checked(sized(400.0, 0.001), [even_split(4)], speed: 1.0)) == 3
}

test "shards that share too little to be neighbors are still one piece until that has cracked" {
  pattern = checked(sized(400.0, 0.000001), [even_split(4)])
  expect pattern.shards.size == 4 and pairs(pattern) == 0
  expect [0.0, 1.0].map(time => pattern.pieces_at(time).size) == [1, 4]
}

type Few = Int where 0 <= it <= 12
type Percent = Int where 30 <= it <= 70

test "no shard of a regular web has more neighbors than sides" (
  rays: Few,
  rings: Few,
  at: (Percent, Percent),
  digits: Few,
) {
  scale = F64(10).powi(digits - 6)
  pattern = checked(
    sized(100.0 * scale, 100.0 * scale),
    [plain(point(at.0, at.1) * scale, 3 + rays, rings)],
    speed: 1.0,
  )
  for shard in pattern.shards {
    sides = shard.outline.filter(edge => (edge.to - edge.from).length() > 1e-6 * scale)
    expect shard.neighbors.size <= sides.count(edge => edge.crack is not none)
  }
}

test "the limit is a hundred-millionth of the diagonal, in any units" {
  // Each cut is two cracks, whose edges only pass the limit together.
  scale = each(1.0, 0.7, 1e-100, 3e100)
  (thickness, count) = each((1.01e-8, 3), (0.99e-8, 0))
  pattern = checked(sized(scale, thickness * scale), [even_split(4)], speed: 1.0)
  expect pairs(pattern) == count and pattern.seams.size == 6
}
