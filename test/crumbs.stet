// Grows large patterns with a smallest area, from one that leaves most shards alone to one that
// leaves a single shard.

import random
import vectors { vec2 }

import cracks { Impact, Outline, Scatter, Split, Style }

import ./large { Broken, Plate }

fn run(name: Str, plate: Plate, style: Style, smallest_area: F64) {
  var rng = random.new(1)
  began = Clock.monotonic()
  pattern = cracks.grow(Outline(plate.corners, plate.holes), style, edit rng, 1.0, smallest_area)
  took = Clock.monotonic() - began
  Console.print("{name}, none under {smallest_area}: {pattern.shards.size} shards in {took}")
  large.check_areas(plate, pattern)
  large.check_edges(pattern)
  if pattern.shards.size > 1 and pattern.shards.any(shard => shard.area < smallest_area) {
    fail Broken { rule: "no shard is too small" }
  }
}

fn main() {
  at = vec2(0.0, 0.0)
  pane = Plate { corners: large.square(at, 100.0) }
  for smallest_area in [0.1, 100.0, 50_000.0] {
    run("scatter", pane, :scatter(Scatter { starts: 15_000 }), smallest_area)
  }

  run("impact", pane, :impact(Impact { at, rays: 300, rings: 300 }), 1.0)
  run("split", pane, :split(Split { pieces: 100_000, jitter: 0.0 }), 3_000.0)
}
