// Grows large patterns from several blows, and checks them as large.stet does.

import random
import vectors { vec2 }

import cracks { Blow, Impact, Outline, Scatter, Split }

import ./large { Broken, Plate, check }

fn run_blows(name: Str, plate: Plate, blows: [Blow]) {
  var rng = random.new(1)
  began = Clock.monotonic()
  pattern = cracks.grow_blows(Outline(plate.corners, plate.holes), blows, edit rng)
  pieces = pattern.pieces_at(pattern.duration / 2.0)
  Console.print("{name}: {pattern.shards.size} shards in {Clock.monotonic() - began}")
  check(plate, pattern)
  if pieces.sum(piece => piece.shards.size) != pattern.shards.size {
    fail Broken { rule: "each shard is in one piece" }
  }
}

// Shots at random spots, each after the last has stopped.
fn shots(count: Size) -> List<Blow> {
  var rng = random.new(2)
  List.filled_by(count, i => {
    at = vec2(rng.float(), rng.float()) * 200.0 - 100.0
    Blow { style: :impact(Impact { at }), time: 1000.0 * F64(i) }
  })
}

fn main() {
  pane = Plate { corners: large.square(vec2(0.0, 0.0), 100.0) }
  run_blows("fine crazing after a few cuts", pane, [
    Blow { style: :split(Split { pieces: 4 }) },
    Blow { style: :scatter(Scatter { starts: 15_000 }), time: 250.0 },
  ])

  run_blows("5,000 shots", pane, shots(5_000))
  run_blows("a split between a slow scatter's starts", pane, [
    Blow { style: :scatter(Scatter { starts: 2_000, stagger: 2e4 }) },
    Blow { style: :split(Split { pieces: 30_000 }) },
  ])
}
