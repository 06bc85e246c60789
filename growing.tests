// How several modules' tests make blows, grow patterns and measure them.

import random

import ./cracks { Blow, Impact, Outline, Pattern, Point, Split, Style }
import ./rules { Plate, broken_rule }

// An impact with no jitter and no branching.
pub fn plain(at: Point, rays: Int = 4, rings: Int = 0, time: F64 = 0.0) -> Blow {
  Blow {
    style: :impact(Impact { at, rays, rings, jitter: 0.0, branching: cracks.no_branching }),
    time,
  }
}

pub fn even_split(pieces: Int, time: F64 = 0.0) -> Blow {
  Blow { style: :split(Split { pieces, jitter: 0.0 }), time }
}

// Calls `grow_blows`, and checks nothing.
pub fn grown(
  plate: Plate,
  blows: [Blow],
  seed: Int = 1,
  speed: F64 = 100.0,
  smallest_area: F64 = 0.0,
) -> Pattern {
  var rng = random.new(seed)
  cracks.grow_blows(Outline(plate.corners, plate.holes), blows, edit rng, speed, smallest_area)
}

// Calls `grow`, and checks nothing.
pub fn grown_in_style(
  plate: Plate,
  style: Style,
  seed: Int = 1,
  speed: F64 = 100.0,
  smallest_area: F64 = 0.0,
) -> Pattern {
  var rng = random.new(seed)
  cracks.grow(Outline(plate.corners, plate.holes), style, edit rng, speed, smallest_area)
}

// Like `grown`, but it panics if the pattern breaks a rule.
pub fn checked(
  plate: Plate,
  blows: [Blow],
  seed: Int = 1,
  speed: F64 = 100.0,
  smallest_area: F64 = 0.0,
) -> Pattern {
  pattern = grown(plate, blows, seed, speed, smallest_area)
  if broken_rule(plate, pattern) is some(rule) { panic("{rule}") }
  pattern
}

// In the order that the shards came free.
pub fn listed_areas(pattern: Pattern, places: Size = 6) -> List<F64> {
  pattern.shards.map(shard => shard.area.round_to(places))
}

pub fn sorted_areas(pattern: Pattern, places: Size = 6) -> List<F64> {
  listed_areas(pattern, places).sorted()
}

pub fn sorted_piece_areas(pattern: Pattern, time: F64) -> List<F64> {
  pattern.pieces_at(time).map(piece => piece.area).sorted()
}

// Whether two patterns' pieces have the same areas at a time.
pub fn have_same_pieces(a: Pattern, b: Pattern, time: F64, tolerance: F64) -> Bool {
  (first, second) = (sorted_piece_areas(a, time), sorted_piece_areas(b, time))
  first.size == second.size and every i, area in first { second[i].is_near(area, tolerance) }
}

pub fn are_free_at(pattern: Pattern, time: F64, tolerance: F64 = 1e-12) -> Bool {
  pattern.shards.all(shard => shard.freed_at.is_near(time, tolerance))
}
