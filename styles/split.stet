// Repeated splitting of the largest piece, as in drying mud.

import math { pi }
import random { Rng }

import ../faces { Face }
import ../geometry/exact { Lattice, Line, Point, Position }
import ../geometry/plane { Mass, Side }
import ../growth { Growth }
import ./ranking { Ranking }
import ./settings { GrowError, check, max_misses, within }

// Each crack starts inside the largest piece as soon as no tip is moving, and runs both ways across
// that piece.
pub data Split {
  // It ends once the outline is in this many pieces or more, so by itself it makes exactly this
  // many. At least 1.
  pieces: Int = 60,
  // From 0, where a crack goes through a piece's center and square to one of its sides, to 1.
  jitter: F64 = 0.6,
}

// At full jitter, how far a cut may tilt in radians, and stray as a share of the piece's length.
const max_tilt = 0.35
const max_stray = 0.2

// How far the middle of a cut should be from every edge, as a share of the cut's length. A piece
// may have no room for that, so it's only asked of the first few attempts.
const min_clearance = 0.1
const choosy_attempts = 10

pub fn check_settings(split: Split) fails GrowError {
  check("pieces", split.pieces >= 1)
  check("jitter", 0.0 <= split.jitter <= 1.0)
}

pub fn expected_cracks(split: Split) -> F64 { 2.0 * F64(split.pieces) }

// Starts a cut across the largest piece, or returns false if there are enough pieces already. No
// tip can be moving.
pub fn cut_largest(
  split: Split,
  edit growth: Growth,
  edit ranking: Ranking,
  time: F64,
  blow: Size,
  edit rng: Rng,
) -> Bool fails GrowError {
  ranking.catch_up(growth.mesh)
  if ranking.count >= split.pieces { return false }

  cut = choose_cut(ranking.take_largest(growth.mesh), growth, split.jitter, edit rng)
  _ = growth.start(cut.anchor, time, [cut.direction, cut.direction.reversed()], blow)
  true
}

// Returns a line whose anchor is strictly inside the face. If the aimed cut won't do, the cut goes
// through the center in any direction.
fn choose_cut(face: Face, growth: Growth, jitter: F64, edit rng: Rng) -> Line fails GrowError {
  (sides, spans) = (face.sides(growth.mesh), face.spans(growth.mesh))
  center = Mass.of(sides).center
  for attempt in 0..max_misses {
    (through, direction) = if attempt == 0 {
      aim(sides, center, jitter, edit rng) else continue
    } else {
      (center, plane.heading(within(edit rng, pi)))
    }

    chord = plane.chords(sides, through, direction).max_by(found => found.length()) else continue
    middle = chord.from.mix(chord.to, 0.5)

    // A cut that takes off a slice, or only reaches a hole, hardly moves the piece's center. The
    // next one would run close beside it, and shave off a sliver.
    clearance = min_clearance * chord.length()
    if attempt < choosy_attempts and sides.any(side => side.distance_to(middle) < clearance) {
      continue
    }

    cut = Line { anchor: Lattice.nearest(middle), direction: Lattice.toward(direction) }
    if growth.is_open(cut)
        and not spans.any(span => span.holds(cut.anchor))
        and exact.surround(spans, cut, Position.zero()) {
      return cut
    }
  }

  fail :too_thin
}

// Mud cracks the short way across a piece, and meets its side at a right angle. Returns a point on
// such a cut, and its direction. Trying only the longest sides keeps a piece with many of them
// quick.
fn aim(sides: [Side], center: Point, jitter: F64, edit rng: Rng) -> (Point, Point)? {
  longest = sides.sorted_by(side => -side.length())
  normals =
    longest.first_items(8).filter_map(side => (side.to - side.from).perpendicular().normalize())
  across = try normals.min_by(normal => extent(sides, normal))
  along = across.perpendicular()
  stray = within(edit rng, jitter * max_stray) * extent(sides, along)
  (center + along * stray, across.rotate(plane.heading(within(edit rng, jitter * max_tilt))))
}

// How far a piece stretches in a direction.
fn extent(sides: [Side], direction: Point) -> F64 {
  var low = 0.0, high = 0.0
  for side in sides {
    reach = direction.dot(side.from - sides[0].from)
    (low, high) = (min(low, reach), max(high, reach))
  }

  high - low
}
