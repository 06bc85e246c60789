// Random points inside an outline, with every part of it equally likely.
//
// Trying points in the outline's box would take too long if it fills little of that box. So this
// sweeps upward through the bands between its corners' heights, and gives each band its share.

import random { Rng }

import ../geometry/exact { Lattice, Line, Point, Position }
import ../geometry/plane
import ../outline { Outline, Rim }
import ./settings { GrowError, max_misses }

// Returns points that are strictly inside the outline, in a random order.
pub fn points_in(outline: Outline, count: Size, edit rng: Rng) -> List<Lattice> fails GrowError {
  var points = List<Lattice>(), misses = 0
  while points.size < count {
    found = sweep(outline, count - points.size, edit rng)
    misses = if found.is_empty() { misses + 1 } else { 0 }
    if misses == max_misses { fail :too_thin }
    points.append(found)
  }

  rng.shuffle(edit points)
  points
}

// The edges that run from its bottom to its top. No corner lies in between.
type Band { bottom: Int, top: Int, rims: List<Rim> }

fn lowest(rim: Rim) -> Int { rim.line.anchor.y + min(rim.line.direction.y, 0) }

fn highest(rim: Rim) -> Int { rim.line.anchor.y + max(rim.line.direction.y, 0) }

// Returns at most `count` points, since one is dropped if rounding puts it outside.
fn sweep(outline: Outline, count: Size, edit rng: Rng) -> List<Lattice> {
  // Each draw is the area that lies below one point. These lists are used up from their ends.
  var draws = List.filled_by(count, _ => rng.float() * outline.area).sorted().reversed()
  var waiting = outline.rims.sorted_by(rim => -lowest(rim))
  var heights = outline.rims.map(rim => rim.line.anchor.y).sorted()
  heights.dedup()

  var points = List<Lattice>(), area_below = 0.0
  var band = Band { bottom: heights[0], top: heights[0], rims: [] }
  for top in heights[1..] {
    (band.bottom, band.top) = (band.top, top)
    while waiting.last() is some(rim) and lowest(rim) == band.bottom {
      band.rims.push(rim)
      _ = waiting.pop()
    }

    band.rims.retain(rim => highest(rim) >= top)
    widths = (band.width_at(band.bottom), band.width_at(band.top))
    area_below += (widths.0 + widths.1) / 2.0 * F64(band.top - band.bottom)
    while draws.last() is some(draw) and draw < area_below {
      _ = draws.pop()
      if band.random_point(widths, edit rng) is some(point) { points.push(point) }
    }
  }

  points
}

// The material is on each edge's left, so it ends at a rising edge and begins at a falling one.
fn Band.width_at(self, y: Int) -> F64 {
  @rims.sum(rim => {
    Line { anchor, direction } = rim.line
    x = F64(anchor.x) + F64(direction.x) * (F64(y - anchor.y) / F64(direction.y))
    if direction.y > 0 { x } else { -x }
  })
}

fn Band.random_point(self, widths: (F64, F64), edit rng: Rng) -> Lattice? {
  // The band has the area of two triangles, one with its base at the bottom and one at the top.
  toward_base = rng.float().sqrt()
  share = if rng.float() * (widths.0 + widths.1) < widths.0 {
    1.0 - toward_base
  } else {
    toward_base
  }

  row = Point { x: 0.0, y: F64(@bottom) + F64(@top - @bottom) * share }

  chords = plane.chords(@rims.map(rim => rim.side), row, Point { x: 1.0, y: 0.0 })
  chord = chords[try rng.weighted(chords.map(found => found.length()))]
  point = Lattice.nearest(chord.from.mix(chord.to, rng.float()))
  if @strictly_holds(point) { point } else { none }
}

fn Band.strictly_holds(self, point: Lattice) -> Bool {
  probe = Line { anchor: point, direction: Lattice { x: 1, y: 0 } }
  @bottom < point.y < @top
    and @rims.all(rim => rim.line.side_of(point) != 0)
    and exact.surround(@rims.map(rim => rim.span()), probe, Position.zero())
}
