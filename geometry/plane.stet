// Measurements in floats.

import ./exact { Lattice, Point }

// The vector of length 1 at this angle, in radians from the x axis toward the y axis.
pub fn heading(angle: F64) -> Point {
  Point { x: angle.cos_full_range(), y: angle.sin_full_range() }
}

pub data Bounds { low: Point, high: Point }

pub fn Bounds.around(points: [Point]) -> Bounds {
  require not points.is_empty()

  var low = points[0], high = points[0]
  for point in points { (low, high) = (low.min(point), high.max(point)) }
  Bounds { low, high }
}

pub fn Bounds.diagonal(self) -> F64 { (@high - @low).length() }

pub fn Bounds.holds(self, point: Point, margin: F64) -> Bool {
  @low.x - margin <= point.x <= @high.x + margin and @low.y - margin <= point.y <= @high.y + margin
}

pub data Side { from: Point, to: Point }

pub fn Side.length(self) -> F64 { (@to - @from).length() }

pub fn Side.distance_to(self, point: Point) -> F64 {
  (along, offset) = (@to - @from, point - @from)
  if offset.dot(along) <= 0.0 { return offset.length() }
  if offset.dot(along) >= along.length_squared() { return (point - @to).length() }
  along.cross(offset).abs() / along.length()
}

// The ways that a side leaves a point on it: both, unless the point is within `margin` of an end.
// The caller gives its direction, since a short side's ends are too coarse to tell.
pub fn Side.ways_from(self, point: Point, direction: Lattice, margin: F64) -> List<Lattice> {
  [(@to, direction), (@from, direction.reversed())]
    .filter(((end, _)) => (end - point).length() > margin)
    .map(((_, way)) => way)
}

pub data Mass { area: F64, center: Point }

// The area and the centroid of the region that has these sides, each with the region on its left.
pub fn Mass.of(sides: [Side]) -> Mass {
  require not sides.is_empty()

  // Measuring from one of its own corners keeps a small, distant region accurate.
  origin = sides[0].from
  var twice_area = 0.0, moment = Point.zero()
  for side in sides {
    (from, to) = (side.from - origin, side.to - origin)
    twice_area += from.cross(to)
    moment += (from + to) * from.cross(to)
  }

  // A region that's thinner than its corners' rounding has no area that floats can measure.
  if twice_area <= 0.0 { return Mass { area: 0.0, center: origin } }

  // If it's only about that thin, its area is mostly rounding, and dividing by that can throw the
  // center far beyond its ends.
  center = origin + moment / (3.0 * twice_area)
  bounds = Bounds.around(sides.map(side => side.from))
  Mass { area: twice_area / 2.0, center: center.max(bounds.low).min(bounds.high) }
}

// The parts of a line that are inside a region, in order. The direction has length 1.
pub fn chords(sides: [Side], origin: Point, direction: Point) -> List<Side> {
  var crossings = List<F64>()
  for side in sides {
    (from, to) = (direction.cross(side.from - origin), direction.cross(side.to - origin))
    if (from > 0.0) != (to > 0.0) {
      crossings.push(direction.dot(side.from.mix(side.to, from / (from - to)) - origin))
    }
  }

  crossings.sort()
  List.filled_by(crossings.size / 2, i => Side {
    from: origin + direction * crossings[2 * i],
    to: origin + direction * crossings[2 * i + 1],
  })
}
