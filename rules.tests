// Checks a pattern against the rules in NOTES.md. It's written from their words, works in plain
// floats on what a caller sees, and compares every pair of things.

import ./geometry/exact { Point }
import ./pattern { Crack, Edge, Pattern, Shard }

data Stroke { from: Point, to: Point }

// An outline as the caller gave it.
pub data Plate { corners: List<Point>, holes: List<List<Point>> = [] }

fn strokes_around(corners: [Point]) -> List<Stroke> {
  List.filled_by(corners.size, i => Stroke {
    from: corners[i],
    to: corners[(i + 1) % corners.size],
  })
}

fn Plate.strokes(self) -> List<Stroke> {
  strokes_around(@corners) + @holes.flat_map(hole => strokes_around(hole))
}

fn signed_area(corners: [Point]) -> F64 {
  strokes_around(corners).sum(s => (s.from - corners[0]).cross(s.to - corners[0])) / 2.0
}

fn Plate.area(self) -> F64 {
  signed_area(@corners).abs() - @holes.sum(hole => signed_area(hole).abs())
}

// How far a point may be from where it should be: some hundreds of a float's roundings.
fn Plate.tolerance(self) -> F64 {
  1e-13 * (@corners.map(corner => corner.max_abs_component()).max() else 0.0)
}

fn Stroke.length(self) -> F64 { (@to - @from).length() }

fn Stroke.distance_to(self, point: Point) -> F64 {
  along = @to - @from
  share = if @length() == 0.0 { 0.0 } else { (point - @from).dot(along) / along.length_squared() }
  (point - @from.mix(@to, share.clamp(0.0, 1.0))).length()
}

fn Stroke.separates(self, other: Stroke, tolerance: F64) -> Bool {
  unit = (@to - @from).normalize_or_zero()
  (a, b) = (unit.cross(other.from - @from), unit.cross(other.to - @from))
  min(a, b) < -tolerance and max(a, b) > tolerance
}

fn contains(strokes: [Stroke], point: Point) -> Bool {
  strokes.count(s => {
    (s.from.y > point.y) != (s.to.y > point.y)
      and point.x < s.from.mix(s.to, (point.y - s.from.y) / (s.to.y - s.from.y)).x
  }) % 2 == 1
}

fn stroke_of(crack: Crack) -> Stroke { Stroke { from: crack.from, to: crack.to } }

fn edges_of(shard: Shard) -> List<Edge> { shard.outline + shard.holes.flatten() }

fn passes_at(crack: Crack, point: Point) -> F64 {
  length = stroke_of(crack).length()
  if length == 0.0 { return crack.starts }
  crack.starts + (crack.stops - crack.starts) * (point - crack.from).length() / length
}

// Returns the first rule that the pattern breaks. Its tips should move at about speed 1, so that
// one tolerance suits both lengths and times.
pub fn broken_rule(plate: Plate, pattern: Pattern) -> Str? {
  if not cracks_never_cross(plate, pattern) { return "cracks cross" }
  if not later_tips_stop(plate, pattern) { return "the wrong tip stopped" }
  if not branches_leave_tips(plate, pattern) { return "a branch didn't start at its parent's tip" }
  if not areas_add_up(plate, pattern) { return "areas don't add up" }
  if not shards_tile(plate, pattern) { return "shards overlap or leave a gap" }
  if not edges_are_shared(plate, pattern) { return "an edge is listed wrongly" }
  if not shards_come_free_in_order(plate, pattern) { return "a shard came free at the wrong time" }
  none
}

fn cracks_never_cross(plate: Plate, pattern: Pattern) -> Bool {
  (rim, tolerance) = (plate.strokes(), plate.tolerance())
  cracks = pattern.cracks.map(crack => stroke_of(crack))
  everything = cracks + rim
  cracks.all(a => {
    middle = a.from.mix(a.to, 0.5)
    (contains(rim, middle) or rim.any(edge => edge.distance_to(middle) <= tolerance))
      and not everything.any(b => a.separates(b, tolerance) and b.separates(a, tolerance))
  })
}

fn later_tips_stop(plate: Plate, pattern: Pattern) -> Bool {
  (rim, tolerance) = (plate.strokes(), plate.tolerance())
  lateness = tolerance + 1e-13 * pattern.duration
  pattern.cracks.all(crack => {
    if not 0.0 <= crack.starts <= crack.stops <= pattern.duration { return false }
    index = crack.stopped_by else return rim.any(edge => edge.distance_to(crack.to) <= tolerance)
    other = pattern.cracks[index]
    other != crack
      and stroke_of(other).distance_to(crack.to) <= tolerance
      and passes_at(other, crack.to) <= crack.stops + lateness
  })
}

fn branches_leave_tips(plate: Plate, pattern: Pattern) -> Bool {
  lateness = plate.tolerance() + 1e-13 * pattern.duration
  pattern.cracks.all(crack => {
    index = crack.parent else return crack.generation == 0 and crack.kind == :primary
    parent = pattern.cracks[index]
    crack.generation == parent.generation + 1
      and stroke_of(parent).distance_to(crack.from) <= plate.tolerance()
      and (passes_at(parent, crack.from) - crack.starts).abs() <= lateness
  })
}

fn areas_add_up(plate: Plate, pattern: Pattern) -> Bool {
  allowed = plate.tolerance() * plate.strokes().sum(stroke => stroke.length())
  (pattern.shards.sum(shard => shard.area) - plate.area()).abs() <= allowed
    and pattern.shards.all(shard => {
      holes = shard.holes.map(hole => signed_area(hole.map(edge => edge.from)))
      holes.all(area => area <= allowed)
        and (signed_area(shard.corners()) + holes.sum() - shard.area).abs() <= allowed
    })
}

// Tries spots that are spread evenly over the plate's box, at irrational shares of its size.
fn shards_tile(plate: Plate, pattern: Pattern) -> Bool {
  var low = plate.corners[0], high = plate.corners[0]
  for corner in plate.corners { (low, high) = (low.min(corner), high.max(corner)) }
  rim = plate.strokes()
  shards = pattern.shards.map(shard => edges_of(shard).map(e => Stroke { from: e.from, to: e.to }))
  for i in 1..=40 {
    share = Point { x: F64(i) * 0.7548776662466927, y: F64(i) * 0.5698402909980532 }
    spot = low + (high - low) * share.map(n => n - n.floor())
    if shards.count(shard => contains(shard, spot)) != Int(contains(rim, spot)) { return false }
  }

  true
}

fn is_closed(ring: [Edge]) -> Bool {
  ring.size >= 3 and ring.map(edge => edge.to) == ring[1..].map(edge => edge.from) + [ring[0].from]
}

fn edges_are_shared(plate: Plate, pattern: Pattern) -> Bool {
  (rim, tolerance) = (plate.strokes(), plate.tolerance())
  for index, shard in pattern.shards {
    edges = edges_of(shard)
    if not is_closed(shard.outline) or not shard.holes.all(hole => is_closed(hole)) { return false }
    if shard.neighbors != Set.of(edges.filter_map(edge => edge.neighbor)).keys().sorted() {
      return false
    }

    for edge in edges {
      lies_on = if edge.crack is some(crack) {
        [stroke_of(pattern.cracks[crack])].list()
      } else {
        rim
      }

      if not lies_on.any(s => max(s.distance_to(edge.from), s.distance_to(edge.to)) <= tolerance)
          or (edge.crack is none) != (edge.neighbor is none) {
        return false
      }

      neighbor = edge.neighbor else continue
      mirror = Edge { from: edge.to, to: edge.from, crack: edge.crack, neighbor: index }
      if neighbor == index or not edges_of(pattern.shards[neighbor]).has(mirror) { return false }
    }
  }

  true
}

fn shards_come_free_in_order(plate: Plate, pattern: Pattern) -> Bool {
  lateness = plate.tolerance() + 1e-13 * pattern.duration
  pattern.shards.is_sorted_by(shard => (shard.freed_at, shard.area))
    and pattern.shards.all(shard => {
      var last = 0.0
      for edge in edges_of(shard) {
        crack = pattern.cracks[edge.crack else continue]
        last = max(last, max(passes_at(crack, edge.from), passes_at(crack, edge.to)))
      }

      (shard.freed_at - last).abs() <= lateness
    })
}
