// Checks a pattern against the rules in NOTES.md. It's written from their words, works in plain
// floats on what a caller sees, and compares every pair of things.

import ./geometry/exact { Point }
import ./pattern { Crack, Edge, Pattern, Piece, Seam, Shard }

data Stroke { from: Point, to: Point }

// An outline as the caller gave it.
pub data Plate { corners: List<Point>, holes: List<List<Point>> = [] }

fn strokes_around(corners: [Point]) -> List<Stroke> {
  List.filled_by(corners.size, i => Stroke {
    from: corners[i],
    to: corners[(i + 1) % corners.size],
  })
}

fn Plate.strokes(self) -> List<Stroke> {
  strokes_around(@corners) + @holes.flat_map(hole => strokes_around(hole))
}

fn signed_area(corners: [Point]) -> F64 {
  strokes_around(corners).sum(s => (s.from - corners[0]).cross(s.to - corners[0])) / 2.0
}

fn Plate.area(self) -> F64 {
  signed_area(@corners).abs() - @holes.sum(hole => signed_area(hole).abs())
}

// How far a point may be from where it should be: some hundreds of a float's roundings.
fn Plate.tolerance(self) -> F64 {
  1e-13 * (@corners.map(corner => corner.max_abs_component()).max() else 0.0)
}

fn Plate.area_tolerance(self) -> F64 { @tolerance() * @strokes().sum(stroke => stroke.length()) }

fn Stroke.length(self) -> F64 { (@to - @from).length() }

fn Stroke.distance_to(self, point: Point) -> F64 {
  along = @to - @from
  share = if @length() == 0.0 { 0.0 } else { (point - @from).dot(along) / along.length_squared() }
  (point - @from.mix(@to, share.clamp(0.0, 1.0))).length()
}

fn Stroke.separates(self, other: Stroke, tolerance: F64) -> Bool {
  unit = (@to - @from).normalize_or_zero()
  (a, b) = (unit.cross(other.from - @from), unit.cross(other.to - @from))
  min(a, b) < -tolerance and max(a, b) > tolerance
}

fn contains(strokes: [Stroke], point: Point) -> Bool {
  strokes.count(s => {
    (s.from.y > point.y) != (s.to.y > point.y)
      and point.x < s.from.mix(s.to, (point.y - s.from.y) / (s.to.y - s.from.y)).x
  }) % 2 == 1
}

// How far a point is from the outline. It's negative outside the material.
pub fn Plate.depth_of(self, point: Point) -> F64 {
  distance = @strokes().map(stroke => stroke.distance_to(point)).min() else 0.0
  if contains(@strokes(), point) { distance } else { -distance }
}

fn stroke_of(crack: Crack) -> Stroke { Stroke { from: crack.from, to: crack.to } }

pub fn distance_from(crack: Crack, point: Point) -> F64 { stroke_of(crack).distance_to(point) }

fn edges_of(shard: Shard) -> List<Edge> { shard.outline + shard.holes.flatten() }

fn passes_at(crack: Crack, point: Point) -> F64 {
  length = stroke_of(crack).length()
  if length == 0.0 { return crack.starts }
  crack.starts + (crack.stops - crack.starts) * (point - crack.from).length() / length
}

// Returns the first rule that the pattern breaks. Its tips should move at about speed 1, so that
// one tolerance suits both lengths and times.
pub fn broken_rule(plate: Plate, pattern: Pattern) -> Str? {
  if not cracks_never_cross(plate, pattern) { return "cracks cross" }
  if not later_tips_stop(plate, pattern) { return "the wrong tip stopped" }
  if not branches_leave_tips(plate, pattern) { return "a branch didn't start at its parent's tip" }
  if not cracks_start_in_order(pattern) { return "cracks are listed out of order" }
  if not lasts_until_the_last_stop(pattern) { return "the duration is wrong" }
  if not areas_add_up(plate, pattern) { return "areas don't add up" }
  if not shards_tile(plate, pattern) { return "shards overlap or leave a gap" }
  if not centers_are_among_corners(pattern) { return "a center is beyond its shard's corners" }
  if not centers_balance(plate, pattern) { return "a shard doesn't balance on its center" }
  if not edges_are_shared(plate, pattern) { return "an edge is listed wrongly" }
  if not neighbors_share_enough(plate, pattern) { return "a neighbor is listed wrongly" }
  if not shards_come_free_in_order(plate, pattern) { return "a shard came free at the wrong time" }
  if not seams_match_edges(plate, pattern) { return "a seam is listed wrongly" }
  if not pieces_hold_together(plate, pattern) { return "a piece is wrong" }
  if not free_shards_are_pieces(pattern) { return "a shard is a piece at the wrong time" }
  none
}

fn cracks_never_cross(plate: Plate, pattern: Pattern) -> Bool {
  (rim, tolerance) = (plate.strokes(), plate.tolerance())
  cracks = pattern.cracks.map(crack => stroke_of(crack))
  everything = cracks + rim
  cracks.all(a => {
    middle = a.from.mix(a.to, 0.5)
    (contains(rim, middle) or rim.any(edge => edge.distance_to(middle) <= tolerance))
      and not everything.any(b => a.separates(b, tolerance) and b.separates(a, tolerance))
  })
}

fn later_tips_stop(plate: Plate, pattern: Pattern) -> Bool {
  (rim, tolerance) = (plate.strokes(), plate.tolerance())
  lateness = tolerance + 1e-13 * pattern.duration
  pattern.cracks.all(crack => {
    if not 0.0 <= crack.starts <= crack.stops <= pattern.duration { return false }
    index = crack.stopped_by else return rim.any(edge => edge.distance_to(crack.to) <= tolerance)
    other = pattern.cracks[index]
    other != crack
      and stroke_of(other).distance_to(crack.to) <= tolerance
      and passes_at(other, crack.to) <= crack.stops + lateness
  })
}

fn branches_leave_tips(plate: Plate, pattern: Pattern) -> Bool {
  lateness = plate.tolerance() + 1e-13 * pattern.duration
  pattern.cracks.all(crack => {
    index = crack.parent else return crack.generation == 0 and crack.kind == :primary
    parent = pattern.cracks[index]
    crack.generation == parent.generation + 1
      and crack.blow == parent.blow
      and stroke_of(parent).distance_to(crack.from) <= plate.tolerance()
      and (passes_at(parent, crack.from) - crack.starts).abs() <= lateness
  })
}

fn cracks_start_in_order(pattern: Pattern) -> Bool {
  pattern.cracks.is_sorted_by(crack => crack.starts)
    and every index, crack in pattern.cracks { (crack.parent else -1) < index }
}

fn lasts_until_the_last_stop(pattern: Pattern) -> Bool {
  pattern.duration == (pattern.cracks.map(crack => crack.stops).max() else 0.0)
    and pattern.shards.all(shard => shard.freed_at <= pattern.duration)
}

fn areas_add_up(plate: Plate, pattern: Pattern) -> Bool {
  allowed = plate.area_tolerance()
  (pattern.shards.sum(shard => shard.area) - plate.area()).abs() <= allowed
    and pattern.shards.all(shard => {
      holes = shard.holes.map(hole => signed_area(hole.map(edge => edge.from)))
      holes.all(area => area <= allowed)
        and (signed_area(shard.corners()) + holes.sum() - shard.area).abs() <= allowed
    })
}

fn centers_are_among_corners(pattern: Pattern) -> Bool {
  pattern.shards.all(shard => {
    offsets = edges_of(shard).map(edge => edge.from - shard.center)
    [0, 1].all(axis => {
      offsets.any(offset => offset.component(axis) <= 0.0)
        and offsets.any(offset => offset.component(axis) >= 0.0)
    })
  })
}

// A center is weighted by its shard's area, since that of a sliver is lost in rounding.
fn centers_balance(plate: Plate, pattern: Pattern) -> Bool {
  pattern.shards.all(shard => {
    edges = edges_of(shard)
    perimeter = edges.sum(edge => (edge.to - edge.from).length())
    var moment = Point.zero()
    for edge in edges {
      (from, to) = (edge.from - shard.center, edge.to - shard.center)
      moment += (from + to) * from.cross(to) / 6.0
    }

    moment.max_abs_component() <= plate.tolerance() * perimeter * perimeter
  })
}

// Cuts the plate into level strips at every corner. No edges cross, so a strip is tiled if the line
// along its middle is, and nothing can hide between the strips.
fn shards_tile(plate: Plate, pattern: Pattern) -> Bool {
  // Each stroke has the number of the region that it bounds, and the plate is the last of those.
  var borders = plate.strokes().map(stroke => (stroke, pattern.shards.size))
  for index, shard in pattern.shards {
    for edge in edges_of(shard) {
      borders.push((Stroke { from: edge.from, to: edge.to }, index))
    }
  }

  var heights = borders.map(((stroke, _)) => stroke.from.y).sorted(), wrong_area = 0.0
  heights.dedup()
  for i in 1..heights.size {
    (bottom, top) = (heights[i - 1], heights[i])
    crossings = borders.filter_map(((stroke, region)) => {
      (from, to) = (stroke.from, stroke.to)
      if min(from.y, to.y) > bottom or max(from.y, to.y) < top { return none }
      share = (bottom - from.y + (top - bottom) / 2.0) / (to.y - from.y)
      (from.mix(to, share).x, region)
    })

    wrong_area += (top - bottom) * wrong_length(crossings.sorted(), pattern.shards.size)
  }

  wrong_area <= plate.area_tolerance()
}

// How much of a line isn't in exactly as many shards as it is in plates.
fn wrong_length(crossings: [(F64, Int)], plate_region: Int) -> F64 {
  var inside = Set<Int>(), length = 0.0
  for i, (x, region) in crossings {
    is_right = inside.size == if inside.has(plate_region) { 2 } else { 0 }
    if not is_right { length += x - crossings[i - 1].0 }
    if inside.has(region) { _ = inside.swap_remove(region) } else { inside.add(region) }
  }

  length
}

fn is_closed(ring: [Edge]) -> Bool {
  ring.size >= 3 and ring.map(edge => edge.to) == ring[1..].map(edge => edge.from) + [ring[0].from]
}

fn edges_are_shared(plate: Plate, pattern: Pattern) -> Bool {
  (rim, tolerance) = (plate.strokes(), plate.tolerance())
  for index, shard in pattern.shards {
    edges = edges_of(shard)
    if not is_closed(shard.outline) or not shard.holes.all(hole => is_closed(hole)) { return false }

    for edge in edges {
      lies_on = if edge.crack is some(crack) {
        [stroke_of(pattern.cracks[crack])].list()
      } else {
        rim
      }

      if not lies_on.any(s => max(s.distance_to(edge.from), s.distance_to(edge.to)) <= tolerance)
          or (edge.crack is none) != (edge.neighbor is none) {
        return false
      }

      neighbor = edge.neighbor else continue
      mirror = Edge { from: edge.to, to: edge.from, crack: edge.crack, neighbor: index }
      if neighbor == index or not edges_of(pattern.shards[neighbor]).has(mirror) { return false }
    }
  }

  true
}

fn Plate.diagonal(self) -> F64 {
  var low = @corners[0], high = @corners[0]
  for corner in @corners { (low, high) = (low.min(corner), high.max(corner)) }
  (high - low).length()
}

fn neighbors_share_enough(plate: Plate, pattern: Pattern) -> Bool {
  limit = 1e-8 * plate.diagonal()
  pattern.shards.all(shard => {
    edges = edges_of(shard)
    across = Set.of(edges.filter_map(edge => edge.neighbor)).keys().sorted()
    shard.neighbors == across.filter(other => {
      edges.filter(edge => edge.neighbor == other).sum(edge => (edge.to - edge.from).length())
        > limit
    })
  })
}

fn shards_come_free_in_order(plate: Plate, pattern: Pattern) -> Bool {
  lateness = plate.tolerance() + 1e-13 * pattern.duration
  pattern.shards.is_sorted_by(shard => (shard.freed_at, shard.area))
    and pattern.shards.all(shard => {
      var last = 0.0
      for edge in edges_of(shard) {
        crack = pattern.cracks[edge.crack else continue]
        last = max(last, max(passes_at(crack, edge.from), passes_at(crack, edge.to)))
      }

      (shard.freed_at - last).abs() <= lateness
    })
}

fn seams_match_edges(plate: Plate, pattern: Pattern) -> Bool {
  lateness = plate.tolerance() + 1e-13 * pattern.duration
  var expected = List<(Int, Int, F64)>()
  for index, shard in pattern.shards {
    for edge in edges_of(shard) {
      (crack, neighbor) = (pattern.cracks[edge.crack else continue], edge.neighbor else continue)
      ends = max(passes_at(crack, edge.from), passes_at(crack, edge.to))
      if index < neighbor { expected.push((index, neighbor, ends)) }
    }
  }

  listed = pattern.seams.sorted_by(seam => (seam.lower, seam.higher, seam.cracked_at))
  listed.size == expected.size and every i, (lower, higher, ends) in expected.sorted() {
    (listed[i].lower, listed[i].higher) == (lower, higher)
      and (listed[i].cracked_at - ends).abs() <= lateness
  }
}

// Spreads each shard's index across the seams that still hold, until the lowest has got everywhere.
fn shards_by_piece(pattern: Pattern, time: F64) -> List<List<Int>> {
  indexes = List.filled_by(pattern.shards.size, index => Int(index))
  holding = pattern.seams.filter(seam => time < seam.cracked_at)
  var lowest = copy indexes
  while holding.any(seam => lowest[seam.lower] != lowest[seam.higher]) {
    for seam in holding {
      least = min(lowest[seam.lower], lowest[seam.higher])
      (lowest[seam.lower], lowest[seam.higher]) = (least, least)
    }
  }

  indexes
    .filter(first => lowest[first] == first)
    .map(first => indexes.filter(index => lowest[index] == first))
}

fn has_mass_of_its_shards(plate: Plate, pattern: Pattern, piece: Piece) -> Bool {
  shards = piece.shards.map(index => pattern.shards[index])
  var moment = Point.zero()
  for shard in shards { moment += (shard.center - piece.center) * shard.area }
  (shards.sum(shard => shard.area) - piece.area).abs() <= plate.area_tolerance()
    and moment.max_abs_component() <= plate.tolerance() * piece.area
}

// A few of the moments when shards come free, and the moment just before each.
fn telling_times(pattern: Pattern) -> List<F64> {
  List
    .filled_by(5, i => pattern.shards[i * (pattern.shards.size - 1) / 4].freed_at)
    .flat_map(time => [time.nextafter(-1.0), time].list())
    .sorted()
}

fn pieces_hold_together(plate: Plate, pattern: Pattern) -> Bool {
  var before = pattern.pieces_at(-1.0)
  if before.size != 1 { return false }
  for time in telling_times(pattern) {
    pieces = pattern.pieces_at(time)
    if pieces.map(piece => piece.shards.map(index => Int(index))) != shards_by_piece(pattern, time)
        or not pieces.all(piece => has_mass_of_its_shards(plate, pattern, piece))
        or not pieces.all(
          piece => before.any(whole => piece.shards.all(s => whole.shards.has(s)))
        ) {
      return false
    }

    before = pieces
  }

  true
}

fn free_shards_are_pieces(pattern: Pattern) -> Bool {
  pattern.shards.size == 1 or telling_times(pattern).all(time => {
    pattern.pieces_at(time).all(piece => {
      piece.shards.all(
        index => (piece.shards.size == 1) == (pattern.shards[index].freed_at <= time)
      )
    })
  })
}

// Like `broken_rule`, for a pattern with a smallest area. `without` is the same one with none.
pub fn broken_with_smallest(
  plate: Plate,
  pattern: Pattern,
  without: Pattern,
  smallest: F64,
) -> Str? {
  if (pattern.cracks, pattern.duration) != (without.cracks, without.duration) {
    return "the cracks have changed"
  }

  if pattern.shards.size > 1
      and pattern.shards.any(shard => smallest - shard.area > 1.1e-11 * smallest) {
    return "a shard is too small"
  }

  parts = parts_of_shards(pattern, without)
  if parts.size != pattern.shards.size { return "a shard isn't made of neighbors" }
  if parts.any(indexes => indexes.count(index => without.shards[index].area >= smallest) > 1) {
    return "two shards that were big enough are one"
  }

  broken_rule(plate, pattern)
}

// Groups the shards of `without` across the edges that the pattern no longer has.
fn parts_of_shards(pattern: Pattern, without: Pattern) -> List<List<Int>> {
  kept =
    pattern.shards.flat_map(shard => edges_of(shard)).map(edge => Edge { ..edge, neighbor: none })
  var seams = List<Seam>()
  for lower, shard in without.shards {
    for edge in edges_of(shard) {
      if edge.neighbor is some(higher)
          and lower < higher
          and not kept.has(Edge { ..edge, neighbor: none }) {
        seams.push(Seam { lower, higher, cracked_at: F64.infinity() })
      }
    }
  }

  shards_by_piece(Pattern { ..without, seams }, 0.0)
}
