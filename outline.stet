// The polygon that cracks, checked and placed on the lattice.

import ./geometry/allowances { bounds_margin }
import ./geometry/cells { Cells }
import ./geometry/exact { Lattice, Line, Point, Position, Span }
import ./geometry/plane { Bounds, Mass, Side }

// Beyond these, the areas of an outline and its shards wouldn't fit in floats.
const largest_scale = 1e140
const smallest_scale = 1e-140

pub type OutlineError =
  | not_finite
  | out_of_scale
  | too_few_corners
  | touches_itself(Point)  // An edge from this corner crosses, touches or runs along another.
  | misplaced_hole(Int)    // The hole at this index is outside the outline, or in another hole.

OutlineError is Shown {
  fn text(self) -> Text {
    match self {
      :not_finite => "a corner of the outline isn't finite"
      :out_of_scale => "the outline's largest coordinate isn't between 1e-140 and 1e140"
      :too_few_corners => "the outline or a hole has fewer than three different corners"
      :touches_itself(at) => "the outline crosses or touches itself, on an edge at ({at.x}, {at.y})"
      :misplaced_hole(index) => "hole {index} is outside the outline, or inside another hole"
    }
  }
}

// One edge, with the material on its left. Its span runs from position 0 to 1.
pub data Rim {
  line: Line,
  side: Side,  // Its ends as they were given, scaled but not rounded to the lattice.
  next: Size,
}

pub fn Rim.span(self) -> Span {
  Span { line: @line, from: Position.zero(), to: Position.one() }
}

// Everything here is in lattice steps.
pub type Outline {
  internal readonly rims: List<Rim>,
  internal readonly bounds: Bounds,
  internal readonly area: F64,
  internal readonly perimeter: F64,
  // The length of a step in the caller's units. It's a power of two, so scaling rounds nothing.
  internal readonly step: F64,
}

pub fn Outline.new(corners: [Point], holes: [List<Point>] = []) -> Outline fails OutlineError {
  on_lattice(corners, holes, step_for(corners.list() + holes.flatten()))
}

fn on_lattice(corners: [Point], holes: [List<Point>], step: F64) -> Outline fails OutlineError {
  var rings = [ring_through(corners, step, is_hole: false)].list()
  for hole in holes { rings.push(ring_through(hole, step, is_hole: true)) }

  var rims = List<Rim>()
  for ring in rings {
    first = rims.size
    for rim in ring { rims.push(Rim { ..rim, next: first + rim.next }) }
  }

  sides = rims.map(rim => rim.side)
  outline = Outline {
    rims,
    bounds: bounds_of(rims),
    area: Mass.of(sides).area,
    perimeter: sides.sum(side => side.length()),
    step,
  }

  outline.check_nothing_touches()
  check_holes(rings[0], rings[1..])
  outline
}

fn step_for(points: [Point]) -> F64 fails OutlineError {
  if not points.all(point => point.is_finite()) { fail :not_finite }
  var scale = 0.0
  for point in points { scale = max(scale, point.max_abs_component()) }
  if scale == 0.0 { fail :too_few_corners }
  if not smallest_scale <= scale <= largest_scale { fail :out_of_scale }
  (_, bits) = scale.frexp()
  F64(1).ldexp(bits - exact.outline_bits)
}

// Returns a closed ring with no repeated corners, turned so that the material is on its left.
fn ring_through(given: [Point], step: F64, is_hole: Bool) -> List<Rim> fails OutlineError {
  var corners = given.map(corner => corner / step)
  corners.dedup_by(corner => Lattice.nearest(corner))
  if corners.size > 1
      and Lattice.nearest(corners[0]) == Lattice.nearest(corners[corners.size - 1]) {
    corners.truncate(corners.size - 1)
  }

  if corners.size < 3 { fail :too_few_corners }
  if exact.is_counterclockwise(spans_of(join(corners))) == is_hole { corners.reverse() }
  join(corners)
}

fn join(corners: [Point]) -> List<Rim> {
  List.filled_by(corners.size, i => {
    next = (i + 1) % corners.size
    (from, to) = (Lattice.nearest(corners[i]), Lattice.nearest(corners[next]))
    line = Line { anchor: from, direction: Lattice { x: to.x - from.x, y: to.y - from.y } }
    Rim { line, side: Side { from: corners[i], to: corners[next] }, next }
  })
}

fn spans_of(rims: [Rim]) -> List<Span> { rims.map(rim => rim.span()) }

fn bounds_of(rims: [Rim]) -> Bounds { Bounds.around(rims.map(rim => rim.side.from)) }

// Parallel edges needn't be compared. Where two overlap, either one doubles back on the other, or
// an edge that turns off one of them touches the other.
fn Outline.check_nothing_touches(self) fails OutlineError {
  var cells = @cells_for(0.0)
  for id, rim in @rims {
    doubles_back = rim.line.direction.reversed().is_along(@rims[rim.next].line.direction)
    meets_another = cells.add_whole(rim.line).any(other => {
      other != rim.next and @rims[other].next != id and rim.span().meets(@rims[other].span())
    })

    if doubles_back or meets_another { fail :touches_itself(rim.side.from * @step) }
  }
}

// No rings touch, so one spot beside a hole tells where all of it is.
fn check_holes(outer: [Rim], holes: [List<Rim>]) fails OutlineError {
  outer_spans = spans_of(outer)
  hole_bounds = holes.map(hole => bounds_of(hole))
  for index, hole in holes {
    probe = hole[0].line
    if not exact.surround(outer_spans, probe, Position.zero()) { fail :misplaced_hole(index) }
    for other, bounds in hole_bounds {
      if bounds.holds(hole[0].side.from, bounds_margin)
          and exact.surround(spans_of(holes[other]), probe, Position.zero()) {
        fail :misplaced_hole(index)
      }
    }
  }
}

// The same outline with one edge bent through a point, or none if it would then touch itself.
internal fn Outline.bent(self, edge: Size, through: Point) -> Outline? {
  var rings = List<List<Point>>(), ring = List<Point>()
  for id, rim in @rims {
    ring.push(rim.side.from * @step)
    if id == edge { ring.push(through * @step) }
    if rim.next < id { rings.push(replace(edit ring, [])) }
  }

  on_lattice(rings[0], rings[1..], @step) catch _ { none }
}

internal fn Outline.spans(self) -> List<Span> { spans_of(@rims) }

// An empty grid that suits the outline's edges and about this many cracks.
internal fn Outline.cells_for(self, cracks: F64) -> Cells {
  Cells.new(@area, @perimeter, F64(@rims.size) + cracks)
}
