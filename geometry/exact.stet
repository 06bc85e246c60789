// Lines with whole-number coefficients, and positions along them.
//
// Every outline edge and every crack lies on such a line, and every junction is where two of them
// cross. A crossing is kept as a fraction and never rounded, so the questions that decide the
// pattern's structure ("which side?", "which comes first?") have answers that can't contradict each
// other. Floats are only used for times, for choosing where to crack, and for the output.

import vectors { Vec2 }

import ./allowances { along_angle }

must only panic explicitly

pub type Point = Vec2<F64>

// An outline is scaled to fit within 2^58 of the origin. The rest of the range is for the
// differences between its corners, and for branches that are planned beyond its edge.
pub const outline_bits = 58
const max_coordinate = 1 << 60

pub type Coordinate = Int where -max_coordinate <= it <= max_coordinate

// A point or a direction on the lattice of whole numbers.
pub data Lattice { x: Coordinate, y: Coordinate }

pub fn Lattice.nearest(point: Point) -> Lattice {
  Lattice { x: nearest_coordinate(point.x), y: nearest_coordinate(point.y) }
}

fn nearest_coordinate(value: F64) -> Coordinate {
  value.round().to_int(-max_coordinate, max_coordinate) else panic("a point is near the outline")
}

// The direction of a vector of length 1. It keeps just 30 bits, which drops the noise in a sine or
// a cosine, so that a right angle or a diagonal comes out exactly as that.
pub fn Lattice.toward(unit: Point) -> Lattice { Lattice.nearest(unit * F64(1 << 30)) }

pub fn Lattice.point(self) -> Point { Point { x: F64(@x), y: F64(@y) } }

pub fn Lattice.reversed(self) -> Lattice { Lattice { x: -@x, y: -@y } }

// Positive if other points to the left of this direction, with y up.
pub fn Lattice.cross(self, other: Lattice) -> i128 { i128(@x) * other.y - i128(@y) * other.x }

pub fn Lattice.dot(self, other: Lattice) -> i128 { i128(@x) * other.x + i128(@y) * other.y }

pub fn Lattice.is_along(self, other: Lattice) -> Bool { @cross(other) == 0 and @dot(other) > 0 }

pub fn Lattice.is_nearly_along(self, other: Lattice) -> Bool {
  F64(@cross(other)).abs() <= along_angle * F64(@dot(other))
}

// The points anchor + t * direction.
pub data Line { anchor: Lattice, direction: Lattice }

// Positive if the point is to the left of the line, and 0 if it's on it.
pub fn Line.side_of(self, point: Lattice) -> Wide {
  i128(@direction.x) * (point.y - @anchor.y) - i128(@direction.y) * (point.x - @anchor.x)
}

// Where another line crosses this one, as a position on this one. It's none if they're parallel.
pub fn Line.crossing(self, other: Line) -> Position? {
  claim (result is none) == (@direction.x * other.direction.y == @direction.y * other.direction.x)
  claim if result is some(position) { lies_on(self, position, other) }
  claim result == @meeting(other)

  turn = @direction.cross(other.direction)
  if turn == 0 { return none }
  offset = other.side_of(@anchor)
  if turn > 0 { Position.new(offset, turn) } else { Position.new(-offset, -turn) }
}

// The same for proofs, most of which don't need its arithmetic.
pub spec fn Line.meeting(self, other: Line) -> Position? {
  opaque

  turn = @direction.cross(other.direction)
  offset = other.side_of(@anchor)
  if turn == 0 { return none }
  if turn > 0 { Position.new(offset, turn) } else { Position.new(-offset, -turn) }
}

// Whether the point at this position on `line` is also on `other`, with no rounding at all.
spec fn lies_on(line: Line, at: Position, other: Line) -> Bool {
  x = (line.anchor.x - other.anchor.x) * at.denominator + line.direction.x * at.numerator
  y = (line.anchor.y - other.anchor.y) * at.denominator + line.direction.y * at.numerator
  x * other.direction.y == y * other.direction.x
}

// The position of a point on this line, or none if it's off the line.
pub fn Line.position_of(self, point: Lattice) -> Position? {
  if @side_of(point) != 0 { return none }
  @crossing(Line { anchor: point, direction: Lattice { x: -@direction.y, y: @direction.x } })
}

// Moves a point by whole strides, to the first place that's on this line or to its right. It's none
// if that takes more than `limit` of them.
pub fn Line.first_not_left(self, point: Lattice, stride: Lattice, limit: Size) -> Lattice? {
  claim if result is some(moved) { @side_of(moved) <= 0 }

  gain = @direction.cross(stride)
  if gain == 0 { return none }
  strides = (-@side_of(point)).floor_div(gain.abs()) * gain.sign()
  if strides.abs() > limit { return none }
  Lattice {
    x: try Coordinate.of(point.x + strides * stride.x),
    y: try Coordinate.of(point.y + strides * stride.y),
  }
}

pub fn Line.point_at(self, position: Position) -> Point {
  @anchor.point() + @direction.point() * position.rounded()
}

const max_wide: i128 = i128(1) << 122

pub type Wide = i128 where -max_wide <= it <= max_wide

// The t of a point on a Line. The fraction isn't reduced, so use `compare` and not `==`.
pub type Position { pub readonly numerator: Wide, pub readonly denominator: Wide }
  where denominator > 0

// A whole number that's in the same order as the fraction, so that proofs can compare positions
// without multiplying. Two different fractions are at least 2^-244 apart.
pub spec fn Position.rank(self) -> Int {
  opaque

  floor_of(@numerator * (1 << 244), @denominator)
}

pub proof fn ranks_are_in_order(a: Position, b: Position) {
  claim (a.rank() < b.rank()) == (a.numerator * b.denominator < b.numerator * a.denominator)

  spec (x, y) = (a.numerator * (1 << 244), b.numerator * (1 << 244))
  if a.numerator * b.denominator < b.numerator * a.denominator {
    // Once they're scaled, a whole 1 fits between them.
    prove a.denominator * b.denominator <= 1 << 244
    floors_are_in_order(x + a.denominator, a.denominator, y, b.denominator)
  } else {
    floors_are_in_order(y, b.denominator, x, a.denominator)
  }
}

pub spec fn floor_of(a: Int, b: Int) -> Int {
  require b > 0

  claim result * b <= a < (result + 1) * b

  if a >= 0 { a / b } else { -((b - 1 - a) / b) }
}

// If a / b is at most c / d, rounding both down keeps it so.
pub proof fn floors_are_in_order(a: Int, b: Int, c: Int, d: Int) {
  require b > 0, d > 0, a * d <= c * b

  claim floor_of(a, b) <= floor_of(c, d)

  mul_monotonic(floor_of(a, b) * b, a, d)
}

pub fn Position.new(numerator: Wide, denominator: Wide) -> Position {
  require denominator > 0

  Position { numerator, denominator }
}

pub fn Position.zero() -> Position { Position.new(0, 1) }

pub fn Position.one() -> Position { Position.new(1, 1) }

// The same point, as a position on the line that has the opposite direction.
pub fn Position.reversed(self) -> Position { Position.new(-@numerator, @denominator) }

pub fn Position.rounded(self) -> F64 { F64(@numerator) / F64(@denominator) }

// Returns -1, 0 or 1 as this position is before the other, the same, or after it.
pub fn Position.compare(self, other: Position) -> Int {
  claim (result < 0) == (@numerator * other.denominator < other.numerator * @denominator)
  claim (result > 0) == (@numerator * other.denominator > other.numerator * @denominator)

  compare_products(@numerator, other.denominator, other.numerator, @denominator)
}

const base: i128 = i128(1) << 61

type Digit = Int where -(1 << 61) <= it <= 1 << 61

fn digits(n: Wide) -> (Digit, Digit) {
  claim n == result.0 * base + result.1

  (Int(n >> 61), Int(n - (n >> 61) * base))
}

// The sign of a * b - c * d. That takes 246 bits, so it's worked out by long multiplication.
fn compare_products(a: Wide, b: Wide, c: Wide, d: Wide) -> Int {
  claim (result < 0) == (a * b < c * d)
  claim (result > 0) == (a * b > c * d)

  (a1, a0) = digits(a)
  (b1, b0) = digits(b)
  (c1, c0) = digits(c)
  (d1, d0) = digits(d)
  low = i128(a0) * b0 - i128(c0) * d0
  middle = i128(a1) * b0 + i128(a0) * b1 - i128(c1) * d0 - i128(c0) * d1
  high = i128(a1) * b1 - i128(c1) * d1
  sign_in_base(high, middle, low)
}

type Column = i128 where -(i128(1) << 125) <= it <= i128(1) << 125

fn sign_in_base(high: Column, middle: Column, low: Column) -> Int {
  spec total = (high * base + middle) * base + low

  claim (result < 0) == (total < 0)
  claim (result > 0) == (total > 0)

  carried_middle = middle + (low >> 61)
  carried_high = high + (carried_middle >> 61)
  if carried_high < 0 { return -1 }
  Int(carried_high > 0 or carried_middle % base != 0 or low % base != 0)
}

pub fn Position.is_before(self, other: Position) -> Bool {
  claim result == (@rank() < other.rank()) by { ranks_are_in_order(self, other) }

  @compare(other) < 0
}

pub fn Position.is_same(self, other: Position) -> Bool {
  claim result == (@rank() == other.rank()) by {
    ranks_are_in_order(self, other)
    ranks_are_in_order(other, self)
  }

  @compare(other) == 0
}

// The part of a line between two positions, with `from` first.
pub data Span { line: Line, from: Position, to: Position }

// Whether the span includes this position on its line. It includes its ends.
pub fn Span.covers(self, position: Position) -> Bool {
  claim result == @has(position)

  not position.is_before(@from) and not @to.is_before(position)
}

pub spec fn Span.has(self, position: Position) -> Bool {
  @from.rank() <= position.rank() <= @to.rank()
}

pub fn Span.holds(self, point: Lattice) -> Bool {
  @line.position_of(point) is some(position) and @covers(position)
}

// Whether the spans cross or touch at one point. Parallel spans never do.
pub fn Span.meets(self, other: Span) -> Bool {
  claim result == @touches(other)

  here = @line.crossing(other.line) else return false
  there = other.line.crossing(@line) else return false
  @covers(here) and other.covers(there)
}

pub spec fn Span.touches(self, other: Span) -> Bool {
  @reaches(other.line) and other.reaches(@line)
}

// Whether a line crosses the span, even at one of its ends.
pub spec fn Span.reaches(self, line: Line) -> Bool { @line.meeting(line) is some(at) and @has(at) }

// Whether closed loops of spans surround the spot that's just past a position on the probe, and
// just to its left. That spot is never on a span, so there's no third answer.
pub fn surround(spans: [Span], probe: Line, past: Position) -> Bool {
  crossings_ahead = spans.count(span => {
    on_span = span.line.crossing(probe) else return false
    on_probe = probe.crossing(span.line) else return false

    // A span that only has an end on the probe counts if the rest of it is to the left.
    left_end = if probe.direction.cross(span.line.direction) > 0 { span.to } else { span.from }
    span.covers(on_span) and not on_span.is_same(left_end) and past.is_before(on_probe)
  })

  crossings_ahead % 2 == 1
}

// Whether a closed loop that doesn't cross itself runs counterclockwise, with y up. It counts the
// times that the loop's direction swings through the horizontal, each way. Turning back at a dead
// end counts as a right turn.
pub fn is_counterclockwise(spans: [Span]) -> Bool {
  var half_turns = 0
  for i, span in spans {
    (before, after) = (span.line.direction, spans[(i + 1) % spans.size].line.direction)
    if before.is_upward() != after.is_upward() {
      half_turns += if before.cross(after) > 0 { 1 } else { -1 }
    }
  }

  half_turns > 0
}

// Of a direction and its opposite, exactly one is upward.
pub fn Lattice.is_upward(self) -> Bool { @y > 0 or (@y == 0 and @x > 0) }
