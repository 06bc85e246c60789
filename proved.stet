// Rules that follow from the modules' claims, stated without the helpers that the code uses.

import ./geometry/exact { Line, Position, Span }
import ./paths { Paths }

// At every moment of growth, if a crack shares a point with a track that isn't parallel to it, one
// of the two ends there. If that track is an edge of the outline, it's the crack that does.
pub proof fn cracks_never_cross(all: Paths, crack: Size, other: Size, p: Position, q: Position) {
  require all.rim_count <= crack < all.spans.size, other < all.spans.size

  spec (a, b) = (all.spans[crack], all.spans[other])

  claim if not are_parallel(a.line, b.line) and is_one_point(a.line, p, b.line, q) {
    not (is_within(a, p) and is_within(b, q))
  }

  claim if not are_parallel(a.line, b.line) and is_one_point(a.line, p, b.line, q) {
    not (is_within(a, p)
      and other < all.rim_count
      and not is_less(q, b.from)
      and not is_less(b.to, q))
  }

  if not are_parallel(a.line, b.line) and is_one_point(a.line, p, b.line, q) {
    lines_meet_once(a.line, p, b.line, q)
    lines_meet_once(b.line, q, a.line, p)
    exact.ranks_are_in_order(a.from, p)
    exact.ranks_are_in_order(p, a.to)
    exact.ranks_are_in_order(b.from, q)
    exact.ranks_are_in_order(q, b.from)
    exact.ranks_are_in_order(b.to, q)
    exact.ranks_are_in_order(q, b.to)
  }
}

spec fn is_less(p: Position, q: Position) -> Bool {
  p.numerator * q.denominator < q.numerator * p.denominator
}

// Whether a position is on a span, and at neither end.
spec fn is_within(span: Span, at: Position) -> Bool {
  is_less(span.from, at) and is_less(at, span.to)
}

spec fn are_parallel(a: Line, b: Line) -> Bool {
  a.direction.x * b.direction.y == a.direction.y * b.direction.x
}

// Whether the point at p on line a is the point at q on line b.
spec fn is_one_point(a: Line, p: Position, b: Line, q: Position) -> Bool {
  (a.anchor.x * p.denominator + a.direction.x * p.numerator) * q.denominator
      == (b.anchor.x * q.denominator + b.direction.x * q.numerator) * p.denominator
    and (a.anchor.y * p.denominator + a.direction.y * p.numerator) * q.denominator
      == (b.anchor.y * q.denominator + b.direction.y * q.numerator) * p.denominator
}

proof fn lines_meet_once(a: Line, p: Position, b: Line, q: Position) {
  require not are_parallel(a, b) and is_one_point(a, p, b, q)

  claim a.meeting(b) is some(here) and here.rank() == p.rank()

  spec turn = a.direction.x * b.direction.y - a.direction.y * b.direction.x
  spec offset =
    b.direction.x * (a.anchor.y - b.anchor.y) - b.direction.y * (a.anchor.x - b.anchor.x)
  prove turn * p.numerator == offset * p.denominator
  if a.meeting(b) is some(here) {
    exact.ranks_are_in_order(here, p)
    exact.ranks_are_in_order(p, here)
  }
}
