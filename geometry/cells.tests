import ./exact { Lattice, Line, Position, Span }

type Small = Int where -6 <= it <= 6

data Stroke { x: Small, y: Small, dx: Small, dy: Small }

const unit = 1 << 50

fn Stroke.span(self) -> Span {
  anchor = Lattice { x: @x * unit, y: @y * unit }
  line = Line { anchor, direction: Lattice { x: @dx * unit, y: @dy * unit } }
  Span { line, from: Position.zero(), to: Position.one() }
}

// The strokes' ends lie right on the borders between cells.
test "each earlier segment that touches a new one is found once" (strokes: List<Stroke>) {
  var cells = Cells { side: F64(2 * unit) }
  for id, stroke in strokes {
    span = stroke.span()
    nearby = cells.enter(id, span.line.point_at(span.from), span.line.point_at(span.to))
    expect not nearby.has(id) and cells.near(span.line.anchor.point()).has(id)
    for earlier in 0..id {
      if span.meets(strokes[earlier].span()) { expect nearby.count(found => found == earlier) == 1 }
    }
  }
}

test "a distant segment isn't reported" {
  var cells = Cells.new(1e32, 4e16, 100.0)
  _ = cells.enter(0, Point { x: 0.0, y: 0.0 }, Point { x: 1e16, y: 0.0 })
  expect cells.enter(1, Point { x: 0.0, y: 5e15 }, Point { x: 1e16, y: 5e15 }).is_empty()
}
