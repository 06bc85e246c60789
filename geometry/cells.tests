type Small = Int where -6 <= it <= 6

data Stroke { x: Small, y: Small, dx: Small, dy: Small }

const unit = 1 << 50

fn Stroke.span(self) -> Span {
  anchor = Lattice { x: @x * unit, y: @y * unit }
  line = Line { anchor, direction: Lattice { x: @dx * unit, y: @dy * unit } }
  Span { line, from: Position.zero(), to: Position.one() }
}

// The strokes' ends lie right on the borders between cells.
test "each earlier segment that touches a new one is found once" (strokes: List<Stroke>) {
  var cells = Cells { side: 2 * unit }
  for id, stroke in strokes {
    span = stroke.span()
    nearby = cells.add_whole(span.line)
    expect not nearby.has(id) and cells.near(span.line.anchor).has(id)
    for earlier in 0..id {
      if span.meets(strokes[earlier].span()) { expect nearby.count(found => found == earlier) == 1 }
    }
  }
}

test "a distant segment isn't reported" {
  var cells = Cells.new(1e32, 4e16, 100.0)
  _ = cells.add_whole(Stroke { x: 0, y: 0, dx: 6, dy: 0 }.span().line)
  expect cells.add_whole(Stroke { x: 0, y: 4, dx: 6, dy: 0 }.span().line).is_empty()
}
