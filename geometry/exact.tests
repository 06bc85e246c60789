fn line(x: Coordinate, y: Coordinate, dx: Coordinate, dy: Coordinate) -> Line {
  Line { anchor: Lattice { x, y }, direction: Lattice { x: dx, y: dy } }
}

fn span(x: Coordinate, y: Coordinate, dx: Coordinate, dy: Coordinate) -> Span {
  Span { line: line(x, y, dx, dy), from: Position.zero(), to: Position.one() }
}

test "lines cross at a fraction, unless they're parallel" {
  across = line(0, 0, 3, 0)
  expect across.crossing(line(1, 5, 0, 7)) is some(at) and at.is_same(Position.new(1, 3))
  expect across.crossing(line(0, 1, -6, 0)) is none
}

test "a point has a position only if it's on the line" {
  diagonal = line(1, 1, 2, 2)
  expect diagonal.position_of(Lattice { x: -2, y: -2 })?.rounded() == -1.5
  expect diagonal.position_of(Lattice { x: 2, y: 3 }) is none
}

test "positions that round to the same float are still told apart" {
  n = i128(1) << 100
  expect Position.new(n + 1, n).rounded() == Position.new(n + 2, n + 1).rounded()
  expect Position.new(n + 2, n + 1).is_before(Position.new(n + 1, n))
  expect Position.new(-n - 1, n).is_before(Position.new(-n - 2, n + 1))
  expect Position.new(3 * n + 3, 3 * n).is_same(Position.new(n + 1, n))
}

test "a quarter turn is exactly square" {
  angle = F64(90).to_radians()
  expect Lattice.toward(Point { x: angle.cos(), y: angle.sin() }) == Lattice { x: 0, y: 1 << 30 }
}

test "spans meet where they cross or touch" {
  base = span(0, 0, 4, 0)
  expect base.meets(span(2, -1, 0, 2)) and base.meets(span(4, 0, 1, 1))
  expect not base.meets(span(2, 1, 0, 2)) and not base.meets(span(5, -1, 0, 2))
}

test "a probe that starts on a loop is inside if the spot ahead and to its left is" {
  square = [span(0, 0, 4, 0), span(4, 0, 0, 4), span(4, 4, -4, 0), span(0, 4, 0, -4)]
  start = Position.zero()
  expect surround(square, line(2, 2, 1, 1), start)
  expect surround(square, line(0, 0, 1, 0), start)
  expect surround(square, line(0, 0, 1, 1), start)
  expect not surround(square, line(0, 0, 0, 1), start)
  expect not surround(square, line(0, 0, 1, -1), start)
  expect not surround(square, line(-1, -1, 1, 1), start)
  expect surround(square, line(-1, -1, 1, 1), Position.one())
}
