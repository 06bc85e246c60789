import ./shapes { point, polygon, rectangle }

fn square() -> Outline { Outline(rectangle(0, 0, 4, 4)) }

// The corners of the face on a half's left, starting with the half's own.
fn corners_from(mesh: Mesh, first: Size) -> List<Point> {
  var corners = List<Point>(), half = first
  loop {
    corners.push(mesh.start_of(half) * square().step)
    half = mesh.next(half)
    if half == first { return corners }
  }
}

// Adds a track with a single edge, between positions on two other tracks.
fn Mesh.cut(edit self, from: (Size, Position), to: (Size, Position)) -> Size {
  (start, end) = (@vertex_on(from.0, from.1), @vertex_on(to.0, to.1))
  direction = Lattice.nearest(@point(end) - @point(start))
  line = Line { anchor: Lattice.nearest(@point(start)), direction }
  track = @add_track(line, Position.zero(), start)
  @extend(track, Position.one(), end)
  track
}

test "a new mesh has the outline's inside on the left" {
  mesh = Mesh(square())
  inside = mesh.first_half(0)
  expect corners_from(mesh, inside) == rectangle(0, 0, 4, 4)
  expect mesh.borders_material(inside) and not mesh.borders_material(mesh.twin(inside))
}

test "a cut makes two faces, and a later cut that ends on it adds a corner to both" {
  var mesh = Mesh(square())
  middle = Position.new(1, 2)
  upright = mesh.cut((0, middle), (2, middle))
  _ = mesh.cut((1, middle), (upright, middle))

  left = mesh.first_half(upright)
  expect corners_from(mesh, left) == polygon([(2, 0), (2, 2), (2, 4), (0, 4), (0, 0)])
  expect corners_from(mesh, mesh.twin(left)) == polygon([(2, 2), (2, 0), (4, 0), (4, 2)])
}

test "one position has one vertex, however it's written" {
  var mesh = Mesh(square())
  expect mesh.vertex_on(0, Position.new(1, 3)) == mesh.vertex_on(0, Position.new(2, 6))
  expect mesh.vertex_on(0, Position.one()) == mesh.vertex_on(1, Position.zero())
}

test "edges at one vertex are kept in order, in whatever order they come" {
  var mesh = Mesh(square())
  targets = [(1, Position.new(1, 2)), (1, Position.one()), (2, Position.new(1, 2))]
  for i in each([0, 1, 2], [2, 1, 0], [1, 0, 2], [0, 2, 1]) {
    _ = mesh.cut((0, Position.zero()), targets[i])
  }

  expect corners_from(mesh, mesh.first_half(0)) == polygon([(0, 0), (4, 0), (4, 2)])
  expect corners_from(mesh, mesh.first_half(3)) == polygon([(0, 4), (0, 0), (2, 4)])
  expect mesh.has_edge_toward(0, Lattice { x: 1, y: 1 })
  expect not mesh.has_edge_toward(0, Lattice { x: -1, y: -1 })
}
