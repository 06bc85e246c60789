// How the outline and the cracks join up, as a half-edge mesh.
//
// A track is a straight run of edges: an edge of the outline, or a crack as far as its last
// junction. The outline's tracks come first. Each edge is a pair of halves that run in opposite
// directions, and each half belongs to the face on its left.

import ./geometry/exact { Lattice, Line, Point, Position, Span }
import ./geometry/plane { Side }
import ./outline { Outline }
import ./twins { Twins }

type Vertex { point: Point, leaving: Size? = none }

// A vertex, and where it is on some track's line.
data Junction { vertex: Size, at: Position }

type Half {
  from: Junction,
  track: Size,
  is_forward: Bool,
  // The next half around the vertex that this one leaves.
  clockwise: Size,
}

// `forward` has the halves that run the way of the line, in order.
type Track { line: Line, forward: List<Size> = [], last: Junction }

pub type Mesh {
  vertices: List<Vertex>,
  halves: List<Half> = [],
  pub readonly twins: Twins = Twins(),
  tracks: List<Track> = [],
  pub readonly rim_count: Size,
}
  claim @halves.size == @twins.of.size
  // An edge's two halves are on one track.
  claim every half, twin in @twins.of { @halves[twin].track == @halves[half].track }
  claim every index, track in @tracks {
    every half in track.forward { half < @halves.size and @halves[half].track == index }
  }

  // The halves around a vertex all leave it.
  claim every half in @halves {
    half.clockwise < @halves.size and @halves[half.clockwise].from.vertex == half.from.vertex
  }

  claim every index, vertex in @vertices {
    if vertex.leaving is some(half) { half < @halves.size and @halves[half].from.vertex == index }
  }

pub fn Mesh.new(outline: Outline) -> Mesh {
  vertices = outline.rims.map(rim => Vertex { point: rim.side.from })
  var mesh = Mesh { vertices, rim_count: outline.rims.size }
  for corner, rim in outline.rims {
    track = mesh.add_track(rim.line, Position.zero(), corner)
    mesh.extend(track, Position.one(), rim.next)
  }

  mesh
}

pub fn Mesh.add_vertex(edit self, point: Point) -> Size {
  @vertices.push(Vertex { point })
  @vertices.size - 1
}

// Begins a track at a vertex, which is at this position on its line.
pub fn Mesh.add_track(edit self, line: Line, at: Position, vertex: Size) -> Size {
  @tracks.push(Track { line, last: Junction { vertex, at } })
  @tracks.size - 1
}

// Lengthens a track by one edge, which ends at a vertex that's at this position on its line.
pub fn Mesh.extend(edit self, track: Size, at: Position, vertex: Size) {
  (start, end) = (@tracks[track].last, Junction { vertex, at })
  if not start.at.is_before(at) { panic("a track only grows forward") }

  (forward, backward) = (@halves.size, @halves.size + 1)
  @halves.push(Half { from: start, track, is_forward: true, clockwise: forward })
  @halves.push(Half { from: end, track, is_forward: false, clockwise: backward })
  @twins.add_pair()
  @link_to_vertex(forward)
  @link_to_vertex(backward)
  @tracks[track].forward.push(forward)
  @tracks[track].last = end
}

// Puts a new half in its place among those that leave its vertex.
fn Mesh.link_to_vertex(edit self, half: Size) {
  claim @twins == old @twins and @tracks == old @tracks and @rim_count == old @rim_count
  claim @halves.size == old @halves.size
  claim every index, found in @halves { found.track == (old @halves)[index].track }

  vertex = @halves[half].from.vertex
  first = @vertices[vertex].leaving else {
    @vertices[vertex].leaving = half
    return
  }

  var before = first
  loop {
    invariant before < @halves.size and @halves[before].from.vertex == vertex

    after = @halves[before].clockwise
    if after == before or is_between(@direction(before), @direction(half), @direction(after)) {
      @halves[half].clockwise = after
      @halves[before].clockwise = half
      return
    }

    before = after
    if before == first { panic("no edge runs along another") }
  }
}

// Whether a clockwise turn from one direction to another passes through `middle`.
fn is_between(from: Lattice, middle: Lattice, to: Lattice) -> Bool {
  if from.cross(to) < 0 {
    from.cross(middle) < 0 and middle.cross(to) < 0
  } else {
    from.cross(middle) < 0 or middle.cross(to) < 0
  }
}

// The vertex at a position on a track. If there's none yet, it splits an edge or lengthens the
// track.
pub fn Mesh.vertex_on(edit self, track: Size, at: Position) -> Size {
  last = @tracks[track].last
  order = at.compare(last.at)
  if order == 0 { return last.vertex }
  if order > 0 {
    vertex = @add_vertex(@tracks[track].line.point_at(at))
    @extend(track, at, vertex)
    return vertex
  }

  later = @tracks[track].forward.partition_point(half => not at.is_before(@halves[half].from.at))
  start = @halves[@tracks[track].forward[later - 1]].from
  if start.at.is_same(at) { start.vertex } else { @split_edge(track, later - 1, at) }
}

// Each old half keeps its place at the vertex that it leaves, and gets a new twin.
fn Mesh.split_edge(edit self, track: Size, edge: Size, at: Position) -> Size {
  (forward, backward) = (@halves.size, @halves.size + 1)
  from = Junction { vertex: @add_vertex(@tracks[track].line.point_at(at)), at }
  @vertices[from.vertex].leaving = forward
  @halves.push(Half { from, track, is_forward: true, clockwise: backward })
  @halves.push(Half { from, track, is_forward: false, clockwise: forward })

  @twins.split(@tracks[track].forward[edge])
  @tracks[track].forward.insert(edge + 1, forward)
  from.vertex
}

// Whether an edge already leaves a vertex in this direction.
pub fn Mesh.has_edge_toward(self, vertex: Size, direction: Lattice) -> Bool {
  first = @vertices[vertex].leaving else return false
  var half = first
  loop {
    if @direction(half).is_along(direction) { return true }
    half = @halves[half].clockwise
    if half == first { return false }
  }
}

pub fn Mesh.half_count(self) -> Size { @twins.of.size }

pub fn Mesh.track_count(self) -> Size { @tracks.size }

// The halves of this track and all later ones, with those that run forward first.
pub fn Mesh.halves_since(self, track: Size) -> List<Size> {
  forward = @tracks[track..].flat_map(later => later.forward)
  forward + forward.map(half => @twin(half))
}

pub fn Mesh.twin(self, half: Size) -> Size { @twins.of[half] }

// The half that follows this one around the face on its left.
pub fn Mesh.next(self, half: Size) -> Size {
  claim @tail_of(result) == @head_of(half)

  @halves[@twin(half)].clockwise
}

// The vertices that a half leaves and arrives at.
pub spec fn Mesh.tail_of(self, half: Size) -> Size? { @halves.get(half)?.from.vertex }

pub spec fn Mesh.head_of(self, half: Size) -> Size? { @tail_of(try @twins.of.get(half)) }

pub fn Mesh.track_of(self, half: Size) -> Size { @halves[half].track }

// A track's index among the cracks, or none if it's an edge of the outline.
pub fn Mesh.crack_index(self, track: Size) -> Size? { Size.of(track - @rim_count) }

// The index of the crack that a half is on, or none if it's on the outline.
pub spec fn Mesh.crack_of(self, half: Size) -> Int? {
  track = (try @halves.get(half)).track
  if track >= @rim_count { track - @rim_count } else { none }
}

// False for the halves that face away from the outline's inside.
pub fn Mesh.borders_material(self, half: Size) -> Bool {
  @halves[half].is_forward or @halves[half].track >= @rim_count
}

pub fn Mesh.first_half(self, track: Size) -> Size { @tracks[track].forward[0] }

pub fn Mesh.last_vertex(self, track: Size) -> Size { @tracks[track].last.vertex }

// A track that has no edges yet ends where it begins.
pub fn Mesh.ends_of(self, track: Size) -> Side {
  to = @point(@last_vertex(track))
  Side {
    from: if @tracks[track].forward.is_empty() { to } else { @start_of(@first_half(track)) },
    to,
  }
}

pub fn Mesh.point(self, vertex: Size) -> Point { @vertices[vertex].point }

pub fn Mesh.start_of(self, half: Size) -> Point { @point(@halves[half].from.vertex) }

// The same for proofs, which need an answer for any number.
pub spec fn Mesh.place_of(self, half: Size) -> Point {
  found = @halves.get(half) else return Point.zero()
  @vertices.get(found.from.vertex)?.point else Point.zero()
}

pub fn Mesh.side(self, half: Size) -> Side {
  Side { from: @start_of(half), to: @start_of(@twin(half)) }
}

// Where a half's edge ends on its track's line, whichever way the half runs.
pub fn Mesh.edge_end(self, half: Size) -> Position {
  @halves[if @halves[half].is_forward { @twin(half) } else { half }].from.at
}

// A half, exactly, on a line that runs the way it does.
pub fn Mesh.span(self, half: Size) -> Span {
  line = Line { ..@tracks[@track_of(half)].line, direction: @direction(half) }
  (from, to) = (@halves[half].from.at, @halves[@twin(half)].from.at)
  if @halves[half].is_forward {
    Span { line, from, to }
  } else {
    Span { line, from: from.reversed(), to: to.reversed() }
  }
}

fn Mesh.direction(self, half: Size) -> Lattice {
  direction = @tracks[@track_of(half)].line.direction
  if @halves[half].is_forward { direction } else { direction.reversed() }
}
