// What a caller gets back, in the caller's units of length and time.

import ./faces { Face }
import ./geometry/exact { Point }
import ./geometry/plane { Mass }
import ./growth { CrackKind, Growth }

// A straight crack. Its tip leaves `from` at the time `starts`, and stops at `to` at the time
// `stops`.
pub data Crack {
  from: Point,
  to: Point,
  starts: F64,
  stops: F64,
  kind: CrackKind,
  // The index of the crack that it branched from, or none if it's primary.
  parent: Size?,
  // How many branchings lie between it and a primary crack.
  generation: Size,
  // The index of the crack that it ran into, or none if it reached the outline.
  stopped_by: Size?,
}

// Where the tip is at a time, or none if the crack hasn't started. Draw a line from `from` to
// there.
pub fn Crack.tip_at(self, time: F64) -> Point? {
  claim (result is none) == (time < @starts)
  claim if @starts <= @stops <= time { identical(result, some(@to)) }

  if time < @starts { return none }
  if time >= @stops { @to } else { @from.mix(@to, (time - @starts) / (@stops - @starts)) }
}

// One side of a shard, from one junction or corner to the next. With y up, the shard is on its
// left.
pub data Edge {
  from: Point,
  to: Point,
  // The indexes of the crack that made it and of the shard on its other side. Both are none if it's
  // part of the outline.
  crack: Size?,
  neighbor: Size?,
}

pub data Shard {
  // Each edge begins where the one before it ends.
  outline: List<Edge>,
  holes: List<List<Edge>>,
  // The indexes of the shards that it shares an edge with, each once, from the lowest up.
  neighbors: List<Size>,
  area: F64,
  // Its center of mass.
  center: Point,
  // When the last edge that it shares with another shard finished cracking.
  freed_at: F64,
}

// The shard's outline as a polygon.
pub fn Shard.corners(self) -> List<Point> { @outline.map(edge => edge.from) }

pub data Pattern {
  // In the order that they started.
  cracks: List<Crack>,
  // In the order that they came free. Of those that came free together, the smaller is first.
  shards: List<Shard>,
  // When the last crack stopped. The first starts at 0.
  duration: F64,
}

// What a lattice step and a unit of growth's time are in the caller's units.
pub data Scale { length: F64, time: F64 }

type Piece { face: Face, mass: Mass, freed_at: F64 }

// Reads the pattern from a growth that has run to its end.
pub fn read(growth: Growth, scale: Scale) -> Pattern {
  cracks = List.filled_by(
    growth.spans.size - growth.mesh.rim_count,
    index => crack_on(growth, growth.mesh.rim_count + index, scale),
  )

  var duration = 0.0
  for crack in cracks { duration = max(duration, crack.stops) }
  Pattern { cracks, shards: shards_of(growth, scale), duration }
}

fn crack_index(growth: Growth, track: Size) -> Size? { Size.of(track - growth.mesh.rim_count) }

fn crack_on(growth: Growth, track: Size, scale: Scale) -> Crack {
  (trail, ends) = (growth.trail(track), growth.mesh.ends_of(track))
  Crack {
    from: ends.from * scale.length,
    to: ends.to * scale.length,
    starts: trail.began * scale.time,
    stops: growth.time_at(track, growth.spans[track].to) * scale.time,
    kind: trail.kind,
    parent: trail.parent.map(parent => parent - growth.mesh.rim_count),
    generation: trail.generation,
    stopped_by: crack_index(growth, trail.stopped_by else panic("every crack has stopped")),
  }
}

fn shards_of(growth: Growth, scale: Scale) -> List<Shard> {
  var pieces = List<Piece>()
  for face in take faces.all(growth.mesh) {
    pieces.push(piece_of(growth, face.without_slits(growth.mesh), scale))
  }

  pieces.sort_by(piece => (piece.freed_at, piece.mass.area))
  var owners = List<Size?>.filled(growth.mesh.half_count(), none)
  for index, piece in pieces {
    for half in piece.face.halves() { owners[half] = index }
  }

  pieces.map(piece => {
    outline = edges_along(growth, piece.face.outer, owners, scale)
    holes = piece.face.holes.map(hole => edges_along(growth, hole, owners, scale))
    var neighbors = (outline + holes.flatten()).filter_map(edge => edge.neighbor).sorted()
    neighbors.dedup()
    Mass { area, center } = piece.mass
    Shard { outline, holes, neighbors, area, center, freed_at: piece.freed_at }
  })
}

fn piece_of(growth: Growth, take face: Face, scale: Scale) -> Piece {
  var freed_at = 0.0
  for half in face.halves() {
    track = growth.mesh.track_of(half)
    if crack_index(growth, track) is not none {
      freed_at = max(freed_at, growth.time_at(track, growth.mesh.edge_end(half)) * scale.time)
    }
  }

  Mass { area, center } = Mass.of(face.sides(growth.mesh))
  mass = Mass { area: area * scale.length * scale.length, center: center * scale.length }
  Piece { face, mass, freed_at }
}

fn edges_along(growth: Growth, halves: [Size], owners: [Size?], scale: Scale) -> List<Edge> {
  halves.map(half => {
    side = growth.mesh.side(half)
    Edge {
      from: side.from * scale.length,
      to: side.to * scale.length,
      crack: crack_index(growth, growth.mesh.track_of(half)),
      neighbor: owners[growth.mesh.twin(half)],
    }
  })
}
