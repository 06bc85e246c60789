// What a caller gets back, in the caller's units of length and time.

part pieces

import graph { UnionFind }

import ./faces
import ./geometry/exact { Point }
import ./geometry/plane { Mass, slack }
import ./growth { Growth, Scale }
import ./mesh { Mesh }
import ./neighbors { neighbors_of }
import ./outline { Outline }
import ./promises {
  are_big_enough, are_in_order, are_mutual, is_closed, is_ring, list_their_neighbors, lists, rises,
  start_in_order,
}
import ./regions { Region, in_order_freed, owners_of, seams_of }
import ./route { CrackKind }

// A straight crack. Its tip leaves `from` at the time `starts`, and stops at `to` at the time
// `stops`.
pub data Crack {
  from: Point,
  to: Point,
  starts: F64,
  stops: F64,
  // The index of the blow that it's from, which is 0 if a single style was grown.
  blow: Size,
  kind: CrackKind,
  // The index of the crack that it branched from, or none if it's primary.
  parent: Size?,
  // How many branchings lie between it and a primary crack.
  generation: Size,
  // The index of the crack that it ran into, or none if it reached the outline.
  stopped_by: Size?,
}

// Where the tip is at a time, or none if the crack hasn't started. Draw a line from `from` to
// there.
pub fn Crack.tip_at(self, time: F64) -> Point? {
  claim (result is none) == (time < @starts)
  claim if @starts <= time and @stops <= time { identical(result, some(@to)) }

  if time < @starts { return none }
  if time >= @stops { @to } else { @from.mix(@to, (time - @starts) / (@stops - @starts)) }
}

// One side of a shard, from one junction or corner to the next. With y up, the shard is on its
// left.
pub data Edge {
  from: Point,
  to: Point,
  // The indexes of the crack that made it and of the shard on its other side. Both are none if it's
  // part of the outline. If it's tiny, that shard may not be among the `neighbors`.
  crack: Size?,
  neighbor: Size?,
}

pub data Shard {
  // Each edge begins where the one before it ends.
  outline: List<Edge>,
  holes: List<List<Edge>>,
  // The indexes of the shards whose edges with it add up to more than 1e-8 of the outline's
  // diagonal, each once, from the lowest up.
  neighbors: List<Size>,
  area: F64,
  // Its center of mass.
  center: Point,
  // When the last edge that it shares with another shard finished cracking.
  freed_at: F64,
}

// The shard's outline as a polygon.
pub fn Shard.corners(self) -> List<Point> { @outline.map(edge => edge.from) }

// An edge that two shards share.
pub data Seam {
  // The shards' indexes.
  lower: Size,
  higher: Size,
  // When it finished cracking.
  cracked_at: F64,
}

pub data Pattern {
  // In the order that they started.
  cracks: List<Crack>,
  // In the order that they came free. Of those that came free together, the smaller is first.
  shards: List<Shard>,
  // Each edge between two shards, once.
  seams: List<Seam>,
  // When the last crack stopped, or 0 if there are none.
  duration: F64,
}

// Reads the pattern from a growth that has run to its end. Two shards are neighbors if the length
// that they share is over `neighbor_limit`.
pub fn read(growth: Growth, scale: Scale, neighbor_limit: F64, smallest_area: F64) -> Pattern {
  claim if scale.time > 0.0 { start_in_order(result.cracks) }
  claim are_mutual(result.shards) and are_in_order(result.shards)
  claim every shard in result.shards { is_closed(shard) }
  claim every shard in result.shards { follows(shard, growth.mesh, scale.length) }
  claim list_their_neighbors(result.shards, neighbor_limit)
  claim are_big_enough(result.shards, smallest_area)

  cracks = List.filled_by(
    growth.paths.spans.size - growth.paths.rim_count,
    index => crack_on(growth, growth.paths.rim_count + index, scale),
  )

  prove every i in 1..cracks.size {
    if scale.time > 0.0 { not cracks[i].starts < cracks[i - 1].starts }
  } by {
    scaling_keeps_order(growth.trails[i - 1].began, growth.trails[i].began, scale.time)
  }

  var duration = 0.0
  for crack in cracks { duration = max(duration, crack.stops) }
  regions = in_order_freed(growth, scale, smallest_area)
  var shards = link(growth.mesh, regions, scale.length)
  for index, neighbors in take neighbors_of(shards, neighbor_limit) {
    shards[index].neighbors = neighbors
  }

  Pattern { cracks, shards, seams: seams_of(growth, regions, scale), duration }
}

// Whether the shards' areas add up to the outline's. Rounding can move each edge a little, and
// each term of a long sum can add as much again as a float's last digit, which is under 256 steps.
pub fn areas_add_up(pattern: Pattern, outline: Outline) -> Bool {
  drift = (slack + 256.0 * F64(outline.rims.size + pattern.cracks.size)) * outline.step
  length =
    outline.perimeter * outline.step + pattern.cracks.sum(crack => (crack.to - crack.from).length())
  area = outline.area * outline.step * outline.step
  (pattern.shards.sum(shard => shard.area) - area).abs() <= drift * length
}

proof fn scaling_keeps_order(a: F64, b: F64, scale: F64) {
  claim if a <= b and scale > 0.0 { not b * scale < a * scale }
}

fn crack_on(growth: Growth, track: Size, scale: Scale) -> Crack {
  claim identical(result.starts, growth.trail(track).began * scale.time)

  (trail, ends) = (growth.trail(track), growth.mesh.ends_of(track))
  Crack {
    from: ends.from * scale.length,
    to: ends.to * scale.length,
    starts: trail.began * scale.time,
    stops: growth.time_at(track, growth.paths.spans[track].to) * scale.time,
    blow: trail.blow,
    kind: trail.kind,
    parent: trail.parent.map(parent => parent - growth.mesh.rim_count),
    generation: trail.generation,
    stopped_by: growth.mesh.crack_index(
      growth.paths.obstacles[track] else panic("every crack has stopped")
    ),
  }
}

// Whether each edge is one of the mesh's, and names the crack that it's on there, if any.
spec fn follows(shard: Shard, mesh: Mesh, length: F64) -> Bool {
  every edge: Edge {
    if lists(shard, edge) {
      any half: Size { is_half(edge, mesh, half, length) }
    }
  }
}

spec fn is_half(edge: Edge, mesh: Mesh, half: Size, length: F64) -> Bool {
  twin = mesh.twins.of.get(half) else return false
  edge.crack == mesh.crack_of(half)
    and identical(edge.from, mesh.place_of(half) * length)
    and identical(edge.to, mesh.place_of(twin) * length)
}

// Makes a shard of each region, with the neighbor across each edge but no list of `neighbors` yet.
fn link(mesh: Mesh, regions: [Region], length: F64) -> List<Shard> {
  proved require every region in regions { region.face.is_closed(mesh) }

  claim are_mutual(result)
  claim every shard in result { is_closed(shard) }
  claim every shard in result { follows(shard, mesh, length) }
  claim result.size == regions.size
  claim every index, region in regions { identical(result[index].freed_at, region.freed_at) }
  claim every index, region in regions { identical(result[index].area, region.mass.area) }

  owners = owners_of(regions, mesh.half_count())
  regions.map(region => shard_of(mesh, region, owners, length))
}

fn shard_of(mesh: Mesh, region: Region, owners: [Size?], length: F64) -> Shard {
  claim identical(result.freed_at, region.freed_at) and identical(result.area, region.mass.area)
  claim if region.face.is_closed(mesh) { is_closed(result) }
  claim every half: Size {
    if region.face.has(half) {
      any edge: Edge {
        lists(result, edge) and draws(edge, mesh, half, owners, length)
      }
    }
  }

  claim every edge: Edge {
    if lists(result, edge) {
      any half: Size {
        region.face.has(half) and draws(edge, mesh, half, owners, length)
      }
    }
  }

  outline = ring_of(mesh, region.face.outer, owners, length)
  holes = region.face.holes.map(hole => ring_of(mesh, hole, owners, length))
  Mass { area, center } = region.mass
  Shard { outline, holes, neighbors: [], area, center, freed_at: region.freed_at }
}

fn ring_of(mesh: Mesh, halves: [Size], owners: [Size?], length: F64) -> List<Edge> {
  claim result.size == halves.size
  claim every i, half in halves { draws(result[i], mesh, half, owners, length) }
  claim if faces.is_closed(mesh, halves) { is_ring(result) }

  halves.map(half => edge_of(mesh, half, owners, length))
}

spec fn draws(edge: Edge, mesh: Mesh, half: Size, owners: [Size?], length: F64) -> Bool {
  twin = mesh.twins.of.get(half) else return false
  is_half(edge, mesh, half, length)
    and half < owners.size
    and twin < owners.size
    and edge.neighbor == owners[twin]
    and edge.neighbor != owners[half]
    and (edge.crack is none) == (edge.neighbor is none)
}

fn edge_of(mesh: Mesh, half: Size, owners: [Size?], length: F64) -> Edge {
  claim draws(result, mesh, half, owners, length)

  (crack, neighbor) = (mesh.crack_index(mesh.track_of(half)), owners[mesh.twin(half)])
  if neighbor == owners[half] or (crack is none) != (neighbor is none) {
    panic("an edge along a crack has two shards, and one on the outline has one")
  }

  side = mesh.side(half)
  Edge { from: side.from * length, to: side.to * length, crack, neighbor }
}
