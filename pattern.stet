// What a caller gets back, in the caller's units of length and time.

part pieces

import graph { UnionFind }

import ./crumbs { Border, Clump }
import ./faces { Face }
import ./geometry/exact { Point }
import ./geometry/plane { Mass, slack }
import ./growth { Growth }
import ./mesh { Mesh }
import ./neighbors { neighbors_of }
import ./outline { Outline }
import ./promises {
  are_big_enough, are_in_order, are_mutual, is_closed, is_ring, list_their_neighbors, lists, rises,
  start_in_order,
}
import ./route { CrackKind }

// A straight crack. Its tip leaves `from` at the time `starts`, and stops at `to` at the time
// `stops`.
pub data Crack {
  from: Point,
  to: Point,
  starts: F64,
  stops: F64,
  // The index of the blow that it's from, which is 0 if a single style was grown.
  blow: Size,
  kind: CrackKind,
  // The index of the crack that it branched from, or none if it's primary.
  parent: Size?,
  // How many branchings lie between it and a primary crack.
  generation: Size,
  // The index of the crack that it ran into, or none if it reached the outline.
  stopped_by: Size?,
}

// Where the tip is at a time, or none if the crack hasn't started. Draw a line from `from` to
// there.
pub fn Crack.tip_at(self, time: F64) -> Point? {
  claim (result is none) == (time < @starts)
  claim if @starts <= time and @stops <= time { identical(result, some(@to)) }

  if time < @starts { return none }
  if time >= @stops { @to } else { @from.mix(@to, (time - @starts) / (@stops - @starts)) }
}

// One side of a shard, from one junction or corner to the next. With y up, the shard is on its
// left.
pub data Edge {
  from: Point,
  to: Point,
  // The indexes of the crack that made it and of the shard on its other side. Both are none if it's
  // part of the outline. If it's tiny, that shard may not be among the `neighbors`.
  crack: Size?,
  neighbor: Size?,
}

pub data Shard {
  // Each edge begins where the one before it ends.
  outline: List<Edge>,
  holes: List<List<Edge>>,
  // The indexes of the shards whose edges with it add up to more than 1e-8 of the outline's
  // diagonal, each once, from the lowest up.
  neighbors: List<Size>,
  area: F64,
  // Its center of mass.
  center: Point,
  // When the last edge that it shares with another shard finished cracking.
  freed_at: F64,
}

// The shard's outline as a polygon.
pub fn Shard.corners(self) -> List<Point> { @outline.map(edge => edge.from) }

// An edge that two shards share.
pub data Seam {
  // The shards' indexes.
  lower: Size,
  higher: Size,
  // When it finished cracking.
  cracked_at: F64,
}

pub data Pattern {
  // In the order that they started.
  cracks: List<Crack>,
  // In the order that they came free. Of those that came free together, the smaller is first.
  shards: List<Shard>,
  // Each edge between two shards, once.
  seams: List<Seam>,
  // When the last crack stopped, or 0 if there are none.
  duration: F64,
}

// What a lattice step and a unit of growth's time are in the caller's units.
pub data Scale { length: F64, time: F64 }

type Region { face: Face, mass: Mass, freed_at: F64 }

// Reads the pattern from a growth that has run to its end. Two shards are neighbors if the length
// that they share is over `neighbor_limit`.
pub fn read(growth: Growth, scale: Scale, neighbor_limit: F64, smallest_area: F64) -> Pattern {
  claim if scale.time > 0.0 { start_in_order(result.cracks) }
  claim are_mutual(result.shards) and are_in_order(result.shards)
  claim every shard in result.shards { is_closed(shard) }
  claim every shard in result.shards { follows(shard, growth.mesh, scale.length) }
  claim list_their_neighbors(result.shards, neighbor_limit)
  claim are_big_enough(result.shards, smallest_area)

  cracks = List.filled_by(
    growth.paths.spans.size - growth.paths.rim_count,
    index => crack_on(growth, growth.paths.rim_count + index, scale),
  )

  prove every i in 1..cracks.size {
    if scale.time > 0.0 { not cracks[i].starts < cracks[i - 1].starts }
  } by {
    scaling_keeps_order(growth.trails[i - 1].began, growth.trails[i].began, scale.time)
  }

  var duration = 0.0
  for crack in cracks { duration = max(duration, crack.stops) }
  regions = regions_of(growth, scale, smallest_area)
  var shards = link(growth.mesh, regions, scale.length)
  for index, neighbors in take neighbors_of(shards, neighbor_limit) {
    shards[index].neighbors = neighbors
  }

  Pattern { cracks, shards, seams: seams_of(growth, regions, scale), duration }
}

// Whether the shards' areas add up to the outline's. Rounding can move each edge a little, and
// each term of a long sum can add as much again as a float's last digit, which is under 256 steps.
pub fn areas_add_up(pattern: Pattern, outline: Outline) -> Bool {
  drift = (slack + 256.0 * F64(outline.rims.size + pattern.cracks.size)) * outline.step
  length =
    outline.perimeter * outline.step + pattern.cracks.sum(crack => (crack.to - crack.from).length())
  area = outline.area * outline.step * outline.step
  (pattern.shards.sum(shard => shard.area) - area).abs() <= drift * length
}

proof fn scaling_keeps_order(a: F64, b: F64, scale: F64) {
  claim if a <= b and scale > 0.0 { not b * scale < a * scale }
}

fn crack_index(mesh: Mesh, track: Size) -> Size? { Size.of(track - mesh.rim_count) }

fn crack_on(growth: Growth, track: Size, scale: Scale) -> Crack {
  claim identical(result.starts, growth.trail(track).began * scale.time)

  (trail, ends) = (growth.trail(track), growth.mesh.ends_of(track))
  Crack {
    from: ends.from * scale.length,
    to: ends.to * scale.length,
    starts: trail.began * scale.time,
    stops: growth.time_at(track, growth.paths.spans[track].to) * scale.time,
    blow: trail.blow,
    kind: trail.kind,
    parent: trail.parent.map(parent => parent - growth.mesh.rim_count),
    generation: trail.generation,
    stopped_by: crack_index(
      growth.mesh,
      growth.paths.obstacles[track] else panic("every crack has stopped"),
    ),
  }
}

fn regions_of(growth: Growth, scale: Scale, smallest_area: F64) -> List<Region> {
  claim every region in result { region.face.is_closed(growth.mesh) }
  claim every i in 1..result.size { not result[i].freed_at < result[i - 1].freed_at }
  claim result.size == 1
    or every region in result { not crumbs.is_crumb(region.mass.area, smallest_area) }

  var regions = List<Region>()
  for face in take faces.all(growth.mesh) {
    regions.push(region_of(growth, face.without_slits(growth.mesh), scale))
  }

  if regions.any(region => crumbs.is_crumb(region.mass.area, smallest_area)) {
    regions = without_crumbs(growth, regions, scale, smallest_area)
  }

  // Sorting is stable, so area breaks the ties.
  regions.sort_by(region => region.mass.area)
  regions.sort_by(region => region.freed_at)
  regions
}

fn without_crumbs(
  growth: Growth,
  regions: [Region],
  scale: Scale,
  smallest_area: F64,
) -> List<Region> {
  proved require every region in regions { region.face.is_closed(growth.mesh) }

  claim every region in result { region.face.is_closed(growth.mesh) }
  claim result.size == 1
    or every region in result { not crumbs.is_crumb(region.mass.area, smallest_area) }

  areas = regions.map(region => region.mass.area)
  clumps = crumbs.gather(areas, borders_of(growth, regions, scale), smallest_area)
  clumps.map(clump => region_for(growth, clump, regions, scale))
}

fn borders_of(growth: Growth, regions: [Region], scale: Scale) -> List<List<Border>> {
  // Scaling could round two times into a tie, and `speed` would then change the shards.
  unscaled = Scale { ..scale, time: 1.0 }
  owners = owners_of(regions, growth.mesh.half_count())
  regions.map(region => region.face.halves().filter_map(half => {
    crack = try crack_index(growth.mesh, growth.mesh.track_of(half))
    neighbor = owners[growth.mesh.twin(half)] else panic("an edge along a crack has two regions")
    along = growth.mesh.edge_end(half).rounded()
    Border { neighbor, cracked_at: cracked_at(growth, half, unscaled), crack, along }
  }))
}

fn region_for(growth: Growth, clump: Clump, regions: [Region], scale: Scale) -> Region {
  proved require every region in regions { region.face.is_closed(growth.mesh) }

  claim result.face.is_closed(growth.mesh) and identical(result.mass.area, clump.area)

  var region = if clump.members is [only] {
    regions[only]
  } else {
    halves = clump.members.flat_map(member => regions[member].face.halves())
    region_of(growth, faces.joined(growth.mesh, halves), scale)
  }

  // This is the area that was found to be big enough. The face's own is rounded differently.
  region.mass.area = clump.area
  region
}

fn seams_of(growth: Growth, regions: [Region], scale: Scale) -> List<Seam> {
  owners = owners_of(regions, growth.mesh.half_count())
  var seams = List<Seam>()
  for half, owner in owners {
    if owner is some(lower) and owners[growth.mesh.twin(half)] is some(higher) and lower < higher {
      seams.push(Seam { lower, higher, cracked_at: cracked_at(growth, half, scale) })
    }
  }

  seams
}

// When the tip got to the far end of an edge of its crack.
fn cracked_at(growth: Growth, half: Size, scale: Scale) -> F64 {
  growth.time_at(growth.mesh.track_of(half), growth.mesh.edge_end(half)) * scale.time
}

// Whether each edge is one of the mesh's, and names the crack that it's on there, if any.
spec fn follows(shard: Shard, mesh: Mesh, length: F64) -> Bool {
  every edge: Edge {
    if lists(shard, edge) {
      any half: Size { is_half(edge, mesh, half, length) }
    }
  }
}

spec fn is_half(edge: Edge, mesh: Mesh, half: Size, length: F64) -> Bool {
  twin = mesh.twins.of.get(half) else return false
  edge.crack == mesh.crack_of(half)
    and identical(edge.from, mesh.place_of(half) * length)
    and identical(edge.to, mesh.place_of(twin) * length)
}

// Makes a shard of each region, with the neighbor across each edge but no list of `neighbors` yet.
fn link(mesh: Mesh, regions: [Region], length: F64) -> List<Shard> {
  proved require every region in regions { region.face.is_closed(mesh) }

  claim are_mutual(result)
  claim every shard in result { is_closed(shard) }
  claim every shard in result { follows(shard, mesh, length) }
  claim result.size == regions.size
  claim every index, region in regions { identical(result[index].freed_at, region.freed_at) }
  claim every index, region in regions { identical(result[index].area, region.mass.area) }

  owners = owners_of(regions, mesh.half_count())
  regions.map(region => shard_of(mesh, region, owners, length))
}

// The index of the region that each half borders.
fn owners_of(regions: [Region], half_count: Size) -> List<Size?> {
  claim result.size == half_count
  claim every index, region in regions {
    every half: Size {
      if region.face.has(half) { half < half_count and result[half] == index }
    }
  }

  claim every half, owner in result {
    if owner is some(index) { index < regions.size and regions[index].face.has(half) }
  }

  var owners = List<Size?>.filled(half_count, none)
  for index, region in regions {
    for half in region.face.halves() {
      if owners[half] is not none { panic("a half borders one region") }
      owners[half] = index
    }
  }

  owners
}

fn shard_of(mesh: Mesh, region: Region, owners: [Size?], length: F64) -> Shard {
  claim identical(result.freed_at, region.freed_at) and identical(result.area, region.mass.area)
  claim if region.face.is_closed(mesh) { is_closed(result) }
  claim every half: Size {
    if region.face.has(half) {
      any edge: Edge {
        lists(result, edge) and draws(edge, mesh, half, owners, length)
      }
    }
  }

  claim every edge: Edge {
    if lists(result, edge) {
      any half: Size {
        region.face.has(half) and draws(edge, mesh, half, owners, length)
      }
    }
  }

  outline = ring_of(mesh, region.face.outer, owners, length)
  holes = region.face.holes.map(hole => ring_of(mesh, hole, owners, length))
  Mass { area, center } = region.mass
  Shard { outline, holes, neighbors: [], area, center, freed_at: region.freed_at }
}

fn ring_of(mesh: Mesh, halves: [Size], owners: [Size?], length: F64) -> List<Edge> {
  claim result.size == halves.size
  claim every i, half in halves { draws(result[i], mesh, half, owners, length) }
  claim if faces.is_closed(mesh, halves) { is_ring(result) }

  halves.map(half => edge_of(mesh, half, owners, length))
}

fn region_of(growth: Growth, take face: Face, scale: Scale) -> Region {
  claim result.face == face

  var freed_at = 0.0
  for half in face.halves() {
    if crack_index(growth.mesh, growth.mesh.track_of(half)) is not none {
      freed_at = max(freed_at, cracked_at(growth, half, scale))
    }
  }

  Mass { area, center } = Mass.of(face.sides(growth.mesh))
  mass = Mass { area: area * scale.length * scale.length, center: center * scale.length }
  Region { face, mass, freed_at }
}

spec fn draws(edge: Edge, mesh: Mesh, half: Size, owners: [Size?], length: F64) -> Bool {
  twin = mesh.twins.of.get(half) else return false
  is_half(edge, mesh, half, length)
    and half < owners.size
    and twin < owners.size
    and edge.neighbor == owners[twin]
    and edge.neighbor != owners[half]
    and (edge.crack is none) == (edge.neighbor is none)
}

fn edge_of(mesh: Mesh, half: Size, owners: [Size?], length: F64) -> Edge {
  claim draws(result, mesh, half, owners, length)

  (crack, neighbor) = (crack_index(mesh, mesh.track_of(half)), owners[mesh.twin(half)])
  if neighbor == owners[half] or (crack is none) != (neighbor is none) {
    panic("an edge along a crack has two shards, and one on the outline has one")
  }

  side = mesh.side(half)
  Edge { from: side.from * length, to: side.to * length, crack, neighbor }
}
