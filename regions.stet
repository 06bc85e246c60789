// The faces that become shards: their areas, when they came free, and which of them stay together.

import ./crumbs { Border, Clump }
import ./faces { Face }
import ./geometry/plane { Mass }
import ./growth { Growth, Scale }
import ./pattern { Seam }

// A face, or several that are joined. Its mass and its time are in the caller's units.
pub data Region { face: Face, mass: Mass, freed_at: F64 }

// The regions of a growth that has run to its end, with each crumb joined to a neighbor.
pub fn in_order_freed(growth: Growth, scale: Scale, smallest_area: F64) -> List<Region> {
  claim every region in result { region.face.is_closed(growth.mesh) }
  claim every i in 1..result.size { not result[i].freed_at < result[i - 1].freed_at }
  claim result.size == 1
    or every region in result { not crumbs.is_crumb(region.mass.area, smallest_area) }

  var regions = List<Region>()
  for face in take faces.all(growth.mesh) {
    regions.push(Region.measure(growth, face.without_slits(growth.mesh), scale))
  }

  if regions.any(region => crumbs.is_crumb(region.mass.area, smallest_area)) {
    regions = without_crumbs(growth, regions, scale, smallest_area)
  }

  // Sorting is stable, so area breaks the ties.
  regions.sort_by(region => region.mass.area)
  regions.sort_by(region => region.freed_at)
  regions
}

fn Region.measure(growth: Growth, take face: Face, scale: Scale) -> Region {
  claim result.face == face

  var freed_at = 0.0
  for half in face.halves() {
    if growth.mesh.crack_index(growth.mesh.track_of(half)) is not none {
      freed_at = max(freed_at, cracked_at(growth, half, scale))
    }
  }

  Mass { area, center } = Mass.of(face.sides(growth.mesh))
  mass = Mass { area: area * scale.length * scale.length, center: center * scale.length }
  Region { face, mass, freed_at }
}

fn without_crumbs(
  growth: Growth,
  regions: [Region],
  scale: Scale,
  smallest_area: F64,
) -> List<Region> {
  proved require every region in regions { region.face.is_closed(growth.mesh) }

  claim every region in result { region.face.is_closed(growth.mesh) }
  claim result.size == 1
    or every region in result { not crumbs.is_crumb(region.mass.area, smallest_area) }

  areas = regions.map(region => region.mass.area)
  clumps = crumbs.gather(areas, borders_of(growth, regions, scale), smallest_area)
  clumps.map(clump => join_clump(growth, clump, regions, scale))
}

fn borders_of(growth: Growth, regions: [Region], scale: Scale) -> List<List<Border>> {
  // Scaling could round two times into a tie, and `speed` would then change the shards.
  unscaled = Scale { ..scale, time: 1.0 }
  owners = owners_of(regions, growth.mesh.half_count())
  regions.map(region => region.face.halves().filter_map(half => {
    crack = try growth.mesh.crack_index(growth.mesh.track_of(half))
    neighbor = owners[growth.mesh.twin(half)] else panic("an edge along a crack has two regions")
    along = growth.mesh.edge_end(half).rounded()
    Border { neighbor, cracked_at: cracked_at(growth, half, unscaled), crack, along }
  }))
}

fn join_clump(growth: Growth, clump: Clump, regions: [Region], scale: Scale) -> Region {
  proved require every region in regions { region.face.is_closed(growth.mesh) }

  claim result.face.is_closed(growth.mesh) and identical(result.mass.area, clump.area)

  var region = if clump.members is [only] {
    regions[only]
  } else {
    halves = clump.members.flat_map(member => regions[member].face.halves())
    Region.measure(growth, faces.joined(growth.mesh, halves), scale)
  }

  // This is the area that was found to be big enough. The face's own is rounded differently.
  region.mass.area = clump.area
  region
}

pub fn seams_of(growth: Growth, regions: [Region], scale: Scale) -> List<Seam> {
  owners = owners_of(regions, growth.mesh.half_count())
  var seams = List<Seam>()
  for half, owner in owners {
    if owner is some(lower) and owners[growth.mesh.twin(half)] is some(higher) and lower < higher {
      seams.push(Seam { lower, higher, cracked_at: cracked_at(growth, half, scale) })
    }
  }

  seams
}

// When the tip got to the far end of an edge of its crack.
fn cracked_at(growth: Growth, half: Size, scale: Scale) -> F64 {
  growth.time_at(growth.mesh.track_of(half), growth.mesh.edge_end(half)) * scale.time
}

// The index of the region that each half borders.
pub fn owners_of(regions: [Region], half_count: Size) -> List<Size?> {
  claim result.size == half_count
  claim every index, region in regions {
    every half: Size {
      if region.face.has(half) { half < half_count and result[half] == index }
    }
  }

  claim every half, owner in result {
    if owner is some(index) { index < regions.size and regions[index].face.has(half) }
  }

  var owners = List<Size?>.filled(half_count, none)
  for index, region in regions {
    for half in region.face.halves() {
      if owners[half] is not none { panic("a half borders one region") }
      owners[half] = index
    }
  }

  owners
}
