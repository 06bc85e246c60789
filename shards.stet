// Turns regions into shards, with the crack and the neighbor on each of their edges.

import ./faces
import ./geometry/plane { Mass }
import ./mesh { Mesh }
import ./pattern { Edge, Shard }
import ./promises { are_mutual, is_closed, is_ring, lists }
import ./regions { Region, owners_of }

// Makes a shard of each region, with the neighbor across each edge but no list of `neighbors` yet.
pub fn link(mesh: Mesh, regions: [Region], length: F64) -> List<Shard> {
  proved require every region in regions { region.face.is_closed(mesh) }

  claim are_mutual(result)
  claim every shard in result { is_closed(shard) }
  claim every shard in result { follows(shard, mesh, length) }
  claim result.size == regions.size
  claim every index, region in regions { identical(result[index].freed_at, region.freed_at) }
  claim every index, region in regions { identical(result[index].area, region.mass.area) }

  owners = owners_of(regions, mesh.half_count())
  regions.map(region => shard_of(mesh, region, owners, length))
}

fn shard_of(mesh: Mesh, region: Region, owners: [Size?], length: F64) -> Shard {
  claim identical(result.freed_at, region.freed_at) and identical(result.area, region.mass.area)
  claim if region.face.is_closed(mesh) { is_closed(result) }
  claim every half: Size {
    if region.face.has(half) {
      any edge: Edge {
        lists(result, edge) and draws(edge, mesh, half, owners, length)
      }
    }
  }

  claim every edge: Edge {
    if lists(result, edge) {
      any half: Size {
        region.face.has(half) and draws(edge, mesh, half, owners, length)
      }
    }
  }

  outline = ring_of(mesh, region.face.outer, owners, length)
  holes = region.face.holes.map(hole => ring_of(mesh, hole, owners, length))
  Mass { area, center } = region.mass
  Shard { outline, holes, neighbors: [], area, center, freed_at: region.freed_at }
}

fn ring_of(mesh: Mesh, halves: [Size], owners: [Size?], length: F64) -> List<Edge> {
  claim result.size == halves.size
  claim every i, half in halves { draws(result[i], mesh, half, owners, length) }
  claim if faces.is_closed(mesh, halves) { is_ring(result) }

  halves.map(half => edge_of(mesh, half, owners, length))
}

fn edge_of(mesh: Mesh, half: Size, owners: [Size?], length: F64) -> Edge {
  claim draws(result, mesh, half, owners, length)

  (crack, neighbor) = (mesh.crack_index(mesh.track_of(half)), owners[mesh.twin(half)])
  if neighbor == owners[half] or (crack is none) != (neighbor is none) {
    panic("an edge along a crack has two shards, and one on the outline has one")
  }

  side = mesh.side(half)
  Edge { from: side.from * length, to: side.to * length, crack, neighbor }
}

// Whether each edge is one of the mesh's, and names the crack that it's on there, if any.
pub spec fn follows(shard: Shard, mesh: Mesh, length: F64) -> Bool {
  every edge: Edge {
    if lists(shard, edge) {
      any half: Size { is_half(edge, mesh, half, length) }
    }
  }
}

spec fn is_half(edge: Edge, mesh: Mesh, half: Size, length: F64) -> Bool {
  twin = mesh.twins.of.get(half) else return false
  edge.crack == mesh.crack_of(half)
    and identical(edge.from, mesh.place_of(half) * length)
    and identical(edge.to, mesh.place_of(twin) * length)
}

// Whether an edge is a half, and names the region on its other side.
spec fn draws(edge: Edge, mesh: Mesh, half: Size, owners: [Size?], length: F64) -> Bool {
  twin = mesh.twins.of.get(half) else return false
  is_half(edge, mesh, half, length)
    and half < owners.size
    and twin < owners.size
    and edge.neighbor == owners[twin]
    and edge.neighbor != owners[half]
    and (edge.crack is none) == (edge.neighbor is none)
}
