// The terms of the claims about a returned pattern. They only read what a caller sees, and share
// nothing with the code that they judge.

import ./pattern { Crack, Edge, Shard }

pub spec fn start_in_order(cracks: [Crack]) -> Bool {
  every i in 1..cracks.size { not cracks[i].starts < cracks[i - 1].starts }
}

pub spec fn are_in_order(shards: [Shard]) -> Bool {
  every i in 1..shards.size { not shards[i].freed_at < shards[i - 1].freed_at }
}

// Whether no shard is under the smallest area, within rounding, unless it's the only one.
pub spec fn are_big_enough(shards: [Shard], smallest_area: F64) -> Bool {
  shards.size == 1 or every shard in shards { not shard.area < smallest_area * (1.0 - 1e-11) }
}

pub spec fn is_closed(shard: Shard) -> Bool {
  is_ring(shard.outline) and every hole in shard.holes { is_ring(hole) }
}

// Whether each edge begins exactly where the one before it ends, and the first where the last does.
pub spec fn is_ring(edges: [Edge]) -> Bool {
  edges.size > 0
    and identical(edges[edges.size - 1].to, edges[0].from)
    and every i in 1..edges.size { identical(edges[i - 1].to, edges[i].from) }
}

// An edge names a neighbor just when it names a crack. That neighbor is another shard, which lists
// the edge too.
pub spec fn are_mutual(shards: [Shard]) -> Bool {
  every index, shard in shards {
    every edge: Edge {
      if lists(shard, edge) { is_mirrored(shards, index, edge) }
    }
  }
}

pub spec fn lists(shard: Shard, edge: Edge) -> Bool {
  (any listed in shard.outline { identical(listed, edge) }) or any hole in shard.holes {
    any listed in hole { identical(listed, edge) }
  }
}

spec fn is_mirrored(shards: [Shard], index: Int, edge: Edge) -> Bool {
  neighbor = edge.neighbor else return edge.crack is none
  edge.crack is not none and neighbor != index and neighbor < shards.size and any other: Edge {
    lists(shards[neighbor], other) and mirrors(other, index, edge)
  }
}

// Whether `other` runs back along the edge, and names the same crack and the edge's own shard.
spec fn mirrors(other: Edge, index: Int, edge: Edge) -> Bool {
  identical(other.from, edge.to)
    and identical(other.to, edge.from)
    and other.crack == edge.crack
    and other.neighbor is some(named)
    and named == index
}

// Whether each shard lists just those that it shares more than `limit` with, each once, from the
// lowest up. Both go by the lower one's edges, so each lists the other.
pub spec fn list_their_neighbors(shards: [Shard], limit: F64) -> Bool {
  every index, shard in shards {
    rises(shard.neighbors, shards.size) and every other in 0..shards.size {
      shard.neighbors.has(other)
        == share_more_than(shards, min(index, other), max(index, other), limit)
    }
  }
}

pub spec fn share_more_than(shards: [Shard], lower: Int, higher: Int, limit: F64) -> Bool {
  0 <= lower < higher < shards.size
    and length_beside(shards[lower].outline + shards[lower].holes.flatten(), higher) is some(length)
    and length > limit
}

// The total length of the edges that have a shard across them, or none if none has.
pub spec fn length_beside(edges: [Edge], shard: Int) -> F64? {
  last = edges.last() else return none
  before = length_beside(edges[..edges.size - 1], shard)
  if last.neighbor is some(across) and across == shard {
    (before else 0.0) + (last.to - last.from).length()
  } else {
    before
  }
}

// Whether indexes are all under a limit, and each is there once, from the lowest up.
pub spec fn rises(indexes: [Size], limit: Int) -> Bool {
  (every index in indexes { index < limit })
    and every i in 1..indexes.size { indexes[i - 1] < indexes[i] }
}
