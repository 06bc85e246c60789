// Which shards share enough of their edges to be neighbors.

import ./geometry/allowances { corner_share }
import ./outline { Outline }
import ./pattern { Edge, Shard }
import ./promises { length_beside, rises, share_more_than }

// The length that two shards have to share more than, in the caller's units.
pub fn neighbor_limit(outline: Outline) -> F64 {
  corner_share * (outline.bounds.diagonal() * outline.step)
}

// Each pair is measured once, so rounding can't make its two shards disagree.
pub fn neighbors_of(shards: [Shard], limit: F64) -> List<List<Size>> {
  claim result.size == shards.size
  claim every index, list in result {
    rises(list, shards.size) and every other in 0..shards.size {
      list.has(other) == share_more_than(shards, min(index, other), max(index, other), limit)
    }
  }

  var lists = List.filled(shards.size, List<Size>())
  for lower, shard in shards {
    invariant every index, list in lists {
      rises(list, if index < lower { shards.size } else { lower })
        and every other in 0..shards.size {
          list.has(other)
            == (min(index, other) < lower
              and share_more_than(shards, min(index, other), max(index, other), limit))
        }
    }

    highers = neighbors_above(shard, lower, limit)
    spec before = lists
    for done, higher in highers {
      invariant every other in highers[..done] { other < shards.size }
      invariant every index, list in lists {
        list == if highers[..done].has(index) { before[index] + [lower] } else { before[index] }
      }

      lists[higher].push(lower)
    }

    prove every higher in highers { lower < higher < shards.size and lists[higher].size > 0 }

    lists[lower].extend(highers)
  }

  lists
}

// A shard's neighbors that come after it, from the lowest up.
fn neighbors_above(shard: Shard, index: Size, limit: F64) -> List<Size> {
  claim every i in 1..result.size { result[i - 1] < result[i] }
  claim every other: Size {
    result.has(other)
      == (index < other
        and length_beside(shard.outline + shard.holes.flatten(), other) is some(length)
        and length > limit)
  }

  var lengths = lengths_by_neighbor(shard.outline + shard.holes.flatten())
  lengths.retain((other, length) => index < other and length > limit)
  lengths.keys().sorted()
}

fn lengths_by_neighbor(edges: [Edge]) -> Map<Size, F64> {
  claim every other: Size { identical(result.get(other), length_beside(edges, other)) }

  var lengths = Map<Size, F64>()
  for edge in edges {
    if edge.neighbor is some(other) {
      lengths.get_or_insert(other, 0.0) += (edge.to - edge.from).length()
    }
  }

  lengths
}
