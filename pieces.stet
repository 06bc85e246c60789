// Which shards still hold together at a moment.

part of pattern

pub data Piece {
  // Its shards' indexes, from the lowest up.
  shards: List<Size>,
  area: F64,
  // Its center of mass.
  center: Point,
}

// The pieces at a time, listed by their lowest shards. Two shards are in the same one if an edge
// that they share hasn't finished cracking by then, and so on through their neighbors.
pub fn Pattern.pieces_at(self, time: F64) -> List<Piece> {
  lowest = lowest_joined(@seams, @shards.size, time)
  group(lowest).map(members => piece_of(@shards, members))
}

// For each shard, the lowest one that it's still joined to, which may be itself.
fn lowest_joined(seams: [Seam], count: Size, time: F64) -> List<Size> {
  var joined = UnionFind()
  for seam in seams {
    if not seam.cracked_at <= time { _ = joined.union(seam.lower, seam.higher) }
  }

  joined.labels(count)
}

fn group(lowest: [Size]) -> List<List<Size>> {
  var groups = List<List<Size>>(), places = List<Size>()
  for shard, first in lowest {
    if first == shard {
      places.push(groups.size)
      groups.push([shard])
    } else {
      places.push(places[first])
      groups[places[first]].push(shard)
    }
  }

  groups
}

fn piece_of(shards: [Shard], members: [Size]) -> Piece {
  area = members.sum(member => shards[member].area)
  origin = shards[members[0]].center

  // An area times a length could overflow, so each shard counts by its share.
  var offset = Point.zero()
  if area > 0.0 {
    for member in members {
      offset += (shards[member].center - origin) * (shards[member].area / area)
    }
  }

  Piece { shards: members.list(), area, center: origin + offset }
}
