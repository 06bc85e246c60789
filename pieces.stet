// Which shards still hold together at a moment.

part of pattern

// The pieces at a time, listed by their lowest shards. Two shards are in the same one if a chain of
// seams that haven't finished cracking joins them, even seams that are too short to make neighbors.
pub fn Pattern.pieces_at(self, time: F64) -> List<Piece> {
  claim hold_each_once(result, @shards.size)
  claim every seam in @seams {
    seam.cracked_at <= time or are_together(result, seam.lower, seam.higher)
  }

  claim every shard, first in lowest_joined(@seams, @shards.size, time) {
    every piece in result { piece.shards.has(shard) == (piece.shards[0] == first) }
  }

  lowest = lowest_joined(@seams, @shards.size, time)
  group(lowest).map(members => piece_of(@shards, members))
}

// Whether each shard is in exactly one piece, and the pieces and their shards are in order.
spec fn hold_each_once(pieces: [Piece], count: Int) -> Bool {
  (every piece in pieces { piece.shards.size > 0 and rises(piece.shards, count) })
    and (every i in 1..pieces.size { pieces[i - 1].shards[0] < pieces[i].shards[0] })
    and (every shard in 0..count {
      any piece in pieces { piece.shards.has(shard) }
    })
    and every i, a in pieces {
      every j, b in pieces {
        i == j or every shard in a.shards { not b.shards.has(shard) }
      }
    }
}

// Whether each seam that hasn't cracked has the same label on both sides.
spec fn agree_across(labels: [Size], seams: [Seam], time: F64) -> Bool {
  every seam in seams {
    seam.cracked_at <= time or labels.get(seam.lower) == labels.get(seam.higher)
  }
}

// Whether each shard is labeled with the lowest one that it's joined to. Any other labels that
// agree across the seams agree wherever these do, so these join nothing that the seams don't.
spec fn are_lowest(lowest: [Size], seams: [Seam], time: F64) -> Bool {
  (every shard, first in lowest { first <= shard and lowest[first] == first })
    and agree_across(lowest, seams, time)
    and every labels: List<Size> {
      if agree_across(labels, seams, time) {
        every shard, first in lowest { labels.get(shard) == labels.get(first) }
      }
    }
}

// For each shard, the lowest one that it's still joined to, which may be itself.
fn lowest_joined(seams: [Seam], count: Size, time: F64) -> List<Size> {
  require every seam in seams { seam.lower < count and seam.higher < count }

  claim result.size == count
  claim are_lowest(result, seams, time)

  var joined = UnionFind()
  for done, seam in seams {
    invariant every past in seams[..done] {
      past.cracked_at <= time
        or joined.smallest_in_set(past.lower) == joined.smallest_in_set(past.higher)
    }

    invariant every labels: List<Size> {
      if agree_across(labels, seams, time) {
        every shard: Size {
          labels.get(shard) == labels.get(joined.smallest_in_set(shard))
        }
      }
    }

    if not seam.cracked_at <= time { _ = joined.union(seam.lower, seam.higher) }
  }

  joined.labels(count)
}

fn group(lowest: [Size]) -> List<List<Size>> {
  proved require every shard, first in lowest { first <= shard and lowest[first] == first }

  claim are_grouped(result, lowest)

  var groups = List<List<Size>>(), places = List<Size>()
  for shard, first in lowest {
    invariant are_grouped(groups, lowest[..shard]) and places.size == shard
    invariant every other, place in places {
      place < groups.size and groups[place][0] == lowest[other]
    }

    if first == shard {
      places.push(groups.size)
      groups.push([shard])
    } else {
      places.push(places[first])
      groups[places[first]].push(shard)
    }
  }

  groups
}

spec fn are_grouped(groups: [List<Size>], lowest: [Size]) -> Bool {
  (every members in groups { members.size > 0 and rises(members, lowest.size) })
    and (every i, a in groups {
      every j, b in groups { (i < j) == (a[0] < b[0]) }
    })
    and (every first in lowest {
      any members in groups { members[0] == first }
    })
    and every members in groups {
      every shard, first in lowest { members.has(shard) == (members[0] == first) }
    }
}

fn piece_of(shards: [Shard], members: [Size]) -> Piece {
  claim result.shards == members

  area = members.sum(member => shards[member].area)
  origin = shards[members[0]].center

  // An area times a length could overflow, so each shard counts by its share.
  var offset = Point.zero()
  if area > 0.0 {
    for member in members {
      offset += (shards[member].center - origin) * (shards[member].area / area)
    }
  }

  Piece { shards: members.list(), area, center: origin + offset }
}

// Shards that are in one piece at a time were in one piece at every earlier time.
pub proof fn pieces_only_divide(pattern: Pattern, earlier: F64, later: F64, a: Size, b: Size) {
  require earlier <= later

  claim if pattern.pieces_at(earlier) returns before and pattern.pieces_at(later) returns after {
    are_together(before, a, b) or not are_together(after, a, b)
  }
}

spec fn are_together(pieces: [Piece], a: Size, b: Size) -> Bool {
  any piece in pieces { piece.shards.has(a) and piece.shards.has(b) }
}
