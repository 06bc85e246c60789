// Decides which regions stay together, so that none is too small. One that's too small is a crumb.

import ./geometry/allowances { area_shortfall }

// An edge between a region and another one. `along` grows with its distance from its crack's start,
// and so orders that crack's edges where their times have rounded to a tie.
pub data Border { neighbor: Size, cracked_at: F64, crack: Size, along: F64 }

// Regions that stay together, by their indexes.
pub data Clump { members: List<Size>, area: F64 }

// A crumb that's waiting for its turn, with its area and its number of members at the time.
data Waiting { area: F64, size: Size, clump: Size }

// False once the clump has grown, or has been attached to another.
fn Waiting.describes(self, clump: Clump) -> Bool {
  @area == clump.area and @size == clump.members.size
}

pub fn is_crumb(area: F64, smallest: F64) -> Bool { area < smallest * (1.0 - area_shortfall) }

// Attaches the smallest crumb across the last of its borders to crack, until none is left or
// everything is in one clump. The borders have to connect all of the regions.
//
// Across any other border, a crumb could join two pieces that had already come apart. And since the
// smallest goes first, a region only moves to a clump that's at least twice as big, so it seldom
// moves.
pub fn gather(areas: [F64], borders: [List<Border>], smallest: F64) -> List<Clump> {
  require every area in areas { area >= 0.0 }

  claim result.size == 1 or every clump in result { not is_crumb(clump.area, smallest) }

  // No clump has two members that are big enough by themselves.
  claim every clump in result {
    every i in 1..clump.members.size { is_crumb(areas[clump.members[i]], smallest) }
  }

  var clumps = List.filled_by(areas.size, index => Clump { members: [index], area: areas[index] })
  var homes = List<Size>.filled_by(areas.size, index => index), queue = Heap<Waiting>()
  for index, clump in clumps {
    invariant are_waiting(clumps[..index], queue, smallest)
    invariant every other in queue.items() { is_crumb(other.area, smallest) }

    enqueue(edit queue, clump, index, smallest)
  }

  while queue.pop(goes_first) is some(waiting) {
    invariant are_waiting(clumps, queue, smallest)
    invariant every other in queue.items() { is_crumb(other.area, smallest) }
    invariant every clump in clumps {
      clump.area >= 0.0 and only_adds_crumbs(clump, areas, smallest)
    }

    if not waiting.describes(clumps[waiting.clump]) { continue }
    crumb = replace(edit clumps[waiting.clump], Clump { members: [], area: 0.0 })
    if crumb.members.size == areas.size { return [crumb] }

    prove every member in crumb.members {
      member < areas.size and is_crumb(areas[member], smallest)
    }

    host = host_for(crumb, borders, homes)
    for member in crumb.members { homes[member] = host }
    clumps[host].members.extend(crumb.members)
    proof adding_makes_no_crumb(clumps[host].area, crumb.area, smallest)
    clumps[host].area += crumb.area
    enqueue(edit queue, clumps[host], host, smallest)
  }

  clumps.retain(clump => not clump.members.is_empty())
  clumps
}

// Whether each clump that's a crumb is in the queue, as it is now.
spec fn are_waiting(clumps: [Clump], queue: Heap<Waiting>, smallest: F64) -> Bool {
  every index, clump in clumps {
    if clump.members.size > 0 and is_crumb(clump.area, smallest) {
      any waiting in queue.items() { waiting.clump == index and waiting.describes(clump) }
    }
  }
}

// Whether every member but the first is a crumb by itself, and the first is too if the clump is.
spec fn only_adds_crumbs(clump: Clump, areas: [F64], smallest: F64) -> Bool {
  every i, member in clump.members {
    member < areas.size
      and (is_crumb(areas[member], smallest) or (i == 0 and not is_crumb(clump.area, smallest)))
  }
}

proof fn adding_makes_no_crumb(area: F64, more: F64, smallest: F64) {
  require area >= 0.0, more >= 0.0

  claim area + more >= area
  claim is_crumb(area, smallest) or not is_crumb(area + more, smallest)
}

fn enqueue(edit queue: Heap<Waiting>, clump: Clump, index: Size, smallest: F64) {
  if is_crumb(clump.area, smallest) {
    queue.push(Waiting { area: clump.area, size: clump.members.size, clump: index }, goes_first)
  }
}

// The size keeps clumps doubling even where their areas have all rounded to 0.
fn goes_first(a: Waiting, b: Waiting) -> Bool {
  (a.area, a.size, a.clump) < (b.area, b.size, b.clump)
}

// The clump that's across the last of a crumb's borders to crack. `homes` has each region's clump.
fn host_for(crumb: Clump, borders: [List<Border>], homes: [Size]) -> Size {
  home = homes[crumb.members[0]]
  outward = crumb.members.flat_map(
    member => borders[member].filter(border => homes[border.neighbor] != home)
  )
  last = outward.max_by(border => (border.cracked_at, border.crack, border.along))
    else panic("the borders connect all of the regions")
  homes[last.neighbor]
}
