// Decides which regions stay together, so that none is too small. One that's too small is a crumb.

// An edge between a region and another one.
pub data Border { neighbor: Size, cracked_at: F64, crack: Size }

// Regions that stay together, by their indexes.
pub data Clump { members: List<Size>, area: F64 }

// A crumb that's waiting for its turn, with its area and its number of members at the time.
data Waiting { area: F64, size: Size, clump: Size }

// An area that's exactly the smallest may have been rounded down by this share.
const rounding = 1e-11

pub fn is_crumb(area: F64, smallest: F64) -> Bool { area < smallest * (1.0 - rounding) }

// Attaches the smallest crumb across the last of its borders to crack, until none is left or
// everything is in one clump. The borders have to connect all of the regions.
//
// Across any other border, a crumb could join two pieces that had already come apart. And since the
// smallest goes first, a region only moves to a clump that's at least twice as big, so it seldom
// moves.
pub fn gather(areas: [F64], borders: [List<Border>], smallest: F64) -> List<Clump> {
  var clumps = List.filled_by(areas.size, index => Clump { members: [index], area: areas[index] })
  var homes = List<Size>.filled_by(areas.size, index => index), queue = Heap<Waiting>()
  for index, clump in clumps { enqueue(edit queue, clump, index, smallest) }

  while queue.pop(goes_first) is some(waiting) {
    // It has grown since then, or has been attached.
    if clumps[waiting.clump].members.size != waiting.size { continue }

    crumb = replace(edit clumps[waiting.clump], Clump { members: [], area: 0.0 })
    if crumb.members.size == areas.size { return [crumb] }

    host = host_for(crumb, borders, homes)
    for member in crumb.members { homes[member] = host }
    clumps[host].members.extend(crumb.members)
    clumps[host].area += crumb.area
    enqueue(edit queue, clumps[host], host, smallest)
  }

  clumps.retain(clump => not clump.members.is_empty())
  clumps
}

fn enqueue(edit queue: Heap<Waiting>, clump: Clump, index: Size, smallest: F64) {
  if is_crumb(clump.area, smallest) {
    queue.push(Waiting { area: clump.area, size: clump.members.size, clump: index }, goes_first)
  }
}

// The size keeps clumps doubling even where their areas have all rounded to 0.
fn goes_first(a: Waiting, b: Waiting) -> Bool {
  (a.area, a.size, a.clump) < (b.area, b.size, b.clump)
}

// The clump that's across the last of a crumb's borders to crack. `homes` has each region's clump.
fn host_for(crumb: Clump, borders: [List<Border>], homes: [Size]) -> Size {
  home = homes[crumb.members[0]]
  outward = crumb.members.flat_map(
    member => borders[member].filter(border => homes[border.neighbor] != home)
  )
  last = outward.max_by(border => (border.cracked_at, border.crack))
    else panic("the borders connect all of the regions")
  homes[last.neighbor]
}
