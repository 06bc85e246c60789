// A sparse grid that finds the segments near a new one, so that not every pair has to be tested.

import ./exact { Point }

// A distance on the lattice that's far more than a float's rounding there, which is a few hundred
// at most. Whatever floats use to rule a meeting out is widened by this much.
pub const slack = F64(1 << 20)

type Cell = (Int, Int)

pub type Cells {
  pub readonly side: F64,
  members: Map<Cell, List<Int>> = Map(),
  // For each id, the last search that found it, so that one search reports it once.
  found_in: List<Int> = [],
  searches: Int = 0,
}

// Sizes the cells to hold about one each of `count` segments in a region. The perimeter matters if
// the region is long and thin.
pub fn Cells.new(area: F64, perimeter: F64, count: F64) -> Cells {
  Cells { side: max(max((area / count).sqrt(), perimeter / count), slack) }
}

// Records that a segment runs between two points. Returns the other segments that may touch it
// there, which include all that do.
pub fn Cells.enter(edit self, id: Size, from: Point, to: Point) -> List<Int> {
  @found_in.grow_to(max(@found_in.size, id + 1), 0)
  @searches += 1
  @found_in[id] = @searches

  margin = Point { x: slack, y: slack }
  var nearby = List<Int>()
  pieces = max(whole((to - from).length() / @side + 0.5), 1)
  for piece in 0..pieces {
    start = from.mix(to, F64(piece) / F64(pieces))
    end = from.mix(to, F64(piece + 1) / F64(pieces))
    (left, bottom) = @cell_at(start.min(end) - margin)
    (right, top) = @cell_at(start.max(end) + margin)
    for x in left..=right {
      for y in bottom..=top { @enter_cell(id, (x, y), edit nearby) }
    }
  }

  nearby
}

fn Cells.enter_cell(edit self, id: Size, cell: Cell, edit nearby: List<Int>) {
  edit members = @members.get_or_insert(cell, [])
  for member in members {
    if @found_in[member] != @searches { nearby.push(member) }
    @found_in[member] = @searches
  }

  members.push_unique(id)
}

// The segments that may touch a point, which include all that do.
pub fn Cells.near(self, point: Point) -> List<Int> { @members.get(@cell_at(point)) else [] }

fn Cells.cell_at(self, point: Point) -> Cell { (whole(point.x / @side), whole(point.y / @side)) }

fn whole(value: F64) -> Int {
  value.floor().to_int() else panic("a point is near the outline")
}
