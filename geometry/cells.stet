// A sparse grid that finds the spans near a growing one, so that not every pair has to be tested.
//
// A point's cell is worked out exactly, so two spans that meet always share one.

import ./allowances { min_cell_side }
import ./exact { Lattice, Line, Position, Span, floor_of }

const max_side = 1 << 60

// A cell's side, in lattice steps.
pub type Side = Int where min_cell_side <= it <= max_side
type Cell = (Int, Int)

pub type Cells {
  pub readonly side: Side,
  // How much of each line has been entered. A span's id is its index here.
  pub readonly spans: List<Span> = [],
  grid: Grid = Grid {},
}
  claim @grid.found_in.size == @spans.size
  claim every search in @grid.found_in { search <= @grid.searches }
  claim every id, span in @spans { @grid.lists_along(id, span, @side) }

type Grid {
  members: Map<Cell, List<Size>> = Map(),
  // For each id, the last search that found it, so that one search reports it once.
  found_in: List<Int> = [],
  searches: Int = 0,
}

spec fn Grid.lists(self, id: Int, cell: Cell) -> Bool {
  @members.get(cell) is some(ids) and ids.has(id)
}

// Whether an id is in the cell of each of a span's points.
spec fn Grid.lists_along(self, id: Int, span: Span, side: Side) -> Bool {
  every at: Position {
    if span.has(at) { @lists(id, cell_of(span.line, at, side)) }
  }
}

// Sizes the cells to hold about one each of `count` spans in a region. The perimeter matters if the
// region is long and thin.
pub fn Cells.new(area: F64, perimeter: F64, count: F64) -> Cells {
  claim result.spans.is_empty()

  Cells {
    side: max((area / count).sqrt(), perimeter / count).to_int_clamped(min_cell_side, max_side),
  }
}

// Begins a span that has no length yet, and returns its id.
pub fn Cells.add(edit self, line: Line, at: Position) -> Size {
  claim result == old @spans.size
  claim @spans == old @spans + [Span { line, from: at, to: at }]

  id = @spans.size
  @spans.push(Span { line, from: at, to: at })
  @grid.found_in.push(@grid.searches)
  @grid.members.get_or_insert(cell_at(line, at, @side), []).push(id)
  prove every same: Position {
    if same.rank() == at.rank() { cell_of(line, same, @side) == cell_of(line, at, @side) }
  } by {
    cells_lie_between(line, at, same, at, @side)
  }

  id
}

// Enters a line from position 0 to 1 as a new span. Returns the others that may meet it.
pub fn Cells.add_whole(edit self, line: Line) -> List<Size> {
  claim @spans == old @spans + [Span { line, from: Position.zero(), to: Position.one() }]
  claim every other, span in old @spans {
    if @spans[old @spans.size].touches(span) { result.has(other) }
  }

  pieces = (line.direction.point().length() / F64(@side) + 0.5).to_int_clamped(1, max_side)
  id = @add(line, Position.zero())
  var marks = List.filled_by(pieces - 1, piece => Position.new(piece + 1, pieces))
  marks.push(Position.one())
  @extend(id, marks)
}

// Lengthens a span to each of these positions in turn, which should be about a cell apart. Returns
// the other spans that may meet the new part, each once.
pub fn Cells.extend(edit self, id: Size, marks: [Position]) -> List<Size> {
  require id < @spans.size and not marks.is_empty()

  spec before = (old @spans)[id]
  spec added = Span { ..before, from: before.to, to: marks[marks.size - 1] }

  claim @spans == (old @spans).with_item_at(id, Span { ..before, to: added.to })
  claim not result.has(id)

  // None that does meet it is missed.
  claim every other, span in old @spans {
    if other != id and added.touches(span) { result.has(other) }
  }

  @grid.searches += 1
  @grid.found_in[id] = @grid.searches
  line = @spans[id].line
  var nearby = List<Size>(), from = @spans[id].to
  spec first = @grid
  for done, to in marks {
    invariant from == if done == 0 { before.to } else { marks[done - 1] }
    invariant @grid.has_searched(first, id, nearby)
    invariant every at: Position {
      if done > 0 and before.to.rank() <= at.rank() <= from.rank() {
        @grid.has_visited(cell_of(line, at, @side), id)
      }
    }

    @grid.enter_box(id, cell_at(line, from, @side), cell_at(line, to, @side), edit nearby)
    prove every at: Position {
      if from.rank() <= at.rank() <= to.rank() { @grid.has_visited(cell_of(line, at, @side), id) }
    } by {
      cells_lie_between(line, from, at, to, @side)
    }

    from = to
  }

  prove every other, span in @spans {
    if other != id and added.touches(span) { nearby.has(other) }
  } by {
    a_crossing_has_one_cell(line, span.line, @side)
  }

  @spans[id].to = from
  nearby
}

// What's true all through one search for an id: no cell has lost a member, and whatever else is
// newly marked as found is in the list.
spec fn Grid.has_searched(self, before: Grid, id: Int, nearby: [Size]) -> Bool {
  @searches == before.searches
    and @found_in.size == before.found_in.size
    and id < @found_in.size
    and not nearby.has(id)
    and (every other, search in @found_in {
      search <= @searches and (search == @searches) == (other == id or nearby.has(other))
    })
    and every cell: Cell {
      every other: Size {
        if before.lists(other, cell) { @lists(other, cell) }
      }
    }
}

// Whether an id is in a cell, and this search has found all of that cell's members.
spec fn Grid.has_visited(self, cell: Cell, id: Int) -> Bool {
  @lists(id, cell) and every other, search in @found_in {
    if @lists(other, cell) { search == @searches }
  }
}

// Visits the cells in the box that has these two at opposite corners.
fn Grid.enter_box(edit self, id: Size, a: Cell, b: Cell, edit nearby: List<Size>) {
  proved require @has_searched(self, id, nearby)
  claim @has_searched(old self, id, nearby)
  claim every cell: Cell {
    if (old self).has_visited(cell, id) or is_between(a, cell, b) { @has_visited(cell, id) }
  }

  (bottom, top) = (min(a.1, b.1), max(a.1, b.1))
  for x in min(a.0, b.0)..max(a.0, b.0) + 1 {
    invariant @has_searched(old self, id, nearby)

    for y in bottom..top + 1 {
      invariant every cell: Cell {
        if (old self).has_visited(cell, id) or (is_between(a, cell, b) and cell < (x, y)) {
          @has_visited(cell, id)
        }
      }

      @enter_cell(id, (x, y), edit nearby)
    }
  }
}

fn Grid.enter_cell(edit self, id: Size, cell: Cell, edit nearby: List<Size>) {
  proved require @has_searched(self, id, nearby)
  claim @has_searched(old self, id, nearby)
  claim @has_visited(cell, id)
  claim every other: Cell {
    if (old self).has_visited(other, id) { @has_visited(other, id) }
  }

  edit members = @members.get_or_insert(cell, [])
  for done, member in members {
    invariant @found_in.size == old @found_in.size and not nearby.has(id)

    invariant every other, search in @found_in {
      if (old @found_in)[other] == @searches or members[..done].has(other) { search == @searches }
    }

    if @found_in[member] != @searches { nearby.push(member) }
    @found_in[member] = @searches
  }

  members.push_unique(id)
}

// The spans that may touch a point, which include all that do.
pub fn Cells.near(self, point: Lattice) -> List<Size> {
  @members_of((point.x.floor_div(@side), point.y.floor_div(@side)))
}

fn Cells.members_of(self, cell: Cell) -> List<Size> { @grid.members.get(cell) else [] }

fn cell_at(line: Line, at: Position, side: Side) -> Cell {
  claim result == cell_of(line, at, side)

  (
    index_at(line.anchor.x, line.direction.x, at, side),
    index_at(line.anchor.y, line.direction.y, at, side),
  )
}

fn index_at(anchor: Int, direction: Int, at: Position, side: Side) -> Int {
  claim result == index_of(anchor, direction, at, side)

  // The anchor is added afterward, since a crossing with an edge has too large a denominator.
  Int(anchor + (i128(direction) * at.numerator).floor_div(at.denominator)).floor_div(side)
}

// The cell that has the point at a position on a line.
spec fn cell_of(line: Line, at: Position, side: Side) -> Cell {
  (
    index_of(line.anchor.x, line.direction.x, at, side),
    index_of(line.anchor.y, line.direction.y, at, side),
  )
}

spec fn index_of(anchor: Int, direction: Int, at: Position, side: Side) -> Int {
  opaque

  floor_of(anchor * at.denominator + direction * at.numerator, side * at.denominator)
}

spec fn is_between(a: Cell, cell: Cell, b: Cell) -> Bool {
  min(a.0, b.0) <= cell.0 <= max(a.0, b.0) and min(a.1, b.1) <= cell.1 <= max(a.1, b.1)
}

proof fn cells_lie_between(line: Line, from: Position, at: Position, to: Position, side: Side) {
  require from.rank() <= at.rank() <= to.rank()

  claim is_between(cell_of(line, from, side), cell_of(line, at, side), cell_of(line, to, side))

  indexes_are_in_order(line.anchor.x, line.direction.x, from, at, side)
  indexes_are_in_order(line.anchor.x, line.direction.x, at, to, side)
  indexes_are_in_order(line.anchor.y, line.direction.y, from, at, side)
  indexes_are_in_order(line.anchor.y, line.direction.y, at, to, side)
}

proof fn indexes_are_in_order(anchor: Int, direction: Int, a: Position, b: Position, side: Side) {
  require a.rank() <= b.rank()

  spec (first, second) =
    (index_of(anchor, direction, a, side), index_of(anchor, direction, b, side))

  claim if direction >= 0 { first <= second } else { second <= first }

  exact.ranks_are_in_order(b, a)
  spec x = anchor * a.denominator + direction * a.numerator
  spec y = anchor * b.denominator + direction * b.numerator

  // The coordinate rises or falls steadily along the line, and rounding down keeps its order.
  if direction >= 0 {
    exact.floors_are_in_order(x, side * a.denominator, y, side * b.denominator)
  } else {
    exact.floors_are_in_order(y, side * b.denominator, x, side * a.denominator)
  }
}

proof fn a_crossing_has_one_cell(a: Line, b: Line, side: Side) {
  claim if a.meeting(b) is some(here) and b.meeting(a) is some(there) {
    cell_of(a, here, side) == cell_of(b, there, side)
  }

  if a.meeting(b) is some(here) and b.meeting(a) is some(there) {
    prove a.anchor.x * here.denominator + a.direction.x * here.numerator
      == b.anchor.x * there.denominator + b.direction.x * there.numerator
    prove a.anchor.y * here.denominator + a.direction.y * here.numerator
      == b.anchor.y * there.denominator + b.direction.y * there.numerator
  }
}
