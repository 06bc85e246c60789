// The outline that the blows land on, and where an impact lands on it. It's all in lattice steps.

import ./geometry/allowances { edge_margin }
import ./geometry/exact { Lattice, Line, Point, Position }
import ./outline { Outline }

pub type Target {
  pub readonly given: read Outline,
  // The one that cracks. It's the given one, unless an impact has bent an edge by a rounding error.
  pub readonly outline: Outline,
}

pub fn Target.new(given: Outline) -> Target { Target { given, outline: given } }

// Only the first blow may bend the outline. If a later one did, the blows before it would choose
// other starts and cuts, and break ties the other way.
pub fn may_bend(blow: Size) -> Bool { blow == 0 }

// Returns the center of an impact that's aimed at a point, or none if it misses the material.
pub fn Target.place(edit self, aim: Point, blow: Size) -> Lattice? {
  if not @outline.bounds.holds(aim, edge_margin) { return none }
  if @outline.rims.min_by(rim => (rim.side.from - aim).length()) is some(corner)
      and (corner.side.from - aim).length() <= edge_margin {
    return corner.line.anchor
  }

  center = Lattice.nearest(aim)
  if @outline.rims.any(rim => rim.span().holds(center)) { return center }

  // A slanted edge passes through few of the lattice's points, so it's the edge that moves, if it
  // may.
  if @is_near_edge(aim) {
    if not may_bend(blow) { return center }
    if @outline.bent(@nearest_edge(aim), through: aim) is some(bent) {
      @outline = bent
      return center
    }
  }

  probe = Line { anchor: center, direction: Lattice { x: 1, y: 0 } }
  if exact.surround(@outline.spans(), probe, Position.zero()) { center } else { none }
}

// Whether a point is within rounding of an edge. That goes by the outline as it was given, since a
// bend may have moved the edge away.
pub fn Target.is_near_edge(self, point: Point) -> Bool {
  @given.rims.any(rim => rim.side.distance_to(point) <= edge_margin)
}

pub fn Target.nearest_edge(self, point: Point) -> Size {
  @outline.rims.find_min_by(rim => rim.side.distance_to(point)) else panic("there are edges")
}
