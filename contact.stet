// What an impact is on as it strikes: edges of the outline, cracks, both or neither.
//
// The caller only has floats, so an impact can count as on a track whose exact line it misses. It
// may have been worked out to be on a slanted edge. Or it may be exactly on a crack as that's
// returned, with rounded ends.

part of growth

pub type Contact {
  center: Lattice,
  // It's none unless the impact counts as on an edge or a corner.
  pub readonly opening: Opening?,
  // The ways that the tracks which it counts as on leave it.
  ways: List<Lattice>,
  // The nearest edge, if it counts as on the outline but isn't exactly on it.
  missed_edge: Size?,
  // If it counts as on a crack and isn't exactly on all that's there, these are the tracks within
  // rounding of it, from the oldest up. Otherwise there are none.
  tangle: List<Size>,
}

// The ways that the outline, as it was given, leaves a point on it. The material lies
// counterclockwise from `right`.
pub data Opening { right: Lattice, ways: List<Lattice> }

// `aim` is where the caller struck, and `center` is where the target placed that.
pub fn Contact.new(growth: Growth, target: Target, center: Lattice, aim: Point) -> Contact {
  close = growth.close_to(center)
  hit = close.filter(track => growth.will_hold(track, center))
  is_tangled = hit != close and growth.counts_misses(close, center, Lattice.nearest(aim))

  // Looking among the close tracks first spares most impacts a search of the whole outline.
  close_edges = close.filter(track => track < growth.paths.rim_count)
  hits_edge = close_edges.any(edge => hit.has(edge))
  just_misses_edge = not hits_edge and not close_edges.is_empty() and target.is_near_edge(aim)

  Contact {
    center,
    opening: if hits_edge or just_misses_edge { Opening.at(center, target.given) } else { none },
    ways: growth.ways_from(center, if is_tangled { close } else { hit }),
    missed_edge: if just_misses_edge { target.nearest_edge(aim) } else { none },
    tangle: if is_tangled { close } else { [] },
  }
}

// Whether an impact counts as on the close tracks that it misses. A near miss is usually just a
// miss, but not if the caller aimed exactly at a crack as that's returned. Either that crack is one
// of those that it misses, or they aimed at its end, which is on whatever the crack meets there.
fn Growth.counts_misses(self, close: [Size], center: Lattice, aim: Lattice) -> Bool {
  aimed_at = close.filter(track => @seems_to_hold(track, aim))
  aimed_at.any(crack => not @will_hold(crack, center) or @seems_to_end_at(crack, aim))
}

fn Opening.at(center: Lattice, given: Outline) -> Opening {
  point = center.point()
  arriving = given.rims.min_by(rim => (rim.side.to - point).length()) else panic("there are edges")
  leaving = if (arriving.side.to - point).length() <= edge_margin {
    given.rims[arriving.next]
  } else {
    given.rims.min_by(rim => rim.side.distance_to(point)) else panic("there are edges")
  }

  // Close to a sharp corner, it can be on both edges without being on the corner.
  ways = given.rims
    .filter(rim => rim == leaving or rim.side.distance_to(point) <= edge_margin)
    .flat_map(rim => rim.side.ways_from(point, rim.line.direction, edge_margin))
  Opening { right: leaving.line.direction, ways }
}

// How far counterclockwise a heading is from the right side.
pub fn Opening.angle_to(self, heading: Point) -> F64 {
  right = @right.point()
  right.cross(heading).atan2(right.dot(heading)).floor_mod(tau)
}

fn Growth.ways_from(self, point: Lattice, tracks: [Size]) -> List<Lattice> {
  tracks.flat_map(
    track => @course(track)
      .ways_from(point.point(), @paths.spans[track].line.direction, track_margin)
  )
}

// The tracks that are within rounding of a point, or are headed there with nothing in the way.
fn Growth.close_to(self, point: Lattice) -> List<Size> {
  @around(point).filter(track => {
    @course(track).distance_to(point.point()) <= track_margin
      and not (@way_to(track, point) is some(way) and @is_blocked(way))
  })
}

// The tracks that may be within rounding of a point, from the oldest up.
fn Growth.around(self, point: Lattice) -> List<Size> {
  var tracks = [(-1.0, -1.0), (1.0, -1.0), (1.0, 1.0), (-1.0, 1.0)]
    .flat_map(
      ((x, y)) => @paths.near(Lattice.nearest(point.point() + Point { x, y } * track_margin))
    )
    .sorted()
  tracks.dedup()
  tracks
}

// A track as it's returned. One that's growing runs on past the outline.
fn Growth.course(self, track: Size) -> Side {
  ends = @mesh.ends_of(track)
  if @paths.is_growing(track) { Side { ..ends, to: @point_after(track, @longest) } } else { ends }
}

// Whether a point is on a track's exact line, where the track is or is headed.
fn Growth.will_hold(self, track: Size, point: Lattice) -> Bool {
  span = @paths.spans[track]
  at = span.line.position_of(point) else return false
  span.covers(at) or (@paths.is_growing(track) and span.to.is_before(at))
}

// The same for a crack as it's returned. It's false for an edge of the outline.
fn Growth.seems_to_hold(self, track: Size, point: Lattice) -> Bool {
  if track < @paths.rim_count { return false }
  ends = @mesh.ends_of(track)
  (from, to) = (Lattice.nearest(ends.from), Lattice.nearest(ends.to))
  if @paths.is_growing(track) {
    line = Line { ..@paths.spans[track].line, anchor: from }
    line.position_of(point) is some(at) and not at.is_before(Position.zero())
  } else {
    line = Line { anchor: from, direction: Lattice { x: to.x - from.x, y: to.y - from.y } }
    Span { line, from: Position.zero(), to: Position.one() }.holds(point)
  }
}

fn Growth.seems_to_end_at(self, track: Size, point: Lattice) -> Bool {
  Side { from, to } = @course(track)
  Lattice.nearest(from) == point or Lattice.nearest(to) == point
}

fn Contact.runs_along_outline(self, direction: Lattice) -> Bool {
  @opening is some(opening) and opening.ways.any(way => direction.is_nearly_along(way))
}

// Whether a ray would run along one of the contact's tracks, or along an earlier ray that seems to
// be headed there. That one's tip may be too far off for it to be in the contact.
fn Growth.runs_along_track(self, contact: Contact, direction: Lattice) -> Bool {
  contact.ways.any(way => direction.is_nearly_along(way))
    or (@seeming_lanes.get(Lane.of(Line { anchor: contact.center, direction })) is some(rays)
      and rays.any(ray => @way_to(ray, contact.center) is some(way) and not @is_blocked(way)))
}

// What lies between a tip's last waypoint and a point that's on its line but for rounding. It's
// none if the track has stopped, or is there already.
fn Growth.way_to(self, track: Size, point: Lattice) -> Span? {
  Span { line, to, .. } = @paths.spans[track]
  square = Line { anchor: point, direction: Lattice { x: -line.direction.y, y: line.direction.x } }
  goal = line.crossing(square) else panic("it's square to the line")
  is_ahead = @paths.is_growing(track) and distance_along(line, to, goal) > track_margin
  if is_ahead { Span { line, from: to, to: goal } } else { none }
}

// Whether a track would stop a tip on this way, before it's within rounding of the end.
fn Growth.is_blocked(self, way: Span) -> Bool {
  @paths.spans.any(other => {
    at = way.line.crossing(other.line) else return false
    way.meets(other)
      and way.from.is_before(at)
      and distance_along(way.line, at, way.to) > track_margin
  })
}
