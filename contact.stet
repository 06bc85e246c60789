// Impacts on cracks as the caller sees them.
//
// A crack is returned with rounded ends, so a point can be exactly on it and yet miss its exact
// line. Rays that left that point would all be on one side of the crack.

part of growth

// The tracks that an impact is on, from the oldest up.
pub data Contact {
  center: Lattice,
  tracks: List<Size>,
  // The ways that they leave it.
  ways: List<Lattice>,
  // False if it's on a crack as that's returned, and some of the tracks miss it by a rounding.
  is_exact: Bool,
}

// A returned end is much nearer than this many lattice steps to the tracks that meet there.
const rounding = 2048.0

// `aim` is where the caller struck. It's only different if the center has been moved to a corner.
pub fn Growth.contact_at(self, center: Lattice, aim: Lattice) -> Contact {
  close = @around(center).filter(track => {
    @course(track).distance_to(center.point()) <= rounding
      and not (@way_to(track, center) is some(way) and @is_blocked(way))
  })

  held = close.filter(track => @will_hold(track, center))

  // A crack's end is on whatever the crack meets there.
  is_exact = held == close or not close.any(track => {
    @seems_to_hold(track, aim) and (not @will_hold(track, center) or @seems_to_end_at(track, aim))
  })

  tracks = if is_exact { held } else { close }
  ways = tracks.flat_map(
    track => @course(track).ways_from(center.point(), @paths.spans[track].line.direction, rounding)
  )

  Contact { center, tracks, ways, is_exact }
}

// The tracks that may be within rounding of a point, from the oldest up.
fn Growth.around(self, point: Lattice) -> List<Size> {
  var tracks = [(-1.0, -1.0), (1.0, -1.0), (1.0, 1.0), (-1.0, 1.0)]
    .flat_map(((x, y)) => @paths.near(Lattice.nearest(point.point() + Point { x, y } * rounding)))
    .sorted()
  tracks.dedup()
  tracks
}

// A track as it's returned. One that's growing runs on past the outline.
fn Growth.course(self, track: Size) -> Side {
  ends = @mesh.ends_of(track)
  if @paths.is_growing(track) { Side { ..ends, to: @point_after(track, @longest) } } else { ends }
}

// Whether a point is on a track's exact line, where the track is or is headed.
fn Growth.will_hold(self, track: Size, point: Lattice) -> Bool {
  span = @paths.spans[track]
  at = span.line.position_of(point) else return false
  span.covers(at) or (@paths.is_growing(track) and span.to.is_before(at))
}

// The same for a crack as it's returned. It's false for an edge of the outline.
fn Growth.seems_to_hold(self, track: Size, point: Lattice) -> Bool {
  if track < @paths.rim_count { return false }
  ends = @mesh.ends_of(track)
  (from, to) = (Lattice.nearest(ends.from), Lattice.nearest(ends.to))
  if @paths.is_growing(track) {
    line = Line { ..@paths.spans[track].line, anchor: from }
    line.position_of(point) is some(at) and not at.is_before(Position.zero())
  } else {
    line = Line { anchor: from, direction: Lattice { x: to.x - from.x, y: to.y - from.y } }
    Span { line, from: Position.zero(), to: Position.one() }.holds(point)
  }
}

fn Growth.seems_to_end_at(self, track: Size, point: Lattice) -> Bool {
  Side { from, to } = @course(track)
  Lattice.nearest(from) == point or Lattice.nearest(to) == point
}

// Whether a ray would run along one of the contact's tracks, or along an earlier ray that seems to
// be headed there. That one's tip may be too far off for it to be in the contact.
pub fn Growth.runs_along(self, contact: Contact, direction: Lattice) -> Bool {
  contact.ways.any(way => direction.is_nearly_along(way))
    or (@seeming_lanes.get(Lane.of(Line { anchor: contact.center, direction })) is some(rays)
      and rays.any(ray => @way_to(ray, contact.center) is some(way) and not @is_blocked(way)))
}

// What lies between a tip's last waypoint and a point that's on its line but for rounding. It's
// none if the track has stopped, or is there already.
fn Growth.way_to(self, track: Size, point: Lattice) -> Span? {
  Span { line, to, .. } = @paths.spans[track]
  square = Line { anchor: point, direction: Lattice { x: -line.direction.y, y: line.direction.x } }
  goal = line.crossing(square) else panic("it's square to the line")
  is_ahead = @paths.is_growing(track) and distance_along(line, to, goal) > rounding
  if is_ahead { Span { line, from: to, to: goal } } else { none }
}

// Whether a track would stop a tip on this way, before it's within rounding of the end.
fn Growth.is_blocked(self, way: Span) -> Bool {
  @paths.spans.any(other => {
    at = way.line.crossing(other.line) else return false
    way.meets(other) and way.from.is_before(at) and distance_along(way.line, at, way.to) > rounding
  })
}

// Like `strike`, for directions that don't run along the contact's tracks. Each ray's line comes
// from just behind one of those, and the ray starts once it's past all of them.
//
// It's none if the rays may as well start at the center, or if no track is across all of their
// lines, as when a tip has yet to get there.
pub fn Growth.strike_across(
  edit self,
  contact: Contact,
  time: F64,
  directions: [Lattice],
  blow: Size,
) -> List<Size>? {
  Contact { center, tracks, is_exact, .. } = contact
  if is_exact or directions.all(direction => {
    @last_entry(Line { anchor: center, direction }, tracks, time) is some(entry)
      and entry.from.is_same(Position.zero())
  }) {
    return none
  }

  for base in tracks {
    lines = directions.map(direction => @line_across(base, center, direction))
    if lines.any(line => @entry(line, base, time) is none) { continue }

    var starts = List<(Size, Line, Position)>()
    for line in lines {
      Entry { from, track, at } = @last_entry(line, tracks, time) else panic("it crosses the base")
      if not exact.surround(@paths.spans[..@paths.rim_count], line, from) { continue }

      // This brings a growing crack's span up to the start. Nothing else is due by then.
      @paths.watch(track, at)
      reschedule(edit @turns, @paths, @trails, [track])
      @run(time)
      vertex = @mesh.vertex_on(track, at)
      if @can_leave(vertex, line) { starts.push((vertex, line, from)) }
    }

    return @launch_apart(starts, Trail { began: time, blow })
  }

  none
}

// A line that passes a point within rounding, from an anchor that's just behind a track's line.
fn Growth.line_across(self, track: Size, point: Lattice, direction: Lattice) -> Line {
  var across = @paths.spans[track].line
  if across.direction.cross(direction) < 0 { across.direction = across.direction.reversed() }
  Line { anchor: @just_outside(across, point), direction }
}

// Where a ray's line crosses a track, as a position on each.
data Entry { from: Position, track: Size, at: Position }

fn Growth.last_entry(self, line: Line, tracks: [Size], time: F64) -> Entry? {
  var last: Entry? = none
  for track in tracks {
    entry = @entry(line, track, time) else continue
    if last is some(other) and not other.from.is_before(entry.from) { continue }
    last = entry
  }

  last
}

// It's none if the track hasn't got to the line by this time, or is behind the line's anchor.
fn Growth.entry(self, line: Line, track: Size, time: F64) -> Entry? {
  span = @paths.spans[track]
  (from, at) = (try line.crossing(span.line), try span.line.crossing(line))
  has_got_there = span.covers(at)
    or (@paths.next_stop(track) is some(next)
      and Span { ..span, to: next }.covers(at)
      and @time_at(track, at) <= time)
  if has_got_there and not from.is_before(Position.zero()) {
    Entry { from, track, at }
  } else {
    none
  }
}
