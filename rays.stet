// Starts an impact's rays.
//
// A ray grows if it runs along nothing that its impact is on, `heads_inward`, and `can_leave` its
// vertex. What differs from one impact to another is only its `Source`.

part of growth

// Where the lines of an impact's rays come from. If the impact counts as on a track that it misses,
// rays from its center would all start on one side of that track. So their lines come from a
// rounding away instead, and each ray starts where its line has crossed.
type Source =
  | center                     // They leave the center together, as nearly every impact's do.
  | outside_edge(Size)         // They fan out from one point, just outside the edge that it misses.
  | behind_tangle(List<Line>)  // Each comes from its own point, just behind a track of the tangle.

// Starts the rays that can grow, and returns their tracks. The directions have to differ. The
// center has to have been watched, and growth then run until `time`, before the contact was found.
pub fn Growth.strike(
  edit self,
  contact: Contact,
  time: F64,
  directions: [Lattice],
  blow: Size,
) -> List<Size> {
  (center, trail) = (contact.center, Trail { began: time, blow })
  off_outline = directions.filter(direction => not contact.runs_along_outline(direction))
  along_tracks = off_outline.filter(direction => @runs_along_track(contact, direction))
  free = off_outline.filter(direction => not along_tracks.has(direction))

  match @choose_source(contact, free, time, blow) {
    :center => {
      inward = free.filter(direction => {
        @heads_inward(contact, Line { anchor: center, direction }, Position.zero())
      })

      @launch_together(center, inward, trail)
    }
    :outside_edge(edge) => {
      // A ray along a track is only dropped once it has its vertex, which shards list as a corner.
      starts = @make_starts(contact, @lines_from_outside(edge, center, off_outline), [edge], time)
      @launch_apart(starts.filter(start => not along_tracks.has(start.line.direction)), trail)
    }
    :behind_tangle(lines) => {
      starts = @make_starts(contact, lines, contact.tangle, time)
      @launch_apart(starts, trail)
    }
  }
}

fn Growth.choose_source(self, contact: Contact, free: [Lattice], time: F64, blow: Size) -> Source {
  if not contact.tangle.is_empty() and @lines_from_behind(contact, free, time) is some(lines) {
    return :behind_tangle(lines)
  }

  // A blow that may bend an edge only misses it if the bend failed, and is then in the material.
  if contact.missed_edge is some(edge) and not may_bend(blow) { return :outside_edge(edge) }
  :center
}

// Whether there's material just past a position on a ray's line.
fn Growth.heads_inward(self, contact: Contact, line: Line, from: Position) -> Bool {
  // Between an edge's ends, that edge gives the same answer as the whole outline, and sooner.
  if contact.missed_edge is some(edge)
      and @crossing_between_ends(line, edge) is some(at)
      and at.is_same(from) {
    return @paths.spans[edge].line.direction.cross(line.direction) > 0
  }

  exact.surround(@paths.spans[..@paths.rim_count], line, from)
}

// The position on a line where it crosses an edge. It's none if that's at an end, or beyond.
fn Growth.crossing_between_ends(self, line: Line, edge: Size) -> Position? {
  rim = @paths.spans[edge]
  at = try rim.line.crossing(line)
  if rim.from.is_before(at) and at.is_before(rim.to) { line.crossing(rim.line) } else { none }
}

// Lines from just outside an edge, for the directions that soon cross it. One that takes longer is
// running along the edge.
fn Growth.lines_from_outside(
  self,
  edge: Size,
  center: Lattice,
  directions: [Lattice],
) -> List<Line> {
  anchor = @just_right_of(@paths.spans[edge].line, center)
  directions.map(direction => Line { anchor, direction }).filter(line => {
    from = @crossing_between_ends(line, edge) else return false
    0.0 <= distance_along(line, Position.zero(), from) <= max_run_in
  })
}

// A line for each direction, from just behind the oldest track of the tangle that's across them
// all.
//
// It's none if the rays may as well start at the center, or if there's no such track, as when a tip
// has yet to get there.
fn Growth.lines_from_behind(
  self,
  contact: Contact,
  directions: [Lattice],
  time: F64,
) -> List<Line>? {
  Contact { center, tangle, .. } = contact
  is_clear_at_center = directions.all(direction => {
    @last_entry(Line { anchor: center, direction }, tangle, time) is some(entry)
      and entry.from.is_same(Position.zero())
  })

  if is_clear_at_center { return none }
  for track in tangle {
    lines = directions.map(direction => @line_across(track, center, direction))
    if lines.all(line => @entry(line, track, time) is not none) { return lines }
  }

  none
}

// A line that passes a point within rounding, from an anchor that's just behind a track's line.
fn Growth.line_across(self, track: Size, point: Lattice, direction: Lattice) -> Line {
  var across = @paths.spans[track].line
  if across.direction.cross(direction) < 0 { across.direction = across.direction.reversed() }
  Line { anchor: @just_right_of(across, point), direction }
}

// Moves a point that's within rounding of a track's line onto that line, or about a step to its
// right. For an edge, that's outside. A point that's on some other crack's line stays on it, which
// is all but impossible unless that's level, upright or diagonal.
fn Growth.just_right_of(self, line: Line, point: Lattice) -> Lattice {
  near = @paths.near(point).map(track => Lane.of(@paths.spans[track].line))
  places = [(1, 0), (0, 1), (1, 1), (1, -1)].filter_map(((x, y)) => {
    path = Line { anchor: point, direction: Lattice { x, y } }
    is_cracked = near.has(Lane.of(path)) or not @is_open(path)
    (try line.first_not_left(point, path.direction, max_strides), is_cracked)
  })

  best = places.max_by(((place, is_cracked)) => (is_cracked, line.side_of(place)))
  (best else panic("max_strides reach any track that an impact counts as on")).0
}

// A ray that has a vertex of its own, at a position on its line.
data RayStart { vertex: Size, line: Line, from: Position }

// Makes a vertex for each line where it has crossed the last of some tracks, if it heads inward
// from there. Returns the starts of those that can leave. Each line has to cross one of the tracks.
fn Growth.make_starts(
  edit self,
  contact: Contact,
  lines: [Line],
  tracks: [Size],
  time: F64,
) -> List<RayStart> {
  var starts = List<RayStart>()
  for line in lines {
    Entry { from, track, at } = @last_entry(line, tracks, time) else panic("it crosses a track")
    if not @heads_inward(contact, line, from) { continue }

    // This brings a growing crack's span up to the start. Nothing else is due by then.
    if @paths.is_growing(track) {
      @paths.watch(track, at)
      reschedule(edit @turns, @paths, @trails, [track])
      @run(time)
    }

    vertex = @mesh.vertex_on(track, at)
    if @can_leave(vertex, line) { starts.push(RayStart { vertex, line, from }) }
  }

  starts
}

fn Growth.launch_apart(edit self, starts: [RayStart], trail: Trail) -> List<Size> {
  starts.map(start => {
    ray = @launch(start.vertex, start.line, start.from, trail)
    seeming = Line { ..start.line, anchor: Lattice.nearest(@mesh.point(start.vertex)) }
    @seeming_lanes.get_or_insert(Lane.of(seeming), []).push(ray)
    ray
  })
}

// Where a ray's line crosses a track, as a position on each.
data Entry { from: Position, track: Size, at: Position }

fn Growth.last_entry(self, line: Line, tracks: [Size], time: F64) -> Entry? {
  var last: Entry? = none
  for track in tracks {
    entry = @entry(line, track, time) else continue
    if last is some(other) and not other.from.is_before(entry.from) { continue }
    last = entry
  }

  last
}

// It's none if the track hasn't got to the line by this time, or is behind the line's anchor.
fn Growth.entry(self, line: Line, track: Size, time: F64) -> Entry? {
  span = @paths.spans[track]
  (from, at) = (try line.crossing(span.line), try span.line.crossing(line))
  has_got_there = span.covers(at)
    or (@paths.next_stop(track) is some(next)
      and Span { ..span, to: next }.covers(at)
      and @time_at(track, at) <= time)
  if has_got_there and not from.is_before(Position.zero()) {
    Entry { from, track, at }
  } else {
    none
  }
}
