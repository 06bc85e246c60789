// Advances crack tips in time order, and stops each where it meets something that's already there.
//
// Where tips stop is decided exactly, in paths.stet. Rounded times only decide which tip moves
// next, so no rounding can let two cracks cross, or leave one hanging.
//
// Distances are in lattice steps, and a tip of speed 1 takes one unit of time for each.

part contact, rays

import math { tau }

import ./geometry/allowances { edge_margin, max_run_in, max_strides, track_margin }
import ./geometry/exact { Lattice, Line, Point, Position, Span }
import ./geometry/plane { Side }
import ./mesh { Mesh }
import ./outline { Outline }
import ./paths { Paths }
import ./route { CrackKind, Sprout }
import ./target { Target, may_bend }
import ./turns { Time, Turns }

// What's known of a crack, apart from where it runs.
pub data Trail {
  began: Time,
  // The index of the blow that it's from.
  blow: Size,
  speed: F64 = 1.0,
  kind: CrackKind = :primary,
  parent: Size? = none,
  // How many branchings lie between it and a primary crack.
  generation: Size = 0,
}

// A crack that's to leave another one. Its heading has length 1.
pub data Branch { kind: CrackKind, heading: Point, speed: F64 }

// What a lattice step and a unit of growth's time are in the caller's units.
pub data Scale { length: F64, time: F64 }

// A line in its lowest terms, which is the same whatever its anchor and whichever way it points.
data Lane { direction: Lattice, offset: i128 }

// Tracks are numbered as in the mesh, with the outline's edges before the cracks.
pub type Growth {
  pub readonly mesh: Mesh,
  pub readonly paths: Paths,
  pub readonly trails: List<Trail> = [],
  // How many tips are growing along each line, and how many cracks on it have a loose start.
  lanes: Map<Lane, Int> = Map(),
  // The rays that started apart, by the lanes that their returned starts are in.
  seeming_lanes: Map<Lane, List<Size>> = Map(),
  turns: Turns = Turns(),
  last_stop: F64 = 0.0,
  // No crack can be longer than this.
  longest: F64,
}
  claim @paths.rim_count + @trails.size == @paths.spans.size
  // Cracks are numbered in the order that they began.
  claim every i in 1..@trails.size { @trails[i - 1].began <= @trails[i].began }
  claim every track: Size { is_on_time(@turns, @paths, @trails, track) }

// Whether a track's turn is at the moment when its tip gets to its next stop.
spec fn is_on_time(turns: Turns, paths: Paths, trails: [Trail], track: Size) -> Bool {
  if due_at(paths, trails, track) is some(time) {
    turns.due.get(track) is some(due) and due == time
  } else {
    not turns.due.has(track)
  }
}

// When a tip gets to its next stop, or none if the track isn't growing.
fn due_at(paths: Paths, trails: [Trail], track: Size) -> F64? {
  at = try paths.next_stop(track)
  span = try paths.spans.get(track)
  trail = try trails.get(track - paths.rim_count)
  trail.time_after(distance_along(span.line, span.from, at))
}

fn distance_along(line: Line, from: Position, to: Position) -> F64 {
  (to.rounded() - from.rounded()) * line.direction.point().length()
}

fn Trail.time_after(self, distance: F64) -> F64 { @began + distance / @speed }

fn reschedule(edit turns: Turns, paths: Paths, trails: [Trail], tracks: [Size]) {
  proved require every track: Size { tracks.has(track) or is_on_time(turns, paths, trails, track) }

  claim every track: Size { is_on_time(turns, paths, trails, track) }

  for done, changed in tracks {
    invariant every track: Size {
      tracks[done..].has(track) or is_on_time(turns, paths, trails, track)
    }

    turns.set(changed, due_at(paths, trails, changed))
  }
}

// The number of cracks to expect only affects speed, and how the times round where three cracks
// meet.
pub fn Growth.new(outline: Outline, expected_cracks: F64) -> Growth {
  Growth {
    mesh: Mesh(outline),
    paths: Paths(outline.rims.map(rim => rim.line), outline.cells_for(expected_cracks)),
    longest: outline.bounds.diagonal(),
  }
}

// Says how many cracks to expect in all, now that there are to be more.
pub fn Growth.make_room(edit self, outline: Outline, expected_cracks: F64) {
  @paths.refine(outline.cells_for(expected_cracks))
}

pub fn Growth.trail(self, track: Size) -> Trail { @trails[track - @paths.rim_count] }

// How far a position on a crack's line is from the crack's start.
pub fn Growth.distance_to(self, track: Size, at: Position) -> F64 {
  distance_along(@paths.spans[track].line, @paths.spans[track].from, at)
}

// When a crack's tip is at a position on its line.
pub fn Growth.time_at(self, track: Size, at: Position) -> F64 {
  @trail(track).time_after(@distance_to(track, at))
}

// When the last tip stopped, or none if one is still moving.
pub fn Growth.at_rest_since(self) -> F64? {
  if @turns.due.is_empty() { @last_stop } else { none }
}

// Starts cracks from one point, as `launch_together` does. But nothing starts on a crack or in a
// growing one's path, so there's no need to `watch` the point.
pub fn Growth.start(
  edit self,
  point: Lattice,
  time: F64,
  directions: [Lattice],
  blow: Size = 0,
) -> List<Size> {
  // A growing tip may be past its last waypoint, so all of its line counts.
  is_on_crack = @paths.near(point).any(track => {
    at = @paths.spans[track].line.position_of(point) else return false
    track >= @paths.rim_count and (@paths.is_growing(track) or @paths.spans[track].covers(at))
  })

  if is_on_crack {
    []
  } else {
    @launch_together(point, directions, Trail { began: time, blow })
  }
}

// A crack's span only reaches its tip's last waypoint. This gives one to each tip that's headed
// through a point, so that the next run tells whether it has got there.
pub fn Growth.watch(edit self, point: Lattice) {
  for track in @paths.near(point) {
    at = @paths.spans[track].line.position_of(point) else continue
    @paths.watch(track, at)
    reschedule(edit @turns, @paths, @trails, [track])
  }
}

// Starts a crack in each direction that `can_leave` allows from one point, and returns their
// tracks. The directions have to differ, and to lead into the material or along its edge. The point
// has to have been watched, and growth then run until the trail begins.
fn Growth.launch_together(
  edit self,
  point: Lattice,
  directions: [Lattice],
  trail: Trail,
) -> List<Size> {
  junction = @junction_at(point)
  vertex = junction else @mesh.add_vertex(point.point())
  lines = directions
    .map(direction => Line { anchor: point, direction })
    .filter(line => @can_leave(vertex, line))

  // Nothing lies across the start of a crack that sets out alone, so nothing would stop another
  // from running into it end on. Its lane stays closed for good.
  if junction is none and lines is [lone] { @lanes.increment(Lane.of(lone)) }
  lines.map(line => @launch(vertex, line, Position.zero(), trail))
}

// The vertex at a point that's on an edge or a crack. Tracks that share a point share a vertex
// there, so any of them will do.
fn Growth.junction_at(edit self, point: Lattice) -> Size? {
  for track in @paths.near(point) {
    at = @paths.spans[track].line.position_of(point) else continue
    if @paths.spans[track].covers(at) { return @mesh.vertex_on(track, at) }
  }

  none
}

// A crack can't run along an existing edge. Nor can it share a line with a tip that's still
// growing, since the two could meet head on, where neither has a track across its path to stop it.
fn Growth.can_leave(self, vertex: Size, line: Line) -> Bool {
  not @mesh.has_edge_toward(vertex, line.direction) and @is_open(line)
}

pub fn Growth.is_open(self, line: Line) -> Bool { not @lanes.has(Lane.of(line)) }

fn Lane.of(line: Line) -> Lane {
  upward = if line.direction.is_upward() { line.direction } else { line.direction.reversed() }
  factor = upward.x.gcd(upward.y)
  direction = Lattice { x: upward.x / factor, y: upward.y / factor }
  Lane { direction, offset: direction.cross(line.anchor) }
}

fn Growth.launch(edit self, vertex: Size, line: Line, from: Position, trail: Trail) -> Size {
  track = @mesh.add_track(line, from, vertex)
  @lanes.increment(Lane.of(line))

  // Of two branches that all but coincide, the second one's time may round to before the first's.
  @trails.push(Trail { ..trail, began: max(trail.began, @trails.last()?.began else trail.began) })
  changed = @paths.launch(line, from)
  reschedule(edit @turns, @paths, @trails, changed)
  track
}

// Has a branch leave a growing crack at this distance from its start, if the tip gets past there
// and `can_leave` allows it. There's no branch if its heading is parallel to the crack.
pub fn Growth.plan_branch(edit self, track: Size, distance: F64, branch: Branch) {
  if distance > @longest { return }
  anchor = Lattice.nearest(@point_after(track, distance))
  line = Line { anchor, direction: Lattice.toward(branch.heading) }
  at = @paths.spans[track].line.crossing(line) else return
  @paths.plan_branch(track, at, Sprout { kind: branch.kind, line, speed: branch.speed })
  reschedule(edit @turns, @paths, @trails, [track])
}

// Moves every tip on to this time, or to where it stops. It calls `on_branch` with each branch's
// track as that begins, so that the caller can plan more.
pub fn Growth.run(edit self, until: F64, on_branch: fn(edit Growth, Size) = plan_nothing) {
  claim every track: Size {
    not (due_at(@paths, @trails, track) is some(time) and time <= until)
  }

  while @turns.first(until) is some(track) {
    for branch in @take_turn(track) { on_branch(edit self, branch) }
  }

  // The turns still stand for the tips, so none of those is due either.
  prove every track: Size { is_on_time(@turns, @paths, @trails, track) }
}

pub fn plan_nothing(edit _growth: Growth, _branch: Size) {}

// The way that a crack runs, with length 1.
pub fn Growth.heading(self, track: Size) -> Point {
  direction = @paths.spans[track].line.direction.point()
  direction / direction.length()
}

// The point on a crack's line at a distance from its start.
pub fn Growth.point_after(self, track: Size, distance: F64) -> Point {
  span = @paths.spans[track]
  span.line.point_at(span.from) + @heading(track) * distance
}

// Has a tip scout, or move to its next waypoint. Returns the branches that began there.
fn Growth.take_turn(edit self, track: Size) -> List<Size> {
  // No other tip gets to its next stop sooner. In a dead heat, the one that started first goes.
  proved require due_at(@paths, @trails, track) is some(now) and every other: Size {
    if due_at(@paths, @trails, other) is some(time) {
      now < time or (now == time and track <= other)
    }
  }

  if @paths.next_waypoint(track) is none {
    changed = @paths.scout(track)
    reschedule(edit @turns, @paths, @trails, changed)
    return []
  }

  arrival = @paths.arrive(track)
  reschedule(edit @turns, @paths, @trails, [track])
  match arrival {
    :went_on(sprouts) => sprouts.filter_map(sprout => @branch_off(track, sprout))
    :stopped_by(obstacle) => {
      @stop(track, obstacle)
      []
    }
  }
}

// Begins a branch at its parent's tip.
fn Growth.branch_off(edit self, parent: Size, sprout: Sprout) -> Size? {
  Span { line, to, .. } = @paths.spans[parent]
  vertex = @mesh.vertex_on(parent, to)
  if not @can_leave(vertex, sprout.line) { return none }

  from = sprout.line.crossing(line) else panic("a branch isn't parallel to its parent")
  @launch(vertex, sprout.line, from, Trail {
    began: @time_at(parent, to),
    blow: @trail(parent).blow,
    speed: sprout.speed,
    kind: sprout.kind,
    parent,
    generation: @trail(parent).generation + 1,
  })
}

// Joins a crack that has stopped to its obstacle, and leaves its lane.
fn Growth.stop(edit self, track: Size, obstacle: Size) {
  Span { line, to, .. } = @paths.spans[track]
  there = @paths.spans[obstacle].line.crossing(line) else panic("tracks that meet aren't parallel")
  vertex = @mesh.vertex_on(obstacle, there)

  // The track already ends there if a ray started on it, in a dead heat that the tip then lost.
  if @mesh.last_vertex(track) != vertex { @mesh.extend(track, to, vertex) }
  @last_stop = max(@last_stop, @time_at(track, to))

  lane = Lane.of(line)
  edit growing = @lanes.get(lane) else panic("each tip is counted in its lane")
  growing -= 1
  if growing == 0 { _ = @lanes.swap_remove(lane) }
}
