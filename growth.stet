// Advances crack tips in time order, and stops each where it meets something that's already there.
//
// A tip scouts one cell's length ahead at a time. Where its scouted path crosses another, both tips
// get a waypoint. A tip visits its waypoints in their exact order along its line, and stops at the
// first one that the other track already covers. Rounded times only decide which tip moves next, so
// no rounding can let two cracks cross, or leave one hanging.
//
// Distances are in lattice steps, and a tip of speed 1 takes one unit of time for each.

import ./geometry/cells { Cells }
import ./geometry/exact { Lattice, Line, Point, Position, Span }
import ./mesh { Mesh }
import ./outline { Outline }

pub type CrackKind =
  | primary  // It began at one of the style's starts.
  | fork     // It split off another crack.
  | ring     // It left a ray, or a ray's fork, to run around the impact.

// What's known of a crack, apart from where it runs.
pub data Trail {
  began: F64,
  speed: F64 = 1.0,
  kind: CrackKind = :primary,
  parent: Size? = none,
  // How many branchings lie between it and a primary crack.
  generation: Size = 0,
  // The track that it ran into. It's none while the crack is growing.
  stopped_by: Size? = none,
}

// A crack that's to leave another one. Its heading has length 1.
pub data Branch { kind: CrackKind, heading: Point, speed: F64 }

data Waypoint { at: Position, purpose: Purpose }

type Purpose = meet(Size) | branch(Sprout)

data Sprout { kind: CrackKind, line: Line, speed: F64 }

// Its stride is how many ticks it scouts at a time.
type Tip { waypoints: Heap<Waypoint> = Heap(), stride: i128, lane: Lane }

// Scouting ends at whole ticks, of which this many make 1 in a position. That keeps the fractions
// small enough for the grid.
const ticks: i128 = 1 << 20

// A line in its lowest terms, which is the same whatever its anchor and whichever way it points.
data Lane { direction: Lattice, offset: i128 }

// A time at which a tip may have something to do.
data Turn { time: F64, track: Size }

// Tracks are numbered as in the mesh, with the outline's edges before the cracks.
pub type Growth {
  pub readonly mesh: Mesh,
  // How far each track is known to reach.
  pub readonly spans: List<Span>,
  trails: List<Trail> = [],
  tips: Map<Size, Tip> = Map(),
  // How many tips are growing along each line.
  lanes: Map<Lane, Int> = Map(),
  // How far each track has been scouted.
  cells: Cells,
  turns: Heap<Turn> = Heap(),
  // No crack can be longer than this.
  longest: F64,
}

// The number of cracks to expect only affects speed.
pub fn Growth.new(outline: Outline, expected_cracks: F64) -> Growth {
  var cells = outline.cells_for(expected_cracks)
  for rim in outline.rims { _ = cells.add_whole(rim.line) }
  Growth { mesh: Mesh(outline), spans: outline.spans(), cells, longest: outline.bounds.diagonal() }
}

pub fn Growth.trail(self, track: Size) -> Trail { @trails[track - @mesh.rim_count] }

// How far a position on a crack's line is from the crack's start.
pub fn Growth.distance_to(self, track: Size, at: Position) -> F64 {
  span = @spans[track]
  (at.rounded() - span.from.rounded()) * span.line.direction.point().length()
}

// When a crack's tip is at a position on its line.
pub fn Growth.time_at(self, track: Size, at: Position) -> F64 {
  @trail(track).began + @distance_to(track, at) / @trail(track).speed
}

// Starts a crack in each direction from one point, and returns their tracks. The directions have to
// differ, and to lead into the material or along its edge. Growth has to have been run until
// `time`.
//
// Nothing starts on an existing crack, and no crack starts that `can_leave` refuses.
pub fn Growth.start(edit self, point: Lattice, time: F64, directions: [Lattice]) -> List<Size> {
  vertex = @vertex_for_start(point) else return []
  lines = directions.map(direction => Line { anchor: point, direction })
  lines
    .filter(line => @can_leave(vertex, line))
    .map(line => @launch(vertex, line, Position.zero(), Trail { began: time }))
}

fn Growth.vertex_for_start(edit self, point: Lattice) -> Size? {
  var on_rim: (Size, Position)? = none
  for track in @cells.near(point) {
    at = @spans[track].line.position_of(point) else continue
    if track < @mesh.rim_count {
      if @spans[track].covers(at) { on_rim = (track, at) }
    } else if @tips.has(track) or @spans[track].covers(at) {
      // A growing tip may be past its last waypoint, so all of its line counts.
      return none
    }
  }

  if on_rim is some((track, at)) {
    @mesh.vertex_on(track, at)
  } else {
    @mesh.add_vertex(point.point())
  }
}

// A crack can't run along an existing edge. Nor can it share a line with a tip that's still
// growing, since the two could meet head on, where neither has a track across its path to stop it.
fn Growth.can_leave(self, vertex: Size, line: Line) -> Bool {
  not @mesh.has_edge_toward(vertex, line.direction) and not @lanes.has(Lane.of(line))
}

fn Lane.of(line: Line) -> Lane {
  upward = if line.direction.is_upward() { line.direction } else { line.direction.reversed() }
  factor = upward.x.gcd(upward.y)
  direction = Lattice { x: upward.x / factor, y: upward.y / factor }
  Lane { direction, offset: direction.cross(line.anchor) }
}

fn Growth.launch(edit self, vertex: Size, line: Line, from: Position, trail: Trail) -> Size {
  track = @mesh.add_track(line, from, vertex)
  lane = Lane.of(line)
  @spans.push(Span { line, from, to: from })

  // Of two branches that all but coincide, the second one's time may round to before the first's.
  @trails.push(Trail { ..trail, began: max(trail.began, @trails.last()?.began else trail.began) })
  _ = @cells.add(line, Position.new((from.numerator * ticks).floor_div(from.denominator), ticks))
  length = i128(line.direction.point().length().to_int_clamped(1))
  @tips[track] = Tip { stride: @cells.side * ticks / length + 1, lane }
  @lanes.increment(lane)
  @scout(track)
  track
}

// Has a branch leave a growing crack at this distance from its start, if the tip gets past there
// and `can_leave` allows it. There's no branch if its heading is parallel to the crack.
pub fn Growth.plan_branch(edit self, track: Size, distance: F64, branch: Branch) {
  if distance > @longest { return }
  anchor = Lattice.nearest(@point_after(track, distance))
  line = Line { anchor, direction: Lattice.toward(branch.heading) }
  at = @spans[track].line.crossing(line) else return
  sprout = Sprout { kind: branch.kind, line, speed: branch.speed }
  if @add_waypoint(track, Waypoint { at, purpose: :branch(sprout) }) { @schedule(track) }
}

// Moves every tip on to this time, or to where it stops. It calls `on_branch` with each branch's
// track as that begins, so that the caller can plan more.
pub fn Growth.run(edit self, until: F64, on_branch: fn(edit Growth, Size) = plan_nothing) {
  while @turns.peek() is some(next) and next.time <= until {
    turn = @turns.pop(goes_first) else panic("there's a next turn")

    // A tip gets a new turn whenever its plans change, and the old one stays in the queue.
    if not @tips.has(turn.track) or turn.time < @next_turn(turn.track).time { continue }
    if @next_waypoint(turn.track) is some(at) {
      for branch in @arrive(turn.track, at) { on_branch(edit self, branch) }
    } else {
      @scout(turn.track)
    }
  }
}

pub fn plan_nothing(edit _growth: Growth, _branch: Size) {}

// In a dead heat, the crack that started first gets there first.
fn goes_first(a: Turn, b: Turn) -> Bool {
  a.time < b.time or (a.time == b.time and a.track < b.track)
}

fn is_nearer(a: Waypoint, b: Waypoint) -> Bool { a.at.is_before(b.at) }

fn Growth.tip(self, track: Size) -> edit Tip { @tips.get(track) else panic("the crack is growing") }

// The nearest waypoint, unless the tip has to scout further before it can go there.
fn Growth.next_waypoint(self, track: Size) -> Position? {
  at = (try @tip(track).waypoints.peek()).at
  if @cells.spans[track].to.is_before(at) { none } else { at }
}

fn Growth.next_turn(self, track: Size) -> Turn {
  Turn { time: @time_at(track, @next_waypoint(track) else @cells.spans[track].to), track }
}

fn Growth.schedule(edit self, track: Size) { @turns.push(@next_turn(track), goes_first) }

// The way that a crack runs, with length 1.
pub fn Growth.heading(self, track: Size) -> Point {
  direction = @spans[track].line.direction.point()
  direction / direction.length()
}

// The point on a crack's line at a distance from its start.
pub fn Growth.point_after(self, track: Size, distance: F64) -> Point {
  span = @spans[track]
  span.line.point_at(span.from) + @heading(track) * distance
}

fn Growth.scout(edit self, track: Size) {
  ahead = Position.new(@cells.spans[track].to.numerator + @tip(track).stride, ticks)
  for other in @cells.extend(track, [ahead]) {
    here = @spans[track].line.crossing(@spans[other].line) else continue
    if not @may_reach(track, here) { continue }
    there = @spans[other].line.crossing(@spans[track].line) else panic("crossing is mutual")
    if not @may_reach(other, there) { continue }

    _ = @add_waypoint(track, Waypoint { at: here, purpose: :meet(other) })
    if @add_waypoint(other, Waypoint { at: there, purpose: :meet(track) }) { @schedule(other) }
  }

  @schedule(track)
}

// Whether a position is on a track, or on the path that its tip has scouted. A crossing that's
// further on will be found when the tip scouts that far.
fn Growth.may_reach(self, track: Size, at: Position) -> Bool {
  to = if @tips.has(track) { @cells.spans[track].to } else { @spans[track].to }
  Span { ..@spans[track], to }.covers(at)
}

// Returns false if the track has stopped, or is already there.
fn Growth.add_waypoint(edit self, track: Size, waypoint: Waypoint) -> Bool {
  if not @spans[track].to.is_before(waypoint.at) { return false }
  edit tip = @tips.get(track) else return false
  tip.waypoints.push(waypoint, is_nearer)
  true
}

// All of the waypoints at one position are taken together. Otherwise a tip could seem to have
// passed a point where it's about to stop, and a third crack would join it at a second vertex.
//
// Returns the branches that began there.
fn Growth.arrive(edit self, track: Size, at: Position) -> List<Size> {
  var obstacles = List<Size>(), sprouts = List<Sprout>()
  while @tip(track).waypoints.peek() is some(next) and next.at.is_same(at) {
    waypoint = @tip(track).waypoints.pop(is_nearer) else panic("there's a next waypoint")
    match waypoint.purpose {
      :meet(other) => if @spans[other].covers(@meeting_on(other, track)) { obstacles.push(other) }
      :branch(sprout) => sprouts.push(sprout)
    }
  }

  @spans[track].to = at
  if obstacles.min() is some(obstacle) {
    @stop(track, obstacle)
    return []
  }

  @schedule(track)
  sprouts.filter_map(sprout => @branch_off(track, sprout))
}

// Begins a branch at its parent's tip.
fn Growth.branch_off(edit self, parent: Size, sprout: Sprout) -> Size? {
  Span { line, to, .. } = @spans[parent]
  vertex = @mesh.vertex_on(parent, to)
  if not @can_leave(vertex, sprout.line) { return none }

  from = sprout.line.crossing(line) else panic("a branch isn't parallel to its parent")
  @launch(vertex, sprout.line, from, Trail {
    began: @time_at(parent, to),
    speed: sprout.speed,
    kind: sprout.kind,
    parent,
    generation: @trail(parent).generation + 1,
  })
}

// Where another track's line crosses this one's, as a position on this one.
fn Growth.meeting_on(self, track: Size, other: Size) -> Position {
  @spans[track].line.crossing(@spans[other].line) else panic("tracks that meet aren't parallel")
}

fn Growth.stop(edit self, track: Size, obstacle: Size) {
  vertex = @mesh.vertex_on(obstacle, @meeting_on(obstacle, track))
  @mesh.extend(track, @spans[track].to, vertex)
  @trails[track - @mesh.rim_count].stopped_by = obstacle

  tip = @tips.swap_remove(track) else panic("the crack was growing")
  edit growing = @lanes.get(tip.lane) else panic("each tip is counted in its lane")
  growing -= 1
  if growing == 0 { _ = @lanes.swap_remove(tip.lane) }
}
