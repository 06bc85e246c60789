// How far each crack has run, and what has stopped it. It's all exact, and knows nothing of time,
// so its claims hold in whatever order the tips are moved.
//
// A tip scouts about one cell's length ahead at a time. Where its scouted path crosses another,
// both tips get a waypoint. A tip visits its waypoints in their order along its line, and stops at
// the first one that the other track already covers.

part scouts

import ./geometry/cells { Cells }
import ./geometry/exact { Lattice, Line, Position, Span }
import ./route { Route, Sprout, Waypoint }

// The outline's edges are the first tracks, and the cracks follow in the order that they began.
pub type Paths {
  pub readonly rim_count: Size,
  // How far each track is known to reach.
  pub readonly spans: List<Span>,
  // The track that each one ran into. It's none for an edge, or a crack that's still growing.
  pub readonly obstacles: List<Size?>,
  scouts: Scouts,
}
  claim @rim_count <= @spans.size and @obstacles.size == @spans.size
  claim @scouts.fit(@spans)
  claim every track: Size {
    @scouts.routes.has(track) == (@rim_count <= track < @spans.size and @obstacles[track] is none)
  }

  claim every a in 0..@spans.size {
    every b in 0..@spans.size { @scouts.has_warned(@spans, a, b) }
  }

  // Where a crack has gone on through a point of another track, that track is a crack which either
  // stopped there, or began there later.
  claim every a in @rim_count..@spans.size {
    every b in 0..@spans.size { gives_way(@spans, @obstacles, a, b) }
  }

  // A crack that has stopped ends on the track that stopped it.
  claim every track, obstacle in @obstacles {
    if obstacle is some(other) {
      @rim_count <= track and other < @spans.size and ends_on(@spans[track], @spans[other])
    }
  }

spec fn gives_way(spans: [Span], obstacles: [Size?], a: Int, b: Int) -> Bool {
  require 0 <= a < spans.size, 0 <= b < spans.size, obstacles.size == spans.size

  here = spans[a].line.meeting(spans[b].line) else return true
  there = spans[b].line.meeting(spans[a].line) else return true
  has_gone_on = spans[a].from.rank() < here.rank() <= spans[a].to.rank()
    and (here.rank() < spans[a].to.rank() or obstacles[a] is none)
  if not has_gone_on or not spans[b].has(there) { return true }
  (obstacles[b] is not none and there.rank() == spans[b].to.rank())
    or (b > a and there.rank() == spans[b].from.rank())
}

pub spec fn ends_on(span: Span, other: Span) -> Bool {
  other.reaches(span.line)
    and span.line.meeting(other.line) is some(at)
    and at.rank() == span.to.rank()
}

// What a tip did at a waypoint.
pub type Arrival = stopped_by(Size) | went_on(List<Sprout>)

// The grid has to be empty.
pub fn Paths.new(rims: [Line], take empty: Cells) -> Paths {
  require empty.spans.is_empty()

  claim result.rim_count == rims.size and result.spans.size == rims.size
  claim every track, line in rims {
    result.spans[track] == Span { line, from: Position.zero(), to: Position.one() }
  }

  var grid = empty
  for done, rim in rims {
    invariant grid.spans.size == done

    _ = grid.add_whole(rim)
  }

  Paths {
    rim_count: rims.size,
    spans: grid.spans,
    obstacles: List.filled(rims.size, none),
    scouts: Scouts { cells: grid, routes: Map() },
  }
}

pub fn Paths.is_growing(self, track: Size) -> Bool { @scouts.routes.has(track) }

// The tracks that may touch a point, or whose tips may have scouted it.
pub fn Paths.near(self, point: Lattice) -> List<Size> { @scouts.cells.near(point) }

// Where a tip will next have something to do, or none if the track isn't growing.
pub fn Paths.next_stop(self, track: Size) -> Position? {
  claim (result is not none) == (@rim_count <= track < @spans.size and @obstacles[track] is none)

  @scouts.next_stop(track)
}

// The nearest waypoint, unless the tip has to scout further before it can go there.
pub fn Paths.next_waypoint(self, track: Size) -> Position? { @scouts.next_waypoint(track) }

// Moves to another grid, if its cells are enough smaller to repay the work. It has to be empty.
pub fn Paths.refine(edit self, take empty: Cells) {
  require empty.spans.is_empty()

  claim @rim_count == old @rim_count and @spans == old @spans
  claim every track: Size { @next_stop(track) == (old self).next_stop(track) }

  if 3 * empty.side < 2 * @scouts.cells.side { @scouts.cells = entered(@scouts.cells.spans, empty) }
}

// Begins a crack as the last track. Returns the tracks whose next stops may have changed.
pub fn Paths.launch(edit self, line: Line, from: Position) -> List<Size> {
  claim @rim_count == old @rim_count
  claim @spans == old @spans + [Span { line, from, to: from }]
  claim every track: Size {
    result.has(track) or @next_stop(track) == (old self).next_stop(track)
  }

  track = @scouts.cells.add(line, from)
  @scouts.routes[track] = Route()
  @spans.push(Span { line, from, to: from })
  @obstacles.push(none)
  @scouts.look_ahead(@spans, track)
}

// Has a tip look further ahead. Returns the tracks whose next stops may have changed.
pub fn Paths.scout(edit self, track: Size) -> List<Size> {
  require @is_growing(track)

  claim @rim_count == old @rim_count and @spans == old @spans
  claim every other: Size {
    result.has(other) or @next_stop(other) == (old self).next_stop(other)
  }

  @scouts.look_ahead(@spans, track)
}

// Does nothing if the track has stopped, or is already there.
pub fn Paths.plan_branch(edit self, track: Size, at: Position, sprout: Sprout) {
  claim @rim_count == old @rim_count and @spans == old @spans
  claim every other: Size {
    other == track or @next_stop(other) == (old self).next_stop(other)
  }

  _ = @scouts.add_waypoint(@spans, track, Waypoint { at, purpose: :branch(sprout) })
}

// Has a tip's span reach a position as soon as the tip does. It does nothing if the track has
// stopped, or is already there.
pub fn Paths.watch(edit self, track: Size, at: Position) {
  claim @rim_count == old @rim_count and @spans == old @spans
  claim every other: Size {
    other == track or @next_stop(other) == (old self).next_stop(other)
  }

  _ = @scouts.add_waypoint(@spans, track, Waypoint { at, purpose: :pass })
}

// Moves a tip to its next waypoint.
//
// All of the waypoints at one position are taken together. Otherwise a tip could seem to have
// passed a point where it's about to stop, and a third crack would join it at a second vertex.
pub fn Paths.arrive(edit self, track: Size) -> Arrival {
  require track < @spans.size

  spec before = (old @spans)[track]

  claim @rim_count == old @rim_count
  claim (old self).next_stop(track) is some(at)
    and before.to.rank() < at.rank()
    and @spans == (old @spans).with_item_at(track, Span { ..before, to: at })
  claim every other: Size {
    other == track or @next_stop(other) == (old self).next_stop(other)
  }

  // It only stops on a track that was there before it.
  claim match result {
    :stopped_by(obstacle) =>
      @obstacles[track] == obstacle and ends_on(@spans[track], (old @spans)[obstacle])
    :went_on(_) => @obstacles[track] is none
  }

  // If it comes to any such track, it stops right there.
  claim every other in old @spans {
    if other.reaches(before.line)
        and before.line.meeting(other.line) is some(here)
        and before.to.rank() < here.rank() <= @spans[track].to.rank() {
      result is :stopped_by(_) and here.rank() == @spans[track].to.rank()
    }
  }

  at = @next_waypoint(track) else panic("the tip has scouted as far as a waypoint")
  edit route = @scouts.routes.get(track) else panic("the crack is growing")
  waypoints = route.take_through(at)
  obstacle = first_obstacle(@spans, track, waypoints)
  prove every other, span in @spans {
    if span.reaches(before.line)
        and before.line.meeting(span.line) is some(here)
        and before.to.rank() < here.rank() <= at.rank() {
      obstacle is not none and here.rank() == at.rank()
    }
  } by {
    prove (old self).scouts.has_warned(@spans, track, other)
    if before.line.meeting(span.line) is some(here) {
      spec waypoint = Waypoint { at: here, purpose: :meet(other) }
      prove (old @scouts.routes).get(track) is some(planned) and planned.has(waypoint)
    }
  }

  @spans[track].to = at
  if obstacle is some(other) {
    @obstacles[track] = other
    _ = @scouts.routes.swap_remove(track)
    return :stopped_by(other)
  }

  :went_on(waypoints.filter_map(waypoint => if waypoint.purpose is :branch(sprout) {
    sprout
  } else {
    none
  }))
}

// Of the tracks that a tip meets at these waypoints, the oldest that's already there.
fn first_obstacle(spans: [Span], track: Size, waypoints: [Waypoint]) -> Size? {
  require track < spans.size

  claim if result is some(other) {
    other < spans.size
      and spans[other].reaches(spans[track].line)
      and any waypoint in waypoints { waypoint.purpose is :meet(met) and met == other }
  }

  claim every waypoint in waypoints {
    if waypoint.purpose is :meet(other) {
      other < spans.size and (result is not none or not spans[other].reaches(spans[track].line))
    }
  }

  var first: Size? = none
  for waypoint in waypoints {
    :meet(other) = waypoint.purpose else continue
    there =
      spans[other].line.crossing(spans[track].line) else panic("tracks that meet aren't parallel")
    if spans[other].covers(there) { first = min(other, first else other) }
  }

  first
}
