// How tips find out where they may meet.

part of paths

// What the growing tips know of the way ahead.
type Scouts {
  // How far each track has been scouted.
  cells: Cells,
  routes: Map<Size, Route>,
}

// Each track has been scouted at least as far as it has run, and has waypoints only further on.
spec fn Scouts.fit(self, spans: [Span]) -> Bool {
  @cells.spans.size == spans.size
    and (every track, span in spans {
      @cells.spans[track].line == span.line
        and @cells.spans[track].from == span.from
        and span.from.rank() <= span.to.rank() <= @cells.spans[track].to.rank()
    })
    and every track, route in @routes {
      track < spans.size and every waypoint: Waypoint {
        if route.has(waypoint) { is_ahead(spans, track, waypoint) }
      }
    }
}

spec fn is_ahead(spans: [Span], track: Int, waypoint: Waypoint) -> Bool {
  0 <= track < spans.size
    and spans[track].to.rank() < waypoint.at.rank()
    and is_placed(spans, track, waypoint)
}

// A meeting is where the two lines cross.
spec fn is_placed(spans: [Span], track: Int, waypoint: Waypoint) -> Bool {
  :meet(other) = waypoint.purpose else return true
  0 <= track < spans.size
    and other < spans.size
    and spans[track].line.meeting(spans[other].line) == waypoint.at
}

// Whether a's tip has a waypoint where it may meet b, if both have scouted that point.
spec fn Scouts.has_warned(self, spans: [Span], a: Size, b: Size) -> Bool {
  require a < spans.size, b < spans.size, @cells.spans.size == spans.size

  route = @routes.get(a) else return true
  here = spans[a].line.meeting(spans[b].line) else return true
  there = spans[b].line.meeting(spans[a].line) else return true
  reach = if @routes.has(b) { @cells.spans[b] } else { spans[b] }
  if spans[a].to.rank() < here.rank() <= @cells.spans[a].to.rank() and reach.has(there) {
    route.has(Waypoint { at: here, purpose: :meet(b) })
  } else {
    true
  }
}

fn Scouts.next_stop(self, track: Size) -> Position? {
  if not @routes.has(track) { return none }
  @next_waypoint(track) else (try @cells.spans.get(track)).to
}

fn Scouts.next_waypoint(self, track: Size) -> Position? {
  at = try (try @routes.get(track)).nearest()
  if (try @cells.spans.get(track)).to.is_before(at) { none } else { at }
}

fn Scouts.look_ahead(edit self, spans: [Span], track: Size) -> List<Size> {
  proved require @fit(spans) and @routes.has(track)

  // Nobody has been warned of a crack that has just begun.
  proved require every a in 0..spans.size {
    every b in 0..spans.size {
      @has_warned(spans, a, b) or (b == track and @cells.spans[b].to == spans[b].from)
    }
  }

  claim @fit(spans)
  claim every a in 0..spans.size {
    every b in 0..spans.size { @has_warned(spans, a, b) }
  }

  claim every other: Size { @routes.has(other) == (old @routes).has(other) }
  claim every other: Size {
    result.has(other) or @next_stop(other) == (old self).next_stop(other)
  }

  nearby = @cells.extend(track, [a_cell_further(@cells.spans[track], @cells.side)])
  spec scouted = self
  var changed: List<Size> = [track]
  for done, other in nearby {
    invariant @fit(spans) and @has_only_added(scouted)

    invariant every met in nearby[..done] {
      met < spans.size and @has_warned(spans, track, met) and @has_warned(spans, met, track)
    }

    if @warn(spans, track, other) { changed.push(other) }
  }

  changed
}

// Whether nothing has changed since `before`, except that routes have got more waypoints.
spec fn Scouts.has_only_added(self, before: Scouts) -> Bool {
  identical(@cells, before.cells)
    and (every track: Size { @routes.has(track) == before.routes.has(track) })
    and every track, route in before.routes {
      every waypoint: Waypoint {
        if route.has(waypoint) { @routes.get(track) is some(now) and now.has(waypoint) }
      }
    }
}

// Gives both tips a waypoint where they may meet. Returns whether the other one got it.
fn Scouts.warn(edit self, spans: [Span], track: Size, other: Size) -> Bool {
  proved require @fit(spans) and @routes.has(track)

  claim @fit(spans) and @has_only_added(old self)
  claim other < spans.size and @has_warned(spans, track, other) and @has_warned(spans, other, track)
  claim every kept: Size {
    kept == track
      or (result and kept == other)
      or identical(@routes.get(kept), (old @routes).get(kept))
  }

  here = spans[track].line.crossing(spans[other].line) else return false
  if not @cells.spans[track].covers(here) { return false }
  there = spans[other].line.crossing(spans[track].line) else panic("crossing is mutual")
  reach = if @routes.has(other) { @cells.spans[other] } else { spans[other] }
  if not reach.covers(there) { return false }

  _ = @add_waypoint(spans, track, Waypoint { at: here, purpose: :meet(other) })
  @add_waypoint(spans, other, Waypoint { at: there, purpose: :meet(track) })
}

// Returns false if the track has stopped, or is already there.
fn Scouts.add_waypoint(edit self, spans: [Span], track: Size, waypoint: Waypoint) -> Bool {
  proved require @fit(spans) and is_placed(spans, track, waypoint)

  claim @fit(spans) and @has_only_added(old self)
  claim if @routes.get(track) is some(route) and is_ahead(spans, track, waypoint) {
    route.has(waypoint)
  }

  claim every kept: Size {
    (result and kept == track) or identical(@routes.get(kept), (old @routes).get(kept))
  }

  if not spans[track].to.is_before(waypoint.at) { return false }
  edit route = @routes.get(track) else return false
  route.add(waypoint)
  true
}

// Enters spans in an empty grid.
fn entered(spans: [Span], take empty: Cells) -> Cells {
  require empty.spans.is_empty()

  claim result.spans == spans

  var grid = empty
  for span in spans {
    var marks = List<Position>(), mark = a_cell_further(Span { ..span, to: span.from }, grid.side)
    while mark.is_before(span.to) {
      marks.push(mark)
      mark = a_cell_further(Span { ..span, to: mark }, grid.side)
    }

    marks.push(span.to)
    id = grid.add(span.line, span.from)
    _ = grid.extend(id, marks)
  }

  grid
}

// Scouting ends at whole ticks, of which this many make 1 in a position. That keeps the fractions
// small enough for the grid.
const ticks: i128 = 1 << 20

fn a_cell_further(scouted: Span, side: cells.Side) -> Position {
  claim scouted.to.rank() < result.rank() by { exact.ranks_are_in_order(scouted.to, result) }

  length = scouted.line.direction.point().length().to_int_clamped(1)
  tick = (scouted.to.numerator * ticks).floor_div(scouted.to.denominator)
  Position.new(tick + 1 + side * ticks / length, ticks)
}
