// The places ahead of a growing tip where something may happen, nearest first.

import ./geometry/exact { Line, Position }

pub type CrackKind =
  | primary  // It began at one of the style's starts.
  | fork     // It split off another crack.
  | ring     // It left a ray, or a ray's fork, to run around the impact.

// A branch that hasn't begun yet.
pub data Sprout { kind: CrackKind, line: Line, speed: F64 }

pub data Waypoint { at: Position, purpose: Purpose }

pub type Purpose =
  | meet(Size)
  | branch(Sprout)
  | pass  // Something needs to know whether the tip has got this far.

pub type Route { waypoints: Heap<Waypoint> = Heap() }
  claim is_heap(@waypoints.items(), is_nearer)

fn is_nearer(a: Waypoint, b: Waypoint) -> Bool {
  claim result == (a.at.rank() < b.at.rank())

  a.at.is_before(b.at)
}

proof fn nearness_is_an_order(waypoints: [Waypoint]) {
  claim is_strict_weak_order(waypoints, is_nearer)
}

pub spec fn Route.has(self, waypoint: Waypoint) -> Bool {
  opaque

  @waypoints.items().count_of(waypoint) > 0
}

pub fn Route.new() -> Route {
  claim every waypoint: Waypoint { not result.has(waypoint) }

  Route {}
}

pub fn Route.add(edit self, added: Waypoint) {
  claim every waypoint: Waypoint {
    @has(waypoint) == ((old self).has(waypoint) or identical(waypoint, added))
  }

  @waypoints.push(added, is_nearer)
}

pub fn Route.nearest(self) -> Position? {
  claim if result is some(at) {
    any waypoint: Waypoint { @has(waypoint) and waypoint.at == at }
  }

  claim every waypoint: Waypoint {
    if @has(waypoint) { result is some(at) and at.rank() <= waypoint.at.rank() }
  }

  @waypoints.peek()?.at
}

// Removes and returns the waypoints that are no further on than this position.
pub fn Route.take_through(edit self, at: Position) -> List<Waypoint> {
  claim every waypoint: Waypoint {
    @has(waypoint) == ((old self).has(waypoint) and at.rank() < waypoint.at.rank())
  }

  claim every waypoint in result { (old self).has(waypoint) and waypoint.at.rank() <= at.rank() }
  claim every waypoint: Waypoint {
    if (old self).has(waypoint) and not @has(waypoint) {
      any found in result { identical(found, waypoint) }
    }
  }

  var taken = List<Waypoint>()
  while @waypoints.peek() is some(next) and not at.is_before(next.at) {
    invariant is_heap(@waypoints.items(), is_nearer)
    invariant is_permutation(@waypoints.items() + taken, old @waypoints.items())
    invariant every waypoint in taken { waypoint.at.rank() <= at.rank() }

    proof nearness_is_an_order(@waypoints.items())
    taken.push(@waypoints.pop(is_nearer) else panic("there's a next waypoint"))
  }

  proof heap_root_is_minimum(@waypoints.items(), is_nearer)
  prove every waypoint in @waypoints.items() { at.rank() < waypoint.at.rank() }
  prove every waypoint: Waypoint {
    @waypoints.items().count_of(waypoint) + taken.count_of(waypoint)
      == (old @waypoints).items().count_of(waypoint)
  }

  taken
}
