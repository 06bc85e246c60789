// Rays from an impact, as in a broken window.

import math { tau }
import random { Rng }

import ../geometry/exact { Lattice, Line, Point, Position }
import ../geometry/plane
import ../growth { Growth }
import ../outline { Outline }
import ./forking { Branching, Forking }
import ./rings { Rings }
import ./settings { GrowError, check, within }

// Its reach is the distance from the impact to the outline's farthest corner.
pub data Impact {
  // Inside the outline, or on its edge within rounding. From an edge, only the rays that head
  // inward grow. On a crack it breaks both sides, and beside one, however near, only its own.
  at: Point,
  // At least 3.
  rays: Int = 14,
  // How many rings of cracks run from ray to ray. They're closer together near the impact. At
  // least 0.
  rings: Int = 7,
  // From 0, for whole rings and evenly spaced rays with the first along the x axis, to 1.
  jitter: F64 = 0.7,
  // Its rate is per reach.
  branching: Branching = Branching { rate: 3.0, angle: 0.25 },
}

// An impact on one outline, in lattice steps.
pub type Web { impact: Impact, pub readonly spot: Spot, forks: Forking, rings: Rings }

// An impact's place on the lattice.
pub data Spot {
  center: Lattice,
  // It's none unless the impact counts as on an edge or a corner.
  opening: Opening? = none,
  // Any edge that it counts as on but just misses.
  beside: Size? = none,
}

// The ways that the outline leaves a point on it. The material lies counterclockwise from `right`.
pub data Opening { right: Lattice, ways: List<Lattice> }

// The first blow may bend an edge of the outline, by a rounding error. If a later one did, the
// blows before it would choose other starts and cuts, and break ties the other way.
pub fn Web.new(impact: Impact, given: Outline, edit outline: Outline, is_first: Bool) -> Web
    fails GrowError {
  check("at", impact.at.is_finite())
  check("rays", impact.rays >= 3)
  check("rings", impact.rings >= 0)
  check("jitter", 0.0 <= impact.jitter <= 1.0)

  spot = place(impact.at / outline.step, given, edit outline, is_first) else fail :impact_outside
  farthest = outline.rims.map(edge => (edge.side.from - spot.center.point()).length()).max()
  reach = farthest else panic("an outline has corners")
  rings = Rings {
    center: spot.center.point(),
    reach,
    count: impact.rings,
    ray_count: impact.rays,
    jitter: impact.jitter,
  }

  Web { impact, spot, forks: Forking(impact.branching, reach, impact.jitter), rings }
}

pub fn Web.expected_cracks(self) -> F64 {
  F64(@impact.rays) * (@forks.multiplier() + F64(@impact.rings))
}

// Sends out the rays. The center has to have been watched, and growth then run until `time`.
pub fn Web.strike(
  self,
  edit growth: Growth,
  outline: Outline,
  time: F64,
  blow: Size,
  edit rng: Rng,
) {
  center = @spot.center
  contact = growth.contact_at(center, aim: Lattice.nearest(@impact.at / outline.step))
  edges = @spot.opening?.ways else []
  directions = @impact.directions(edit rng)
    .filter(direction => not edges.any(way => direction.is_nearly_along(way)))

  free = directions.filter(direction => not growth.runs_along(contact, direction))
  rays = if growth.strike_across(contact, time, free, blow) is some(across) {
    across
  } else if @spot.beside is some(edge) {
    growth.strike_edge(edge, contact, time, directions, blow)
  } else {
    rim = outline.spans()
    inward = free.filter(direction => {
      exact.surround(rim, Line { anchor: center, direction }, Position.zero())
    })

    growth.strike(center, time, inward, blow)
  }

  rightmost = if @spot.opening is some(opening) {
    rays.min_by(ray => opening.angle_to(growth.heading(ray)))
  } else {
    none
  }

  for ray in rays {
    @forks.on_start(edit growth, ray, edit rng)
    leftward = @rings.plan(edit growth, ray, edit rng)
    if ray == rightmost {
      @rings.plan_mirrors(edit growth, outline, ray, leftward, rays)
    }
  }
}

// Call this as each branch begins. A fork branches as a ray does, and a ring crack doesn't.
pub fn Web.on_start(self, edit growth: Growth, track: Size, edit rng: Rng) {
  if growth.trail(track).kind == :ring { return }
  @forks.on_start(edit growth, track, edit rng)
  _ = @rings.plan(edit growth, track, edit rng)
}

// How far counterclockwise a heading is from the right side.
fn Opening.angle_to(self, heading: Point) -> F64 {
  right = @right.point()
  right.cross(heading).atan2(right.dot(heading)).floor_mod(tau)
}

// A point that was worked out to be on an edge can miss it by this many lattice steps.
const rounding = 256.0

// It's none if the impact misses the material. Whether it's on an edge goes by the outline as it
// was given, since a bend may have moved that edge away.
fn place(at: Point, given: Outline, edit outline: Outline, may_bend: Bool) -> Spot? {
  if not outline.bounds.holds(at, rounding) { return none }
  if outline.rims.min_by(rim => (rim.side.from - at).length()) is some(corner)
      and (corner.side.from - at).length() <= rounding {
    return on_outline(corner.line.anchor, given)
  }

  center = Lattice.nearest(at)
  spans = outline.spans()
  if spans.any(span => span.holds(center)) { return on_outline(center, given) }

  // A slanted edge passes through few of the lattice's points, so it's the edge that moves, if it
  // may.
  var spot = Spot { center }
  if given.rims.any(rim => rim.side.distance_to(at) <= rounding)
      and outline.rims.find_min_by(rim => rim.side.distance_to(at)) is some(edge) {
    spot = on_outline(center, given)
    if not may_bend { return Spot { ..spot, beside: edge } }
    if outline.bent(edge, through: at) is some(bent) {
      outline = bent
      return spot
    }
  }

  probe = Line { anchor: center, direction: Lattice { x: 1, y: 0 } }
  if exact.surround(spans, probe, Position.zero()) { spot } else { none }
}

fn on_outline(center: Lattice, given: Outline) -> Spot {
  at = center.point()
  arriving = given.rims.min_by(rim => (rim.side.to - at).length()) else panic("there are edges")
  leaving = if (arriving.side.to - at).length() <= rounding {
    given.rims[arriving.next]
  } else {
    given.rims.min_by(rim => rim.side.distance_to(at)) else panic("there are edges")
  }

  // Close to a sharp corner, it can be on both edges without being on the corner.
  ways = given.rims
    .filter(rim => rim == leaving or rim.side.distance_to(at) <= rounding)
    .flat_map(rim => rim.side.ways_from(at, rim.line.direction, rounding))
  Spot { center, opening: Opening { right: leaving.line.direction, ways } }
}

// Each ray strays by less than half the gap, so no two coincide.
fn Impact.directions(self, edit rng: Rng) -> List<Lattice> {
  first = @jitter * rng.float()
  List.filled_by(@rays, ray => {
    gaps = first + F64(ray) + within(edit rng, 0.45 * @jitter)
    Lattice.toward(plane.heading(gaps * tau / F64(@rays)))
  })
}
