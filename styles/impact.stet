// Rays from an impact, as in a broken window.

import math { pi, tau }
import random { Rng }

import ../geometry/exact { Lattice, Line, Point, Position }
import ../geometry/plane
import ../growth { Branch, Growth }
import ../outline { Outline }
import ./forking { Branching, Forking }
import ./settings { GrowError, check, within }

// Its reach is the distance from the impact to the outline's farthest corner.
pub data Impact {
  // Inside the outline, or on its edge within rounding. From an edge, only the rays that head
  // inward grow. On a crack it breaks both sides, and beside one, however near, only its own.
  at: Point,
  // At least 3.
  rays: Int = 14,
  // How many rings of cracks run from ray to ray. They're closer together near the impact. At
  // least 0.
  rings: Int = 7,
  // From 0, for whole rings and evenly spaced rays with the first along the x axis, to 1.
  jitter: F64 = 0.7,
  // Its rate is per reach.
  branching: Branching = Branching { rate: 3.0, angle: 0.25 },
}

// An impact on one outline, in lattice steps.
pub type Web { impact: Impact, pub readonly spot: Spot, reach: F64, forks: Forking }

// An impact's place on the lattice, and any edge that it counts as on but just misses.
pub data Spot { center: Lattice, beside: Size? = none }

// The first blow may bend an edge of the outline, by a rounding error. If a later one did, the
// blows before it would choose other starts and cuts, and break ties the other way.
pub fn Web.new(impact: Impact, given: Outline, edit outline: Outline, is_first: Bool) -> Web
    fails GrowError {
  check("at", impact.at.is_finite())
  check("rays", impact.rays >= 3)
  check("rings", impact.rings >= 0)
  check("jitter", 0.0 <= impact.jitter <= 1.0)

  spot = place(impact.at / outline.step, given, edit outline, is_first) else fail :impact_outside
  farthest = outline.rims.map(edge => (edge.side.from - spot.center.point()).length()).max()
  reach = farthest else panic("an outline has corners")
  Web { impact, spot, reach, forks: Forking(impact.branching, reach, impact.jitter) }
}

pub fn Web.expected_cracks(self) -> F64 {
  F64(@impact.rays) * (@forks.multiplier() + F64(@impact.rings))
}

// Sends out the rays. The center has to have been watched, and growth then run until `time`.
pub fn Web.strike(
  self,
  edit growth: Growth,
  outline: Outline,
  time: F64,
  blow: Size,
  edit rng: Rng,
) {
  (center, directions) = (@spot.center, @impact.directions(edit rng))
  rays = if @spot.beside is some(edge) {
    growth.strike_edge(edge, center, time, directions, blow)
  } else {
    rim = outline.spans()
    inward = directions.filter(direction => {
      exact.surround(rim, Line { anchor: center, direction }, Position.zero())
    })

    growth.strike(center, time, inward, blow)
  }

  for ray in rays { @on_start(edit growth, ray, edit rng) }
}

// A point that was worked out to be on an edge can miss it by this many lattice steps.
const rounding = 256.0

// It's none if the impact misses the material. Whether it's on an edge goes by the outline as it
// was given, since a bend may have moved that edge away.
fn place(at: Point, given: Outline, edit outline: Outline, may_bend: Bool) -> Spot? {
  if not outline.bounds.holds(at, rounding) { return none }
  if outline.rims.min_by(rim => (rim.side.from - at).length()) is some(corner)
      and (corner.side.from - at).length() <= rounding {
    return Spot { center: corner.line.anchor }
  }

  center = Lattice.nearest(at)
  spans = outline.spans()
  if spans.any(span => span.holds(center)) { return Spot { center } }

  // A slanted edge passes through few of the lattice's points, so it's the edge that moves, if it
  // may.
  if given.rims.any(rim => rim.side.distance_to(at) <= rounding)
      and outline.rims.find_min_by(rim => rim.side.distance_to(at)) is some(edge) {
    if not may_bend { return Spot { center, beside: edge } }
    if outline.bent(edge, through: at) is some(bent) {
      outline = bent
      return Spot { center }
    }
  }

  probe = Line { anchor: center, direction: Lattice { x: 1, y: 0 } }
  if exact.surround(spans, probe, Position.zero()) { Spot { center } } else { none }
}

// Each ray strays by less than half the gap, so no two coincide.
fn Impact.directions(self, edit rng: Rng) -> List<Lattice> {
  first = @jitter * rng.float()
  List.filled_by(@rays, ray => {
    gaps = first + F64(ray) + within(edit rng, 0.45 * @jitter)
    Lattice.toward(plane.heading(gaps * tau / F64(@rays)))
  })
}

// Rings are slow, so that the rays they run into have already passed.
const ring_speed = 0.5

// At full jitter, the share of ring cracks that are left out, how far one may stray as a share of
// the gap between rings, and how far it may tilt in radians.
const max_missing = 0.3
const max_stray = 0.4
const max_tilt = 0.2

// Every ray and fork sends its ring cracks to its left, so each wedge gets them from one side.
pub fn Web.on_start(self, edit growth: Growth, track: Size, edit rng: Rng) {
  if growth.trail(track).kind == :ring { return }
  @forks.on_start(edit growth, track, edit rng)

  jitter = @impact.jitter
  (start, heading) = (growth.point_after(track, 0.0) - @spot.center.point(), growth.heading(track))
  for ring in 1..=@impact.rings {
    share = (F64(ring) + within(edit rng, jitter * max_stray)) / (F64(@impact.rings) + 1.0)
    radius = @reach * share * share.sqrt()
    if radius <= start.length() or rng.chance(jitter * max_missing) { continue }

    // It leaves where the crack reaches this radius, and aims for the same radius on the next ray.
    half_chord =
      (start.dot(heading).powi(2) + (radius - start.length()) * (radius + start.length())).sqrt()
    distance = half_chord - start.dot(heading)
    outward = (start + heading * distance).normalize() else continue
    turn = pi / 2.0 + pi / F64(@impact.rays) + within(edit rng, jitter * max_tilt)
    branch = Branch { kind: :ring, heading: outward.rotate(plane.heading(turn)), speed: ring_speed }
    growth.plan_branch(track, distance, branch)
  }
}
