// Rays from an impact, as in a broken window.

import math { tau }
import random { Rng }

import ../geometry/exact { Lattice, Line, Point, Position }
import ../geometry/plane
import ../growth { Growth }
import ../outline { Outline }
import ./forking { Branching, Forking }
import ./settings { GrowError, check, within }

// Its reach is the distance from the impact to the outline's farthest corner.
pub data Impact {
  // Inside the outline, or on its edge. From an edge, only the rays that head inward grow.
  at: Point,
  // At least 3.
  rays: Int = 14,
  // From 0, for evenly spaced rays with the first along the x axis, to 1.
  jitter: F64 = 0.7,
  // Its rate is per reach.
  branching: Branching = Branching { rate: 3.0, angle: 0.25 },
}

pub fn grow(impact: Impact, outline: Outline, edit rng: Rng) -> Growth fails GrowError {
  check("at", impact.at.is_finite())
  check("rays", impact.rays >= 3)
  check("jitter", 0.0 <= impact.jitter <= 1.0)

  center = place(impact.at, outline) else fail :impact_outside
  reach = outline.rims.map(edge => (edge.side.from - center.point()).length()).max()
    else panic("an outline has corners")
  forks = Forking(impact.branching, reach, impact.jitter)
  rim = outline.spans()
  inward = impact.directions(edit rng).filter(direction => {
    exact.surround(rim, Line { anchor: center, direction }, Position.zero())
  })

  var growth = Growth(outline, F64(impact.rays) * forks.multiplier())
  for ray in growth.start(center, 0.0, inward) { forks.on_start(edit growth, ray, edit rng) }
  growth.run(F64.infinity(), (edit grown, fork) => forks.on_start(edit grown, fork, edit rng))
  growth
}

// The impact's place on the lattice, or none if it misses the material.
fn place(at: Point, outline: Outline) -> Lattice? {
  if not outline.bounds.holds(at / outline.step, 0.0) { return none }
  center = Lattice.nearest(at / outline.step)
  rim = outline.spans()
  is_on_edge = rim.any(span => span.holds(center))
  probe = Line { anchor: center, direction: Lattice { x: 1, y: 0 } }
  if is_on_edge or exact.surround(rim, probe, Position.zero()) { center } else { none }
}

// Each ray strays by less than half the gap, so no two coincide.
fn Impact.directions(self, edit rng: Rng) -> List<Lattice> {
  first = @jitter * rng.float()
  List.filled_by(@rays, ray => {
    gaps = first + F64(ray) + within(edit rng, 0.45 * @jitter)
    Lattice.toward(plane.heading(gaps * tau / F64(@rays)))
  })
}
