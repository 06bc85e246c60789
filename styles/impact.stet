// Rays from an impact, as in a broken window.

import math { tau }
import random { Rng }

import ../geometry/exact { Lattice, Point }
import ../geometry/plane
import ../growth { Contact, Growth }
import ../target { Target }
import ./forking { Branching, Forking }
import ./rings { Rings }
import ./settings { GrowError, check, within }

// Its reach is the distance from the impact to the outline's farthest corner.
pub data Impact {
  // Inside the outline, or on its edge within rounding. From an edge, only the rays that head
  // inward grow. On a crack it breaks both sides, and beside one, however near, only its own.
  at: Point,
  // At least 3.
  rays: Int = 14,
  // How many rings of cracks run from ray to ray. They're closer together near the impact. At
  // least 0.
  rings: Int = 7,
  // From 0, for whole rings and evenly spaced rays with the first along the x axis, to 1.
  jitter: F64 = 0.7,
  // Its rate is per reach.
  branching: Branching = Branching { rate: 3.0, angle: 0.25 },
}

// An impact on one outline, in lattice steps.
pub type Web { impact: Impact, pub readonly center: Lattice, forks: Forking, rings: Rings }

// Placing the impact may bend the target's outline.
pub fn Web.new(impact: Impact, edit target: Target, blow: Size) -> Web fails GrowError {
  check("at", impact.at.is_finite())
  check("rays", impact.rays >= 3)
  check("rings", impact.rings >= 0)
  check("jitter", 0.0 <= impact.jitter <= 1.0)

  center = target.place(impact.at / target.outline.step, blow) else fail :impact_outside
  farthest = target.outline.rims.map(edge => (edge.side.from - center.point()).length()).max()
  reach = farthest else panic("an outline has corners")
  rings = Rings {
    center: center.point(),
    reach,
    count: impact.rings,
    ray_count: impact.rays,
    jitter: impact.jitter,
  }

  Web { impact, center, forks: Forking(impact.branching, reach, impact.jitter), rings }
}

pub fn Web.expected_cracks(self) -> F64 {
  F64(@impact.rays) * (@forks.multiplier() + F64(@impact.rings))
}

// Sends out the rays. The center has to have been watched, and growth then run until `time`.
pub fn Web.strike(self, edit growth: Growth, target: Target, time: F64, blow: Size, edit rng: Rng) {
  contact = Contact(growth, target, @center, aim: @impact.at / target.outline.step)
  rays = growth.strike(contact, time, @impact.directions(edit rng), blow)
  rightmost = if contact.opening is some(opening) {
    rays.min_by(ray => opening.angle_to(growth.heading(ray)))
  } else {
    none
  }

  for ray in rays {
    @forks.on_start(edit growth, ray, edit rng)
    leftward = @rings.plan(edit growth, ray, edit rng)
    if ray == rightmost {
      @rings.plan_mirrors(edit growth, target.outline, ray, leftward, rays)
    }
  }
}

// Call this as each branch begins. A fork branches as a ray does, and a ring crack doesn't.
pub fn Web.on_start(self, edit growth: Growth, track: Size, edit rng: Rng) {
  if growth.trail(track).kind == :ring { return }
  @forks.on_start(edit growth, track, edit rng)
  _ = @rings.plan(edit growth, track, edit rng)
}

// Each ray strays by less than half the gap, so no two coincide.
fn Impact.directions(self, edit rng: Rng) -> List<Lattice> {
  first = @jitter * rng.float()
  List.filled_by(@rays, ray => {
    gaps = first + F64(ray) + within(edit rng, 0.45 * @jitter)
    Lattice.toward(plane.heading(gaps * tau / F64(@rays)))
  })
}
