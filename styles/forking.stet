// Cracks that fork at random as they grow.

import math { pi }
import random { Rng }

import ../geometry/allowances { min_fork_gap }
import ../geometry/plane
import ../growth { Branch, Growth }
import ./settings { GrowError, check, within }

pub data Branching {
  // How many times a crack forks, on average, in a length that the style names. At least 0, and
  // not so high that the gaps between forks are lost in the rounding of the outline's coordinates.
  rate: F64,
  // How far a fork turns from its parent, to either side, in radians. More than 0 and less than pi.
  angle: F64,
  // At 1, only primary cracks fork. At 2 their forks do too, and so on. At least 0.
  generations: Int = 2,
}

pub const no_branching = Branching { rate: 0.0, angle: pi / 2.0, generations: 0 }

const fork_speed = 0.9

// A style's branching, once it's checked and measured in lattice steps.
pub type Forking { branching: Branching, mean_gap: F64, jitter: F64 }

// The rate is per `length`.
pub fn Forking.new(branching: Branching, length: F64, jitter: F64) -> Forking fails GrowError {
  mean_gap = if branching.rate == 0.0 { F64.infinity() } else { length / branching.rate }
  check("branching.rate", branching.rate >= 0.0 and mean_gap >= min_fork_gap)
  check("branching.angle", 0.0 < branching.angle < pi)
  check("branching.generations", branching.generations >= 0)
  Forking { branching, mean_gap, jitter }
}

// Roughly how many cracks each primary one leads to. Later generations have little room left.
pub fn Forking.multiplier(self) -> F64 {
  (1.0 + @branching.rate).powi(min(@branching.generations, 2))
}

// Call this as each primary crack or fork begins. A crack has one fork planned at a time, since
// most stop long before the outline.
pub fn Forking.on_start(self, edit growth: Growth, track: Size, edit rng: Rng) {
  @plan_next(edit growth, track, edit rng)
  if growth.trail(track).parent is some(parent) { @plan_next(edit growth, parent, edit rng) }
}

fn Forking.plan_next(self, edit growth: Growth, track: Size, edit rng: Rng) {
  if growth.trail(track).generation >= @branching.generations { return }

  gap = @mean_gap * (1.0 + within(edit rng, 0.8))
  leeway = min(@branching.angle, pi - @branching.angle)
  angle = @branching.angle + within(edit rng, 0.3 * @jitter * leeway)
  heading =
    growth.heading(track).rotate(plane.heading(if rng.chance(0.5) { angle } else { -angle }))
  distance = growth.distance_to(track, growth.paths.spans[track].to) + gap
  growth.plan_branch(track, distance, Branch { kind: :fork, heading, speed: fork_speed })
}
