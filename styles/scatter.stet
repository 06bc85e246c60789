// Scattered starts, as in a crazed glaze.

import math { pi }
import random { Rng }

import ../geometry/exact { Lattice }
import ../geometry/plane
import ../growth { Growth }
import ../outline { Outline }
import ./forking { Branching, Forking }
import ./sampling
import ./settings { GrowError, check, within }

// Lengths here are in spacings. One is the side of a square that has one start's share of the area,
// or in a hair-thin outline, a tenth of its share of the length.
pub data Scatter {
  // How many points a crack runs both ways from. At least 0.
  starts: Int = 30,
  // How many spacings a tip could run while the starts appear. At 0 they all appear together, and
  // the cracks are alike. The more there are, the longer the first cracks get.
  stagger: F64 = 12.0,
  // Each crack runs along or across this angle, in radians from the x axis, as far as jitter
  // allows.
  grain: F64 = 0.0,
  // From 0, where cracks follow the grain exactly, to 1, where all directions are equally likely.
  jitter: F64 = 1.0,
  // Its rate is per spacing.
  branching: Branching = Branching { rate: 2.0, angle: pi / 2.0, generations: 3 },
}

// A scatter on one outline, in lattice steps.
pub type Crazing {
  scatter: Scatter,
  starts: Size,
  began: F64,
  period: F64,
  forks: Forking,
  // They're drawn as the first start is made.
  points: List<Lattice> = [],
  started: Size = 0,
}

pub fn Crazing.new(scatter: Scatter, outline: Outline, time: F64) -> Crazing fails GrowError {
  starts = Size.of(scatter.starts) else fail :bad_setting("starts")
  spacing = spacing_of(outline, F64(max(starts, 1)))
  period = scatter.stagger * spacing
  check("stagger", scatter.stagger >= 0.0 and (time + period).is_finite())
  check("grain", scatter.grain.is_finite())
  check("jitter", 0.0 <= scatter.jitter <= 1.0)
  forks = Forking(scatter.branching, spacing, scatter.jitter)
  Crazing { scatter, starts, began: time, period, forks }
}

pub fn Crazing.expected_cracks(self) -> F64 { 2.0 * F64(@starts) * @forks.multiplier() }

// When the next start is due, or none if they've all been made.
pub fn Crazing.next_due(self) -> F64? {
  if @started < @starts { @began + @period * (F64(@started) / F64(@starts)) } else { none }
}

// Makes the next start, if there is one. Growth has to have been run until it's due.
pub fn Crazing.start(edit self, edit growth: Growth, outline: Outline, blow: Size, edit rng: Rng)
    fails GrowError {
  time = @next_due() else return
  if @started == 0 { @points = sampling.points_in(outline, @starts, edit rng) }
  direction = @scatter.direction(edit rng)
  for track in growth.start(@points[@started], time, [direction, direction.reversed()], blow) {
    @on_start(edit growth, track, edit rng)
  }

  @started += 1
}

pub fn Crazing.on_start(self, edit growth: Growth, track: Size, edit rng: Rng) {
  @forks.on_start(edit growth, track, edit rng)
}

// By area alone, there would be no limit to the spacings along a hair, or to the forks on a crack
// that runs along it.
fn spacing_of(outline: Outline, starts: F64) -> F64 {
  max((outline.area / starts).sqrt(), outline.bounds.diagonal() / starts / 10.0)
}

fn Scatter.direction(self, edit rng: Rng) -> Lattice {
  axis = if rng.chance(0.5) { plane.heading(@grain) } else { plane.heading(@grain).perpendicular() }
  Lattice.toward(axis.rotate(plane.heading(within(edit rng, @jitter * pi / 4.0))))
}
