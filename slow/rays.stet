// Time grows with the square of the rays, so this many are kept out of the gate. Run it with
// `stet run slow/rays.stet`.

import vectors { vec2 }

import cracks { Impact }

import ../test/large { Plate }

fn main() {
  at = vec2(0.0, 0.0)
  pane = Plate { corners: large.square(at, 100.0) }
  large.run("3,000 rays", pane, :impact(Impact { at, rays: 3_000 }))
}
