// The ring cracks that run around an impact, from ray to ray.

import math { pi, tau }
import random { Rng }

import ../geometry/allowances { mirror_gap }
import ../geometry/exact { Lattice, Point }
import ../geometry/plane
import ../growth { Branch, Growth }
import ../outline { Outline }
import ./settings { within }

// One impact's rings, in lattice steps.
pub data Rings { center: Point, reach: F64, count: Int, ray_count: Int, jitter: F64 }

// Rings are slow, so that the rays they run into have already passed.
const ring_speed = 0.5

// At full jitter, the share of ring cracks that are left out, how far one may stray as a share of
// the gap between rings, and how far it may tilt in radians.
const max_missing = 0.3
const max_stray = 0.4
const max_tilt = 0.2

// A ring crack, by how far along its parent it leaves, and how far it turns from the way out.
pub type Ring { distance: F64, outward: Point, turn: F64 }

fn Ring.branch(self) -> Branch {
  Branch { kind: :ring, heading: @outward.rotate(plane.heading(@turn)), speed: ring_speed }
}

// Every ray and fork sends its ring cracks to its left, so each wedge gets them from one side.
pub fn Rings.plan(self, edit growth: Growth, track: Size, edit rng: Rng) -> List<Ring> {
  (start, heading) = (growth.point_after(track, 0.0) - @center, growth.heading(track))
  var rings = List<Ring>()
  for ring in 1..=@count {
    share = (F64(ring) + within(edit rng, @jitter * max_stray)) / (F64(@count) + 1.0)
    radius = @reach * share * share.sqrt()
    if radius <= start.length() or rng.chance(@jitter * max_missing) { continue }

    // It leaves where the crack reaches this radius, and aims for the same radius on the next ray.
    half_chord =
      (start.dot(heading).powi(2) + (radius - start.length()) * (radius + start.length())).sqrt()
    distance = half_chord - start.dot(heading)
    outward = (start + heading * distance).normalize() else continue
    turn = pi / 2.0 + pi / F64(@ray_count) + within(edit rng, @jitter * max_tilt)
    planned = Ring { distance, outward, turn }
    growth.plan_branch(track, distance, planned.branch())
    rings.push(planned)
  }

  rings
}

// No ray lies beyond the outline, so the one that has it on its right sends its rings both ways.
pub fn Rings.plan_mirrors(
  self,
  edit growth: Growth,
  outline: Outline,
  ray: Size,
  rings: [Ring],
  rays: [Size],
) {
  // If a corner fits between two even rays, the other one's rings come along the same lines. A
  // mirror is then only missing where the outline is between them, and has to be in another lane.
  gap = tau / F64(@ray_count)
  beyond = Lattice.toward(growth.heading(ray).rotate(plane.heading(-gap)))
  is_in_line = rays.any(other => Lattice.toward(growth.heading(other)).is_nearly_along(beyond))
  for ring in rings {
    mirror = Ring { ..ring, turn: -ring.turn }.branch()
    from = growth.point_after(ray, ring.distance)
    if not is_in_line {
      growth.plan_branch(ray, ring.distance, mirror)
    } else if leaves(outline, from, mirror.heading, 2.0 * ring.distance * (gap / 2.0).sin()) {
      growth.plan_branch(ray, ring.distance + mirror_gap, mirror)
    }
  }
}

// Whether a line from a point comes out of the material within a distance.
fn leaves(outline: Outline, from: Point, heading: Point, distance: F64) -> Bool {
  plane.chords(outline.rims.map(rim => rim.side), from, heading)
    .any(chord => 0.0 < (chord.to - from).dot(heading) < distance)
}
