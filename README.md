# cracks
A Stet package that grows timed cracks across a polygon, and stops each where it meets an earlier one. It returns the cracks, ready to animate, and the shards, with their neighbors and the moment that each came free.

Add it to your project with `stet add PATH/TO/cracks art/cracks`.

```stet
import random
import vectors { vec2 }

import art/cracks { Impact, Outline }

fn main() {
  pane = Outline([vec2(0.0, 0.0), vec2(400.0, 0.0), vec2(400.0, 300.0), vec2(0.0, 300.0)])
  var rng = random.new(7)
  pattern = cracks.grow(pane, :impact(Impact { at: vec2(150.0, 120.0) }), edit rng, speed: 200.0)

  // One frame of an animation, half a second in.
  for crack in pattern.cracks {
    tip = crack.tip_at(0.5) else continue
    Console.print("line {crack.from.x} {crack.from.y} to {tip.x} {tip.y}")
  }

  // The shards are in the order that they came free.
  for index, shard in pattern.shards {
    Console.print("shard {index} is free at {shard.freed_at.to_fixed(2)} s, beside {shard.neighbors}")
  }
}
```

The demo draws mud, glaze and glass as an animated SVG:

    stet build demo/main.stet -o tmp/demo && tmp/demo > tmp/cracks.svg

## Outlines
`Outline(corners, holes)` takes a polygon that's convex or not and wound either way, and any number of holes. It fails with an `OutlineError` if a ring crosses or touches itself or another, or a hole isn't in the material.

## Styles
| Style | Looks like | Settings, with their defaults |
|-|-|-|
| `:scatter(Scatter {})` | Crazed glaze. Cracks run both ways from random points. | `starts` 30, `stagger` 12 (0 starts them all at once), `grain` 0 (an angle), `jitter` 1, `branching` |
| `:impact(Impact { at })` | A broken window. Rays leave one point, and rings join them. | `rays` 14, `rings` 7, `jitter` 0.7, `branching` |
| `:split(Split {})` | Dried mud. The largest piece is split, again and again. | `pieces` 60, `jitter` 0.6 |

`jitter` runs from 0, for a regular pattern, to 1. `branching` is a `Branching { rate, angle, generations }`, or `cracks.no_branching`. Angles are in radians, and no setting depends on the outline's size. The files in styles/ give each setting's meaning and range, and `grow` fails with a `GrowError` that names one that's outside it.

## What you get
| Type | Fields |
|-|-|
| `Pattern` | `cracks` in the order they started, `shards` in the order they came free, and `duration` |
| `Crack` | `from`, `to`, the times `starts` and `stops`, `tip_at(time)`, `kind` (primary, fork or ring), `parent`, `generation`, and `stopped_by` (none at the outline) |
| `Shard` | `outline` and `holes` as edges, `corners()`, `neighbors`, `area`, `center` and `freed_at` |
| `Edge` | `from`, `to`, the `crack` that made it, and the `neighbor` across it (both none on the outline) |

Cracks and shards refer to each other by their indexes in the pattern. A time is a distance divided by `speed`, which is 1 unless you give it. A shard's outline runs counterclockwise with y up, and its holes run clockwise.

## What's proved, and what's tested
Where cracks meet is worked out in whole numbers and fractions, so near misses and dead heats can't tangle the pattern. Only the times and the returned coordinates are rounded.

Proved, for every pattern that's returned:
- If a shard's edge names a neighbor, that neighbor lists the same edge, run the other way, and names the shard. (This relies on a check, made on every call, that no side of an edge went to two shards.)
- The shards are in order of `freed_at`.
- The crossing of two lines, and the order of two crossings along a line, are exact and can't overflow.
- `tip_at` is none just when the crack hasn't started, and is exactly `to` once it has stopped.

Only tested, by a separate checker on generated outlines and settings, including grids where everything coincides:
- Cracks never pass through each other or leave the outline, and the tip that arrives later is the one that stops.
- Shards don't overlap, and their areas add up to the outline's.
- Every edge along a crack does name a neighbor, `neighbors` agrees with the edges, and `freed_at` is the right moment.

## Speed
A pattern takes about 25 microseconds and 2 KB for each shard, up to the million that were tried. Three things take time that grows with their square: rays (3,000 take 3 s), holes when splitting (10,000 take 20 s), and long, close edges (a comb of 5,000 teeth takes 8 s).
