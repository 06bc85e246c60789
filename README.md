# cracks
This Stet package breaks a polygon the way that glass shatters, glaze crazes or mud dries. It grows timed cracks across the polygon, and stops each where it meets an earlier one. You get back the cracks, ready to animate, and the shards, with their neighbors and the moment that each came free.

## Breaking a window
In your own Stet project, add the package with `stet add PATH/TO/cracks art/cracks`. Then save this program as window.stet:

```stet
import random
import vectors { vec2 }

import art/cracks { Impact, Outline }

fn main() {
  pane = Outline([vec2(0.0, 0.0), vec2(400.0, 0.0), vec2(400.0, 300.0), vec2(0.0, 300.0)])
  var rng = random.new(7)
  pattern = cracks.grow(pane, :impact(Impact { at: vec2(150.0, 120.0) }), edit rng, speed: 200.0)
  Console.print("{pattern.cracks.size} cracks make {pattern.shards.size} shards")

  // To draw one frame of an animation, draw each crack from its `from` to its tip.
  for index, crack in pattern.cracks.first_items(2) {
    tip = crack.tip_at(0.5) else continue
    Console.print("at 0.5 s, crack {index} has reached ({tip.x.to_fixed(0)}, {tip.y.to_fixed(0)})")
  }

  // The shards are in the order that they came free.
  for index, shard in pattern.shards.first_items(2) {
    Console.print("shard {index} is free at {shard.freed_at.to_fixed(2)} s, beside {shard.neighbors}")
  }
}
```

`stet run window.stet` prints:

```
144 cracks make 144 shards
at 0.5 s, crack 0 has reached (249, 136)
at 0.5 s, crack 1 has reached (222, 189)
shard 0 is free at 0.09 s, beside [8, 10, 13]
shard 1 is free at 0.11 s, beside [3, 20, 24, 49]
```

To see the styles, run the demo from this package's folder. It draws mud, glaze, glass, and glass that's shot twice, as an animated SVG:

    stet build demo/main.stet -o tmp/demo && tmp/demo > tmp/cracks.svg

## What a pattern is
A pattern has cracks, which are straight lines that grow over time, and shards, which are what's left when they've all stopped. They refer to each other by their indexes in the pattern.

| Type | Fields |
|-|-|
| `Pattern` | `cracks` in the order they started, `shards` in the order they came free, `seams`, `duration` and `pieces_at(time)` |
| `Crack` | `from`, `to`, the times `starts` and `stops`, `tip_at(time)`, `blow` (0 for a single style), `kind` (primary, fork or ring), `parent`, `generation`, and `stopped_by` (none at the outline) |
| `Shard` | `outline` and `holes` as edges, `corners()`, `neighbors`, `area`, `center` and `freed_at` |
| `Edge` | `from`, `to`, the `crack` that made it, and the `neighbor` across it (both none on the outline) |
| `Seam` | An edge that two shards share: their indexes `lower` and `higher`, and `cracked_at`, when it finished cracking |
| `Piece` | `shards` from the lowest up, `area` and `center` |

A tip takes its distance divided by `speed`, which is 1 unless you give it. Forks and ring cracks are slower. A shard's outline runs counterclockwise with y up, and its holes run clockwise. Its `neighbors` are the shards that it shares an edge with, and not just a corner.

A piece is a group of shards that still hold together at some time. Two shards are in the same piece if a chain of seams that haven't finished cracking joins them. `pieces_at` lists the pieces by their lowest shards. A shard is a piece by itself from its `freed_at` on.

The same arguments and the same random numbers give the same pattern.

## Outlines
`Outline(corners, holes)` takes a polygon that's convex or not and wound either way, and any number of holes. It fails with an `OutlineError` if the polygon or a hole crosses or touches itself or another, or if a hole isn't in the material.

## Styles
| Style | Looks like | Settings, with their defaults |
|-|-|-|
| `:scatter(Scatter {})` | Crazed glaze. Cracks run both ways from random points. | `starts` 30, `stagger` 12 (0 starts them all at once), `grain` 0 (an angle), `jitter` 1, `branching` |
| `:impact(Impact { at })` | A broken window. Rays leave one point, and rings join them. | `rays` 14, `rings` 7, `jitter` 0.7, `branching` |
| `:split(Split {})` | Dried mud. The largest piece is split, again and again. | `pieces` 60, `jitter` 0.6 |

`jitter` runs from 0 to 1, and says how far cracks stray from even angles and spacings. Even at 0, forks and a scatter's starts are placed at random. `branching` is a `Branching { rate, angle, generations }`, or `cracks.no_branching` for no forks. Angles are in radians, and no setting depends on the outline's size. The files in styles/ give each setting's meaning and range, and `grow` fails with a `GrowError` that names one that's outside it.

An impact may be on an edge or a corner, a hole's included, and then only the rays that head inward grow. Ring cracks leave each ray and fork to its left. The ray that has the outline on its right sends their mirror images that way too, so both wedges beside the outline get rings.

## Several blows
`grow_blows` grows one pattern from a list of blows. A `Blow` is any style, and the `time` when it begins.

```stet
import random
import vectors { vec2 }

import art/cracks { Blow, Impact, Outline }

fn main() {
  pane = Outline([vec2(0.0, 0.0), vec2(400.0, 0.0), vec2(400.0, 300.0), vec2(0.0, 300.0)])
  shots = [
    Blow { style: :impact(Impact { at: vec2(100.0, 100.0) }), time: 0.0 },
    Blow { style: :impact(Impact { at: vec2(300.0, 200.0) }), time: 10.0 },
  ]

  var rng = random.new(7)
  pattern = cracks.grow_blows(pane, shots, edit rng, speed: 100.0)

  // What the first shot has left, before the second breaks some of it again.
  for piece in pattern.pieces_at(9.0) {
    Console.print("shards {piece.shards} are one piece, of area {piece.area.to_fixed(0)}")
  }
}
```

All cracks race on one clock, which isn't shifted to the first blow. So `speed` decides how far earlier cracks have got. The tip that arrives later stops, whichever blow it's from, and starts that are due together go in list order.

A blow never changes the past. When the player shoots again, add a blow to the end and grow the list again from the same seed. Up to its time, the same cracks, at the same indexes, have got just as far, and the pieces are the same. The shards are numbered afresh.

- A scatter makes its first start at its time. Its spacing, and an impact's reach, are measured on the whole outline.
- An impact sends out its rays even if it's exactly on a crack, in a growing crack's path, or on the spot of an earlier impact. Those that would run along a crack are left out.
- A split makes each cut at the first moment, from its time on, when no tip is moving. It cuts the largest piece, whichever blows made it, and ends once the whole outline is in at least `pieces`. So it may add nothing.

An empty list leaves one uncracked shard. A time is refused if it's negative, not finite, or earlier than the one before it. For that, or anything else that a blow causes, `grow_blows` fails with a `BlowError`, which has the `blow`'s index and the `problem` as a `GrowError`. For a bad `speed` or `smallest_area` it fails with a plain `GrowError`.

## A smallest area
Patterns have crumbs that are too small to see, or to hand to a physics engine. To get none, give `grow` or `grow_blows` a `smallest_area`, in the outline's units:

```stet
pattern = cracks.grow(pane, :impact(Impact { at: vec2(150.0, 120.0) }), edit rng, smallest_area: 10.0)
```

A shard that would be smaller stays attached to a neighbor, and they're returned as one ordinary shard. Two that are each big enough never end up as one. If the whole outline is smaller, it's the only shard. The default is 0, which changes nothing. One that's negative or not finite fails with `:bad_setting("smallest_area")`.

- A crumb stays with the neighbor that it would have parted from last, which is the one across the last of its edges to crack, however tiny that edge is. So it never holds together two pieces that have come apart and are each big enough.
- The smallest crumb goes first. If it and its neighbor are still too small, they count as one crumb from then on, so several may be big enough together.
- The cracks and the duration don't change, so every crack can still be drawn. A stretch with the same shard on both sides isn't an edge or a seam, and doesn't delay `freed_at`. A split counts crumbs among its `pieces`, so it may return fewer shards.
- A joined shard can have any shape. It may be concave, have a narrow neck, or have other shards in a hole. It may also touch itself at a point, and then `Outline` won't take it.

## Limits
Most programs won't meet these. They matter if you aim at edges or cracks, make exactly regular patterns, store seeds, or use very large inputs.

### Impacts on edges and cracks
- An impact counts as on an edge or a corner if it's within about 1e-15 of the outline's largest coordinate. At a sharp corner, it may have no ray that heads inward.
- Being on a crack goes by the crack as it's returned, so its `from` and `to` are on it, and on whatever it meets there.
- An impact that misses a crack, however narrowly, breaks only its own side. A point that you work out on a slanted crack will nearly always miss it, and so will the place where one that's still growing is going to end.
- A ray is left out if it's within a millionth of a radian of an edge or a crack that the impact is on, or would run along the line of a crack that's still growing.

### Rounding and ties
- An outline's largest coordinate has to be between 1e-140 and 1e140, so that areas fit in floats. If the material is too thin for floats to find a point in it, scattering or splitting fails with `:too_thin`.
- Directions are rounded to about a billionth of a radian. So in a regular pattern, cracks that would meet at one point may miss by that much, and leave a tiny edge or shard. Its length or area may round to 0, and then its `center` is only known to be within its bounds.
- Two shards are neighbors when the edges that they share add up to more than 1e-8 of the outline's diagonal, which is that of the upright box around it. If they share less, both still list each such edge, with the other as its `neighbor`, and it's still a seam.
- The later a blow is, the coarser its races: tips that arrive within about 2e-16 of the time are in a dead heat.
- Changing `speed` rounds the times differently, so it can renumber shards that come free together.
- An area that's exactly the smallest is big enough, and so is one that's short by up to 1e-11 of it.
- If two of a crumb's edges finish together, the last is the one on the crack that's listed later, or the one that's further along the same crack.
- With a smallest area, rounding can let a later blow change the pieces before its time, in two cases. Two crumbs may have the same area, as in a regular pattern, and either may then go first. Or an area may be within rounding of the smallest, and count as big enough one time but not the other.

### Stored seeds
A seed may give another pattern in another version of this package. Impacts on edges, corners and cracks have changed before.

### Speed
A pattern takes about 25 microseconds and 2 to 3 KB for each shard, up to the million that were tried. Blows cost about the same: 50,000 impacts make 650,000 shards in 12 s, and `pieces_at` then takes 0.1 s. A smallest area adds little, however large it is. These inputs are slow, and most take time that grows with their square:
- Rays from one spot, from one blow or many: 3,000 take 3 s.
- Forks on one crack: a scatter with one start takes 7 s at a `rate` of 30,000, and 76 s at 100,000.
- Holes: 40,000 take 2 s to check, and 35 s to scatter into 260,000 shards. Splitting an outline with 10,000 takes 11 s.
- Splitting among many round holes: 60 pieces take up to 11 s among 1,200 holes of 32 corners each, and over 70 s among 4,800.
- Holes times corners: 5,000 holes inside 25,000 corners take 4 s to check.
- Impacts times corners: 500 on an outline with 50,000 take 8 s.
- Edges that crowd together: a comb of 5,000 long teeth takes 8 s, and so does a pinhole with 50,000 corners.

## What's proved, and what's tested
Where cracks meet is worked out in whole numbers and fractions, so near misses and dead heats can't tangle the pattern. The outline, the starts and the directions are rounded once, on the way in. After that, only the times and the returned coordinates are.

### Proved of growth
Tips move one at a time, in steps. These hold of the exact cracks after every step, in any style or mix of blows.
- Cracks never pass through each other. Where two meet at an angle, one of them starts or stops there. Where a crack meets the outline at an angle, it starts or stops there.
- A tip stops at the first crack or edge that's already across its path, and nowhere else. It ends on the one that stopped it.
- Tips that have started move in time order, going by rounded times. In a dead heat, the one that started first goes.
- The crossing of two lines, and the order of two crossings along a line, are exact and can't overflow.

So the tip that arrives later is the one that stops, provided that each crack is started on time, and that its times follow from its distances and speed. Those two things are only tested. So are turning the exact cracks into the floats in a `Pattern`, and that no crack runs along another or along the outline.

### Proved of every pattern that's returned
- Cracks are in order of `starts`, and shards are in order of `freed_at`.
- A shard's outline and holes are closed: each edge begins exactly where the one before it ends.
- Every edge between two shards is listed by both. They run it in opposite directions, name the same crack, and name each other as the neighbor.
- Two shards are neighbors just when their shared edges add up to more than 1e-8 of the diagonal, and then each lists the other, once, from the lowest up. Measuring the diagonal is only tested.
- No shard's `area` is under the smallest, by more than 1e-11 of it, unless it's the only shard. That the `area` matches the shard's edges is only tested.
- `tip_at` is none just when the crack hasn't started, and is exactly `to` once it has stopped.
- `grow` and `grow_blows` read no clock, file or other outside thing, so only their arguments decide the pattern.

Nothing proves that they return, that they accept good settings, or that they make the cracks that a style asks for. These proofs cover whatever pattern they do return.

### Proved of crumbs
- Two shards that were each judged big enough are never chosen to stay together. Measuring them, not mistaking a big one for a crumb, and joining the chosen ones into one shard are only tested.

### Proved of pieces
These hold of whatever `pieces_at` returns, and go by the pattern's `seams`. That those match the shards' edges, with the right times, is only tested.
- At any time, each shard is in exactly one piece. Pieces are in order of their lowest shards, and list theirs from the lowest up.
- Two shards are in one piece just when a chain of seams that haven't cracked joins them.
- Pieces only ever divide. Shards that are in one piece were in one at every earlier time.

### Checked on every call
Growing panics if one of these fails, which would be a bug in this package. The proofs about edges rely on the last three.
- The shards' areas add up to the outline's. It allows about 1e-10 of a square's area with the default settings, and more for long cracks or many of them. It says little of an outline that's a billionth as thick as its largest coordinate, whether that's a hair or a distant speck.
- A crumb shares an edge with another shard, unless it's the whole outline.
- An edge along a crack has a different shard on each side, and one on the outline has no neighbor.
- No side of an edge goes to two shards.
- The cracks that have one shard on both sides can be cut out of its outline in pairs, without tangling.

### Only tested
A separate checker (rules.tests) tries these on generated outlines, settings and mixes of blows, including grids where everything coincides:
- Shards never overlap, or leave a gap. It measures that over the whole outline.
- The returned coordinates and times keep the rules of growth, within rounding.
- Cracks start inside the outline, and a branch starts at its parent's tip.
- Each `area`, `center` and `freed_at`, and the `duration`, is right. Of shards that come free together, the smaller is first.
- Each seam, and each piece's `area` and `center`, is right. A shard with neighbors is a piece by itself from the moment it came free, and never before.
- With a smallest area, all of those still hold, the cracks and the duration are unchanged, and no returned shard has two in it that were big enough.

Other tests cover the rest:
- That a blow never changes the past, on generated mixes of blows (blows.tests), nor with a smallest area the pieces before its time, on generated pairs of blows with jitter (smallest.tests).
- Which neighbor a crumb stays with, against a slow version of the rule (smallest.tests), and that it doesn't join pieces that have come apart.
- That some recorded patterns don't change by a digit (cracks.tests). They're the default styles on a rectangle, and impacts on a slanted edge and on a crack's end.
- When each blow starts, which rays an impact on a crack sends out, and when and what a split cuts.
- That no ray runs along an edge or a crack that its impact is on, and that the others all grow, on generated spots on outlines and on returned cracks (edges.tests). So is that both wedges beside the outline get rings.
- That a scatter starts nothing on a crack, and that no crack runs along another or along the outline.
- The speeds of forks and rings, and what each setting does to a pattern (looks.tests).
- That splitting leaves no shard too small to see, on concave and holed outlines that aren't hair-thin.
- That with the default branching, a scatter's shards are in proportion to its starts, however thin the outline.
- Which outlines, settings, impacts and times are refused.

## Working on the package
Check a change with `stet prove --thorough` and then `stet test --thorough --scripts`. NOTES.md has the rules that it has to keep.

| Job | Files |
|-|-|
| What callers see | cracks.stet, pattern.stet, pieces.stet and outline.stet |
| Choosing when and where cracks start | schedule.stet and styles/ |
| Placing an impact, finding what it's on, and starting its rays | target.stet, contact.stet and rays.stet |
| Moving the tips, and joining up the cracks | growth.stet, paths.stet and mesh.stet |
| Turning that into a pattern | reading.stet, faces.stet, regions.stet, crumbs.stet, shards.stet and neighbors.stet |
| The allowances for rounding | geometry/allowances.stet |
| The terms of the claims, and the tests' checker and helpers | promises.stet, rules.tests and growing.tests |
