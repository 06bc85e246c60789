# Notes

## Open questions
- The spec says "any polygon". That's taken to mean convex or not, wound either way, with or without holes. One that crosses or touches itself has no agreed inside, and is refused.
- The spec says that the user supplies "random numbers". They're taken as a `random.Rng`.
- The spec doesn't say which tip stops when two arrive together. The crack that started first goes on.
- The spec gives no sizes. Outlines are taken to have up to some thousands of holes, and their corners not to crowd into one spot. Beyond that they're slow (README.md, Speed), and would need a tree in place of the even grid.

## Rules that always hold
1. Cracks never pass through each other, or leave the outline.
2. Where two cracks meet, the tip that arrives later is the one that stops. No tip stops in the open.
3. Shards never overlap, and their areas add up to the outline's within rounding.
4. Every edge between two shards is listed by both.
5. A shard comes free at the moment when the last edge that it shares has cracked, and shards are listed in that order.
6. Cracks are listed in the order that they started, and `starts` never goes down along the list.
7. The same outline, style and random numbers give the same pattern.

## Other rules
- A crack never ends in the open, so every one reaches another crack or the outline.
- A tip that runs into a junction is `stopped_by` the oldest crack that lies across its path there, or by none if the junction is on the outline.
- A scatter's spacing is never less than a tenth of the outline's diagonal divided by `starts`. That only matters in a hair-thin outline.
- A `branching.rate` is refused if forks would be closer than about 2e-14 of the outline's largest coordinate. On a speck that's very far from the origin, even the default is.
- Forks grow at 0.9 of `speed`, and ring cracks at 0.5.
- A crack that only reaches a hole may have the same shard on both sides. It's in `cracks`, but it isn't an edge of that shard, and doesn't delay its `freed_at`.
- A split takes the longest stretch of its line that's in the piece. If the middle of that is nearer to an edge than a tenth of its length, the cut goes through the piece's center in a random direction instead, even with no `jitter`. After ten tries, any cut will do.
- Shards that touch at only a point aren't neighbors.
- An uncracked outline is one shard, which is free at time 0.
- Repeated corners are dropped, including a last one that repeats the first. The others come back exactly as they were given.
- An outline's largest coordinate has to be between 1e-140 and 1e140, so that areas fit in floats.
- An impact counts as on an edge or a corner if it's within rounding of it, which is about 1e-15 of the outline's largest coordinate. Only the rays that head inward grow, so at a sharp corner there may be none.
- A start that lands exactly on a crack is left out. So is a start or a branch that would run along an edge, or along the line of a crack that's still growing. Random starts all but never do.
- Directions are rounded to about a billionth of a radian. So in a regular pattern, cracks that would meet at one point may miss by that much, and leave a tiny edge or shard. Its length or area may round to 0, and then its `center` is only known to be within its bounds.
- If the material is too thin for floats to find a point in it, scattering or splitting fails with `too_thin`.
