# Notes

## Rules that always hold
These hold in any style or mix of blows, whichever blow a crack is from.

1. Cracks never pass through each other, or leave the outline.
2. Where two cracks meet, the tip that arrives later is the one that stops. If they arrive together, the crack that started first goes on. No tip stops in the open, so every crack reaches another one or the outline.
3. No crack runs along an edge or another crack. A start, a ray or a branch that would is left out, and so is one that would run along the line of a crack that's still growing. A ray counts as along an edge or a crack that its impact is on if it's within a millionth of a radian of it.
4. Cracks are listed in the order that they started, and `starts` never goes down along the list.
5. Shards never overlap, and their areas add up to the outline's within rounding.
6. Every edge between two shards is listed by both.
7. Two shards are neighbors just when what they share is over 1e-8 of the outline's diagonal, and then each lists the other.
8. A shard comes free at the moment when the last edge that it shares has cracked, and shards are listed in that order. Unless it's the only shard, it's a piece by itself from that moment, and never before.
9. At any time, each shard is in exactly one piece, and pieces only ever divide.
10. No shard is under the smallest area, within rounding, unless it's the only one. Two shards that are each big enough by themselves never end up as one.
11. A smallest area changes neither the cracks nor the duration.
12. The same outline, style or blows, settings and random numbers give the same pattern.
13. A blow never changes the past. With the same random numbers, adding one to the end of the list leaves the same cracks, at the same indexes, just as far along at any time before its own, and the same pieces. With a smallest area, rounding is the only exception for the pieces: two crumbs of the same area, or an area within rounding of the smallest.

## Other rules
These are the rules that neither SPEC.md nor README.md gives.

### Outlines and refusals
- Repeated corners are dropped, including a last one that repeats the first. The others come back exactly as they were given.
- A `branching.rate` is refused if forks would be closer than about 2e-14 of the outline's largest coordinate. On a speck that's very far from the origin, even the default is.
- A blow's time is refused if it's over about 1e290 times as long as a tip takes to cross the outline, since that doesn't fit in floats.
- The blows' times and settings are all checked before anything grows, and the first blow that's wrong is the one that's named. A bad `speed` or `smallest_area` is refused before any blow is.

### Growth
- Forks grow at 0.9 of `speed`, and ring cracks at 0.5.
- A tip that runs into a junction is `stopped_by` the oldest crack that lies across its path there, or by none if the junction is on the outline.
- Blows draw on the one `Rng` as they grow. So from its time on, a blow can also change where earlier ones fork, even in pieces that it doesn't touch.

### Scatters and splits
- A scatter's spacing is never less than a tenth of the outline's diagonal divided by `starts`. That only matters in a hair-thin outline.
- A scatter's start that lands exactly on a crack is left out.
- A split takes the longest stretch of its line that's in the piece. If the middle of that is nearer to an edge than a tenth of its length, the cut goes through the piece's center in a random direction instead, even with no `jitter`. After ten tries, any cut will do.
- Of two splits that are waiting, the earlier in the list makes all of its cuts first.

### Impacts
- An impact is rounded on the way in, by up to about 3e-18 of the outline's largest coordinate, so one that misses a crack by less than that hits it.
- An impact that's on a crack only as that's returned counts as on every crack and edge within about 1e-14 of the outline's largest coordinate. Its rays start where they've crossed those, which may be a rounding error apart, or more for one that's at a shallow angle to them.
- After the first blow, rays from a slanted edge may start a rounding error apart too. One that's left out there for running along a crack may still give a shard a corner where it would have started.
- If all but one of an impact's rays are left out, away from any crack or edge, that one starts in the open. No later crack starts along its line, since nothing there would keep the two from overlapping.
- A tip that gets to an impact's spot just as it strikes goes on. One that gets there later stops.
- On the outline, the ray that sends ring cracks both ways is the nearest of those that grew. Each pair leaves it at one point, tilts alike, and is left out together. If a corner fits between two evenly spaced rays, a ring that passes behind it has no mirror, since the other ray's closes that wedge.
- That ray's forks still send ring cracks only to their left, so a fork can shield the outline on the right. With the default settings, about 15% fewer cracks reach it there than on the left, and none at all for 1 seed in 200.

### Shards
- An uncracked outline is one shard, which is free at time 0.
- A crack that only reaches a hole may have the same shard on both sides. It's in `cracks`, but it isn't an edge of that shard, and doesn't delay its `freed_at`.
- A shard keeps a corner wherever a crack meets its edge, even a crack that has that shard on both sides.
- Where a shard touches itself at a point, its outline or its hole passes through that point twice.
- An edge that's too short to make two shards neighbors still counts toward `freed_at`.
