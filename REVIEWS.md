# Reviews

## 2027-01-07, at 7675042
Two bugs were found. Both need an impact with no jitter on a slanted edge. Below, the speed is 100, the seed is 1, and the pane is the rectangle from (0, 0) to (400, 300). A "plain" impact has 4 rays, no rings, no jitter and no branching.

### What was tried
- The package was added to a fresh project, and README.md's two programs were run.
- About 94,000 generated mixes of one to five blows, mostly on grids and with many ties, on convex, concave and holed outlines that were scaled and moved. Each was grown with a smallest area, without one, and without its last blow. A checker written for this review found no panic, crossing, overlap or wrong tip stopped, no wrong area, center or time, and no crack changed by a smallest area or by a later blow.
- Cracks that run along an edge or another crack, in 15,000 more mixes and 3,000 splits with no jitter. Impacts at thousands of spots along slanted edges, and on their rays. Smallest areas that exactly match a known answer, and bad ones.
- About 25 large runs of up to 200,000 cracks. A smallest area stayed quick on 100,000 shards.

### Bugs, worst first
**1. An impact exactly on a level crack breaks only one side, if that crack came from a later blow on a slanted edge.**
- Input: the triangle (0, 0), (400, 0), (0, 300), with plain impacts at (390, 2) at time 0, at (132.4, 200.7) at 10, and at (50, 200.7) at 20. The second is on the slanted edge. Its left ray comes back with a y of exactly 200.7 at both ends, so the third is exactly on it.
- Right answer: the third blow grows two cracks, up to (50, 262.5) and down to (50, 2). The part above the ray breaks into 2,546.16 and 4,027.5. README.md says that an impact exactly on a crack sends out its rays, except those that would run along it. That's what happens without the first blow, which is nowhere near. NOTES.md lets such rays start a rounding error apart, but the returned crack shows no miss.
- What it did: the third blow grew four cracks. The upward one has no length, and two lie on top of the earlier ray. The part above stays one shard of 6,573.66, and there are two shards of area 0. A smallest area removes those two, but doesn't bring back the missing break.
- How often: of 700 spots along that edge, 279 gave a ray with exactly the impact's y at both ends, and 168 of those went wrong.

**2. A first impact on a diagonal edge sends rays along the outline.**
- Input: `grow` on the triangle (0, 0), (400, 0), (0, 400), with a plain impact of 8 rays at (100.1, 299.9).
- Right answer: 3 cracks, and 4 shards that are free at 1.001, 1.416, 2.999 and 2.999. The duration is 2.999. NOTES.md says that the impact counts as on the edge, and that only rays that head inward grow. README.md says that a ray along an edge is left out. The same impact gives this answer as a second blow, and those at (100, 300) and (100.2, 299.8) give 3 cracks too.
- What it did: 5 cracks, of which two run along the outline, to (0, 400) and (400, 0). There are 6 shards, two with an area of 0. The shard that should be free at 1.001 is free at 1.416, and the largest at 4.241, which is also the duration. A smallest area of 10 puts the shards right, but not the cracks or the duration.
- How often: at 1,088 of the 3,999 spots along that edge whose x is a multiple of 0.1.

### For the owner to decide
README.md or NOTES.md names each of these gaps, so they aren't counted as bugs. Each could hurt a user.
1. **May a later blow change the earlier pieces, when there's a smallest area?** On the pane, a plain impact of 8 rays at (150, 150), with a smallest area of 25,000, has pieces of 45,000, 37,500 and 37,500 at time 9. Add a default impact at (50, 250) at time 10, and at time 9 they're 37,500 and 82,500. So when the player shoots again, two pieces that had fallen apart are one again. It happened in 26 of 1,890 such pairs of blows.
2. **Does the accepted slowness with very many holes cover round ones?** Give the pane 80 by 60 holes, 5 apart, each with a radius of 2 and 32 corners. A default split, into just 60 pieces, takes 70 to 80 s, where a scatter into 5,800 shards takes 1.2 s. With 1,200 such holes it takes 11 s, which is README.md's figure for 10,000.
3. **Is 1e-11 enough room for "exactly the smallest"?** Split the pane into 4 with no jitter and a smallest area of 30,000, and there are 4 shards. Turn it to (0, 0), (320, 240), (140, 480), (-180, 240), and there are 2 of 60,000, since a quarter comes out as 29,999.9999993. Likewise, 6 even rays from the middle of a regular hexagon give 4 shards if the smallest is a sixth of it.
4. **Should a miss by one rounding break only one side?** On a pane of 0.4 by 0.3, a split into 2 with no jitter cuts at x = 0.20000000000000004. A later plain impact at (0.2, 0.25) leaves the right half whole, runs two rays beside the cut, and makes two shards with areas under 1e-17. At 400 by 300, the same blows break both halves.

### Also noticed
- `speed` can renumber the shards, though the comment on `grow` says that it doesn't change the pattern. A plain impact with 7 rings at (200, 150) lists them in another order at speed 1 than at 100.
- Very many forks on one crack take time that grows with their square, and README.md doesn't list that. A scatter with 1 start, no jitter, and one generation of forks at a rate of 30,000 takes 7 s, and at 100,000 it takes 76 s.

### What's called proved
Two slips were planted in a copy, and all 190 claims were still proved. One counted anything under twice the smallest area as a crumb, which joins shards that are big enough. The other ran every tip to its end before making the next start, so that a tip that arrives later can win. README.md now says that those parts are only tested.

## 2027-01-07, a second review, at 1ef5974
One more bug was found, a close relative of bug 2 above. The code hasn't changed since that review, so its bugs are still open. The speed, the seed, the pane and "plain" are as they are there, and the numbering carries on.

### What was tried
- 200,000 small outlines with up to three holes, scaled and moved to extremes, against an exact check of which are valid. None was wrongly accepted or refused.
- Feeding the package its own answers. About 160,000 returned shards were used as outlines and broken again. In 48,000 mixes of blows, impacts were aimed at the corners, edges and centers of earlier shards, often just as a crack started or stopped. The outlines included regular polygons, stars and turned shapes.
- On those mixes, a new checker found no panic, crossing, wrong tip stopped, or wrong area or crack time. Every split waited for the tips, cut the largest piece and stopped at the right count. With no smallest area, each pattern was exactly what a9de32d gives, from before that ticket's work.
- Striking one spot on a slanted edge twice, about 15,000 times. Whether a later blow changes earlier pieces, on 1,500 default patterns with a smallest area. Extreme units, speeds and times. The demo on 103 seeds. None of these went wrong.
- About 40 large runs, with clustered blows, unlimited generations, 10,000 rings, strips, spirals, stars and distant outlines. The slowest was 1,000 default impacts on one spot, at 22 s, which README.md warns of.

### Bugs
**3. An impact on a corner of a regular triangle or hexagon sends rays along its edges.**
- Input: the equilateral triangle (0, 0), (400, 0), (200, 346.41016151377545), with a plain impact of 6 rays exactly on the top corner.
- Right answer: no cracks, one shard that's free at 0, and a duration of 0. Two rays lie along the edges, which README.md says are left out, and the other four head outward. The same impact gives that answer at either of the other two corners. NOTES.md lets rounding leave a tiny shard where cracks would meet at a point, but doesn't let a crack run along an edge.
- What it did: two cracks run the whole length of the slanted edges, never more than 6e-8 from them. There are 3 shards, two of area 0.000012. All are free at 4, which is also the duration. With 7 rings, those rays send ring cracks across the triangle, and it breaks into 8 visible shards and 8 slivers, where the other two corners leave it whole. A smallest area of 10 removes the two slivers, but not the cracks or the duration.
- How often: it also happens at 4 of the 6 corners of a regular hexagon that has two of them on the x axis. Unlike bug 2, the impact is exactly on the outline, and it happens to a later blow too.

**Bug 2 doesn't need a slanted edge.** On the rectangle from (0, 0) to (0.4, 0.3), a plain impact at (0.2, 0.7 - 0.4) is one rounding below the top, so NOTES.md counts it as on that edge. It should give 1 crack and 2 shards, as one at (0.2, 0.1 + 0.2) does. It gave 3 cracks, two of them along the top, and 4 shards, two of area 6e-18.

### For the owner to decide
README.md, NOTES.md or a comment in the code names each of these, so they aren't counted as bugs.

5. **Should a growing crack cancel rays that it can never reach?** Make the pane a U, by cutting out the notch from (100, 100) to (300, 300). Strike plain impacts at (50, 200) and (350, 200) together. The second loses both of its level rays, though the first one's stop in the other arm. That gives 5 shards. Struck 0.5 later, it keeps them, and there are 7.
6. **Should shards that meet corner to corner be neighbors in a regular web?** A plain impact of 8 rays and 1 ring at (200, 150) should have 24 pairs of neighbors, and lists 32. The extra pairs share only an edge that rounding made. With 14 rays and 7 rings it's 78 of 260 pairs, each sharing under 5e-8. A caller who puts a joint between neighbors gets those too.
7. **Should every shard be usable as an outline?** Strike default impacts at (150, 120) at times 0 and 10, with a smallest area of 10. For 15 of seeds 1 to 100, such as 8 (shard 133), a shard touches itself, so `Outline` refuses it and it can't be broken again by itself. No shard was refused without a smallest area.
8. **Should an impact on an edge have rings on both sides?** A plain impact with 7 rings at (200, 0) breaks the left half of the pane into 8 shards, and leaves the right half whole. Ring cracks only leave a ray to its left, which README.md doesn't say.
