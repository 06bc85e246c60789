# Notes

## Open questions
- The spec says "any polygon". That's taken to mean convex or not, wound either way, with or without holes. One that crosses or touches itself has no agreed inside, and is refused.
- The spec says that the user supplies "random numbers". They're taken as a `random.Rng`.
- The spec doesn't say which tip stops when two arrive together. The crack that started first goes on.

## Rules that always hold
1. Cracks never pass through each other, or leave the outline.
2. Where two cracks meet, the tip that arrives later is the one that stops. No tip stops in the open.
3. Shards never overlap, and their areas add up to the outline's within rounding.
4. Every edge between two shards is listed by both.
5. A shard comes free at the moment when the last edge that it shares has cracked, and shards are listed in that order.
6. The same outline, style and random numbers give the same pattern.
