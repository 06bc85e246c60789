// Grows timed cracks across a polygon, stopping each where it meets an earlier one, and returns the
// shards with their neighbors and the order in which they came free.
//
//     pane = cracks.Outline(corners)
//     var rng = random.new(7)
//     pattern = cracks.grow(pane, :impact(cracks.Impact { at: vec2(120.0, 80.0) }), edit rng)

pub module

import random { Rng }

import ./geometry/exact
import ./growth { Scale }
import ./neighbors { neighbor_limit }
import ./outline as outlines
import ./pattern as patterns
import ./promises
import ./reading
import ./route
import ./schedule
import ./styles/forking
import ./styles/impact
import ./styles/scatter
import ./styles/settings
import ./styles/split

pub type Point = exact.Point

// `Outline(corners, holes)` checks a polygon once, for any number of patterns.
pub type Outline = outlines.Outline
pub type OutlineError = outlines.OutlineError

pub type Style = schedule.Style
pub type Scatter = scatter.Scatter
pub type Impact = impact.Impact
pub type Split = split.Split
pub type Branching = forking.Branching
pub type GrowError = settings.GrowError

pub type Blow = schedule.Blow
pub type BlowError = schedule.BlowError

pub const no_branching: forking.Branching = forking.no_branching

pub type Pattern = patterns.Pattern
pub type Crack = patterns.Crack
pub type CrackKind = route.CrackKind
pub type Shard = patterns.Shard
pub type Edge = patterns.Edge
pub type Seam = patterns.Seam
pub type Piece = patterns.Piece

// Grows cracks until every one has stopped. `speed` is how far a tip goes in one unit of time. It
// scales the times, and moves no crack or shard. But the times then round differently, so shards
// that come free together may be numbered in another order.
//
// A shard that would be under `smallest_area` stays attached to a neighbor, and they're returned as
// one. The cracks are just what they'd be without it.
pub fn grow(
  outline: Outline,
  style: Style,
  edit rng: Rng,
  speed: F64 = 1.0,
  smallest_area: F64 = 0.0,
) -> Pattern fails GrowError uses nothing {
  claim if succeeds {
    promises.start_in_order(result.cracks) and reading.areas_add_up(result, outline)
  }

  claim if succeeds {
    promises.are_mutual(result.shards) and promises.are_in_order(result.shards)
  }

  claim if succeeds {
    every shard in result.shards { promises.is_closed(shard) }
  }

  claim if succeeds {
    promises.list_their_neighbors(result.shards, 1e-8 * (outline.bounds.diagonal() * outline.step))
  }

  claim if succeeds { promises.are_big_enough(result.shards, smallest_area) }

  grow_blows(outline, [Blow { style }], edit rng, speed, smallest_area) catch BlowError(refusal) {
    fail refusal.problem
  }
}

// Grows one pattern from several blows, which have to be in order of time. Their cracks all race
// on one clock, so `speed` decides how far the earlier ones have got when the next blow begins.
// Adding a blow to the end changes nothing that happened before its time.
//
// It fails with a GrowError for a bad `speed` or `smallest_area`, and with a BlowError for anything
// else.
pub fn grow_blows(
  outline: Outline,
  blows: [Blow],
  edit rng: Rng,
  speed: F64 = 1.0,
  smallest_area: F64 = 0.0,
) -> Pattern fails GrowError | BlowError uses nothing {
  claim if succeeds {
    promises.start_in_order(result.cracks) and reading.areas_add_up(result, outline)
  }

  claim if succeeds {
    promises.are_mutual(result.shards) and promises.are_in_order(result.shards)
  }

  claim if succeeds {
    every shard in result.shards { promises.is_closed(shard) }
  }

  claim if succeeds {
    promises.list_their_neighbors(result.shards, 1e-8 * (outline.bounds.diagonal() * outline.step))
  }

  claim if succeeds { promises.are_big_enough(result.shards, smallest_area) }

  // The times have to fit in floats, without overflowing or vanishing.
  scale = Scale { length: outline.step, time: outline.step / speed }
  settings.check("speed", scale.time >= F64.smallest_normal() and scale.time.is_finite())
  settings.check("smallest_area", smallest_area >= 0.0 and smallest_area.is_finite())
  growth = schedule.grow(blows, outline, speed, edit rng)
  pattern = reading.read(growth, scale, neighbor_limit(outline), smallest_area)
  settings.check("speed", pattern.duration.is_finite())
  if not reading.areas_add_up(pattern, outline) { panic("the shards' areas add up") }
  pattern
}
