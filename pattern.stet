// What a caller gets back, in the caller's units of length and time.

part pieces

import graph { UnionFind }

import ./geometry/exact { Point }
import ./promises { rises }
import ./route { CrackKind }

// A straight crack. Its tip leaves `from` at the time `starts`, and stops at `to` at the time
// `stops`.
pub data Crack {
  from: Point,
  to: Point,
  starts: F64,
  stops: F64,
  // The index of the blow that it's from, which is 0 if a single style was grown.
  blow: Size,
  kind: CrackKind,
  // The index of the crack that it branched from, or none if it's primary.
  parent: Size?,
  // How many branchings lie between it and a primary crack.
  generation: Size,
  // The index of the crack that it ran into, or none if it reached the outline.
  stopped_by: Size?,
}

// Where the tip is at a time, or none if the crack hasn't started. Draw a line from `from` to
// there.
pub fn Crack.tip_at(self, time: F64) -> Point? {
  claim (result is none) == (time < @starts)
  claim if @starts <= time and @stops <= time { identical(result, some(@to)) }

  if time < @starts { return none }
  if time >= @stops { @to } else { @from.mix(@to, (time - @starts) / (@stops - @starts)) }
}

// One side of a shard, from one junction or corner to the next. With y up, the shard is on its
// left.
pub data Edge {
  from: Point,
  to: Point,
  // The indexes of the crack that made it and of the shard on its other side. Both are none if it's
  // part of the outline. If it's tiny, that shard may not be among the `neighbors`.
  crack: Size?,
  neighbor: Size?,
}

pub data Shard {
  // Each edge begins where the one before it ends.
  outline: List<Edge>,
  holes: List<List<Edge>>,
  // The indexes of the shards whose edges with it add up to more than 1e-8 of the outline's
  // diagonal, each once, from the lowest up.
  neighbors: List<Size>,
  area: F64,
  // Its center of mass.
  center: Point,
  // When the last edge that it shares with another shard finished cracking.
  freed_at: F64,
}

// The shard's outline as a polygon.
pub fn Shard.corners(self) -> List<Point> { @outline.map(edge => edge.from) }

// An edge that two shards share.
pub data Seam {
  // The shards' indexes.
  lower: Size,
  higher: Size,
  // When it finished cracking.
  cracked_at: F64,
}

// Shards that still hold together at some time, as `Pattern.pieces_at` lists them.
pub data Piece {
  // Its shards' indexes, from the lowest up.
  shards: List<Size>,
  area: F64,
  // Its center of mass.
  center: Point,
}

pub data Pattern {
  // In the order that they started.
  cracks: List<Crack>,
  // In the order that they came free. Of those that came free together, the smaller is first.
  shards: List<Shard>,
  // Each edge between two shards, once.
  seams: List<Seam>,
  // When the last crack stopped, or 0 if there are none.
  duration: F64,
}
