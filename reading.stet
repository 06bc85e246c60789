// Turns a finished growth into the pattern that a caller gets.

import ./geometry/allowances { edge_drift, float_error }
import ./growth { Growth, Scale }
import ./neighbors { neighbors_of }
import ./outline { Outline }
import ./pattern { Crack, Pattern }
import ./promises {
  are_big_enough, are_in_order, are_mutual, is_closed, list_their_neighbors, start_in_order,
}
import ./regions { in_order_freed, seams_of }
import ./shards { follows, link }

// Reads the pattern from a growth that has run to its end. Two shards are neighbors if the length
// that they share is over `neighbor_limit`.
pub fn read(growth: Growth, scale: Scale, neighbor_limit: F64, smallest_area: F64) -> Pattern {
  claim if scale.time > 0.0 { start_in_order(result.cracks) }
  claim are_mutual(result.shards) and are_in_order(result.shards)
  claim every shard in result.shards { is_closed(shard) }
  claim every shard in result.shards { follows(shard, growth.mesh, scale.length) }
  claim list_their_neighbors(result.shards, neighbor_limit)
  claim are_big_enough(result.shards, smallest_area)

  cracks = List.filled_by(
    growth.paths.spans.size - growth.paths.rim_count,
    index => crack_on(growth, growth.paths.rim_count + index, scale),
  )

  prove every i in 1..cracks.size {
    if scale.time > 0.0 { not cracks[i].starts < cracks[i - 1].starts }
  } by {
    scaling_keeps_order(growth.trails[i - 1].began, growth.trails[i].began, scale.time)
  }

  var duration = 0.0
  for crack in cracks { duration = max(duration, crack.stops) }
  regions = in_order_freed(growth, scale, smallest_area)
  var shards = link(growth.mesh, regions, scale.length)
  for index, neighbors in take neighbors_of(shards, neighbor_limit) {
    shards[index].neighbors = neighbors
  }

  Pattern { cracks, shards, seams: seams_of(growth, regions, scale), duration }
}

proof fn scaling_keeps_order(a: F64, b: F64, scale: F64) {
  claim if a <= b and scale > 0.0 { not b * scale < a * scale }
}

fn crack_on(growth: Growth, track: Size, scale: Scale) -> Crack {
  claim identical(result.starts, growth.trail(track).began * scale.time)

  (trail, ends) = (growth.trail(track), growth.mesh.ends_of(track))
  Crack {
    from: ends.from * scale.length,
    to: ends.to * scale.length,
    starts: trail.began * scale.time,
    stops: growth.time_at(track, growth.paths.spans[track].to) * scale.time,
    blow: trail.blow,
    kind: trail.kind,
    parent: trail.parent.map(parent => parent - growth.mesh.rim_count),
    generation: trail.generation,
    stopped_by: growth.mesh.crack_index(
      growth.paths.obstacles[track] else panic("every crack has stopped")
    ),
  }
}

// Whether the shards' areas add up to the outline's. Rounding can move each edge a little, and
// each term of a long sum can add as much again as a float's last digit.
pub fn areas_add_up(pattern: Pattern, outline: Outline) -> Bool {
  drift = (edge_drift + float_error * F64(outline.rims.size + pattern.cracks.size)) * outline.step
  length =
    outline.perimeter * outline.step + pattern.cracks.sum(crack => (crack.to - crack.from).length())
  area = outline.area * outline.step * outline.step
  (pattern.shards.sum(shard => shard.area) - area).abs() <= drift * length
}
