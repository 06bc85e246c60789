import ./geometry/exact { Lattice, Line, Point, Position }
import ./growth { Branch }
import ./neighbors { neighbor_limit }
import ./pattern { Piece }
import ./rules { Plate, broken_rule }
import ./shapes { point, polygon, rectangle }

type Spot = Int where 0 <= it <= 12
type Time = Int where 0 <= it <= 8

// A crack that runs both ways from a point.
data Start { x: Spot, y: Spot, slope: Slope, time: Time, forks: List<Fork> = [] }

data Fork { distance: Time, slope: Slope, is_reversed: Bool, is_slow: Bool }

table Slope | dx: Int | dy: Int {
  level     | 1       | 0
  upright   | 0       | 1
  rising    | 1       | 1
  falling   | 1       | -1
  shallow   | 3       | 1
}

fn Fork.branch(self) -> Branch {
  heading = point(@slope.dx, @slope.dy).normalize_or_zero()
  Branch {
    kind: :fork,
    heading: if @is_reversed { -heading } else { heading },
    speed: if @is_slow { 0.5 } else { 1.0 },
  }
}

// Leaves out the starts that aren't well inside the plate.
fn from_starts(plate: Plate, starts: [Start]) -> Pattern {
  outline = Outline(plate.corners, plate.holes)
  rim = outline.spans()
  var growth = Growth(outline, F64(starts.size))
  for start in starts.sorted_by(start => start.time) {
    anchor = Lattice.nearest(point(start.x, start.y) / outline.step)
    direction = Lattice { x: start.slope.dx, y: start.slope.dy }
    both_ways = [direction, direction.reversed()]
    growth.run(F64(start.time) / outline.step)
    if not both_ways.all(
      way => exact.surround(rim, Line { anchor, direction: way }, Position.zero())
    ) {
      continue
    }

    for track in growth.start(anchor, F64(start.time) / outline.step, both_ways) {
      for fork in start.forks {
        growth.plan_branch(track, F64(1 + fork.distance) / outline.step, fork.branch())
      }
    }
  }

  growth.run(F64.infinity())
  read(growth, Scale { length: outline.step, time: outline.step }, neighbor_limit(outline), 0.0)
}

fn square() -> Plate { Plate { corners: rectangle(0, 0, 12, 12) } }

fn notched() -> Plate {
  Plate {
    corners: polygon([(0, 0), (12, 0), (12, 8), (10, 8), (8, 8), (8, 12), (0, 12)]),
    holes: [rectangle(2, 2, 4, 4), polygon([(3, 7), (6, 7), (3, 10)])],
  }
}

fn tee() -> Pattern {
  from_starts(square(), [
    Start { x: 4, y: 2, slope: :upright, time: 0 },
    Start { x: 9, y: 3, slope: :level, time: 1 },
  ])
}

test "shards come in the order that they came free, with their neighbors" {
  shards = tee().shards
  expect shards.map(shard => (shard.freed_at, shard.area))
    == [(6.0, 24.0), (10.0, 48.0), (10.0, 72.0)]
  expect shards.map(shard => shard.neighbors) == [[1, 2], [0, 2], [0, 1]]
  expect shards[0].center == Point { x: 8.0, y: 1.5 } and tee().duration == 10.0
}

test "shards are one piece until the edges between them have cracked" {
  whole = Piece { shards: [0, 1, 2], area: 144.0, center: point(6, 6) }
  expect tee().pieces_at(each(-1.0, 0.0, 5.9)) == [whole]

  // The upright crack has already cut off shard 0, but shards 1 and 2 hold until it ends.
  expect tee().pieces_at(each(6.0, 9.9)) is [corner, rest]
    and corner == Piece { shards: [0], area: 24.0, center: Point { x: 8.0, y: 1.5 } }
    and (rest.shards, rest.area) == ([1, 2], 120.0)
    and (rest.center - Point { x: 5.6, y: 6.9 }).length() < 1e-14
  expect tee().pieces_at(each(10.0, F64.infinity())).map(piece => piece.area) == [24.0, 48.0, 72.0]
}

test "a piece has a center even if its area is vast, or too small to measure" {
  var pattern = tee()
  area = each(1e280, 0.0)
  for edit shard in pattern.shards { (shard.area, shard.center) = (area, shard.center * 1e139) }
  expect pattern.pieces_at(0.0) is [whole] and 2e139 <= whole.center.x <= 8e139
}

test "a tip moves steadily from its start to its stop" {
  crack = tee().cracks[3]
  expect crack.stopped_by == 0 and crack.tip_at(0.5) is none
  expect [1.0, 3.5, 6.0, 99.0].filter_map(time => crack.tip_at(time)).map(tip => tip.x)
    == [9.0, 6.5, 4.0, 4.0]
}

// On so small a grid, cracks keep arriving together, hitting corners and lining up.
test "the rules hold when everything coincides" (starts: List<Start>) {
  plate = each(square(), notched())
  expect broken_rule(plate, from_starts(plate, starts)) is none
}

test "three cracks that all but meet leave a shard that's too small to measure" {
  down = Fork { distance: 1, slope: :upright, is_reversed: true, is_slow: false }
  forks = [down, Fork { ..down, slope: :rising }].list()
  pattern = from_starts(notched(), [Start { x: 1, y: 10, slope: :falling, time: 0, forks }])
  expect pattern.shards.map(shard => shard.area) == [0.0, 119.5]
  expect broken_rule(notched(), pattern) is none
}

test "the check of the rules notices each kind of fault" {
  expect broken_rule(square(), tee()) is none
  var crossed = tee(), early = tee(), shrunk = tee(), doubled = tee(), lonely = tee(), late = tee()
  crossed.cracks[3].to.x = 0.0
  early.cracks[3].starts = 0.0
  early.cracks[3].stops = 0.5
  shrunk.shards[0].area -= 1e-9
  doubled.shards[1] = doubled.shards[0]
  doubled.shards.push(doubled.shards[0])
  for edit edge in lonely.shards[0].outline {
    if edge.neighbor == 1 { edge.neighbor = 2 }
  }

  lonely.shards[0].neighbors = [2]
  late.shards[0].freed_at = 7.0

  expect broken_rule(square(), crossed) == "cracks cross"
  expect broken_rule(square(), early) == "the wrong tip stopped"
  expect broken_rule(square(), shrunk) == "areas don't add up"
  expect broken_rule(square(), doubled) == "shards overlap or leave a gap"
  expect broken_rule(square(), lonely) == "an edge is listed wrongly"
  expect broken_rule(square(), late) == "a shard came free at the wrong time"
}

test "the check of the rules notices a wrong center, order or duration" {
  var tilted = tee(), strayed = tee(), swapped = tee(), drawn_out = tee()
  tilted.shards[2].center.y += 1e-9
  strayed.shards[0].center.x = 3.0
  swapped.cracks.swap(1, 2)
  drawn_out.duration += 1.0

  expect broken_rule(square(), tilted) == "a shard doesn't balance on its center"
  expect broken_rule(square(), strayed) == "a center is beyond its shard's corners"
  expect broken_rule(square(), swapped) == "cracks are listed out of order"
  expect broken_rule(square(), drawn_out) == "the duration is wrong"
}

test "the check of the rules notices a neighbor that's missing" {
  var lonely = tee()
  lonely.shards[0].neighbors = [2]
  expect broken_rule(square(), lonely) == "a neighbor is listed wrongly"
}

test "the check of the rules notices a seam that's missing, or a moment late" {
  var torn = tee(), late = tee()
  _ = torn.seams.pop()
  for edit seam in late.seams { seam.cracked_at += 1e-14 }

  expect broken_rule(square(), torn) == "a seam is listed wrongly"
  expect broken_rule(square(), late) == "a shard is a piece at the wrong time"
}

test "the check of the rules notices a shard that has slid by a billionth" {
  var slid = tee()
  shift = each(point(1, 0), point(-1, 0), point(0, 1), point(0, -1)) * 1e-9
  for edit edge in slid.shards[each(0..3)].outline {
    (edge.from, edge.to) = (edge.from + shift, edge.to + shift)
  }

  expect broken_rule(square(), slid) == "shards overlap or leave a gap"
}

test "forks that all but coincide are listed in order, though their times round the other way" {
  shallow = Fork { distance: 4, slope: :shallow, is_reversed: false, is_slow: false }
  forks = [shallow, Fork { ..shallow, slope: :rising }].list()
  pattern = from_starts(square(), [Start { x: 1, y: 4, slope: :falling, time: 0, forks }])
  expect pattern.cracks.map(crack => crack.starts) == pattern.cracks.map(c => c.starts).sorted()
  expect broken_rule(square(), pattern) is none
}

test "the check that's made on every call notices a little area that's lost or counted twice" {
  outline = Outline(square().corners)
  var wrong = tee()
  wrong.shards[0].area += each(-1e-8, 1e-8, F64.nan())
  expect areas_add_up(tee(), outline) and not areas_add_up(wrong, outline)
}
