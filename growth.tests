import ./shapes { point, polygon, rectangle }

// Grows cracks in the caller's units, on a plate that's 12 wide.
type Bench { outline: Outline, growth: Growth }

fn Bench.new(corners: [Point] = rectangle(0, 0, 12, 12)) -> Bench {
  outline = Outline(corners)
  Bench { growth: Growth(outline, 30.0), outline }
}

// Starts a crack that runs both ways. The first track is the one that goes by (dx, dy).
fn Bench.start(edit self, x: Int, y: Int, dx: Int, dy: Int, time: F64 = 0.0) -> List<Size> {
  @growth.run(time / @outline.step)
  direction = Lattice { x: dx, y: dy }
  at = Lattice.nearest(point(x, y) / @outline.step)
  @growth.start(at, time / @outline.step, [direction, direction.reversed()])
}

fn Bench.end_of(edit self, track: Size) -> Point {
  @growth.run(F64.infinity())
  span = @growth.paths.spans[track]
  span.line.point_at(span.to) * @outline.step
}

test "a lone crack runs to the outline both ways" {
  var bench = Bench()
  tracks = bench.start(3, 4, 1, 0)
  expect bench.end_of(tracks[0]) == point(12, 4) and bench.end_of(tracks[1]) == point(0, 4)
  expect bench.growth.time_at(tracks[0], bench.growth.paths.spans[tracks[0]].to)
      * bench.outline.step
    == 9.0
}

test "the tip that arrives later stops, even if it started first" {
  var bench = Bench()
  far = bench.start(1, 6, 1, 0)[0]
  near = bench.start(9, 4, 0, 1, time: 5.9)[0]
  expect bench.end_of(far) == point(9, 6) and bench.end_of(near) == point(9, 12)
  expect bench.growth.paths.obstacles[far] == near
}

test "tips still meet old cracks and each other after a move to a finer grid" {
  var bench = Bench()
  stopped = bench.start(3, 4, 0, 1)[0]
  growing = bench.start(4, 6, 1, 0, time: 20.0)[0]
  bench.growth.make_room(bench.outline, 1e4)
  across = bench.start(9, 4, 0, 1, time: 21.0)[0]
  back = bench.start(5, 9, -1, 0, time: 22.0)[0]
  expect bench.end_of(growing) == point(9, 6) and bench.end_of(across) == point(9, 12)
  expect bench.end_of(back) == point(3, 9) and bench.growth.paths.obstacles[back] == stopped
}

test "in a dead heat, the crack that started first goes on" {
  var bench = Bench()
  first = bench.start(1, 6, 1, 0)[0]
  second = bench.start(9, 4, 0, 1, time: 6.0)[0]
  expect bench.end_of(first) == point(12, 6) and bench.end_of(second) == point(9, 6)
}

test "a tip isn't stopped by one that was cut off on its way" {
  var bench = Bench()
  slow = bench.start(1, 6, 1, 0)[0]
  cut_off = bench.start(10, 2, 0, 1)[0]
  _ = bench.start(11, 4, 1, 0)
  expect bench.end_of(cut_off) == point(10, 4) and bench.end_of(slow) == point(12, 6)
}

test "a tip that runs into a junction names the oldest track there" {
  var bench = Bench()
  through = bench.start(6, 3, 0, 1)[0]
  _ = bench.start(9, 6, 1, 0, time: 20.0)
  track = bench.start(3, 3, 1, 1, time: 40.0)[0]
  expect bench.end_of(track) == point(6, 6) and bench.growth.paths.obstacles[track] == through
}

test "a tip stops at a corner that it only grazes, or where an edge carries on along its line" {
  var bench = Bench(polygon([(0, 0), (12, 0), (12, 6), (6, 6), (6, 12), (0, 12)]))
  (x, y, dx, dy) = each((3, 9, 1, -1), (3, 6, 1, 0))
  track = bench.start(x, y, dx, dy)[0]
  expect bench.end_of(track) == point(6, 6)
}

test "nothing starts on a crack, or on the line of one that's still growing" {
  var bench = Bench()
  _ = bench.start(2, 6, 1, 0)
  expect bench.start(3, 6, 0, 1, time: 2.0).is_empty()
  expect bench.start(11, 6, -3, 0, time: 2.0).is_empty()
  expect bench.start(8, 6, 0, 1, time: 50.0).is_empty()
}

test "a crack may start in line with one that has stopped" {
  var bench = Bench()
  _ = bench.start(6, 6, 0, 1)
  _ = bench.start(3, 4, 1, 0, time: 20.0)
  track = bench.start(9, 4, -1, 0, time: 40.0)[0]
  expect bench.end_of(track) == point(6, 4)
}

test "nothing starts along the outline" {
  var bench = Bench()
  expect bench.start(6, 0, 1, 0).is_empty()
}

fn Bench.plan(edit self, track: Size, distance: F64, dx: Int, dy: Int, speed: F64 = 1.0) {
  branch = Branch { kind: :fork, heading: point(dx, dy), speed }
  @growth.plan_branch(track, distance / @outline.step, branch)
}

// Runs to the end, and returns the branches in the order that they began.
fn Bench.branches(edit self) -> List<Size> {
  var tracks = List<Size>()
  @growth.run(F64.infinity(), (edit _growth, track) => tracks.push(track))
  tracks
}

test "a branch leaves its parent as the tip passes, at its own speed" {
  var bench = Bench()
  parent = bench.start(2, 6, 1, 0)[0]
  bench.plan(parent, 3.0, 0, 1, speed: 0.5)

  // At full speed, the branch would have got to (5, 10) before this one.
  rival = bench.start(11, 10, -1, 0, time: 2.0)[0]
  branch = bench.branches()[0]
  trail = bench.growth.trail(branch)
  expect trail.parent == parent
    and trail.generation == 1
    and trail.began * bench.outline.step == 3.0
  expect bench.end_of(branch) == point(5, 10) and bench.end_of(rival) == point(0, 10)
}

test "there's no branch where a tip stops, or beyond there, or along the crack itself" {
  var bench = Bench()
  parent = bench.start(2, 6, 1, 0)[0]
  _ = bench.start(7, 5, 0, 1)
  bench.plan(parent, each(5.0, 6.0, 1e300), 0, 1)
  bench.plan(parent, 1.0, 1, 0)
  expect bench.branches().is_empty()
}
