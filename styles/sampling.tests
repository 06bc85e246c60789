import ../shapes { polygon, rectangle }

fn sample(outline: Outline, count: Size) -> List<Point> {
  var rng = random.new(1)
  points_in(outline, count, edit rng).map(point => point.point() * outline.step)
}

test "each part of an outline gets points in proportion to its area" {
  // The triangle's area is 32, and the hole takes 2 of that.
  points = sample(Outline(polygon([(0, 0), (8, 0), (0, 8)]), [rectangle(1, 1, 3, 2)]), 6000)
  expect points.size == 6000
  expect points.all(p => p.x > 0.0 and p.y > 0.0 and p.x + p.y < 8.0)
  expect not points.any(p => 1.0 <= p.x <= 3.0 and 1.0 <= p.y <= 2.0)

  // A corner with an area of 8 should get 1600, give or take 34.
  expect 1480 < points.count(p => p.y > 4.0) < 1720
  expect 1480 < points.count(p => p.x > 4.0) < 1720
  expect 200 < points.first_items(1000).count(p => p.y > 4.0) < 330
}

test "an outline that fills a billionth of its box is no harder" {
  n = 1_000_000_000
  points = sample(Outline(polygon([(0, 0), (1, 0), (n + 1, n), (n, n)])), 100)
  expect points.size == 100 and points.all(p => 0.0 <= p.x - p.y <= 1.0)
}

test "an outline with no room for a point is refused" {
  hair = rectangle(0, 0, 1, 1).map(corner => Point { x: corner.x, y: corner.y * 1e-17 })
  expect sample(Outline(hair), 5) fails :too_thin
}
