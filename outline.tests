import ./shapes { point, polygon, rectangle }

fn area_of(outline: Outline) -> F64 { outline.area * outline.step * outline.step }

test "rings may be wound either way" {
  (outer, hole) = (rectangle(0, 0, 4, 4), rectangle(1, 1, 2, 3))
  expect area_of(Outline(each(outer, outer.reversed()), [each(hole, hole.reversed())])) == 14.0
}

test "repeated corners are dropped, and corners on a straight edge are kept" {
  outline = Outline(polygon([(0, 0), (2, 0), (2, 0), (4, 0), (0, 4), (0, 0)]))
  expect outline.rims.size == 4 and area_of(outline) == 8.0
}

test "a ring needs three different corners" {
  few = each(polygon([]), polygon([(0, 0), (0, 0), (0, 0)]), polygon([(1, 1), (2, 2), (1, 1)]))
  expect Outline(few) fails :too_few_corners
  expect Outline(rectangle(0, 0, 4, 4), [few]) fails :too_few_corners
}

test "numbers that floats can't work with are refused" {
  square = rectangle(0, 0, 1, 1)
  expect Outline(square + [Point { x: each(F64.nan(), F64.infinity()), y: 0.5 }]) fails :not_finite
  scale = each(1e200, 1e-200)
  expect Outline(square.map(corner => corner * scale)) fails :out_of_scale
}

test "an outline may not cross or touch itself" {
  bow_tie = polygon([(0, 0), (4, 4), (4, 0), (0, 4)])
  flat = polygon([(0, 0), (2, 2), (4, 4)])
  spike = polygon([(0, 0), (4, 0), (6, 0), (4, 0), (4, 4)])
  pinched = polygon([(0, 0), (4, 0), (4, 4), (2, 0), (0, 4)])
  expect Outline(each(bow_tie, flat, spike, pinched)) fails :touches_itself(_)
}

test "a hole may not touch the outline or another hole" {
  other = each(rectangle(0, 5, 2, 6), rectangle(2, 2, 3, 3), rectangle(1, 1, 2, 2))
  expect Outline(rectangle(0, 0, 8, 8), [rectangle(1, 1, 2, 2), other]) fails :touches_itself(_)
}

test "a hole has to be in the material" {
  expect Outline(rectangle(0, 0, 8, 8), [rectangle(-1, -1, 9, 9)]) fails :misplaced_hole(0)
  other = each(rectangle(10, 0, 12, 2), rectangle(2, 2, 3, 3))
  expect Outline(rectangle(0, 0, 8, 8), [rectangle(1, 1, 5, 5), other]) fails :misplaced_hole(1)
}

test "an edge can be bent through a point, unless it would then touch another" {
  outline = Outline(rectangle(0, 0, 8, 8), [rectangle(3, 1, 5, 3)])
  expect outline.bent(0, through: point(4, -1) / outline.step) is some(bent)
    and bent.rims.size == 9
    and area_of(bent) == 64.0
  expect outline.bent(0, through: point(4, 2) / outline.step) is none
}

test "the message says where the outline crosses" {
  error = OutlineError.touches_itself(point(4, 0))
  expect "{error}" == "the outline crosses or touches itself, on an edge at (4, 0)"
}
