// Outlines that several modules' tests use.

import ./geometry/exact { Point }
import ./rules { Plate }

pub fn polygon(corners: [(Int, Int)]) -> List<Point> { corners.map(((x, y)) => point(x, y)) }

pub fn point(x: Int, y: Int) -> Point { Point { x: F64(x), y: F64(y) } }

pub fn rectangle(left: Int, bottom: Int, right: Int, top: Int) -> List<Point> {
  polygon([(left, bottom), (right, bottom), (right, top), (left, top)])
}

pub fn pane() -> Plate { Plate { corners: rectangle(0, 0, 400, 300) } }

pub fn steep_triangle() -> Plate { Plate { corners: polygon([(0, 0), (100, 0), (100, 200)]) } }

pub fn wide_triangle() -> Plate { Plate { corners: polygon([(0, 0), (400, 0), (0, 300)]) } }
