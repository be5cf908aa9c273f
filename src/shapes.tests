// Shapes for the tests, given in millimetres.
import ./geometry { Point, Polygon, millimetre }

pub fn at(x: Int, y: Int) -> Point { Point(x * millimetre, y * millimetre) }

pub fn polygon(corners: [(Int, Int)]) -> Polygon {
  Polygon { corners: corners.map(((x, y)) => at(x, y)) }
}

pub fn rectangle(left: Int, top: Int, right: Int, bottom: Int) -> Polygon {
  polygon([(left, top), (right, top), (right, bottom), (left, bottom)])
}
