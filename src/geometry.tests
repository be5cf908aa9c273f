import ./shapes { at, polygon, rectangle }

expect [0, 1, -500, 12_340, 100_000].map(mm) == ["0", "0.001", "-0.5", "12.34", "100"]

test "an L has the same area and centroid whichever way it's drawn" {
  var shape = polygon([(0, 0), (30, 0), (30, 10), (10, 10), (10, 30), (0, 30)])
  if each(false, true) { shape = Polygon { corners: shape.corners.reversed() } }
  expect shape.area() == 500 * millimetre * millimetre
  expect shape.centroid() == at(11, 11)
}

test "quarter turns are exact" (x: i16, y: i16) {
  point = at(x, y)
  expect point.turned(90) == Point(-point.y, point.x)
  expect point.turned(180) == Point(-point.x, -point.y)
}

test "the nearest point is on an edge or at a corner" {
  shape = rectangle(0, 0, 40, 10)
  expect shape.nearest_to(at(20, 8)) == at(20, 10)
  expect shape.nearest_to(at(-5, 5)) == at(0, 5)
  expect shape.distance_to(at(43, 14)) == 5000.0
}

expect polygon([(1, 5), (3, -2), (-4, 0)]).bounds()
  == Bounds { left: -4000, top: -2000, right: 3000, bottom: 5000 }
