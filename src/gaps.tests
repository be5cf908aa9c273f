import ./shapes { at, polygon, rectangle }

test "a gap is measured to the micrometre" {
  square = rectangle(0, 0, 10, 10)
  other =
    each(rectangle(15, 2, 20, 8), rectangle(13, 14, 20, 20), polygon([(21, 8), (5, 20), (30, 30)]))
  expect are_apart(square, other, 5000) and are_apart(other, square, 5000)
  expect not are_apart(square, other, 5001) and not are_apart(other, square, 5001)
}

test "shapes that cross or nest aren't apart, though their corners are far from any edge" {
  expect not are_apart(rectangle(0, 40, 100, 60), rectangle(40, 0, 60, 100), 1)
  (large, small) = (rectangle(0, 0, 100, 100), rectangle(40, 40, 60, 60))
  expect not are_apart(large, small, 1) and not are_apart(small, large, 1)
}

test "a shape in the mouth of a U is apart from it, and not surrounded" {
  u = polygon([(0, 0), (10, 0), (10, 30), (30, 30), (30, 0), (40, 0), (40, 40), (0, 40)])
  expect are_apart(u, rectangle(15, 0, 25, 20), 5000)
  expect not surrounds(u, rectangle(15, 5, 25, 20), 1)
  expect not surrounds(u, rectangle(2, 10, 38, 20), 1)
  expect surrounds(u, rectangle(2, 30, 8, 38), 2000)
  expect not surrounds(u, rectangle(2, 30, 8, 38), 2001)
}

test "a boundary that crosses or touches itself is found" {
  expect find_crossing(rectangle(0, 0, 5, 5)) is none
  expect find_crossing(polygon([(0, 0), (9, 9), (9, 0), (0, 9)])) is not none
  expect find_crossing(polygon([(0, 0), (10, 0), (10, 9), (5, 0), (0, 9)])) is not none
}

type Small = Int where -6 <= it <= 6

test "segments are as far apart as the nearest of many points along them" (ends: [Small; 8]) {
  a = Segment { from: at(ends[0], ends[1]), to: at(ends[2], ends[3]) }
  b = Segment { from: at(ends[4], ends[5]), to: at(ends[6], ends[7]) }
  var least = F64.infinity()
  for i in 0..=50 {
    on_a = a.from.toward(a.to, F64(i) / 50.0)
    for j in 0..=50 {
      least = min(least, on_a.distance_to(b.from.toward(b.to, F64(j) / 50.0)))
    }
  }

  // The points are at most 340 apart along each segment.
  sampled = least.to_int() else panic("it's finite")
  expect not are_segments_apart(a, b, sampled + 3)
  if sampled > 345 { expect are_segments_apart(a, b, sampled - 345) }
}
