import ./shapes { fork, keyhole, polygon, rectangle }

// The shape is tried whichever way it's drawn, and with each quarter turn.
fn any_way(shape: Polygon) -> Polygon {
  turned = shape.turned(each(0, 90, 180, 270))
  if each(false, true) { Polygon { corners: turned.corners.reversed() } } else { turned }
}

test "a slot, and the neck of an island, are measured to the micrometre" {
  cut = any_way(each(fork(6), keyhole(6)))
  expect is_absent(cut, 6000) and not is_absent(cut, 6001)
}

test "a neck between two tips is measured too" {
  cut = any_way(polygon([
    (0, 0),
    (10, 0),
    (27, 10),
    (10, 20),
    (10, 50),
    (50, 50),
    (50, 20),
    (33, 10),
    (50, 0),
    (60, 0),
    (60, 60),
    (0, 60),
  ]))
  expect is_absent(cut, 6000) and not is_absent(cut, 6001)
}

test "a wedge is thin even if its mouth is wide and its tip is blunt" {
  tip = each(0, 1)
  wedge = polygon([(0, 0), (10, 0), (20 - tip, 40), (21, 40), (30, 0), (40, 0), (40, 50), (0, 50)])
  expect not is_absent(any_way(wedge), 6000)
}

test "a thin cut isn't thin foam, and nor is a square corner" {
  cut = each(
    rectangle(0, 0, 100, 1),
    polygon([(0, 0), (90, 1), (0, 2)]),
    polygon([(0, 0), (1, 0), (1, 50), (50, 50), (50, 51), (0, 51)]),
  )
  expect is_absent(any_way(cut), 6000)
}
