import ./shapes { fork, polygon, rectangle }

test "a track gains nothing where there's no narrow gap" {
  outline = each(
    rectangle(0, 0, 90, 20),
    polygon([(0, 0), (90, 0), (90, 12), (12, 12), (12, 70), (0, 70)]),
    fork(17),
    fork(21),
  ).turned(each(0..10) * 9)
  expect around(outline, 18_000) == contour.grow(outline, 9100).edges()
}

test "a fingertip anywhere on the track is just beside the item, however tight the gap" {
  (outline, finger) = (fork(19).turned(each(0, 30, 45)), 18_400 + 50 * each(0..14))
  for place in around(outline, finger).flat_map(edge => edge.points_along(500)) {
    expect 50.0 < outline.distance_to(place) - F64(finger / 2) < 500.0
  }
}
