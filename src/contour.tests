import ./gaps
import ./shapes { Spoke, at, fork, polygon, star }

type Radius = Int where 100 <= it <= 12_000

test "a grown shape keeps its distance, and no more" (spokes: [Spoke; 9], distance: Radius) {
  shape = star(spokes)
  grown = grow(shape, distance)
  expect gaps.surrounds(grown, shape, distance - max_error)

  cell = 5.0 * F64(distance).sqrt()
  for corner in grown.corners {
    nearest = shape.nearest_to(corner)
    if nearest.distance_to(corner) < F64(distance + max_error) { continue }

    // It has to be where the borders of two edges meet, in a crevice.
    expect shape.edges().any(edge => {
      edge.nearest_to(corner).distance_to(nearest) > cell / 2.0
        and edge.distance_to(corner) < F64(distance) + cell
    })
  }
}

test "rolling around a shape never cuts into it" (spokes: [Spoke; 9], pen: Radius, disc: Radius) {
  shape = star(spokes)
  rolled = roll_around(strokes(shape, pen), disc)
  expect gaps.surrounds(rolled, shape, pen - 2 * max_error)
  expect gaps.find_crossing(rolled) is none
}

test "a slot is filled only if the disc can't roll into it" {
  expect gaps.encloses(roll_around(strokes(fork(7), 1000), 3000), at(9, 25))
  expect not gaps.encloses(roll_around(strokes(fork(9), 1000), 3000), at(9, 25))
}

test "a hollow is filled once its mouth closes" {
  ring = polygon([
    (0, 0),
    (40, 0),
    (40, 40),
    (0, 40),
    (0, 21),
    (5, 35),
    (35, 35),
    (35, 5),
    (5, 5),
    (0, 19),
  ])
  expect not gaps.encloses(grow(ring, 500), at(20, 20))
  expect gaps.encloses(grow(ring, 1500), at(20, 20))
}
