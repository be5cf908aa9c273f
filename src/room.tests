import ./shapes { at, rounded }

test "the wall follows a corner's curve, unless it's the thicker of the two" {
  expect Room(rounded(100, 80, 31), 6000) == Room { width: 88_000, length: 68_000, corner: 25_000 }
  expect Room(rounded(100, 80, each(0, 5, 6)), 6000).corner == 0
}

test "a room holds a point on a curve, and not one that's a micrometre beyond" {
  room = Room(rounded(100, 80, 25), 0)
  ((x, right), (y, down)) = (each((10, -1), (90, 1)), each((5, -1), (75, 1)))
  expect room.holds(at(x, y))
  expect not room.holds(at(x, y).plus(each(Point(right, 0), Point(0, down))))
}

test "each row of a room begins at its indent" {
  room = Room { width: 60, length: 41, corner: each(0..=20) }
  for y in 0..=41 {
    expect room.holds(Point(room.indent_at(y), y))
    expect not room.holds(Point(room.indent_at(y) - 1, y))
  }
}
