import ./samples { rounded }
import ./shapes { at, polygon }

test "the wall follows a corner's curve, unless it's the thicker of the two" {
  expect Room(rounded(100, 80, 31), 6000) == Room { width: 88_000, length: 68_000, corner: 25_000 }
  expect Room(rounded(100, 80, each(0, 5, 6)), 6000).corner == 0
}

test "a room holds a point on a curve, and not one that's a micrometre beyond" {
  room = Room(rounded(100, 80, 25), 0)
  ((x, right), (y, down)) = (each((10, -1), (90, 1)), each((5, -1), (75, 1)))
  expect room.holds(at(x, y))
  expect not room.holds(at(x, y).plus(each(Point(right, 0), Point(0, down))))
}

test "each row of a room begins at its indent" {
  room = Room { width: 60, length: 41, corner: each(0..=20) }
  for y in 0..=41 {
    expect room.holds(Point(room.indent_at(y), y))
    expect not room.holds(Point(room.indent_at(y) - 1, y))
  }
}

test "a triangle fits a circle that its box doesn't, by lying off centre" {
  triangle = polygon([(0, -25), (20, 15), (-20, 15)])
  expect Room(rounded(50, 50, 25), 0).find_offset(triangle) == at(25, 25)
  expect Room(rounded(50, 50, 25), 1).find_offset(triangle) is none
}

type Side = Int where -2 <= it <= 24
type Place = Int where -8 <= it <= 8

test "an offset is found just if trying every one finds some" (
  width: Side,
  length: Side,
  roundness: u8,
  points: [(Place, Place); 4],
) {
  room = Room { width, length, corner: Int(roundness) % (max(min(width, length), 0) / 2 + 1) }
  shape = Polygon { corners: points.map(((x, y)) => Point(x, y)) }
  working = List
    .filled_by(41 * 41, i => Point(i % 41 - 8, i / 41 - 8))
    .filter(offset => shape.corners.all(point => room.holds(point.plus(offset))))
  expect if room.find_offset(shape) is some(offset) {
    working.has(offset)
  } else {
    working.is_empty()
  }
}

type Radius = Int where 0 <= it <= 5

test "two discs are never ruled out if some offset puts both in the room" (
  width: Side,
  length: Side,
  roundness: u8,
  radii: [Radius; 2],
) {
  room = Room { width, length, corner: Int(roundness) % (max(min(width, length), 0) / 2 + 1) }
  still = Bounds { left: 0, top: 0, right: 0, bottom: 0 }
  centres = radii.map(radius => {
    List
      .filled_by(25 * 25, i => Point(i % 25, i / 25))
      .filter(centre => room.could_hold_discs([centre], radius, still))
  })

  for first in centres[0] {
    expect centres[1].all(second => room.could_hold_pair(first.minus(second), radii[0], radii[1]))
  }
}

test "two discs may just span a circle" {
  room = Room(rounded(60, 60, 30), 0)
  expect room.could_hold_pair(at(30, -40), 9000, 1000)
  expect not room.could_hold_pair(at(30, -40), 9000, 1001)
}
