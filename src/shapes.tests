// Shapes for the tests, given in millimetres.
import ./geometry { Point, Polygon, Segment, millimetre }

pub fn at(x: Int, y: Int) -> Point { Point(x * millimetre, y * millimetre) }

pub fn line(from_x: Int, from_y: Int, to_x: Int, to_y: Int) -> Segment {
  Segment { from: at(from_x, from_y), to: at(to_x, to_y) }
}

pub fn polygon(corners: [(Int, Int)]) -> Polygon {
  Polygon { corners: corners.map(((x, y)) => at(x, y)) }
}

pub fn rectangle(left: Int, top: Int, right: Int, bottom: Int) -> Polygon {
  polygon([(left, top), (right, top), (right, bottom), (left, bottom)])
}

pub type Spoke = Int where 1 <= it <= 30

// A shape with any mix of spikes and crevices, which never crosses itself.
pub fn star(spokes: [Spoke]) -> Polygon {
  Polygon {
    corners: List.filled_by(spokes.size, i => at(spokes[i], 0).turned(360 * i / spokes.size)),
  }
}

// Two prongs that point up, with a slot between them that begins at x = 5 and ends at y = 50.
pub fn fork(slot: Int) -> Polygon {
  right = 5 + slot
  polygon([
    (0, 0),
    (5, 0),
    (5, 50),
    (right, 50),
    (right, 0),
    (right + 5, 0),
    (right + 5, 55),
    (0, 55),
  ])
}

// A square with a hollow 30 mm across, which opens at the top by a neck that begins at x = 20.
pub fn keyhole(neck: Int) -> Polygon {
  right = 20 + neck
  polygon([
    (0, 0),
    (20, 0),
    (20, 10),
    (10, 10),
    (10, 40),
    (40, 40),
    (40, 10),
    (right, 10),
    (right, 0),
    (50, 0),
    (50, 50),
    (0, 50),
  ])
}
