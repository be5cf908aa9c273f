// Shapes for the tests, given in millimetres.
import ./geometry { Point, Polygon, millimetre }
import ./job { Drawer, Item, Margins }

pub const usual = Margins { clearance: 1000, wall: 6000, finger: 18_000 }

pub fn at(x: Int, y: Int) -> Point { Point(x * millimetre, y * millimetre) }

pub fn polygon(corners: [(Int, Int)]) -> Polygon {
  Polygon { corners: corners.map(((x, y)) => at(x, y)) }
}

pub fn rectangle(left: Int, top: Int, right: Int, bottom: Int) -> Polygon {
  polygon([(left, top), (right, top), (right, bottom), (left, bottom)])
}

pub type Spoke = Int where 1 <= it <= 30

// A shape with any mix of spikes and crevices, which never crosses itself.
pub fn star(spokes: [Spoke]) -> Polygon {
  Polygon {
    corners: List.filled_by(spokes.size, i => at(spokes[i], 0).turned(360 * i / spokes.size)),
  }
}

// Two prongs that point up, with a slot between them that begins at x = 5 and ends at y = 50.
pub fn fork(slot: Int) -> Polygon {
  right = 5 + slot
  polygon([
    (0, 0),
    (5, 0),
    (5, 50),
    (right, 50),
    (right, 0),
    (right + 5, 0),
    (right + 5, 55),
    (0, 55),
  ])
}

pub fn item(outline: Polygon, quantity: Int = 1, thickness: Int = 10) -> Item {
  Item {
    name: "Tool",
    outline,
    balance: outline.centroid(),
    thickness: thickness * millimetre,
    quantity,
  }
}

pub fn drawer(width: Int, length: Int, layers: [Int] = [10]) -> Drawer {
  Drawer {
    name: "Top",
    width: width * millimetre,
    length: length * millimetre,
    layers: layers.map(layer => layer * millimetre),
  }
}
