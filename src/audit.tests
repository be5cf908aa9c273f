import ./geometry { Point }
import ./shapes { at, drawer, polygon, rectangle, sound_shape, usual }

fn pocket_at(x: Int, y: Int, in_drawer: Size = 0, shape: Stencil = sound_shape()) -> Pocket {
  Pocket { item: 0, drawer: in_drawer, layers: 1, shape: shape.map(p => p.plus(Point(x, y))) }
}

fn passes(pockets: [Pocket]) -> Bool {
  job = Job { margins: usual, drawers: [drawer(200, 100), drawer(200, 100)], items: [] }
  is_safe_to_cut(job, Plan { pockets, left_over: [] })
}

test "a wall between pockets may not be a micrometre too thin" {
  expect passes([pocket_at(6000, 6000), pocket_at(62_000, 6000)])
  expect not passes([pocket_at(6000, 6000), pocket_at(61_999, 6000)])
}

test "pockets may share a place only in different drawers" {
  expect not passes([pocket_at(6000, 6000), pocket_at(6000, 6000)])
  expect passes([pocket_at(6000, 6000), pocket_at(6000, 6000, in_drawer: 1)])
}

test "every edge of the liner keeps its wall" {
  expect passes([pocket_at(144_000, 54_000)])
  (x, y) = each((5999, 6000), (6000, 5999), (144_001, 6000), (6000, 54_001))
  expect not passes([pocket_at(x, y)])
}

test "a tight pocket, a cramped notch and a tangled cut are refused" {
  shape = each(
    Stencil { ..sound_shape(), outline: rectangle(0, 2, 48, 20) },
    Stencil { ..sound_shape(), notch: at(25, 28) },
    Stencil { ..sound_shape(), notch: at(25, 32) },
    Stencil { ..sound_shape(), notch: at(25, 11) },
    Stencil { ..sound_shape(), notch: at(25, 60) },
    Stencil { ..sound_shape(), cut: polygon([(0, 0), (50, 0), (50, 45), (55, 40), (0, 40)]) },
  )
  expect not passes([pocket_at(6000, 6000, shape: shape)])
}
