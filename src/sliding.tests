import ./samples { sound_shape, usual }
import ./shapes { at, line, polygon, rectangle }

test "an edge may slide to 4.5 mm from the fingertip, less the clearance, however it's turned" {
  // It can go 3 mm to the right and 4 mm down, which takes the edge's end straight at the notch.
  held = Stencil { ..sound_shape(), cut: rectangle(0, 0, 51, 24), sharp: [line(2, 2, 48, 2)] }
  (clearance, over) = (each(0, 1000, 6000), each(-5, 100))
  away = 9000 + 4500 - clearance + over
  shape = Stencil { ..held, notch: at(51, 6).plus(Point(away * 3 / 5, away * 4 / 5)) }
  expect is_safe(shape.turned(each(0..9) * 40), Margins { ..usual, clearance }, 0) == (over > 0)
}

test "an item may slide any distance that doesn't bring a sharp edge too near" {
  expect is_safe(sound_shape(), usual, 0)
  loose = Stencil { ..sound_shape(), cut: rectangle(-90, -90, 90, 21), sharp: [line(2, 2, 48, 2)] }
  expect is_safe(loose, usual, 0)
}

test "an item that could lie in its notch isn't safe, even if a neck keeps it from sliding there" {
  side = each(10, 22)
  upper = [(0, -12), (24, -12), (24, -2), (30, -2), (30, -10), (50, -10)]
  cut = polygon(upper + upper.reversed().map(((x, y)) => (x, -y)))
  outline = rectangle(1, -side / 2, 1 + side, side / 2)
  shape = Stencil { outline, balance: at(5, 0), notch: at(40, 0), cut, sharp: [line(1, -5, 1, 5)] }
  expect is_safe(shape, usual, 0) == (side > 20)
}
