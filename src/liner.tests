import ./gaps
import ./shapes { Spoke, drawer, fork, rectangle, star }

fn Liner.place(edit self, cut: Polygon) -> Polygon? {
  var next_band = 0
  spot = try @find_spot(@sweep.footprint(cut), edit next_band, Int.max_value())
  placed = cut.map(corner => corner.plus(spot.offset))
  @reserve(placed)
  placed
}

test "a cut may fill the liner right up to its wall" {
  var liner = Liner.new(drawer(100, 50), 5000, each(Sweep.all))
  for cut in [rectangle(0, 0, 91, 40), rectangle(0, 0, 90, 41)] {
    expect not liner.could_hold(cut.bounds()) and liner.place(cut) is none
  }

  expect liner.could_hold(rectangle(0, 0, 90, 40).bounds())
  expect liner.place(rectangle(-90, 0, 0, 40)) == rectangle(5, 5, 95, 45)
  expect liner.place(rectangle(0, 0, 1, 1)) is none
}

test "a liner that's all wall holds nothing" {
  var liner = Liner.new(drawer(100, 8), 5000, each(Sweep.all))
  expect liner.place(rectangle(0, 0, 1, 1)) is none
}

test "a small cut nests between another's prongs" {
  var liner = Liner.new(drawer(46, 61), 3000, each(Sweep.all))
  expect liner.place(fork(30)) is not none
  expect liner.place(rectangle(0, 0, 25, 40)) is none
  expect liner.place(rectangle(0, 0, 23, 40)) is not none
}

type Wall = Int where 100 <= it <= 9000

test "cuts keep a wall from each other and from the edge" (
  outlines: [[Spoke; 7]; 8],
  wall: Wall,
  sweep: Sweep,
) {
  var liner = Liner.new(drawer(110, 80), wall, sweep), cuts = List<Polygon>()
  for spokes in outlines {
    cut = liner.place(star(spokes)) else continue
    expect gaps.surrounds(rectangle(0, 0, 110, 80), cut, wall)
    expect cuts.all(other => gaps.are_apart(cut, other, wall))
    cuts.push(cut)
  }

  expect cuts.size > 0
}
