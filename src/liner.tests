import ./gaps
import ./measures { foam_to_edge }
import ./samples { drawer, rounded, sound_shape, usual }
import ./shapes { Spoke, at, fork, line, rectangle, star }

fn with_wall(wall: Int) -> Margins { Margins { ..usual, wall } }

fn Liner.place_stencil(edit self, shape: Stencil) -> Stencil? {
  var next_band = 0
  spot = try @find_spot(@sweep.footprint(shape), edit next_band, Int.max_value())
  placed = shape.map(point => point.plus(spot.offset))
  @reserve(placed)
  placed
}

fn Liner.place(edit self, cut: Polygon) -> Polygon? {
  @place_stencil(Stencil { ..sound_shape(), cut })?.cut
}

test "a cut may fill the liner right up to its wall" {
  var liner = Liner.new(drawer(100, 50), with_wall(5000), each(Sweep.all))
  for cut in [rectangle(0, 0, 91, 40), rectangle(0, 0, 90, 41)] {
    expect not liner.could_hold(cut) and liner.place(cut) is none
  }

  expect liner.could_hold(rectangle(0, 0, 90, 40))
  expect liner.place(rectangle(-90, 0, 0, 40)) == rectangle(5, 5, 95, 45)
  expect liner.place(rectangle(0, 0, 1, 1)) is none
}

test "a liner that's all wall holds nothing" {
  var liner = Liner.new(drawer(100, 8), with_wall(5000), each(Sweep.all))
  expect liner.place(rectangle(0, 0, 1, 1)) is none
}

test "a small cut nests between another's prongs" {
  var liner = Liner.new(drawer(46, 61), with_wall(3000), each(Sweep.all))
  expect liner.place(fork(30)) is not none
  expect liner.place(rectangle(0, 0, 25, 40)) is none
  expect liner.place(rectangle(0, 0, 23, 40)) is not none
}

type Wall = Int where 100 <= it <= 9000

test "cuts keep a wall from each other and from the edge" (
  outlines: [[Spoke; 7]; 8],
  wall: Wall,
  sweep: Sweep,
) {
  var liner = Liner.new(drawer(110, 80), with_wall(wall), sweep), cuts = List<Polygon>()
  for spokes in outlines {
    cut = liner.place(star(spokes)) else continue
    expect gaps.surrounds(rectangle(0, 0, 110, 80), cut, wall)
    expect cuts.all(other => gaps.are_apart(cut, other, wall))
    cuts.push(cut)
  }

  expect cuts.size > 0
}

type Corner = Int where 0 <= it <= 40

test "cuts keep a wall from round corners" (
  outlines: [[Spoke; 7]; 8],
  wall: Wall,
  corner: Corner,
  sweep: Sweep,
) {
  var liner = Liner.new(rounded(110, 80, corner), with_wall(wall), sweep)
  for index, spokes in outlines {
    cut = liner.place(star(spokes)) else {
      expect index > 0
      continue
    }

    expect foam_to_edge(cut, rounded(110, 80, corner)) >= F64(wall)
  }
}

test "a cut may fill an empty liner right up to the wall at each curve" {
  // The cut's corners are 25 mm from its middle, and its top isn't on a band's line.
  less = each(0, 1)
  var liner = Liner.new(rounded(60, 60, 30), with_wall(5000 + less), each(Sweep.all))
  cut = rectangle(0, 0, 1, 1).map(p => Point(p.x * 468 / 10, p.y * 176 / 10))
  expect liner.could_hold(cut) == (less == 0)
  expect (liner.place(cut) == cut.map(p => p.plus(Point(6600, 21_200)))) == (less == 0)
  expect liner.place(cut) is none
}

test "cuts use the foam within each curve" {
  var liner = Liner.new(rounded(100, 100, 50), with_wall(1000), each(Sweep.all)), count = 0
  while liner.place(rectangle(0, 0, 5, 5)) is not none { count += 1 }
  expect count > 121  // The largest square in this circle holds no more.
}

test "behind a thin wall, a pocket is set back only if a notch would face a sharp edge" {
  // The fingertip ends 1 mm inside the front of the cut, and the edge is 2 mm inside the back.
  blade = Stencil { ..sound_shape(), sharp: [line(2, 2, 48, 2)] }
  (first, second, top) = each(
    (sound_shape(), sound_shape(), 42_500),
    (blade, sound_shape(), 42_500),
    (blade.turned(180), blade, 42_500),
    (sound_shape(), blade, 43_500),
    (blade.turned(180), sound_shape().turned(180), 43_500),
  )
  var liner = Liner.new(drawer(52, 100), with_wall(1000), :from_back)
  expect liner.place_stencil(first) is not none
  expect liner.place_stencil(second)?.cut.bounds().top == top
}

test "a pocket is shifted along until its notch is past a neighbour's sharp edge" {
  var liner = Liner.new(drawer(90, 84), with_wall(1000), :from_back)
  _ = liner.place_stencil(Stencil { ..sound_shape(), sharp: [line(2, 40, 48, 40)] })
  placed = liner.place_stencil(sound_shape().turned(180)) else panic("there's room")
  expect placed.cut.bounds().top == 42_500
  expect 14_000.0 < placed.notch.distance_to(at(49, 41)) < 14_600.0
}
