import ./samples { drawer, item, rounded, sound_shape, usual }
import ./shapes { Spoke, at, line, polygon, rectangle, star }

fn pocket_at(x: Int, y: Int, in_drawer: Size = 0, shape: Stencil = sound_shape()) -> Pocket {
  Pocket {
    number: 1,
    item: 0,
    drawer: in_drawer,
    layers: 1,
    status: :new,
    shape: shape.map(p => p.plus(Point(x, y))),
  }
}

fn passes(
  pockets: [Pocket],
  shape: Polygon = sound_shape().outline,
  edges: [Segment] = [],
) -> Bool {
  job = Job {
    margins: usual,
    drawers: [drawer(200, 100), drawer(200, 100)],
    items: [Item { ..item(shape), sharp: edges }],
  }

  is_safe_to_cut(job, pockets)
}

test "a wall between pockets may not be a micrometre too thin" {
  expect passes([pocket_at(6000, 6000), pocket_at(62_000, 6000)])
  expect not passes([pocket_at(6000, 6000), pocket_at(61_999, 6000)])
}

test "pockets may share a place only in different drawers" {
  expect not passes([pocket_at(6000, 6000), pocket_at(6000, 6000)])
  expect passes([pocket_at(6000, 6000), pocket_at(6000, 6000, in_drawer: 1)])
}

test "every edge of the liner keeps its wall" {
  expect passes([pocket_at(144_000, 54_000)])
  (x, y) = each((5999, 6000), (6000, 5999), (144_001, 6000), (6000, 54_001))
  expect not passes([pocket_at(x, y)])
}

test "every round corner keeps its wall" {
  job = Job {
    margins: usual,
    drawers: [rounded(200, 100, 31)],
    items: [item(sound_shape().outline)],
  }

  // One corner of the cut is 15 mm across and 20 mm down from a curve's centre, so it's 25 mm away.
  ((x, right), (y, down)) = (each((16_000, -1), (134_000, 1)), each((11_000, -1), (49_000, 1)))
  expect is_safe_to_cut(job, [pocket_at(x, y)])
  expect not is_safe_to_cut(job, [each(pocket_at(x + right, y), pocket_at(x, y + down))])
}

test "a tight pocket, a cramped notch and a tangled cut are refused" {
  shape = each(
    Stencil { ..sound_shape(), outline: rectangle(0, 2, 48, 20) },
    Stencil { ..sound_shape(), notch: at(25, 28) },
    Stencil { ..sound_shape(), notch: at(25, 32) },
    Stencil { ..sound_shape(), notch: at(25, 11) },
    Stencil { ..sound_shape(), notch: at(25, 60) },
    Stencil { ..sound_shape(), cut: polygon([(0, 0), (50, 0), (50, 45), (55, 40), (0, 40)]) },
  )
  expect not passes([pocket_at(6000, 6000, shape: shape)], shape.outline)
}

test "a sound pocket is refused if it was made for another shape than the job's item" {
  blade = polygon([(2, 2), (48, 2), (30, 20), (2, 20)])
  pockets = [pocket_at(6000, 6000, shape: Stencil { ..sound_shape(), outline: blade })]
  expect passes(pockets, blade.turned(33).map(corner => corner.plus(at(-70, 400))))

  other = each(
    blade.map(corner => Point(-corner.x, corner.y)),
    blade.map(corner => Point(corner.x * 1001 / 1000, corner.y)),
    blade.map(corner => Point(corner.x, corner.y * 1001 / 1000)),
    polygon([(2, 2), (48, 2), (30, 20), (2, 21)]),
    polygon([(2, 2), (48, 2), (30, 20)]),
    polygon([(2, 2), (48, 2), (30, 20), (2, 20), (0, 9)]),
  )
  expect not passes(pockets, other)
}

type Degrees = Int where 0 <= it < 360
type Shrink = Int where 1 <= it <= 200

test "an outline of any size is recognized after two turns, unless it's turned over" (
  spokes: [Spoke; 7],
  shrink: Shrink,
  turns: [Degrees; 2],
) {
  large = star(spokes).map(corner => Point(corner.x * 300, corner.y * 300))
  small = star(spokes).map(corner => Point(corner.x / shrink, corner.y / shrink))
  for given in [large, small] {
    expect is_turned_copy(given.turned(turns[0]).turned(turns[1]).corners, given.corners)
  }

  mirrored = large.map(corner => Point(corner.y, corner.x))
  expect not is_turned_copy(mirrored.turned(turns[0]).corners, large.corners)
}

test "a cut may not leave a strip of foam that's thinner than the wall" {
  slot = each(5, 6)
  cut = polygon([
    (0, 0),
    (50, 0),
    (50, 40),
    (3 + slot, 40),
    (3 + slot, 25),
    (3, 25),
    (3, 40),
    (0, 40),
  ])
  expect passes([pocket_at(6000, 6000, shape: Stencil { ..sound_shape(), cut })]) == (slot == 6)
}

test "the clearance is kept from the job's item, even if the pocket's outline has drifted inward" {
  shape = sound_shape()
  outline = shape.outline.map(corner => Point(min(corner.x, 47_997), corner.y))
  right = each(48_999, 49_020)
  cut = shape.cut.map(corner => Point(min(corner.x, right), corner.y))
  expect passes([pocket_at(6000, 6000, shape: Stencil { ..shape, outline, cut })])
    == (right > 49_000)
}

test "a fingertip may not be within 5 mm of its item's sharp edge, even in the middle of that" {
  y = each(15_950, 16_000, 16_001)
  edges: List<Segment> = [line(2, 2, 48, 2), Segment { from: Point(2000, y), to: Point(48_000, y) }]
  pocket = pocket_at(6000, 6000, shape: Stencil { ..sound_shape(), sharp: edges })

  // Exactly 5 mm leaves nothing for a curve that was straightened.
  expect passes([pocket], edges: edges) == (y == 15_950)
}

test "a fingertip may not be within 5 mm of another item's sharp edge in its drawer" {
  blade = Stencil { ..sound_shape(), sharp: [line(2, 2, 48, 2)] }
  (y, in_drawer) = (each(41_900, 42_100), each(0, 1))
  (back, front) = (pocket_at(0, 0, shape: blade), pocket_at(0, y, in_drawer, blade))
  expect are_notches_clear(each([back, front], [front, back]), usual.finger)
    == (y > 42_000 or in_drawer == 1)
}

test "a pocket is refused if its sharp edges aren't where the job has them" {
  pockets = [pocket_at(6000, 6000, shape: Stencil { ..sound_shape(), sharp: [line(2, 2, 48, 2)] })]
  expect passes(pockets, edges: [line(2, 2, 48, 2)])
  expect not passes(pockets, edges: [line(2, 20, 48, 20)])
  expect not passes(pockets, edges: [line(2, 2, 48, 2), line(2, 20, 48, 20)])
  expect not passes([pocket_at(6000, 6000)], edges: [line(2, 20, 48, 20)])
}

test "only a new pocket is refused for letting its item slide too far" {
  loose = pocket_at(6000, 6000, shape: Stencil { ..sound_shape(), sharp: [line(2, 2, 48, 2)] })
  status = each(plan.Status.all)
  expect are_safe_to_slide_in([Pocket { ..loose, status }], usual) == (status is not :new)
}
