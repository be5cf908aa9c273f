import ./job { Drawer, Margins }
import ./shapes { Spoke, drawer, item, rectangle, star, usual }

fn plan_for(drawers: [Drawer], items: [Item]) -> Plan {
  nest(Job { margins: usual, drawers, items })
}

fn bar(length: Int, quantity: Int = 1, thickness: Int = 10) -> Item {
  item(rectangle(0, 0, length, 10), quantity, thickness)
}

expect plan_for([drawer(99, 99)], []) == Plan { pockets: [], left_over: [] }
expect plan_for([drawer(99, 99)], [bar(500, 0)]) == Plan { pockets: [], left_over: [] }

test "items spill into the next drawer, and then are left over" {
  found = plan_for([drawer(120, 45), drawer(45, 120)], [bar(100, 5)])
  expect found.pockets.map(pocket => pocket.drawer) == [0, 1]
  expect found.left_over == [LeftOver { item: 0, count: 3, reason: :no_room }]
}

test "an item skips a drawer that's too shallow" {
  drawers = [drawer(200, 200, [5, 5]), drawer(200, 200, [5, 5, 20, 5])]
  found = plan_for(drawers, [bar(50, 1, 11), bar(50, 1, 10)])
  expect found.pockets.map(p => (p.item, p.drawer, p.layers)) == [(1, 0, 2), (0, 1, 3)]
}

test "an item that no drawer could hold is left over with the reason" {
  drawers = [drawer(400, 400, [10]), drawer(100, 100, [20])]
  expect plan_for(drawers, [bar(50, 2, 21), bar(200, 1, 20)]).left_over == [
    LeftOver { item: 0, count: 2, reason: :too_thick },
    LeftOver { item: 1, count: 1, reason: :too_large },
  ]
}

test "an item that's longer than the drawer lies from corner to corner" {
  expect plan_for([drawer(300, 130)], [bar(298)]).left_over == []
}

test "a thin item gives way to one that needs the only deep drawer" {
  found =
    plan_for([drawer(120, 45, [30]), drawer(120, 45, [10])], [bar(100, 1, 10), bar(90, 1, 30)])
  expect found.pockets.map(pocket => (pocket.item, pocket.drawer)) == [(1, 0), (0, 1)]
}

test "items lie square when there's room" {
  found = plan_for([drawer(300, 300)], [bar(100, 6)])
  expect found.pockets.map(pocket => pocket.shape.outline.bounds().height()) == [10_000; 6]
}

type Few = Int where 0 <= it <= 4
type Thickness = Int where 1 <= it <= 12
type Side = Int where 40 <= it <= 160
type Clearance = Int where 0 <= it <= 3000
type Margin = Int where 100 <= it <= 15_000

test "any job passes the audit, and no item is stretched or mirrored" (
  tools: [([Spoke; 7], Few, Thickness); 3],
  sizes: [(Side, Side, [Thickness; 2]); 2],
  clearance: Clearance,
  wall: Margin,
  finger: Margin,
) {
  job = Job {
    margins: Margins { clearance, wall, finger },
    drawers: sizes.map(((width, length, layers)) => drawer(width, length, layers)),
    items: tools.map(((spokes, quantity, thickness)) => item(star(spokes), quantity, thickness)),
  }

  for pocket in nest(job).pockets {
    (given, placed) = (job.items[pocket.item].outline, pocket.shape.outline)
    expect placed.edges().sum(edge => edge.from.cross(edge.to)) > 0  // A star runs clockwise.
    for i in 0..7 {
      for j in 0..i {
        span = given.corners[i].distance_to(given.corners[j])
        expect (placed.corners[i].distance_to(placed.corners[j]) - span).abs() < 3.0
      }
    }
  }
}
