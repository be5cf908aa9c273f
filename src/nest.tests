import ./job { Drawer }
import ./shapes { drawer, item, rectangle, usual }

fn plan_for(drawers: [Drawer], items: [Item]) -> Plan {
  nest(Job { margins: usual, drawers, items })
}

fn bar(length: Int, quantity: Int = 1, thickness: Int = 10) -> Item {
  item(rectangle(0, 0, length, 10), quantity, thickness)
}

expect plan_for([drawer(99, 99)], []) == Plan { pockets: [], left_over: [] }
expect plan_for([drawer(99, 99)], [bar(500, 0)]) == Plan { pockets: [], left_over: [] }

test "items spill into the next drawer, and then are left over" {
  found = plan_for([drawer(120, 45), drawer(45, 120)], [bar(100, 5)])
  expect found.pockets.map(pocket => pocket.drawer) == [0, 1]
  expect found.left_over == [LeftOver { item: 0, count: 3, reason: :no_room }]
}

test "an item skips a drawer that's too shallow" {
  drawers = [drawer(200, 200, [5, 5]), drawer(200, 200, [5, 5, 20, 5])]
  found = plan_for(drawers, [bar(50, 1, 11), bar(50, 1, 10)])
  expect found.pockets.map(p => (p.item, p.drawer, p.layers)) == [(1, 0, 2), (0, 1, 3)]
}

test "an item that no drawer could hold is left over with the reason" {
  drawers = [drawer(400, 400, [10]), drawer(100, 100, [20])]
  expect plan_for(drawers, [bar(50, 2, 21), bar(200, 1, 20)]).left_over == [
    LeftOver { item: 0, count: 2, reason: :too_thick },
    LeftOver { item: 1, count: 1, reason: :too_large },
  ]
}

test "an item that's longer than the drawer lies from corner to corner" {
  expect plan_for([drawer(300, 130)], [bar(298)]).left_over == []
}
