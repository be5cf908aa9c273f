import ./gaps
import ./shapes { Spoke, at, fork, item, keyhole, rectangle, star, usual }
import ./thin_foam

fn is_near(a: Point, b: Point) -> Bool { a.distance_to(b) < 200.0 }

fn in_lie(lie: Lie, tool: Item, margins: Margins = usual) -> List<Stencil> {
  for_item(tool, margins).filter(stencil => stencil.lie == lie)
}

test "a bar may be notched on either side of its middle" {
  notches =
    in_lie(each(Lie.all), item(rectangle(0, 0, 200, 20))).map(s => s.notch).sorted_by(p => p.y)
  expect notches.size == 2
  expect is_near(notches[0], at(100, -9)) and is_near(notches[1], at(100, 29))
}

test "the notch follows a measured balance point, and a far side isn't offered" {
  stencils = in_lie(each(Lie.all), Item { ..item(rectangle(0, 0, 200, 40)), balance: at(60, 5) })
  expect stencils.size == 1 and is_near(stencils[0].notch, at(60, -9))
}

test "the notch goes between two prongs only if a finger fits there" {
  expect 5000 < for_item(item(fork(20)), usual)[0].notch.x < 25_000
  expect for_item(item(fork(17)), usual).all(s => s.notch.x < 0 or s.notch.x > 27_000)
}

test "foam is left between two prongs only if it's as thick as a wall" {
  expect gaps.encloses(for_item(item(fork(7)), usual)[0].cut, at(9, 10))
  expect not gaps.encloses(for_item(item(fork(9)), usual)[0].cut, at(9, 10))
}

test "an island of foam is left only if its neck is as thick as a wall" {
  expect gaps.encloses(for_item(item(keyhole(7)), usual)[0].cut, at(25, 25))
  expect not gaps.encloses(for_item(item(keyhole(9)), usual)[0].cut, at(25, 25))
}

test "a slot or a neck that's nearly as wide as the wall leaves no thin foam" {
  outline = each(fork(8), keyhole(8))
  margins = Margins { ..usual, wall: 5600 + 25 * each(0..20) }
  for stencil in for_item(item(outline), margins) {
    expect thin_foam.is_absent(stencil.cut, margins.wall)
  }
}

test "away from its notch, a pocket is snug" {
  for stencil in for_item(item(rectangle(0, 0, 200, 20)), usual) {
    for corner in stencil.cut.corners {
      expect corner.distance_to(stencil.notch) < 16_000.0
        or stencil.outline.distance_to(corner) < 1200.0
    }
  }
}

test "an outline that was traced askew is squared up" {
  bounds = for_item(item(rectangle(0, 0, 200, 20).turned(-37)), usual)[0].outline.bounds()
  expect (bounds.height() - 20_000).abs() <= 2
}

type Clearance = Int where 0 <= it <= 4000
type Margin = Int where 100 <= it <= 25_000

test "the item and a finger fit side by side in the cut" (
  spokes: [Spoke; 9],
  clearance: Clearance,
  wall: Margin,
  finger: Margin,
) {
  for stencil in for_item(item(star(spokes)), Margins { clearance, wall, finger }) {
    expect gaps.find_crossing(stencil.cut) is none
    expect thin_foam.is_absent(stencil.cut, wall)
    expect gaps.surrounds(stencil.cut, stencil.outline, clearance + 20)
    expect gaps.encloses(stencil.cut, stencil.notch)
    expect not gaps.encloses(stencil.outline, stencil.notch)
    expect stencil.cut.distance_to(stencil.notch) >= F64(finger) / 2.0
    expect 0.0 <= stencil.outline.distance_to(stencil.notch) - F64(finger) / 2.0 < 500.0
  }
}

// An oversized cut would pass every check, and leave items over as too large.
fn expect_no_excess(lie: Lie, tool: Item, margins: Margins) {
  // A notch may be equally near two spikes, so its mouth is found before a turn's rounding can
  // change which is nearer.
  mouths = notch_spots(tool, margins.finger).map(notch => {
    notch.toward(tool.outline.nearest_to(notch), 0.6).turned_finely(lie.degrees_for(tool.outline))
  })

  for index, stencil in in_lie(lie, tool, margins) {
    for degrees in 0..360 by 30 {
      (turned, mouth) = (stencil.turned(degrees), mouths[index].turned(degrees))
      needed = max(
        turned.outline.bounds().right + margins.clearance,
        max(turned.notch.x, mouth.x) + margins.finger / 2,
      )
      expect turned.cut.bounds().right < needed + 200
    }
  }
}

test "a cut reaches no further than the item's clearance and the notch" (
  spokes: [Spoke; 9],
  clearance: Clearance,
  wall: Margin,
  finger: Margin,
) {
  for lie in Lie.all {
    expect_no_excess(lie, item(star(spokes)), Margins { clearance, wall, finger })
  }
}

test "a notch that's equally near two spikes runs on toward just one" {
  margins = Margins { clearance: 0, wall: 100, finger: 15_316 }
  expect_no_excess(each(Lie.all), item(star([2, 1, 2, 1, 2, 1, 2, 2, 1])), margins)
}

test "no finger that comes straight at the balance point gets nearer" (spokes: [Spoke; 7]) {
  stencil = for_item(item(star(spokes)), usual)[0]
  for degrees in 0..360 by 10 {
    var reach = 90_000
    while stencil.outline.distance_to(stencil.balance.plus(Point(reach - 500, 0).turned(degrees)))
        > 9700.0 {
      reach -= 500
    }

    expect stencil.notch.distance_to(stencil.balance) <= F64(reach)
  }
}
