import random
import ./allowances { cut_spare }
import ./geometry { Polygon }
import ./measures { clear_places, gap_after_sliding, gap_to }
import ./samples { item, usual }
import ./shapes { Spoke, at, fork, line, polygon, rectangle, star }
import ./squaring { Lie }

fn is_near(a: Point, b: Point) -> Bool { a.distance_to(b) < 200.0 }

fn in_lie(lie: Lie, tool: Item, margins: Margins = usual) -> List<Stencil> {
  usual_stencils(tool, margins).filter(stencil => stencil.lie == lie)
}

test "a bar may be notched on either side of its middle" {
  notches =
    in_lie(each(Lie.all), item(rectangle(0, 0, 200, 20))).map(s => s.notch).sorted_by(p => p.y)
  expect notches.size == 2
  expect is_near(notches[0], at(100, -9)) and is_near(notches[1], at(100, 29))
}

test "the notch follows a measured balance point, and a far side isn't offered" {
  stencils = in_lie(each(Lie.all), Item { ..item(rectangle(0, 0, 200, 40)), balance: at(60, 5) })
  expect stencils.size == 1 and is_near(stencils[0].notch, at(60, -9))
}

test "the notch goes between two prongs only if a finger fits there" {
  expect 5000 < usual_stencils(item(fork(20)), usual)[0].notch.x < 25_000
  expect usual_stencils(item(fork(17)), usual).all(s => s.notch.x < 0 or s.notch.x > 27_000)
}

test "no finger that comes straight at the balance point gets nearer" (spokes: [Spoke; 7]) {
  stencil = usual_stencils(item(star(spokes)), usual)[0]
  for degrees in 0..360 by 10 {
    var reach = 90_000
    while stencil.outline.distance_to(stencil.balance.plus(Point(reach - 500, 0).turned(degrees)))
        > 9700.0 {
      reach -= 500
    }

    expect stencil.notch.distance_to(stencil.balance) <= F64(reach)
  }
}

fn blade(breadth: Int, edges: [Segment]) -> Item {
  Item { ..item(rectangle(0, 0, 200, breadth)), sharp: edges }
}

fn notches_of(tool: Item) -> List<Point> { in_lie(:tidy, tool).map(stencil => stencil.notch) }

test "a notch goes on the spine, and the sharp side isn't offered" {
  notches = notches_of(blade(5, [line(0, 5, 200, 5)]))
  expect notches.size == 1 and is_near(notches[0], at(100, -9))
}

test "a blade that's under 5 mm wide is notched on its handle, however far that is" {
  // Beside the sharp side, 14 mm from the edge's end is 10.7 mm along. Across the blade it's 5.1.
  notches = notches_of(blade(4, [line(30, 4, 200, 4)]))
  expect notches.size == 1 and is_near(notches[0], Point(24_900, -9100))
}

test "the opposite side is offered where it's safe, if that's at most half a finger further" {
  notches = notches_of(blade(20, [line(95, 20, 200, 20)]))
  expect notches.size == 2 and is_near(notches[1], Point(84_300, 29_100))
  expect notches_of(blade(20, [line(89, 20, 200, 20)])).size == 1
}

type Margin = Int where 100 <= it <= 25_000

test "every notch is safe, and no safe place beside the item is nearer than the first" (
  spokes: [Spoke; 7],
  is_sharp: [Bool; 7],
  finger: Margin,
) {
  outline = star(spokes)
  edges = List.filled_by(7, i => i).filter(i => is_sharp[i]).map(i => outline.edge(i))
  tool = Item { ..item(outline), sharp: edges }
  needed = F64(finger) / 2.0 + 5000.0
  margins = Margins { ..usual, finger }
  stencils = usual_stencils(tool, margins)
  expect has_safe_place(tool, margins) != stencils.is_empty()
  for stencil in stencils {
    expect stencil.sharp.size == edges.size and gap_to(stencil.sharp, stencil.notch) >= needed
  }

  // Any spot that's nearer has to be right beside a place where the item would slide too far.
  reach = stencils.first()?.reach() else F64.infinity()
  nearer =
    clear_places(tool, finger, 60.0).filter(spot => spot.distance_to(tool.balance) <= reach - 10.0)
  if nearer.is_empty() { return }
  loose = places_along(clear_track(tool, finger), tool.balance)
    .filter(place => place.distance_to(tool.balance) < reach)
    .filter(place => with_safe_notch(tool, place, margins) is none)
  expect nearer.all(spot => loose.any(place => place.distance_to(spot) <= F64(500 + finger / 100)))
}

test "a notch goes further along a short tang, to where the blade can't follow it" {
  outline = polygon([(0, 3), (12, 3), (12, 0), (100, 0), (100, 10), (12, 10), (12, 7), (0, 7)])
  [first, ..] = usual_stencils(Item { ..item(outline), sharp: outline.edges()[2..5] }, usual)
    else panic("it has a safe place")
  expect gap_to(first.sharp, first.notch) > 14_500.0
  expect 3500.0 <= gap_after_sliding(first, usual.finger) < 4200.0
}

test "a small square that would go wholly into any notch has no safe place" {
  square = Item { ..item(rectangle(0, 0, 12, 12)), sharp: [line(0, 0, 12, 0)] }
  expect has_clear_place(square, usual.finger) and not has_safe_place(square, usual)
}

// A block with a hollow whose floor has its middle at the origin. That opens upward by a neck.
fn hollowed(neck: Int, neck_length: Int, width: Int, depth: Int) -> Polygon {
  (side, top) = (width / 2 + 4000, -depth - neck_length)
  right: List<Point> = [
    Point(width / 2, 0),
    Point(width / 2, -depth),
    Point(neck / 2, -depth - 100),
    Point(neck / 2, top),
    Point(side, top),
    Point(side, 10_000),
  ]
  Polygon { corners: right + right.reversed().map(corner => Point(-corner.x, corner.y)) }
}

test "a notch gets through any gap that's half a millimetre wider than the finger" (seed: u64) {
  set_time_limit(120s)
  var rng = random.new(seed)
  finger = 2 * (1000 + rng.below(each(12_000, 50_000)))
  neck = finger + 500 + 2 * rng.below(2) * rng.below(300)
  width = neck + rng.below(2) * rng.below(20_000)
  degrees = rng.below(8) * 45 + rng.below(2) * rng.below(45)
  outline = hollowed(neck, 200 + rng.below(20_000), width, finger + rng.below(20_000))
  tool = Item { ..item(outline.turned(degrees)), balance: Point(0, 0) }

  // The end of a gap is found to about a cell of the track's grid.
  nearest = finger / 2 + cut_spare
  expect usual_stencils(tool, Margins { ..usual, finger })[0].reach()
    < F64(nearest + 5 * nearest.isqrt() + 200)
}

type Clearance = Int where 0 <= it <= 4000

// An oversized cut would pass every check, and leave items over as too large.
fn expect_no_excess(lie: Lie, tool: Item, margins: Margins) {
  // A notch may be equally near two spikes, so its mouth is found before a turn's rounding can
  // change which is nearer.
  mouths = with_usual_notches(tool, margins).map(drawn => {
    notch = drawn.notch
    notch.toward(tool.outline.nearest_to(notch), 0.6).turned_finely(lie.degrees_for(tool.outline))
  })

  for index, stencil in in_lie(lie, tool, margins) {
    for degrees in 0..360 by 30 {
      (turned, mouth) = (stencil.turned(degrees), mouths[index].turned(degrees))
      needed = max(
        turned.outline.bounds().right + margins.clearance,
        max(turned.notch.x, mouth.x) + margins.finger / 2,
      )
      expect turned.cut.bounds().right < needed + 200
    }
  }
}

test "a cut reaches no further than the item's clearance and the notch" (
  spokes: [Spoke; 9],
  clearance: Clearance,
  wall: Margin,
  finger: Margin,
) {
  for lie in Lie.all {
    expect_no_excess(lie, item(star(spokes)), Margins { clearance, wall, finger })
  }
}

test "a notch that's equally near two spikes runs on toward just one" {
  margins = Margins { clearance: 0, wall: 100, finger: 15_316 }
  expect_no_excess(each(Lie.all), item(star([2, 1, 2, 1, 2, 1, 2, 2, 1])), margins)
}
