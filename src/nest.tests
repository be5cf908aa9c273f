import random
import ./allowances { cut_spare }
import ./gaps
import ./geometry { Bounds, Point, Polygon, Segment }
import ./job { Drawer, Item, Margins }
import ./liner { Liner, Sweep }
import ./measures { clear_places, foam_to_edge, gap_after_sliding }
import ./notching
import ./outline
import ./placing
import ./samples { drawer, item, rounded, usual }
import ./shapes { Spoke, at, line, polygon, rectangle, star }

type Few = Int where 0 <= it <= 4
type Thickness = Int where 1 <= it <= 12
type Side = Int where 40 <= it <= 160
type BarLength = Int where 15 <= it <= 110
type Breadth = Int where 10 <= it <= 90
type Clearance = Int where 0 <= it <= 3000
type Margin = Int where 100 <= it <= 15_000
type Thin = Int where 100 <= it <= 4000
type Finger = Int where 4000 <= it <= 25_000
type Stray = Int where -2000 <= it <= 2000
type Degrees = Int where 0 <= it < 360
type Percent = Int where 0 <= it <= 100
type Bars = [(BarLength, Few, Thickness); 3]
type Sizes = [(Side, Side, Thickness); 3]

fn plan_for(drawers: [Drawer], items: [Item]) -> Plan {
  nest(Job { margins: usual, drawers, items })
}

fn bar(length: Int, quantity: Int = 1, thickness: Int = 10) -> Item {
  item(rectangle(0, 0, length, 10), quantity, thickness)
}

fn job_of(bars: Bars, sizes: Sizes) -> Job {
  Job {
    margins: usual,
    drawers: sizes.map(((width, length, depth)) => drawer(width, length, [depth, 3])),
    items: bars.map(((length, quantity, thickness)) => bar(length, quantity, thickness)),
  }
}

fn with_roundness(square: Drawer, roundness: Percent) -> Drawer {
  Drawer { ..square, corner: min(square.width, square.length) * roundness / 200 }
}

// ## Every item gets a sound pocket, or a reason

expect plan_for([drawer(99, 99)], []) == Plan { pockets: [], left_over: [], last_number: 0 }

expect plan_for([drawer(99, 99)], [bar(500, 0)])
  == Plan { pockets: [], left_over: [], last_number: 0 }

test "an item that no drawer could hold is left over with the reason" {
  drawers = [drawer(400, 400, [10]), drawer(100, 100, [20])]
  expect plan_for(drawers, [bar(50, 2, 21), bar(200, 1, 20)]).left_over == [
    LeftOver { item: 0, count: 2, reason: :too_thick },
    LeftOver { item: 1, count: 1, reason: :too_large },
  ]
}

test "any job passes the audit, and no item is stretched or mirrored" (
  tools: [([Spoke; 7], Few, Thickness); 3],
  sizes: [(Side, Side, [Thickness; 2]); 2],
  clearance: Clearance,
  wall: Margin,
  finger: Margin,
) {
  job = Job {
    margins: Margins { clearance, wall, finger },
    drawers: sizes.map(((width, length, layers)) => drawer(width, length, layers)),
    items: tools.map(((spokes, quantity, thickness)) => item(star(spokes), quantity, thickness)),
  }

  for pocket in nest(job).pockets {
    (given, placed) = (job.items[pocket.item].outline, pocket.shape.outline)
    expect placed.edges().sum(edge => edge.from.cross(edge.to)) > 0  // A star runs clockwise.
    for i in 0..7 {
      reach = given.corners[i].distance_to(job.items[pocket.item].balance)
      expect (placed.corners[i].distance_to(pocket.shape.balance) - reach).abs() < 3.0
      for j in 0..i {
        span = given.corners[i].distance_to(given.corners[j])
        expect (placed.corners[i].distance_to(placed.corners[j]) - span).abs() < 3.0
      }
    }
  }
}

// ## Choosing a drawer

test "items spill into the next drawer, and then are left over" {
  found = plan_for([drawer(120, 45), drawer(45, 120)], [bar(100, 5)])
  expect found.pockets.map(pocket => pocket.drawer) == [0, 1]
  expect found.left_over == [LeftOver { item: 0, count: 3, reason: :no_room }]
}

test "an item skips a drawer that's too shallow" {
  drawers = [drawer(200, 200, [5, 5]), drawer(200, 200, [5, 5, 20, 5])]
  found = plan_for(drawers, [bar(50, 1, 11), bar(50, 1, 10)])
  expect found.pockets.map(p => (p.item, p.drawer, p.layers)) == [(1, 0, 2), (0, 1, 3)]
}

test "a drawer that's exactly large enough is used, and one that's a micrometre less is too small" {
  tool = Item { ..bar(100), balance: at(50, 0) }
  [shape, _] = notching.usual_stencils(tool, usual) else panic("the far side isn't offered")
  (cut, less) = (shape.cut.bounds(), each(0, 1))
  snug = Drawer {
    ..drawer(1, 1),
    width: cut.width() + 2 * usual.wall - less,
    length: cut.height() + 2 * usual.wall,
  }

  reasons = plan_for([snug], [tool]).left_over.map(left => left.reason)
  expect reasons == List.filled(less, Reason.too_large)
}

// Whether the cut's box would fit among the boxes of a drawer's pockets. A box that fits can slide
// left and back until it's stopped, so those are the only places to try. The nesting sees foam in
// bands of half a millimetre, so it's allowed to miss a space with less than `spare` all round.
// A round corner can stop a box anywhere, so a few more places are tried along that.
fn has_space(job: Job, plan: Plan, drawer_index: Int, cut: Bounds) -> Bool {
  spare = 1100
  (gap, drawer) = (job.margins.wall + spare, job.drawers[drawer_index])
  taken = plan.pockets.filter(p => p.drawer == drawer_index).map(p => p.shape.cut.bounds())
  starts = List.filled_by(drawer.corner / 5000 + 1, step => gap + step * 5000)
  for left in taken.map(box => box.right + gap) + starts {
    for top in taken.map(box => box.bottom + gap) + starts {
      box = Bounds { left, top, right: left + cut.width(), bottom: top + cut.height() }
      if box.right + gap > drawer.width or box.bottom + gap > drawer.length { continue }
      corners: List<Point> = [
        Point(left, top),
        Point(box.right, top),
        Point(box.right, box.bottom),
        Point(left, box.bottom),
      ]
      if foam_to_edge(Polygon { corners }, drawer) < F64(gap) { continue }
      if taken.all(other => gaps.are_bounds_apart(box, other, gap)) { return true }
    }
  }

  false
}

fn expect_no_space_passed(job: Job) {
  found = nest(job)
  for index, tool in job.items {
    for drawer_index, passed in job.drawers {
      so_far = found.pockets.count(p => p.item == index and p.drawer <= drawer_index)
      if so_far == tool.quantity or passed.layers.sum() < tool.thickness { continue }
      for shape in notching.usual_stencils(tool, job.margins) {
        for degrees in [0, 90] {
          expect not has_space(job, found, drawer_index, shape.cut.turned(degrees).bounds())
        }
      }
    }
  }
}

test "an item passes a drawer only if that's too shallow or has no space for it" (
  bars: Bars,
  sizes: Sizes,
) {
  set_time_limit(120s)
  expect_no_space_passed(job_of(bars, sizes))
}

test "an item passes a round drawer only if that's too shallow or has no space for it" (
  bars: Bars,
  sizes: Sizes,
  roundness: Percent,
) {
  set_time_limit(120s)
  job = job_of(bars, sizes)
  expect_no_space_passed(Job {
    ..job,
    drawers: job.drawers.map(square => with_roundness(square, roundness)),
  })
}

test "copies of one item fill a drawer until it has no space" {
  job = Job { margins: usual, drawers: [drawer(500, 400)], items: [bar(30, 200)] }
  found = nest(job)
  expect found.left_over.map(left => left.reason) == [Reason.no_room]
  expect not has_space(job, found, 0, found.pockets[0].shape.cut.bounds())
}

// ## Choosing a strategy

test "a thin item gives way to one that needs the only deep drawer" {
  found =
    plan_for([drawer(120, 45, [30]), drawer(120, 45, [10])], [bar(100, 1, 10), bar(90, 1, 30)])
  expect found.pockets.map(pocket => (pocket.item, pocket.drawer)) == [(1, 0), (0, 1)]
}

fn unnumbered(pockets: [Pocket]) -> List<Pocket> {
  pockets.map(pocket => Pocket { ..pocket, number: 0 })
}

test "the first strategy that leaves the fewest items over wins" (bars: Bars, sizes: Sizes) {
  set_time_limit(120s)
  job = job_of(bars, sizes)
  fittings = Fittings(job)
  plans = strategy.by_preference().map(how => attempt(fittings, Kept {}, how).plan)
  best =
    plans.min_by(found => found.left_over.sum(left => left.count)) else panic("there are eighteen")
  expect plans.size == 18

  // Topping it up may add pockets, which take numbers among the others, but moves none.
  found = nest(job)
  (before, after) = (unnumbered(best.pockets), unnumbered(found.pockets))
  expect after.filter(pocket => before.has(pocket)) == before
  if found.pockets.size == best.pockets.size { expect found == best }
}

// Whether a new search of the finished drawer finds room, at a multiple of 15°.
fn finds_room(job: Job, found: Plan, tool: Item, sweep: Sweep) -> Bool {
  var foam = Liner.new(job.drawers[0], job.margins, sweep)
  for pocket in found.pockets { foam.reserve(pocket.shape) }
  poses = placing.every_pose(notching.usual_stencils(tool, job.margins), 15, sweep)
  not placing.place(edit foam, poses, 1).is_empty()
}

// Bars that only go lengthwise in a narrow drawer often leave a gap that runs on a slant.
test "nothing is left over that still fits the finished drawer" (seed: u64) {
  set_time_limit(120s)
  var rng = random.new(seed)
  job = Job {
    margins: usual,
    drawers: [drawer(70 + rng.below(10), 110 + rng.below(25))],
    items: [40, 60, 85].map(least => bar(least + rng.below(20), 1 + rng.below(2))),
  }

  found = nest(job)
  for left in found.left_over {
    // The plan was made by one sweep, whose bands may miss a tight fit that the other's find.
    expect not Sweep.all.all(sweep => finds_room(job, found, job.items[left.item], sweep))
  }
}

// ## Turning items

test "items lie square when there's room" {
  found = plan_for([drawer(300, 300)], [bar(100, 6)])
  expect found.pockets.map(pocket => pocket.shape.outline.bounds().height()) == [10_000; 6]
}

test "an item that's longer than the drawer lies from corner to corner" {
  expect plan_for([drawer(300, 130)], [bar(298)]).left_over == []
}

test "items lie on a slant if that places more of them" {
  triangles = item(polygon([(0, 0), (80, 0), (40, 69)]), 5)  // Only four fit by quarter turns.
  expect plan_for([drawer(190, 180)], [triangles]).left_over == []
}

test "an item goes on a slant into the room that square ones have left" {
  expect plan_for([drawer(75, 125)], [bar(70), bar(50), bar(95)]).left_over == []
}

test "a bar that was traced at 30.5° fits the narrow drawer that it fits when drawn level" {
  traced = outline.read("M 0,0 344.652,203.015 334.501,220.248 -10.151,17.233")  // 400 by 20
  expect plan_for([drawer(420, 53)], [item(traced)]).left_over == []
}

test "a square that was traced 3° askew still goes twelve to a drawer" {
  traced = rectangle(0, 0, 100, 100).turned(each(0, 3))
  expect plan_for([drawer(442, 390)], [item(traced, 12)]).left_over == []
}

type Hundredths = Int where 0 <= it < 36_000
type RowItemLength = Int where 100 <= it <= 400
type Copies = Int where 1 <= it <= 4

test "a row that fits when it's drawn level fits at whatever angle it was traced" (
  length: RowItemLength,
  breadth: Breadth,
  copies: Copies,
  askew: Hundredths,
) {
  set_time_limit(120s)
  level = rectangle(0, 0, length, breadth)
  cut = notching.usual_stencils(item(level), usual)[0].cut.bounds()
  snug = Drawer {
    ..drawer(1, 1),
    width: copies * (cut.width() + usual.wall + 700) + usual.wall,
    length: cut.height() + 2 * usual.wall + cut_spare,
  }

  angle = (F64(askew) / 100.0).to_radians()
  traced = level.map(corner => {
    (x, y) = (F64(corner.x), F64(corner.y))
    Point.rounded(x * angle.cos() - y * angle.sin(), x * angle.sin() + y * angle.cos())
  })

  expect plan_for([snug], [item(traced, copies)]).left_over == []
}

// ## Round corners

test "an item that only square corners would hold is too large, or goes in the next drawer" {
  expect plan_for([rounded(300, 130, 65)], [bar(298)]).left_over
    == [LeftOver { item: 0, count: 1, reason: :too_large }]
  found = plan_for([rounded(300, 130, 65), rounded(300, 130, 12)], [bar(298, 2)])
  expect found.pockets.map(pocket => pocket.drawer) == [1]
  expect found.left_over == [LeftOver { item: 0, count: 1, reason: :no_room }]
}

test "an item takes the smallest round drawer that holds its cut in the middle" (
  spokes: [Spoke; 6],
  roundness: Percent,
  degrees: Degrees,
) {
  set_time_limit(120s)
  tool = item(star(spokes))
  cut = notching.usual_stencils(tool, usual)[0].cut.turned(degrees)
  box = cut.bounds()
  for border in usual.wall..100_000 by 20 {
    square = Drawer {
      ..drawer(1, 1),
      width: box.width() + 2 * border,
      length: box.height() + 2 * border,
    }

    snug = with_roundness(square, roundness)
    centred = cut.map(point => point.plus(Point(border - box.left, border - box.top)))
    if foam_to_edge(centred, snug) < F64(usual.wall) { continue }
    [pocket] = plan_for([snug], [tool]).pockets else panic("it fits")
    expect foam_to_edge(pocket.shape.cut, snug) >= F64(usual.wall)
    return
  }

  panic("some drawer holds it")
}

// ## Sharp edges

test "no fingertip is within 5 mm of any sharp edge in its drawer, however thin the wall" (
  lengths: [BarLength; 2],
  clearance: Clearance,
  wall: Thin,
  finger: Margin,
  stray: Stray,
) {
  set_time_limit(120s)
  edge = Segment { from: Point(5000, stray), to: Point(lengths[0] * 1000, stray) }
  knife = Item { ..bar(lengths[0], 5), sharp: [edge] }
  job = Job {
    margins: Margins { clearance, wall, finger },
    drawers: [drawer(150, 110)],
    items: [knife, bar(lengths[1], 3)],
  }

  pockets = nest(job).pockets
  edges = pockets.flat_map(pocket => pocket.shape.sharp)
  expect edges.size == pockets.count(pocket => pocket.item == 0) and pockets.size > 1
  for pocket in pockets {
    expect edges.all(sharp => sharp.distance_to(pocket.shape.notch) >= F64(finger) / 2.0 + 5000.0)
  }
}

fn expect_safe_to_slide(tool: Item, margins: Margins, liner: Drawer) {
  if not notching.has_safe_place(tool, margins) { return }
  for pocket in nest(Job { margins, drawers: [liner], items: [tool] }).pockets {
    expect gap_after_sliding(pocket.shape, margins.finger) >= F64(4500 - margins.clearance)
  }
}

test "sliding keeps any item's sharp edges 4.5 mm from its fingertip, less the clearance" (
  seed: u64,
) {
  set_time_limit(120s)
  var rng = random.new(seed)
  longest = 4 + rng.below(20)
  shape = star(List.filled_by(3 + rng.below(5), _ => Spoke(2 + rng.below(longest))))
  margins = Margins {
    clearance: rng.below(6000),
    wall: 100 + rng.below(12_000),
    finger: 8000 + rng.below(17_000),
  }

  tool = Item { ..item(shape, 2), sharp: shape.edges()[..1 + rng.below(2)] }
  expect_safe_to_slide(tool, margins, drawer(200, 200))
}

test "a narrow blade can't slide too near its fingertip, even if its notch has to move" (
  seed: u64,
) {
  set_time_limit(120s)
  var rng = random.new(seed)
  (length, breadth) = (12 + rng.below(40), 3 + rng.below(20))
  edge = line(rng.below(length), 0, length, 0)
  tool = Item { ..item(rectangle(0, 0, length, breadth)), sharp: [edge] }
  expect_safe_to_slide(tool, usual, drawer(200, 33 + rng.below(breadth)))
}

// ## Moving a notch

fn reach(shape: Stencil) -> F64 { shape.notch.distance_to(shape.balance) }

test "a notch moves for a drawer that the cut then fills exactly" {
  (tin, less) = (item(rectangle(0, 0, 110, 100)), each(0, 100))
  snug = Drawer { ..drawer(400, 1), length: 114_200 - less }
  expect plan_for([snug], [tin]).pockets.size == if less == 0 { 1 } else { 0 }
}

test "items with a moved notch lie square, and don't stagger their notches to squeeze in" {
  found = plan_for([each(drawer(400, 120), drawer(120, 400))], [item(rectangle(0, 0, 110, 100), 3)])
  expect found.left_over == [LeftOver { item: 0, count: 1, reason: :no_room }]
  for pocket in found.pockets {
    bounds = pocket.shape.outline.bounds()
    expect min(bounds.width(), bounds.height()) == 100_000
  }
}

test "a notch that moved for one drawer is back in its usual place in the next" {
  found = plan_for([drawer(150, 120), drawer(150, 140)], [item(rectangle(0, 0, 110, 100), 2)])
  expect found.pockets.map(pocket => (reach(pocket.shape) / 1000.0).round()) == [64.0, 59.0]
}

test "a notch moves if it's only the round corners that it doesn't clear" {
  tin = Item { ..item(rectangle(0, 0, 100, 100)), balance: at(3, 2) }
  reaches = [0, 82].map(corner => {
    plan_for([rounded(164, 164, corner)], [tin]).pockets.map(pocket => reach(pocket.shape))
  })

  expect reaches[0][0] < 11_200.0 and 11_500.0 < reaches[1][0] < 29_200.0
}

type Longer = Int where 0 <= it <= 60

test "a box's notch moves to its end just if it has to, and that's at most a finger further" (
  breadth: Breadth,
  longer: Longer,
  is_roomy: Bool,
  is_turned: Bool,
) {
  set_time_limit(120s)

  // A notch on a long side needs 17 mm more than the first of these.
  across = 20 + breadth + if is_roomy { 32 } else { 15 }
  tin = item(rectangle(0, 0, 20 + breadth + longer, 20 + breadth), 4)
  found = plan_for([if is_turned { drawer(across, 400) } else { drawer(400, across) }], [tin])
  fits = is_roomy or longer <= 36
  expect found.left_over.all(left => left.reason == if fits { :no_room } else { :too_large })
  expect found.pockets.is_empty() != fits
  for pocket in found.pockets {
    side = 20 + breadth + if is_roomy { 0 } else { longer }
    expect (reach(pocket.shape) - F64(side * 500 + 9100)).abs() < 50.0
  }
}

// Whether the item would slide too far with a notch at this place or right beside it. Places are
// only tried every half millimetre, so a safe one that's next to a loose one may be missed. Each
// needs a cut traced, so this tries one in five.
fn is_loose_near(place: Point, tool: Item, margins: Margins) -> Bool {
  beside =
    clear_places(tool, margins.finger, 100.0).filter(other => other.distance_to(place) < 750.0)
  not tool.sharp.is_empty()
    and beside.chunks(5).any(few => notching.with_safe_notch(tool, few[0], margins) is none)
}

// The centre and radius of each disc that the item's cut goes around, with a notch at this place.
fn discs_of(tool: Item, notch: Point, degrees: Int, margins: Margins) -> List<(Point, Int)> {
  mouth = notch.toward(tool.outline.nearest_to(notch), 0.6)
  tool.outline.corners.map(corner => (corner.turned(degrees), Int(margins.clearance)))
    + [notch, mouth].map(centre => (centre.turned(degrees), margins.finger / 2))
}

fn box_around(discs: [(Point, Int)]) -> Bounds {
  Polygon {
    corners: discs.flat_map(((centre, radius)) => {
      [-radius, radius].map(out => centre.plus(Point(out, out)))
    }),
  }.bounds()
}

// The smallest drawer for the item with a notch at this place, and `spare` all round.
fn drawer_around(tool: Item, notch: Point, degrees: Int, margins: Margins, spare: Int) -> Drawer {
  box = box_around(discs_of(tool, notch, degrees, margins))
  border = 2 * (margins.wall + spare)
  Drawer { ..drawer(1, 1), width: box.width() + border, length: box.height() + border }
}

test "an item takes the first drawer that it fits with any notch that's safe and near enough" (
  spokes: [Spoke; 6],
  is_sharp: [Bool; 2],
  finger: Finger,
  choice: u16,
  degrees: Degrees,
) {
  set_time_limit(120s)
  (shape, margins) = (star(spokes), Margins { ..usual, finger })
  edges = [0, 1].filter(i => is_sharp[i]).map(i => shape.edge(i))
  tool = Item { ..item(shape), sharp: edges }
  if not notching.has_safe_place(tool, margins) { return }

  // Places are tried every half millimetre, so the ends of their range may be missed.
  limit = reach(notching.usual_stencils(tool, margins)[0]) + F64(finger)
  places = clear_places(tool, finger, 600.0)
    .filter(place => place.distance_to(tool.balance) < limit - 600.0)
  if places.is_empty() { return }
  chosen = places[Int(choice) * 7919 % places.size]
  if is_loose_near(chosen, tool, margins) { return }
  snug = drawer_around(tool, chosen, degrees, margins, 400)
  [pocket] = nest(Job { margins, drawers: [snug, drawer(200, 200)], items: [tool] }).pockets
    else panic("the second drawer holds anything")
  expect pocket.drawer == 0 and reach(pocket.shape) < limit + 50.0
}

// The smallest drawer of this roundness that has the discs in its middle, and a border around them.
fn round_drawer_around(discs: [(Point, Int)], border: Int, roundness: Percent) -> Drawer {
  for extra in border..100_000 by 20 {
    box = box_around(discs).grown(extra)
    snug =
      with_roundness(Drawer { ..drawer(1, 1), width: box.width(), length: box.height() }, roundness)
    is_clear = discs.all(((centre, radius)) => {
      dot = Polygon { corners: List.filled(3, centre.minus(Point(box.left, box.top))) }
      foam_to_edge(dot, snug) >= F64(border + radius)
    })

    if is_clear { return snug }
  }

  panic("some drawer holds them")
}

test "in a round drawer, a notch moves no further than to any place that fits" (
  spokes: [Spoke; 6],
  finger: Finger,
  choice: u16,
  degrees: Degrees,
  roundness: Percent,
) {
  set_time_limit(120s)
  (tool, margins) = (item(star(spokes)), Margins { ..usual, finger })
  usual_reaches = notching.usual_stencils(tool, margins).map(reach)
  places = clear_places(tool, finger, 0.0)
    .filter(place => place.distance_to(tool.balance) < usual_reaches[0] + F64(finger) - 600.0)
  place = places[Int(choice) * 7919 % places.size]
  snug = round_drawer_around(discs_of(tool, place, degrees, margins), margins.wall + 400, roundness)
  [pocket] = nest(Job { margins, drawers: [snug], items: [tool] }).pockets else panic("it fits")
  expect usual_reaches.any(unmoved => (reach(pocket.shape) - unmoved).abs() < 5.0)
    or reach(pocket.shape) < place.distance_to(tool.balance) + 300.0
}

// ## Kept pockets

fn kept_with(found: Plan, status: plan.Status) -> Kept {
  pockets = found.pockets.map(pocket => Pocket { ..pocket, status })
  Kept { pockets, last_number: found.last_number + 10 }
}

test "a new pocket goes in the foam between kept ones, and takes the next number" {
  job = Job { margins: usual, drawers: [drawer(120, 125)], items: [bar(100, 3)] }
  var kept = kept_with(nest(job), :kept)
  kept.pockets.sort_by(pocket => pocket.shape.cut.bounds().top)
  _ = kept.pockets.remove(1)
  found = nest(job, kept)
  [back, front, added] = found.pockets else panic("there's room for three")
  expect [back, front] == kept.pockets and (added.number, added.status) == (14, :new)
  expect back.shape.notch.y < added.shape.notch.y < front.shape.notch.y
}

test "no other item gets a plugged pocket, or the foam that it was cut from" {
  drawers = [drawer(120, 45)]
  kept = kept_with(plan_for(drawers, [bar(100)]), :plugged)
  found = nest(Job { margins: usual, drawers, items: [bar(100, 0), bar(100)] }, kept)
  expect found.pockets == kept.pockets
  expect found.left_over == [LeftOver { item: 1, count: 1, reason: :no_room }]
}

test "new pockets keep the wall and the 5 mm from plugged ones, however thin the wall" (
  lengths: [BarLength; 2],
  wall: Thin,
  finger: Margin,
  stray: Stray,
) {
  set_time_limit(120s)
  knives = lengths.map(length => {
    edge = Segment { from: Point(5000, stray), to: Point(length * 1000, stray) }
    Item { ..bar(length, 3), sharp: [edge] }
  })

  margins = Margins { clearance: 0, wall, finger }
  job = Job { margins, drawers: [drawer(150, 190)], items: [knives[0]] }
  items = [Item { ..knives[0], quantity: 0 }, knives[1]]
  pockets = nest(Job { ..job, items }, kept_with(nest(job), :plugged)).pockets
  expect pockets.size == 6
  for i, pocket in pockets {
    expect pockets[..i].all(other => gaps.are_apart(pocket.shape.cut, other.shape.cut, wall))
    for edge in pockets.flat_map(other => other.shape.sharp) {
      expect edge.distance_to(pocket.shape.notch) >= F64(finger) / 2.0 + 5000.0
    }
  }
}
