// The part of a liner that's inside the wall at its edge, where pockets may be cut.
part proofs/offsets

import ./geometry { Bounds, Point, Polygon }
import ./job { Drawer }

// A rectangle from the origin, whose corners have a radius of `corner`.
pub data Room { width: Int, length: Int, corner: Size }

pub fn Room.new(drawer: Drawer, wall: Size) -> Room {
  Room { width: drawer.width, length: drawer.length, corner: drawer.corner }.shrunk(wall)
}

// Returns what's at least `margin` from the edge. Each curve keeps its centre, and one that's
// tighter than the margin leaves a square corner.
pub fn Room.shrunk(self, margin: Size) -> Room {
  Room {
    width: @width - 2 * margin,
    length: @length - 2 * margin,
    corner: max(@corner - margin, 0),
  }
}

pub fn Room.holds(self, point: Point) -> Bool {
  claim result == @includes(point.x, point.y)

  (across, down) = (@past_centres(point.x, @width), @past_centres(point.y, @length))
  across * across + down * down <= @corner * @corner
}

// Whether the shape goes somewhere in the room, as it lies. A room has no hollows, so it holds the
// lines between any points that it holds.
pub spec fn Room.has_place_for(self, shape: Polygon) -> Bool {
  opaque
  any offset: Point { @holds_at(shape, offset) }
}

pub spec fn Room.holds_at(self, shape: Polygon, offset: Point) -> Bool {
  every point in shape.corners { @includes(point.x + offset.x, point.y + offset.y) }
}

// A room is all that's within the radius of the rectangle that joins its curves' centres.
pub spec fn Room.includes(self, x: Int, y: Int) -> Bool {
  across = max(@corner - min(x, @width - x), 0)
  down = max(@corner - min(y, @length - y), 0)
  across * across + down * down <= @corner * @corner
}

// Returns a move that puts the shape in the room, however tight the fit.
pub fn Room.find_offset(self, shape: Polygon) -> Point? {
  claim (result is not none) == @has_place_for(shape)
  claim if result is some(offset) { @holds_at(shape, offset) }

  box = shape.bounds()
  proof box_within_sides(self, shape, box)
  @search(shape, shape.corners, @offsets_for(box))
}

// Returns the moves that keep a box between the room's straight sides.
pub fn Room.offsets_for(self, box: Bounds) -> Bounds {
  Bounds { left: -box.left, top: -box.top, right: @width - box.right, bottom: @length - box.bottom }
}

// A lopsided shape may only fit off centre, so this halves the offsets until one works or all are
// ruled out. `doubtful` has the corners that any of them might take out of the room.
fn Room.search(self, shape: Polygon, doubtful: [Point], offsets: Bounds) -> Point? {
  proved require every point in doubtful { shape.corners.has(point) }
  claim if result is some(offset) { @holds_at(shape, offset) }
  claim if result is none {
    every offset: Point { not (offsets.holds(offset) and @holds_at(shape, offset)) }
  }

  if not doubtful.all(point => @could_hold(point, offsets)) { return none }
  (middle, near_edge) = (offsets.middle(), doubtful.filter(point => not @must_hold(point, offsets)))
  if @holds_all(near_edge, middle) and @holds_all(shape.corners, middle) { return middle }
  (first, second) = offsets.halves()
  @search(shape, near_edge, first) else @search(shape, near_edge, second)
}

fn Room.holds_all(self, points: [Point], offset: Point) -> Bool {
  points.all(point => @holds(point.plus(offset)))
}

// Whether all of the offsets move the point into the room. The worst is the one that takes it
// furthest from the middle, and each quarter of a room mirrors the first.
fn Room.must_hold(self, point: Point, offsets: Bounds) -> Bool {
  @holds(
    Point(
      min(point.x + offsets.left, @width - point.x - offsets.right),
      min(point.y + offsets.top, @length - point.y - offsets.bottom),
    )
  )
}

// Whether any of the offsets moves the point into the room. The best is the one that takes it
// nearest the middle.
fn Room.could_hold(self, point: Point, offsets: Bounds) -> Bool {
  offsets.width() >= 0
    and offsets.height() >= 0
    and @holds(
      Point(
        (@width / 2).clamp(point.x + offsets.left, point.x + offsets.right),
        (@length / 2).clamp(point.y + offsets.top, point.y + offsets.bottom),
      )
    )
}

// Whether each of the discs has an offset that moves all of it into the room.
pub fn Room.could_hold_discs(self, centres: [Point], radius: Size, offsets: Bounds) -> Bool {
  inner = @shrunk(radius)
  centres.all(centre => inner.could_hold(centre.minus(Point(radius, radius)), offsets))
}

// Whether any one move puts two discs in the room, if their centres are `apart`. The first centre
// has a smaller room, and so has the second, and that step has to be within the sum of the two.
pub fn Room.could_hold_pair(self, apart: Point, first_radius: Size, second_radius: Size) -> Bool {
  (a, b) = (@shrunk(first_radius), @shrunk(second_radius))
  sum = Room { width: a.width + b.width, length: a.length + b.length, corner: a.corner + b.corner }
  sum.holds(apart.plus(Point(sum.width / 2, sum.length / 2)))
}

// Returns how far the corners reach in from each side at this height, rounded up.
pub fn Room.indent_at(self, y: Int) -> Int {
  down = @past_centres(y, @length)
  @corner - (@corner * @corner - down * down).isqrt()
}

// Returns how far a place along a side is beyond the centres of that side's two curves.
fn Room.past_centres(self, place: Int, side: Int) -> Int {
  max(max(@corner - place, place - (side - @corner)), 0)
}
