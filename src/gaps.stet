// Exact tests of the gaps between shapes. They use only whole numbers, and none of the rounded
// distances that pockets are drawn with, so they can judge those pockets.
import ./geometry { Bounds, Point, Polygon, Segment }

pub type Gap = Int where it > 0

// Whether neither shape is inside the other, and they're at least `gap` apart everywhere.
pub fn are_apart(a: Polygon, b: Polygon, gap: Gap) -> Bool {
  not encloses(a, b.corners[0])
    and not encloses(b, a.corners[0])
    and are_boundaries_apart(a, b, gap)
}

// Whether `inner` is inside `outer`, with at least `gap` to spare all round.
pub fn surrounds(outer: Polygon, inner: Polygon, gap: Gap) -> Bool {
  encloses(outer, inner.corners[0]) and are_boundaries_apart(outer, inner, gap)
}

// Returns an edge at which the boundary crosses or touches itself.
pub fn find_crossing(shape: Polygon) -> Segment? {
  edges = shape.edges()
  for i, edge in edges {
    end = if i == 0 { edges.size - 1 } else { edges.size }  // Neighbours always touch.
    for j in i + 2..end {
      if not are_segments_apart(edge, edges[j], 1) { return edge }
    }
  }

  none
}

// A quick test that settles most pairs. Shapes that fail it may still be apart.
pub fn are_bounds_apart(a: Bounds, b: Bounds, gap: Gap) -> Bool {
  b.left - a.right >= gap
    or a.left - b.right >= gap
    or b.top - a.bottom >= gap
    or a.top - b.bottom >= gap
}

// A point is inside if a ray from it crosses an odd number of edges. One that's on the boundary may
// count as either.
pub fn encloses(shape: Polygon, point: Point) -> Bool {
  crossings = shape.edges().count(edge => {
    (edge.from.y <= point.y < edge.to.y and side(edge, point) > 0)
      or (edge.to.y <= point.y < edge.from.y and side(edge, point) < 0)
  })

  crossings % 2 == 1
}

pub fn is_boundary_clear(shape: Polygon, point: Point, gap: Gap) -> Bool {
  shape.edges().all(edge => is_clear(edge, point, gap))
}

fn are_boundaries_apart(a: Polygon, b: Polygon, gap: Gap) -> Bool {
  (others, bounds) = (b.edges(), b.bounds())
  a.edges().all(edge => {
    are_bounds_apart(edge.bounds(), bounds, gap)
      or others.all(other => are_segments_apart(edge, other, gap))
  })
}

// Two segments that don't cross are nearest at an end of one of them.
fn are_segments_apart(a: Segment, b: Segment, gap: Gap) -> Bool {
  if are_bounds_apart(a.bounds(), b.bounds(), gap) { return true }
  if straddles(a, b) and straddles(b, a) { return false }
  is_clear(a, b.from, gap)
    and is_clear(a, b.to, gap)
    and is_clear(b, a.from, gap)
    and is_clear(b, a.to, gap)
}

fn straddles(segment: Segment, line: Segment) -> Bool {
  side(line, segment.from) * side(line, segment.to) < 0
}

fn side(line: Segment, point: Point) -> Int {
  line.to.minus(line.from).cross(point.minus(line.from)).sign()
}

// Whether all of the segment is at least `gap` from the point.
fn is_clear(segment: Segment, point: Point, gap: Gap) -> Bool {
  run = segment.to.minus(segment.from)
  (from_start, from_end) = (point.minus(segment.from), point.minus(segment.to))
  if from_start.dot(run) <= 0 { return from_start.dot(from_start) >= gap * gap }
  if from_end.dot(run) >= 0 { return from_end.dot(from_end) >= gap * gap }

  across = i128(run.cross(from_start))
  across * across >= i128(gap * gap) * run.dot(run)
}

// `is_clear` misses no spot on the segment, such as the one that's part / whole of the way along.
pub proof fn is_clear_all_along(segment: Segment, point: Point, gap: Gap, part: Int, whole: Int) {
  require 0 <= part <= whole, is_clear(segment, point, gap)
  claim norm(
    (point.x - segment.from.x) * whole - (segment.to.x - segment.from.x) * part,
    (point.y - segment.from.y) * whole - (segment.to.y - segment.from.y) * part,
  ) >= gap * gap * whole * whole

  (x, y) = (point.x - segment.from.x, point.y - segment.from.y)
  (dx, dy) = (segment.to.x - segment.from.x, segment.to.y - segment.from.y)
  if x * dx + y * dy <= 0 {
    moving_away(x, y, dx, dy, gap, part, whole)
  } else if (x - dx) * dx + (y - dy) * dy >= 0 {
    moving_away(x - dx, y - dy, -dx, -dy, gap, whole - part, whole)
  } else {
    passing_by(x, y, dx, dy, gap, part, whole)
  }
}

spec fn norm(x: Int, y: Int) -> Int { x * x + y * y }

proof fn moving_away(x: Int, y: Int, dx: Int, dy: Int, gap: Int, part: Int, whole: Int) {
  require part >= 0, whole >= 0, x * dx + y * dy <= 0, norm(x, y) >= gap * gap
  claim norm(x * whole - dx * part, y * whole - dy * part) >= gap * gap * whole * whole

  prove (x * dx + y * dy) * (whole * part) <= 0
}

proof fn passing_by(x: Int, y: Int, dx: Int, dy: Int, gap: Int, part: Int, whole: Int) {
  require norm(dx, dy) > 0, (dx * y - dy * x) * (dx * y - dy * x) >= gap * gap * norm(dx, dy)
  claim norm(x * whole - dx * part, y * whole - dy * part) >= gap * gap * whole * whole

  (u, v) = (x * whole - dx * part, y * whole - dy * part)
  (along, across) = (u * dx + v * dy, dx * y - dy * x)

  // Pythagoras, along the segment and across it. Only the first part depends on the spot.
  prove norm(u, v) * norm(dx, dy) == along * along + across * across * (whole * whole)
  prove across * across * (whole * whole) >= gap * gap * norm(dx, dy) * (whole * whole)
  prove along * along >= 0
}
