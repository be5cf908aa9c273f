// Why it's enough to test one corner of a shape: a point can't get in or out of another shape
// without touching its boundary.
part of gaps

proof fn corners_share_a_side(shape: Polygon, other: Polygon, gap: Gap) {
  require boundaries_keep_gap(shape, other, gap)
  claim every i in 0..other.corners.size {
    is_inside(shape, other.corners[i]) == is_inside(shape, other.corners[0])
  } by {
    same_side_as_first(shape, other, gap, i)
  }
}

proof fn same_side_as_first(shape: Polygon, other: Polygon, gap: Gap, i: Int) {
  require boundaries_keep_gap(shape, other, gap), 0 <= i < other.corners.size
  decreases i
  claim is_inside(shape, other.corners[i]) == is_inside(shape, other.corners[0])

  if i > 0 {
    same_side_as_first(shape, other, gap, i - 1)
    ends_share_a_side(shape, other.boundary()[i - 1], gap)
  }
}

proof fn ends_share_a_side(shape: Polygon, path: Segment, gap: Gap) {
  require every edge in shape.boundary() { segments_keep_gap(edge, path, gap) }
  claim is_inside(shape, path.from) == is_inside(shape, path.to)

  prove every edge in shape.boundary() { crosses_as_it_enters_or_leaves(edge, path) } by {
    never_meet(edge, path, gap)
    one_edge(edge, path)
  }

  comes_back(
    shape,
    edge => ray_crosses(edge, path.from),
    edge => ray_crosses(edge, path.to),
    corner => is_swept(path, corner),
  )
}

// Whether the ray passes over this corner as its start moves along the path.
spec fn is_swept(path: Segment, corner: Point) -> Bool {
  (path.from.y < corner.y <= path.to.y and turn(path, corner) < 0)
    or (path.to.y < corner.y <= path.from.y and turn(path, corner) > 0)
}

// An edge crosses just one of the path's two rays exactly when just one of its ends is swept.
spec fn crosses_as_it_enters_or_leaves(edge: Segment, path: Segment) -> Bool {
  (ray_crosses(edge, path.from) != ray_crosses(edge, path.to))
    == (is_swept(path, edge.from) != is_swept(path, edge.to))
}

spec fn reaches_line(segment: Segment, line: Segment) -> Bool {
  (from, to) = (turn(line, segment.from), turn(line, segment.to))
  from != to and min(from, to) <= 0 <= max(from, to)
}

proof fn never_meet(a: Segment, b: Segment, gap: Gap) {
  require segments_keep_gap(a, b, gap)
  claim not (reaches_line(a, b) and reaches_line(b, a))

  if reaches_line(a, b) and reaches_line(b, a) {
    (on_a, on_b, whole) = (turn(b, a.from), -turn(a, b.from), turn(b, a.from) - turn(b, a.to))
    lines_meet(a, b)
    prove gap * gap * whole * whole > 0
    if whole > 0 {
      at_spots(a, b, gap, Spots { on_a, on_b, whole })
    } else {
      at_spots(a, b, gap, Spots { on_a: -on_a, on_b: -on_b, whole: -whole })
    }
  }
}

// Both lines give the same place for where they meet.
proof fn lines_meet(a: Segment, b: Segment) {
  claim turn(b, a.from) - turn(b, a.to) == turn(a, b.to) - turn(a, b.from)
  claim turn(b, a.from) * a.to.x - turn(b, a.to) * a.from.x
    == turn(a, b.to) * b.from.x - turn(a, b.from) * b.to.x
  claim turn(b, a.from) * a.to.y - turn(b, a.to) * a.from.y
    == turn(a, b.to) * b.from.y - turn(a, b.from) * b.to.y
}

proof fn one_edge(edge: Segment, path: Segment) {
  require not (reaches_line(edge, path) and reaches_line(path, edge))
  claim crosses_as_it_enters_or_leaves(edge, path)

  lines_meet(edge, path)  // This ties the four turns to the four heights.
  by_signs(
    edge.from.y,
    edge.to.y,
    path.from.y,
    path.to.y,
    turn(path, edge.from),
    turn(path, edge.to),
    turn(edge, path.from),
    turn(edge, path.to),
  )
}

// The same, for an edge from height a to b and a path from p to q, and each end's turn from the
// other's line.
proof fn by_signs(a: Int, b: Int, p: Int, q: Int, at_a: Int, at_b: Int, at_p: Int, at_q: Int) {
  require at_a - at_b == at_q - at_p, at_a * b - at_b * a == at_q * p - at_p * q
  require not (at_a != at_b
    and min(at_a, at_b) <= 0 <= max(at_a, at_b)
    and min(at_p, at_q) <= 0 <= max(at_p, at_q))
  claim (((a <= p < b and at_p > 0) or (b <= p < a and at_p < 0))
      != ((a <= q < b and at_q > 0) or (b <= q < a and at_q < 0)))
    == (((p < a <= q and at_a < 0) or (q < a <= p and at_a > 0))
      != ((p < b <= q and at_b < 0) or (q < b <= p and at_b > 0)))

  prove at_a * (b - a) == at_q * (p - a) - at_p * (q - a)
  prove at_b * (b - a) == at_q * (p - b) - at_p * (q - b)
  prove at_p * (q - p) == at_b * (a - p) - at_a * (b - p)
  prove at_q * (q - p) == at_b * (a - q) - at_a * (b - q)
}

// A boundary leaves any region as often as it enters it. So if two tests differ at just the edges
// that enter or leave, their counts are both odd or both even.
proof fn comes_back(
  shape: Polygon,
  f: fn(Segment) -> Bool,
  g: fn(Segment) -> Bool,
  region: fn(Point) -> Bool,
) {
  require every edge in shape.boundary() {
    (f(edge) != g(edge)) == (region(edge.from) != region(edge.to))
  }

  claim shape.boundary().count(f) % 2 == shape.boundary().count(g) % 2

  along_chain(shape.boundary(), f, g, region, shape.corners.size)
}

proof fn along_chain(
  edges: [Segment],
  f: fn(Segment) -> Bool,
  g: fn(Segment) -> Bool,
  region: fn(Point) -> Bool,
  count: Int,
) {
  require 1 <= count <= edges.size, every i in 1..edges.size { edges[i - 1].to == edges[i].from }
  require every edge in edges {
    (f(edge) != g(edge)) == (region(edge.from) != region(edge.to))
  }

  decreases count
  claim (edges[..count].count(f) % 2 == edges[..count].count(g) % 2)
    == (region(edges[0].from) == region(edges[count - 1].to))

  if count > 1 { along_chain(edges, f, g, region, count - 1) }
}

proof fn outside_bounds(shape: Polygon, bounds: Bounds, point: Point) {
  require every corner in shape.corners { bounds.holds(corner) }
  require not bounds.holds(point)
  claim not is_inside(shape, point)

  is_left = point.x < bounds.left
  prove every edge in shape.boundary() {
    ray_crosses(edge, point) == (is_left and (edge.from.y > point.y) != (edge.to.y > point.y))
  } by {
    beside_edge(edge, bounds, point)
  }

  comes_back(
    shape,
    edge => ray_crosses(edge, point),
    _ => false,
    corner => is_left and corner.y > point.y,
  )
}

proof fn beside_edge(edge: Segment, bounds: Bounds, point: Point) {
  require bounds.holds(edge.from), bounds.holds(edge.to), not bounds.holds(point)
  claim ray_crosses(edge, point)
    == (point.x < bounds.left and (edge.from.y > point.y) != (edge.to.y > point.y))
}
